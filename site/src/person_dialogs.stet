// The dialogs in which the chair adds someone, changes their account, and reads out their code.
import editing { Draft }
import messages { translate }
import widgets/dialog
import ../../src/people { Details, Name, Person }
import ../../src/roles { Role }
import ./layout { Field }
import ./words

table Say              | text: Literal? {
  code_for(name: Text) | `Give this to {name}`
}

Say is translated

// All that someone needs in order to sign in for the first time.
pub data Slip { name: Text, login: Text, code: Text }

pub view AddDialog(on.code: Slip, on.close) {
  action add(name: Name, login: Text, role: Role) {
    skip if running

    code = await Server.people.add(name, login, role)
    await on.code(Slip { name, login, code })
  }

  <dialog.Dialog aria-label={translate("Add someone")} on.close={on.close()}>
    <h2>{translate("Add someone")}</h2>
    <form on.submit={add(form)}>
      <Field label={translate("Name")} name="name" required autocomplete="off" autofocus/>
      <Field
        label={translate("Phone number or username")}
        hint={translate(
          "They sign in with this. A grower is in the book even if she never signs in."
        )}
        name="login"
        required
        autocomplete="off"
        autocapitalize="none"
      />
      <RoleField name="role"/>
      <footer>
        <button type="button" on.click={on.close()}>{translate("Cancel")}</button>
        <button class="primary">{translate("Add")}</button>
      </footer>
    </form>
  </dialog.Dialog>
}

view RoleField(...select) {
  <label>
    {translate("Role")}
    <select ...>
      for role in Role.all key role { <option value={role}>{words.role(role)}</option> }
    </select>
  </label>
}

pub view CodeDialog(slip: Slip, on.close) {
  <dialog.AlertDialog aria-label={say(:code_for(slip.name))} on.close={on.close()}>
    <div class="stack">
      <h2>{say(:code_for(slip.name))}</h2>
      <dl class="slip">
        <dt>{translate("Code")}</dt>
        <dd class="code">{slip.code}</dd>
        <dt>{translate("Phone number or username")}</dt>
        <dd>{slip.login}</dd>
      </dl>
      <p class="muted">
        {translate(
          "The code lets them choose a password. It works once, within a week, and isn't shown again. Give it to nobody else."
        )}
      </p>
      <button class="primary" on.click={on.close()}>{translate("Done")}</button>
    </div>
  </dialog.AlertDialog>
}

pub view PersonDialog(person: Person, on.code: Slip, on.close) {
  var draft = Draft.of(Details { name: person.name, role: person.role })
  live has_new_name = @draft.name.text() != person.name
  live has_new_role = @draft.role.value() != person.role

  <dialog.Dialog aria-label={person.name} on.close={on.close()}>
    <div class="stack">
      <h2>{person.name}</h2>
      <form
        edits={edit @draft}
        key={person.id}
        on.submit={
          await Server.people.update(person.id, form)
          on.close()
        }
      >
        <Field
          label={translate("Name")}
          hint={if @has_new_name { translate("The new name isn't saved yet.") } else { "" }}
          value={edit @draft.name}
          required
        />
        if not person.is_me {
          <RoleField value={edit @draft.role}/>
          if @has_new_role {
            <small class="muted">{translate("The new role isn't saved yet.")}</small>
          }
          <SignInButtons
            person={person}
            has_unsaved={@has_new_name or @has_new_role}
            on.code={on.code(value)}
          />
        }
        <footer>
          <button type="button" on.click={on.close()}>{translate("Close")}</button>
          <button class="primary">{translate("Save")}</button>
        </footer>
      </form>
    </div>
  </dialog.Dialog>
}

// A new code takes this dialog's place, so it has to wait until the changes are saved.
view SignInButtons(person: Person, has_unsaved: Bool, on.code: Slip) {
  action make_code() {
    skip if running

    question = translate("Make a new code?")
    detail =
      translate("Their password will stop working, and they'll choose another with the code.")
    if not await dialog.confirm(question, detail, accept: translate("Make a code")) { return }
    code = await Server.people.new_code(person.id)
    await on.code(Slip { name: person.name, login: person.login, code })
  }

  <div class="row">
    if not person.is_blocked {
      <button type="button" disabled={has_unsaved} on.click={make_code()}>
        {translate("New code")}
      </button>
    }
    <button
      type="button"
      on.click={await Server.people.set_blocked(person.id, not person.is_blocked)}
    >
      {
        if person.is_blocked {
          translate("Allow signing in")
        } else {
          translate("Block signing in")
        }
      }
    </button>
  </div>
}
