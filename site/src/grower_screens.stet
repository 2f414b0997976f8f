// A grower's own statement, which is the first screen, and anyone else's.
import icons { Icon }
import messages { translate }
import router
import ../../src/account
import ../../src/statements
import ./layout { Shell }
import ./statement_view { StatementView }

view HomeScreen() at "/" in Shell {
  live me = await Server.account.me()
  live statement = await Server.statements.own()

  task go_to_desk {
    run while @me.role is :storekeeper

    router.replace("/desk")
  }

  <title>{translate("My seaweed")}</title>
  if @me.role is :chair and @statement.lines.is_empty() {
    <p class="alert">
      <a href="/people">{translate("As the chair, you add the storekeeper and the growers.")}</a>
    </p>
  }
  if @me.role is not :storekeeper {
    <StatementView statement={@statement} label={translate("Your seaweed in the store")}/>
  }
}

// The storekeeper can print this for a grower who has no phone.
view GrowerScreen(id: Text) at "/growers/{id}" in Shell {
  live statement = await Server.statements.of(id)

  <title>{@statement.name}</title>
  <StatementView statement={@statement} label={@statement.name} has_print_button={true}/>
  <div class="row screen-only">
    <button on.click={Window.print()}><Icon name={icons.printer}/>{translate("Print")}</button>
  </div>
}
