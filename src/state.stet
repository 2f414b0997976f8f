// What the server saves, and the rules that it follows. Rows are held in memory, and each change is
// synced to a log on disk before the reply is sent.
import unicode
import server/members
import server/saved_state
import server/store
import ../share/kilograms { Weight }
import ./roles { Role }

// A form shows the message that follows each `where`.
pub type Name = Text
  where not it.is_blank() and it.char_count() <= 60, "Enter a name of up to 60 characters."

pub data NameIndexes { spelling: store.Index<Text> }

pub NameIndexes is store.Indexes<Text, Name> {
  fn add_keys(edit self, _id: Text, name: Name) { @spelling.add_unique(unicode.name_key(name)) }
}

pub type State {
  pub names: store.Table<Text, Name, store.InMemory, NameIndexes> = store.Table(),  // by account
  pub weights: store.Table<Text, Weight> = store.Table(),                           // by grower
  pub total: Weight = 0,
}

pub State is store.Tables

pub const database = saved_state.Database<State>.new()

pub const store_options: saved_state.Options = saved_state.Options {
  members: members.Options {
    token_transport: :cookie,
    names: :words,
    top_role: Role.chair.rank(),  // so that a chair who leaves can be removed by another
  },
}

pub fn State.name_of(self, id: Str) -> Name {
  @names.get(id) else panic("everyone is given a name, and nobody is removed")
}

// Returns their id.
pub fn State.person_named(self, name: Str) -> Text? {
  @names.find(it => it.spelling, unicode.name_key(name))?.0
}

pub State is saved_state.Stored {
  keeps_members = true
  keeps_jobs = true
  staff_role = Role.chair.rank()  // The lowest rank for an export that takes `Staff`.

  // This runs after every change, whichever mutation, job or sign-up made it. If a rule is broken,
  // nothing is saved. To add a rule, copy one of these, and test it in state.tests.
  fn rules(before: State, after: State, edit tx: saved_state.Tx) {
    // A new table won't compile until it's listed here. Give it a rule, or write `name: _`.
    State { names, weights: _, total: _ } = after

    by_chair = names.all_changes(before.names, (_, _, name) => {
      name is not none and tx.role >= Role.chair.rank()
    })

    tx.guard_rule("only the chair names people, and nobody is removed", by_chair)
  }

  fn invariants(before: State, after: State, edit checks: saved_state.Checks) {
    State { weights, total, .. } = after
    adds_up = weights.total_change(before.weights, weight => weight.units)
      == i128(total.units) - i128(before.total.units)
    checks.guard_rule("the growers' weights add up to the store's total", adds_up)
  }
}
