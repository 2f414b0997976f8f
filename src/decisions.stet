// A reweighing and an amendment are decided in the same way. Each waits until a grower witnesses it
// or the storekeeper withdraws it, and meanwhile growers may object.
import calls
import server/store
import ./lines { Reason }
import ./reweighings { Status }
import ./state { State }

pub type Matter = reweighing | amendment

pub fn check_waiting(matter: Matter, status: Status, is_latest: Bool) {
  match (status, matter) {
    (:waiting, _) => if not is_latest { panic("only the latest of each can be waiting") }
    (:witnessed(..), :reweighing) =>
      fail calls.invalid("This reweighing has already been witnessed.")
    (:witnessed(..), :amendment) => fail calls.invalid("This amendment has already been witnessed.")
    (:withdrawn(..), :reweighing) =>
      fail calls.invalid("The storekeeper has withdrawn this reweighing.")
    (:withdrawn(..), :amendment) =>
      fail calls.invalid("The storekeeper has withdrawn this amendment.")
  }
}

// An objection is there for the others to read. It's no veto, or anyone could put off her loss.
pub fn object(edit db: State, matter: Matter, number: Int, grower_id: Str, reason: Reason) {
  edit saved = if matter is :reweighing { db.objections } else { db.amendment_objections }
  if saved.has((number, grower_id)) {
    fail match matter {
      :reweighing => calls.invalid("You've already objected to this reweighing.")
      :amendment => calls.invalid("You've already objected to this amendment.")
    }
  }

  saved.insert((number, grower_id), reason)
}

// ## As members are shown them

// A status, with a name in place of an id.
pub type Outcome =
  | waiting
  | witnessed(by: Text, at: Moment)
  | withdrawn(by: Text, at: Moment, reason: Text)

pub fn outcome(db: State, status: Status) -> Outcome {
  match status {
    :waiting => :waiting
    :witnessed(by, at) => :witnessed(db.name_of(by), at)
    :withdrawn(by, at, reason) => :withdrawn(db.name_of(by), at, reason)
  }
}

pub data Objection { key name: Text, reason: Text }

pub fn objections(db: State, matter: Matter, number: Int) -> List<Objection> {
  saved = if matter is :reweighing { db.objections } else { db.amendment_objections }
  made_to(saved, number).map(((id, reason)) => Objection { name: db.name_of(id), reason })
}

fn made_to(saved: store.Table<(Int, Text), Reason>, number: Int) -> List<(Text, Reason)> {
  saved.all().under(number).map(row => (row.key().1, row.value()))
}
