// Reweighings, as every member is shown them.
import calls
import fields
import server/backend { User }
import ../share/kilograms { Amount, Kg, Weight }
import ./access { Standing }
import ./reweighings { Reweighing }
import ./shares { Share }
import ./state { State }

// A reweighing's status, with a name in place of an id.
pub type Outcome =
  | waiting
  | witnessed(by: Text, at: Moment)
  | withdrawn(by: Text, at: Moment, reason: Text)

pub data Summary {
  key number: Int,
  at: Moment,
  in_book: Weight,
  found: Weight,
  loss: Kg,
  outcome: Outcome,
}

pub data NamedShare { key grower_id: Text, name: Text, had: Weight, loss: Weight, left: Kg }

pub NamedShare is fields.Fields

pub data Objection { key name: Text, reason: Text }

pub data Report {
  summary: Summary,
  weighed_by: List<Text>,
  loads: List<Amount>,
  shares: List<NamedShare>,
  own_share: NamedShare?,
  objections: List<Objection>,
  has_objected: Bool,
  standing: Standing,
  may_withdraw: Bool,
}

// Newest first.
export query list(_: User, db: State) -> List<Summary> {
  db.reweighings.all().reversed().map(row => summary(db, row.key(), row.value()))
}

export query one(user: User, db: State, number: Int) -> Report {
  reweighing = db.reweighings.get(number) else fail calls.not_found("There's no such reweighing.")
  finding = reweighing.finding
  shares = finding.shares.map(share => named(db, share))
  Report {
    summary: summary(db, number, reweighing),
    weighed_by: finding.keepers().map(id => db.name_of(id)),
    loads: finding.loads,
    own_share: shares.first_where(share => share.grower_id == user.id),
    shares,
    objections: db.objections.all()
      .under(number)
      .map(row => Objection { name: db.name_of(row.key().1), reason: row.value() }),
    has_objected: db.objections.has((number, user.id)),
    standing: access.standing(db, user.id, user.role, finding),
    may_withdraw: access.is_storekeeper(user),
  }
}

pub fn named(db: State, share: Share) -> NamedShare {
  NamedShare {
    grower_id: share.grower_id,
    name: db.name_of(share.grower_id),
    had: share.had,
    loss: share.loss,
    left: share.had - share.loss,
  }
}

pub fn summary(db: State, number: Int, reweighing: Reweighing) -> Summary {
  finding = reweighing.finding
  Summary {
    number,
    at: finding.at,
    in_book: finding.in_book,
    found: finding.found,
    loss: finding.in_book - finding.found,
    outcome: match reweighing.status {
      :waiting => :waiting
      :witnessed(by, at) => :witnessed(db.name_of(by), at)
      :withdrawn(by, at, reason) => :withdrawn(db.name_of(by), at, reason)
    },
  }
}

pub type Activity = quiet | weighing | waiting(number: Int, may_witness: Bool)

export query activity(user: User, db: State) -> Activity {
  if db.weighing is not none { return :weighing }
  finding = db.waiting() else return :quiet
  :waiting(db.reweighings.size(), access.standing(db, user.id, user.role, finding) is :may_witness)
}
