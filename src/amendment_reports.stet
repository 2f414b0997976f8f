// Amendments, as every member is shown them.
import calls
import fields
import server/backend { User }
import ../share/deals { Price }
import ../share/kilograms { Kg, Weight }
import ../share/versions { Version }
import ./access { Standing }
import ./amendments { Account, Amendment, Amendments, Fix, Origin, Way }
import ./decisions { Objection, Outcome }
import ./state { State }

pub data NamedVersion { grower_id: Text, name: Text, weight: Weight }

pub data AmendedEntry {
  origin: Origin,
  way: Way,
  was: NamedVersion,
  right: NamedVersion,
  buyer: Text,  // This and the price are left out for anyone who may not see them.
  price: Price?,
}

// What was written, and what's right.
pub type Subject = entry(AmendedEntry) | scale(reweighing: Int, was: Weight, right: Weight)

pub data Summary {
  key number: Int,
  at: Moment,
  reason: Text,
  subject: Subject,
  outcome: Outcome,
  replaced_by: Int?,  // the last witnessed amendment of the same thing, if that's a later one
}

// What an amendment does to one grower. `oversold` and `borne` are for the whole reworked book.
pub data NamedAccount {
  key grower_id: Text,
  name: Text,
  before: Weight,
  after: Weight,
  change: Kg,
  oversold: Kg,
  oversold_before: Kg,
  borne: Kg,
}

pub NamedAccount is fields.Fields

pub data Effect {
  affected: List<NamedAccount>,
  to_settle: List<NamedAccount>,  // those who oversold, and those who bear it
}

pub data Report {
  summary: Summary,
  proposed_by: Text,
  effect: Effect,
  objections: List<Objection>,
  has_objected: Bool,
  standing: Standing,
  may_object: Bool,
  may_withdraw: Bool,
  may_amend: Bool,
}

// Newest first.
export query list(user: User, db: State) -> List<Summary> {
  db.amendments.all().reversed().to_list().map(((number, row)) => summary(db, user, number, row))
}

export query one(user: User, db: State, number: Int) -> Report {
  amendment = db.amendments.get(number) else fail calls.not_found("There's no such amendment.")
  proposal = amendment.proposal
  shown = summary(db, user, number, amendment)
  stands = amendment.status is :witnessed(..) and shown.replaced_by is none
  standing = access.amendment_standing(db, user.id, user.role, proposal)
  Report {
    summary: shown,
    proposed_by: db.name_of(proposal.proposed_by),
    effect: effect(db, proposal.fix, proposal.accounts),
    objections: decisions.objections(db, :amendment, number),
    has_objected: db.amendment_objections.has((number, user.id)),
    standing,
    may_object: access.may_object_to_amendment(standing),
    may_withdraw: access.is_storekeeper(user),
    may_amend: stands and access.may_propose(db, user),
  }
}

pub fn summary(db: State, user: User, number: Int, amendment: Amendment) -> Summary {
  proposal = amendment.proposal
  last = last_of(db.amendments, proposal.fix) else number
  Summary {
    number,
    at: proposal.at,
    reason: proposal.reason,
    subject: subject(db, user, proposal.fix),
    outcome: decisions.outcome(db, amendment.status),
    replaced_by: if last > number { some(last) } else { none },
  }
}

fn last_of(all: Amendments, fix: Fix) -> Int? {
  match fix {
    :entry(entry) => amendments.last_of_entry(all, entry.origin)?.0
    :scale(reweighing, _, _) => amendments.last_of_figure(all, reweighing)?.0
  }
}

pub fn subject(db: State, user: User, fix: Fix) -> Subject {
  match fix {
    :scale(reweighing, was, right) => :scale(reweighing, was, right)
    :entry(entry) => {
      deal = access.deal(db, user, entry.origin)
      :entry(AmendedEntry {
        origin: entry.origin,
        way: entry.way,
        was: named_version(db, entry.was),
        right: named_version(db, entry.right),
        buyer: deal?.buyer else "",
        price: deal?.price,
      })
    }
  }
}

fn named_version(db: State, version: Version) -> NamedVersion {
  NamedVersion {
    grower_id: version.grower_id,
    name: db.name_of(version.grower_id),
    weight: version.weight,
  }
}

pub fn effect(db: State, fix: Fix, accounts: [Account]) -> Effect {
  to_settle =
    accounts.filter(it => it.totals.oversold > 0 or it.oversold_before > 0 or it.totals.borne > 0)
  Effect {
    affected: accounts.filter(it => is_affected(it, fix)).map(it => named(db, it)),
    to_settle: to_settle.map(it => named(db, it)),
  }
}

pub fn is_affected(account: Account, fix: Fix) -> Bool {
  account.change() != 0
    or account.totals.oversold != account.oversold_before
    or fix.changes_entry_of(account.grower_id)
}

pub fn named(db: State, account: Account) -> NamedAccount {
  NamedAccount {
    grower_id: account.grower_id,
    name: db.name_of(account.grower_id),
    before: account.before,
    after: account.after,
    change: account.change(),
    oversold: account.totals.oversold,
    oversold_before: account.oversold_before,
    borne: account.totals.borne,
  }
}
