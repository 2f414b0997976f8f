// Who may do and see what. Every member may read every weight, so that takes only a `User`.
import calls
import server/backend { Tx, User }
import server/private_rows
import ./amendments { Origin, Proposal }
import ./lines { Deal }
import ./reweighings { Finding }
import ./roles { Role }
import ./rules
import ./state { State }

pub fn is_storekeeper(user: User) -> Bool { roles.with_rank(user.role) is :storekeeper }

pub fn check_storekeeper(rank: Int) {
  if roles.with_rank(rank) is not :storekeeper {
    fail calls.forbidden("Only the storekeeper can write in the book.")
  }
}

pub fn may_propose(db: State, user: User) -> Bool { is_storekeeper(user) and not db.is_busy() }

// Whether someone may witness a reweighing or an amendment, or else why not.
pub type Standing =
  | may_witness
  | keeps_the_store
  | recorded_it
  | grows_nothing
  | is_credited
  | weighed_it

// The first row that matches wins.
table standing_for(role: Role, is_recorder: Bool, is_growing_chair: Bool) -> Standing {
  :storekeeper | _    | _     => :keeps_the_store
  _            | true | _     => :recorded_it
  :chair       | _    | false => :grows_nothing
  _            | _    | _     => :may_witness
}

pub fn standing(db: State, id: Str, rank: Int, finding: Finding) -> Standing {
  // The rules would all hold if nobody could witness.
  claim if roles.with_rank(rank) is :grower {
    (result is :may_witness) == (id != finding.recorded_by and not finding.weighers.has(id))
  }

  role = roles.with_rank(rank)
  standing_for(
    role,
    finding.keepers().has(id),
    role is :chair and had_delivered(db, id, finding.last_line),
  )
}

pub fn amendment_standing(db: State, id: Str, rank: Int, proposal: Proposal) -> Standing {
  claim if roles.with_rank(rank) is :grower {
    (result is :may_witness)
      == (id != proposal.proposed_by
        and not rules.credits(proposal.fix, id)
        and not rules.weighed(db, proposal.fix, id))
  }

  role = roles.with_rank(rank)
  is_growing_chair = role is :chair and had_delivered(db, id, proposal.last_line)
  usual = standing_for(role, id == proposal.proposed_by, is_growing_chair)
  if usual is :keeps_the_store | :recorded_it { return usual }
  if proposal.fix.credited() == id { return :is_credited }
  if proposal.fix is :scale(reweighing, _, _) and worked_the_scale(db, id, reweighing) {
    return :weighed_it
  }

  usual
}

// Someone whom it credits, or who weighed its figure, is likely to know if it's wrong.
pub fn may_object_to_amendment(as_witness: Standing) -> Bool {
  as_witness is :may_witness | :is_credited | :weighed_it
}

fn worked_the_scale(db: State, id: Str, reweighing: Int) -> Bool {
  db.reweighings.read(reweighing, row => row.finding.keepers().has(id))
    else panic("a reweighing is never removed")
}

// A delivery that was recorded after `last_line` doesn't count, since it could still be struck out
// once she had witnessed.
fn had_delivered(db: State, id: Str, last_line: Int) -> Bool {
  claim result
    == (db.has_written_delivery(id, last_line) or amendments.has_delivery(db.amendments, id))

  has_a_delivery_as_written(db, id, last_line) or amendments.gave_a_delivery(db.amendments, id)
}

fn has_a_delivery_as_written(db: State, id: Str, last_line: Int) -> Bool {
  claim result == db.has_written_delivery(id, last_line)

  db.lines.all_with_key(it => it.grower, id).to_list().any(((number, line)) => {
    line.cause is :delivery
      and number <= last_line
      and not db.is_struck_out(number)
      and amendments.last_of_entry(db.amendments, :line(number)) is none
  })
}

pub fn check_witness(db: State, tx: Tx, finding: Finding) {
  claim if succeeds { rules.may_witness_reweighing(db, tx, finding) }

  match standing(db, tx.user_id, tx.role, finding) {
    :may_witness => {}
    :keeps_the_store => fail calls.forbidden("A storekeeper can't be the witness.")
    :recorded_it =>
      fail calls.forbidden("You recorded this reweighing, so you can't be its witness.")
    :grows_nothing =>
      fail calls.forbidden("A chair can only witness if she had delivered before the reweighing.")
    :is_credited | :weighed_it => panic("those are only about an amendment")
  }
}

pub fn check_amendment_witness(db: State, tx: Tx, proposal: Proposal) {
  claim if succeeds { rules.may_witness_amendment(db, tx, proposal) }

  match amendment_standing(db, tx.user_id, tx.role, proposal) {
    :may_witness => {}
    :keeps_the_store => fail calls.forbidden("A storekeeper can't be the witness.")
    :recorded_it =>
      fail calls.forbidden("You proposed this amendment, so you can't be its witness.")
    :grows_nothing =>
      fail calls.forbidden("A chair can only witness if she had delivered before the amendment.")
    :is_credited => fail calls.forbidden(
      "This amendment credits you with more delivered or less sold, so you can't be its witness."
    )
    :weighed_it => fail calls.forbidden(
      "You worked the scale at that reweighing, so you can't witness an amendment of its figure."
    )
  }
}

pub fn check_amendment_objector(db: State, tx: Tx, proposal: Proposal) {
  // The rules would all hold if nobody could object.
  claim if tx.role == Role.grower.rank() and tx.user_id != proposal.proposed_by { succeeds }
  claim if succeeds { rules.may_object_to(db, tx, proposal) }

  as_witness = amendment_standing(db, tx.user_id, tx.role, proposal)
  if may_object_to_amendment(as_witness) { return }
  if as_witness is :grows_nothing {
    fail calls.forbidden(
      "A chair can only object to this if she had delivered before the amendment."
    )
  }

  fail calls.forbidden("A storekeeper can't object to an amendment, and nor can its proposer.")
}

// Returns none to a grower if the sale is someone else's.
pub fn deal(db: State, user: User, sale: Origin) -> Deal? {
  claim if result is not none {
    db.seller_of(sale) == user.id or roles.with_rank(user.role) != :grower
  }

  if roles.with_rank(user.role) is :grower and db.seller_of(sale) != user.id { return none }
  stored = try db.deal_of(sale)
  copy try stored.read(private_rows.read_as(stored.owner))
}
