// The rules that every change to the State has to follow, whichever mutation made it. Each function
// says whether one rule holds, and state.stet gives it its name. They're written apart from the
// code that they check, so that one slip doesn't change both.
import server/saved_state { Tx }
import ../share/versions { Version }
import ./amendments { Amendment, Amendments, Fix, Origin, Proposal }
import ./reweighings { Finding }
import ./roles { Role }
import ./state { State }

// ## The weights

pub fn weights_add_up(before: State, after: State) -> Bool {
  after.weights.total_change(before.weights, weight => weight.units)
    == i128(after.total.units) - i128(before.total.units)
}

pub fn weights_follow_lines(before: State, after: State) -> Bool {
  after.weights.all_changes(before.weights, (id, _, _) => weight_follows_lines(before, after, id))
    and after.lines.all_new_values(
      before.lines,
      line => line.grower_id,
      id => weight_follows_lines(before, after, id),
    )
}

pub fn weight_follows_lines(before: State, after: State, id: Str) -> Bool {
  after.lines.total_change(before.lines, line => if line.grower_id == id {
    line.change.units
  } else {
    0
  }) == i128(after.weight_of(id).units) - i128(before.weight_of(id).units)
}

pub fn lines_stay(before: State, after: State) -> Bool {
  after.lines.all_old_rows(before.lines, _ => false)
    and after.deals.all_old_rows(before.deals, _ => false)
    and after.added_deals.all_old_rows(before.added_deals, _ => false)
}

// A line is written once, so this and `lines_stay` leave the book numbered from 1 with no gaps.
pub fn lines_go_in_order(before: State, after: State) -> Bool {
  after.lines.all_changes(before.lines, (number, _, line) => {
    line is not none and before.lines.size() < number <= after.lines.size()
  })
}

// An index's unique key keeps one change from striking out a line twice.
pub fn corrections_undo_a_line(before: State, after: State) -> Bool {
  after.lines.all_changes(before.lines, (_, _, new_line) => {
    line = new_line else return true
    :correction(number, _) = line.cause else return true
    struck = before.lines.get(number) else return false
    struck.cause is :delivery | :sale
      and struck.grower_id == line.grower_id
      and struck.change == -line.change
      and not before.is_struck_out(number)
  })
}

pub fn weighed_lines_stand(before: State, after: State) -> Bool {
  after.lines.all_changes(before.lines, (_, _, new_line) => {
    :correction(number, _) = (new_line else return true).cause else return true
    after.reweighings.all().values().all(row => {
      row.status is :withdrawn(..) or row.finding.last_line < number
    })
  })
}

// ## The losses

// A weighing's shares go by the book as it stands at the end. So until then, the book may only take
// a delivery or a sale that happened before the weighing began, and its line has to say so.
pub fn weighing_takes_nothing_new(before: State, after: State) -> Bool {
  after.lines.all_new_values(
    before.lines,
    line => (line.cause is :delivery | :sale, line.is_before_weighing),
    ((moves_seaweed, is_marked)) => is_marked == (moves_seaweed and before.weighing is not none),
  )
}

// So a load is only ever counted in the weighing that it was weighed in.
pub fn loads_belong_to_a_weighing(before: State, after: State) -> Bool {
  if before.weighing is not none and after.weighing?.id != before.weighing?.id {
    return after.loads.size() == 0
  }

  after.loads.all_changes(before.loads, (_, old_load, new_load) => {
    before.weighing is not none and (old_load is none or new_load is none)
  })
}

// The store may change hands during a weighing, so a role doesn't say who had a part in it.
pub fn weighers_are_listed(before: State, after: State, tx: Tx) -> Bool {
  weighing = after.weighing else return true
  is_listed = weighing.weighers.has(tx.user_id)
  earlier = before.weighing else return is_listed
  if earlier.id != weighing.id { return is_listed }
  earlier.weighers.all(id => weighing.weighers.has(id))
    and after.loads.all_changes(before.loads, (_, _, _) => is_listed)
}

// With `last_line`, this says which lines were written while the pile was on the scale.
pub fn weighings_keep_their_start(before: State, after: State) -> Bool {
  is_kept = match after.weighing {
    none => true
    some(weighing) if weighing.id == before.weighing?.id =>
      weighing.lines_before == before.weighing?.lines_before
    some(weighing) => weighing.lines_before == before.lines.size()
  }

  is_kept and after.reweighings.all_changes(before.reweighings, (_, old_row, new_row) => {
    if old_row is not none { return true }
    finding = new_row?.finding else return true
    start = before.weighing?.lines_before else return true
    finding.lines_before == start
  })
}

// A Finding's type says that what it found is the sum of its loads.
pub fn findings_are_from_the_scale(before: State, after: State) -> Bool {
  after.reweighings.all_changes(before.reweighings, (_, old_row, new_row) => {
    if old_row is not none { return true }
    finding = new_row?.finding else return true
    before.weighing is some(weighing)
      and after.weighing is none
      and finding.weighers == weighing.weighers
      and finding.loads == before.loads.all().to_list().map(((_, weight)) => weight)
  })
}

// A Finding's type says that its shares are in proportion to what it lists for each grower. This
// says that it lists what they really had.
pub fn shares_are_of_the_pile(before: State, after: State) -> Bool {
  after.reweighings.all_changes(before.reweighings, (_, old_row, new_row) => {
    if old_row is not none { return true }
    finding = new_row?.finding else return true
    finding.in_book == before.total
      and finding.last_line == before.lines.size()
      and finding.shares.all(share => before.weights.get(share.grower_id) == share.had)
  })
}

pub fn reweighings_go_in_order(before: State, after: State) -> Bool {
  after.reweighings.all_changes(before.reweighings, (number, old_row, new_row) => {
    row = new_row else return false
    match old_row {
      some(earlier) => earlier.status is :waiting and earlier.finding == row.finding
      none => row.status is :waiting
        and number == before.reweighings.size() + 1
        and before.waiting_reweighing() is none
    }
  })
}

pub fn witness_is_another_grower(before: State, after: State, tx: Tx) -> Bool {
  after.reweighings.all_changes(before.reweighings, (_, _, new_row) => {
    row = new_row else return true
    :witnessed(witness, _) = row.status else return true
    witness == tx.user_id and may_witness_reweighing(before, tx, row.finding)
  })
}

pub fn may_witness_reweighing(db: State, tx: Tx, finding: Finding) -> Bool {
  if tx.role == Role.storekeeper.rank() or tx.user_id == finding.recorded_by { return false }
  if finding.weighers.has(tx.user_id) { return false }
  tx.role != Role.chair.rank() or has_a_delivery(db, tx.user_id, finding.last_line)
}

// It goes by the book as amended.
fn has_a_delivery(db: State, id: Str, last_line: Int) -> Bool {
  has_a_delivery_as_written(db, id, last_line) or has_a_delivery_as_amended(db.amendments, id)
}

fn has_a_delivery_as_written(db: State, id: Str, last_line: Int) -> Bool {
  claim result == db.has_written_delivery(id, last_line)

  db.lines.all().to_list().any(((number, line)) => {
    number <= last_line
      and line.grower_id == id
      and line.cause is :delivery
      and not db.is_struck_out(number)
      and not is_amended(db.amendments, :line(number))
  })
}

fn is_amended(all: Amendments, origin: Origin) -> Bool {
  claim result == amendments.is_amended(all, origin)

  all.all().to_list().any(((_, row)) => amends(row, origin))
}

fn has_a_delivery_as_amended(all: Amendments, id: Str) -> Bool {
  claim result == amendments.has_delivery(all, id)

  all.all().to_list().any(((number, row)) => {
    row.status is :witnessed(..)
      and row.proposal.fix is :entry(entry)
      and entry.way is :delivery
      and part_of(entry.right, id) > 0
      and is_last(all, number, entry.origin)
  })
}

fn is_last(all: Amendments, number: Int, origin: Origin) -> Bool {
  claim result == amendments.is_last(all, number, origin)

  not all.all()
    .keys()
    .any(other => other > number and all.get(other) is some(row) and amends(row, origin))
}

fn amends(row: Amendment, origin: Origin) -> Bool {
  row.status is :witnessed(..) and row.proposal.fix is :entry(entry) and entry.origin == origin
}

pub fn losses_are_witnessed(before: State, after: State) -> Bool {
  after.lines.all_new_values(
    before.lines,
    line => line.cause,
    cause => {
      :loss(number) = cause else return true
      before.reweighings.get(number)?.status is some(:waiting)
        and after.reweighings.get(number)?.status is some(:witnessed(..))
    },
  )
}

pub fn witness_takes_the_shares(before: State, after: State) -> Bool {
  after.reweighings.all_changes(before.reweighings, (_, _, new_row) => {
    row = new_row else return true
    if row.status is not :witnessed(..) { return true }
    before.total - after.total == row.finding.in_book - row.finding.found
      and after.weights.all_changes(before.weights, (id, old_weight, new_weight) => {
        (old_weight else 0) - (new_weight else 0) == row.finding.loss_of(id)
      })
  })
}

pub fn waiting_shares_are_covered(before: State, after: State) -> Bool {
  after.weights.all_changes(
    before.weights,
    (id, _, weight) => (weight else 0) >= after.held_back(id),
  )
}

// ## The amendments

pub fn amendments_go_in_order(before: State, after: State) -> Bool {
  after.amendments.all_changes(before.amendments, (number, old_row, new_row) => {
    row = new_row else return false
    match old_row {
      some(earlier) => earlier.status is :waiting and earlier.proposal == row.proposal
      none => row.status is :waiting
        and number == before.amendments.size() + 1
        and before.waiting_amendment() is none
    }
  })
}

pub fn proposals_are_of_the_book(before: State, after: State) -> Bool {
  after.amendments.all_changes(before.amendments, (_, old_row, new_row) => {
    if old_row is not none { return true }
    proposal = new_row?.proposal else return true
    proposal.last_line == before.lines.size()
      and proposal.accounts.all(account => account.before == before.weight_of(account.grower_id))
  })
}

pub fn one_thing_is_open(before: State, after: State) -> Bool {
  count_open(after) <= max(count_open(before), 1)
}

fn count_open(db: State) -> Int {
  Int(db.weighing is not none)
    + Int(db.waiting_reweighing() is not none)
    + Int(db.waiting_amendment() is not none)
}

pub fn reworked_lines_stand(before: State, after: State) -> Bool {
  after.lines.all_changes(before.lines, (_, _, new_line) => {
    :correction(number, _) = (new_line else return true).cause else return true
    after.amendments.all().values().all(row => {
      row.status is :withdrawn(..) or row.proposal.last_line < number
    })
  })
}

pub fn amendment_witness_is_another_grower(before: State, after: State, tx: Tx) -> Bool {
  after.amendments.all_changes(before.amendments, (_, _, new_row) => {
    row = new_row else return true
    :witnessed(witness, _) = row.status else return true
    witness == tx.user_id and may_witness_amendment(before, tx, row.proposal)
  })
}

pub fn may_witness_amendment(db: State, tx: Tx, proposal: Proposal) -> Bool {
  if tx.role == Role.storekeeper.rank() or tx.user_id == proposal.proposed_by { return false }
  if credits(proposal.fix, tx.user_id) or weighed(db, proposal.fix, tx.user_id) { return false }
  tx.role != Role.chair.rank() or has_a_delivery(db, tx.user_id, proposal.last_line)
}

pub fn may_object_to(db: State, tx: Tx, proposal: Proposal) -> Bool {
  if tx.role == Role.storekeeper.rank() or tx.user_id == proposal.proposed_by { return false }
  credits(proposal.fix, tx.user_id)
    or weighed(db, proposal.fix, tx.user_id)
    or may_witness_amendment(db, tx, proposal)
}

pub fn credits(fix: Fix, id: Str) -> Bool {
  :entry(entry) = fix else return false
  match entry.way {
    :delivery => part_of(entry.right, id) > part_of(entry.was, id)
    :sale => part_of(entry.right, id) < part_of(entry.was, id)
  }
}

pub fn weighed(db: State, fix: Fix, id: Str) -> Bool {
  :scale(number, _, _) = fix else return false
  db.reweighings.get(number) is some(row)
    and (row.finding.recorded_by == id or row.finding.weighers.has(id))
}

fn part_of(version: Version, id: Str) -> Int {
  if version.grower_id == id { version.weight.units } else { 0 }
}

pub fn amendment_lines_are_witnessed(before: State, after: State) -> Bool {
  after.lines.all_new_values(
    before.lines,
    line => line.cause,
    cause => {
      :amendment(number) = cause else return true
      before.amendments.get(number)?.status is some(:waiting)
        and after.amendments.get(number)?.status is some(:witnessed(..))
    },
  )
}

pub fn reworking_is_witnessed(before: State, after: State) -> Bool {
  after.reworked.all_changes(before.reworked, (_, _, new_row) => {
    row = new_row else return false
    before.amendments.get(row.amendment)?.status is some(:waiting)
      and after.amendments.get(row.amendment)?.status is some(:witnessed(..))
  })
}

pub fn witness_makes_the_changes(before: State, after: State) -> Bool {
  after.amendments.all_changes(before.amendments, (_, _, new_row) => {
    row = new_row else return true
    if row.status is not :witnessed(..) { return true }
    row.proposal.accounts.all(
      account => has_changed(before, after, row.proposal, account.grower_id)
    )
      and after.weights.all_changes(
        before.weights,
        (id, _, _) => has_changed(before, after, row.proposal, id),
      )
  })
}

fn has_changed(before: State, after: State, proposal: Proposal, id: Str) -> Bool {
  after.weight_of(id).units - before.weight_of(id).units
    == proposal.accounts.sum(it => if it.grower_id == id {
      it.after.units - it.before.units
    } else {
      0
    })
}

// ## The dates

pub fn entries_are_dated_now(before: State, after: State, tx: Tx) -> Bool {
  is_dated = if after.weighing?.id == before.weighing?.id {
    after.weighing?.started_at == before.weighing?.started_at
  } else {
    (after.weighing?.started_at else tx.now) == tx.now
  }

  is_dated
    and after.lines.all_new_values(before.lines, line => line.at, at => at == tx.now)
    and after.reweighings.all_changes(before.reweighings, (_, old_row, new_row) => {
      row = new_row else return true
      match row.status {
        :waiting => old_row is not none or row.finding.at == tx.now
        :witnessed(_, at) | :withdrawn(_, at, _) => at == tx.now
      }
    })
    and after.amendments.all_changes(before.amendments, (_, old_row, new_row) => {
      row = new_row else return true
      match row.status {
        :waiting => old_row is not none or row.proposal.at == tx.now
        :witnessed(_, at) | :withdrawn(_, at, _) => at == tx.now
      }
    })
}

// ## The people

pub fn chair_names_people(before: State, after: State, tx: Tx) -> Bool {
  after.names.all_changes(before.names, (_, _, name) => {
    name is not none and tx.role >= Role.chair.rank()
  })
}

// Only a chair can block or demote anyone, so nobody else's change has to look through the codes.
pub fn code_makers_are_serving(before: State, after: State, tx: Tx) -> Bool {
  if tx.role != Role.chair.rank() {
    return after.code_makers.all_new_values(before.code_makers, id => id, _ => false)
  }

  after.code_makers.all_new_values(before.code_makers, id => id, id => id == tx.user_id)
    and after.code_makers.all().values().all(id => {
      tx.members.get(id) is some(maker) and maker.role == Role.chair.rank() and not maker.disabled
    })
}

// A loss or an amendment is written by its witness, and has rules of its own.
pub fn storekeeper_writes_lines(before: State, after: State, tx: Tx) -> Bool {
  after.lines.all_new_values(
    before.lines,
    line => (line.written_by, line.cause is :loss(_) | :amendment(_)),
    ((writer, by_witness)) => writer == tx.user_id
      and (by_witness or tx.role == Role.storekeeper.rank()),
  )
}

pub fn storekeeper_weighs(before: State, after: State, tx: Tx) -> Bool {
  is_storekeeper = tx.role == Role.storekeeper.rank()
  (is_storekeeper or after.weighing == before.weighing)
    and after.loads.all_changes(before.loads, (_, _, _) => is_storekeeper)
    and after.reweighings.all_new_values(
      before.reweighings,
      reweighing => reweighing.finding.recorded_by,
      recorder => recorder == tx.user_id and is_storekeeper,
    )
    and after.reweighings.all_new_values(
      before.reweighings,
      reweighing => reweighing.status,
      status => {
        :withdrawn(by, _, _) = status else return true
        is_storekeeper and by == tx.user_id
      },
    )
}

pub fn storekeeper_proposes(before: State, after: State, tx: Tx) -> Bool {
  after.amendments.all_changes(before.amendments, (_, _, new_row) => {
    row = new_row else return true
    signed = match row.status {
      :waiting => row.proposal.proposed_by
      :withdrawn(by, _, _) => by
      :witnessed(..) => return true
    }

    signed == tx.user_id and tx.role == Role.storekeeper.rank()
  })
}

// Until a sale is amended, access.deal goes by its deal's owner, so this is what keeps one grower's
// price from another.
pub fn deals_are_the_sellers(before: State, after: State) -> Bool {
  after.deals.all_changes(before.deals, (number, _, new_deal) => {
    deal = new_deal else return true
    after.lines.get(number) is some(line) and line.cause is :sale and line.grower_id == deal.owner
  })
    and after.added_deals.all_changes(before.added_deals, ((number, reweighing), _, new_deal) => {
      deal = new_deal else return true
      after.amendments.get(number)?.proposal.fix is some(:entry(entry))
        and entry.origin == :added(number, reweighing)
        and entry.way is :sale
        and entry.right.grower_id == deal.owner
    })
}

pub fn objections_are_own(before: State, after: State, tx: Tx) -> Bool {
  after.objections.all_changes(before.objections, ((number, objector), earlier, _) => {
    row = before.reweighings.get(number) else return false
    objector == tx.user_id
      and earlier is none
      and row.status is :waiting
      and may_witness_reweighing(before, tx, row.finding)
  })
    and after.amendment_objections.all_changes(
      before.amendment_objections,
      ((number, objector), earlier, _) => {
        row = before.amendments.get(number) else return false
        objector == tx.user_id
          and earlier is none
          and row.status is :waiting
          and may_object_to(before, tx, row.proposal)
      },
    )
}
