// The rules that every change to the State has to follow, whichever mutation made it. Each function
// says whether one rule holds, and state.stet gives it its name. They're written apart from the
// code that they check, so that one slip doesn't change both.
import server/saved_state { Tx }
import ./roles { Role }
import ./state { State }

// ## The weights

pub fn weights_add_up(before: State, after: State) -> Bool {
  after.weights.total_change(before.weights, weight => weight.units)
    == i128(after.total.units) - i128(before.total.units)
}

pub fn weights_follow_lines(before: State, after: State) -> Bool {
  after.lines.totals_match(
    before.lines,
    key: line => line.grower_id,
    amount: line => line.change.units,
    totals: after.weights,
    totals_before: before.weights,
    total: weight => weight.units,
  )
}

pub fn lines_stay(before: State, after: State) -> Bool {
  after.lines.all_old_rows(before.lines, _ => false)
    and after.deals.all_old_rows(before.deals, _ => false)
}

// ## The losses

// A Finding's type says that its shares are in proportion to what it lists for each grower. This
// says that it lists what they really had.
pub fn shares_are_of_the_pile(before: State, after: State) -> Bool {
  after.reweighings.all_changes(before.reweighings, (_, old_row, new_row) => {
    if old_row is not none { return true }
    finding = new_row?.finding else return true
    finding.in_book == before.total
      and finding.last_line == before.lines.size()
      and Set.of(finding.shares.map(share => share.grower_id)).size == finding.shares.size
      and finding.shares.all(share => before.weights.get(share.grower_id) == share.had)
  })
}

// ## The people

pub fn chair_names_people(before: State, after: State, tx: Tx) -> Bool {
  after.names.all_changes(before.names, (_, _, name) => {
    name is not none and tx.role >= Role.chair.rank()
  })
}

pub fn storekeeper_writes_lines(before: State, after: State, tx: Tx) -> Bool {
  after.lines.all_new_values(
    before.lines,
    line => line.written_by,
    writer => writer == tx.user_id and tx.role == Role.storekeeper.rank(),
  )
}

pub fn storekeeper_weighs(before: State, after: State, tx: Tx) -> Bool {
  is_storekeeper = tx.role == Role.storekeeper.rank()
  (is_storekeeper or after.weighing == before.weighing)
    and after.loads.all_changes(before.loads, (_, _, _) => is_storekeeper)
    and after.reweighings.all_new_values(
      before.reweighings,
      reweighing => reweighing.finding.recorded_by,
      recorder => recorder == tx.user_id and is_storekeeper,
    )
}
