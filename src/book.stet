// Writing in the book. Every change to a weight goes through `write_line`.
import calls { CallError }
import server/backend { Tx }
import ../share/kilograms { Kg, Weight }
import ./lines { Cause, Change, Line }
import ./rules
import ./state { State }

// Adds a line, and moves the grower's weight and the store's total with it. Returns its number.
pub fn write_line(
  edit db: State,
  tx: Tx,
  grower_id: Str,
  cause: Cause,
  change: Change,
  is_before_weighing: Bool = false,
) -> Int {
  if not db.names.has(grower_id) { fail calls.invalid("Choose a grower.", field: "grower_id") }
  weight = db.weight_of(grower_id) + change
  if weight < db.held_back(grower_id) { fail too_little(db, grower_id) }

  db.total = fitting(db.total + change)
  db.weights.put(grower_id, fitting(weight))
  number = db.lines.size() + 1
  db.lines.insert(number, Line {
    grower_id,
    cause,
    change,
    at: tx.now,
    written_by: tx.user_id,
    is_before_weighing,
  })

  number
}

fn too_little(db: State, grower_id: Str) -> CallError {
  held = db.held_back(grower_id)
  refusal = if held == 0 {
    calls.invalid("This grower has only \{free} kg in the store.", field: "weight")
  } else if db.waiting_amendment() is not none {
    calls.invalid(
      "This grower has only \{free} kg that's free. The rest is held back for an amendment that's waiting for a witness.",
      field: "weight",
    )
  } else {
    calls.invalid(
      "This grower has only \{free} kg that's free. The rest is her share of a loss that's waiting for a witness.",
      field: "weight",
    )
  }

  refusal.with_value("free", "{db.weight_of(grower_id) - held}")
}

fn fitting(weight: Kg) -> Weight {
  Weight.of(weight) else fail calls.invalid("That's more than a store can hold.", field: "weight")
}

// What any number of calls of `write_line` do, for the proof of a loop that makes them. They add
// the next lines, with this cause and this change's writer and time, move the weights and the total
// to match, and touch nothing else.
pub spec fn has_written(before: State, after: State, cause: Cause, tx: Tx) -> Bool {
  identical(after, State {
    ..before,
    lines: after.lines,
    weights: after.weights,
    total: after.total,
  })
    and after.weights.has_same_origin(before.weights)
    and rules.weights_add_up(before, after)
    and after.lines.has_same_origin(before.lines)
    and after.lines.size() >= before.lines.size()
    and every number: Int {
      if before.lines.row(number) is some(line) {
        after.lines.row(number) == line
      } else if after.lines.row(number) is some(line) {
        line.cause == cause
          and not line.is_before_weighing
          and line.written_by == tx.user_id
          and line.at == tx.now
          and before.lines.size() < number <= after.lines.size()
      }
    }
    and every id: Text { rules.weight_follows_lines(before, after, id) }
}
