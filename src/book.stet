// Writing in the book. Every change to a weight goes through `write_line`.
import calls
import server/backend { Tx }
import ../share/kilograms { Weight }
import ./lines { Cause, Change, Line }
import ./state { State }

// Adds a line, and moves the grower's weight and the store's total with it. Returns its number.
pub fn write_line(edit db: State, tx: Tx, grower_id: Str, cause: Cause, change: Change) -> Int {
  if not db.names.has(grower_id) { fail calls.invalid("Choose a grower.", field: "grower_id") }
  weight = db.weight_of(grower_id) + change
  if weight < 0 {
    fail calls.invalid(
      "Only \{weight} kg of this grower's seaweed is in the store.",
      field: "weight",
    ).with_value("weight", "{db.weight_of(grower_id)}")
  }

  db.total = fitting(db.total + change)
  db.weights.put(grower_id, fitting(weight))
  number = db.lines.size() + 1
  db.lines.insert(number, Line { grower_id, cause, change, at: tx.now, written_by: tx.user_id })
  number
}

fn fitting(weight: kilograms.Kg) -> Weight {
  Weight.of(weight) else fail calls.invalid("That's more than a store can hold.", field: "weight")
}
