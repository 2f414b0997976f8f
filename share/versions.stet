// What a delivery or a sale says, which an amendment can change.
import ./kilograms { Kg, Weight }

// Whose an entry is, and how heavy. Zero means that it never happened.
pub data Version { grower_id: Text, weight: Weight }

// What a line of the book says today. `amended` is what its last witnessed amendment says is right.
pub fn of_line(grower_id: Str, change: Kg, is_struck_out: Bool, amended: Version?) -> Version {
  amended else Version { grower_id, weight: if is_struck_out { 0 } else { change.abs() } }
}
