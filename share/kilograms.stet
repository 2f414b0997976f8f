// Weights, which are exact to a hundredth of a kilogram. That's also how they're shown, so the
// figures on a screen add up by hand.

pub type Kg = Decimal(2)

// About what all of Zanzibar harvests in a year. Below it, two weights can be multiplied.
pub const most: Kg = 10_000_000

// What a grower or the whole store holds.
pub type Weight = Kg where 0 <= it <= most, "Enter a weight in kilograms, such as 42.5."

// What goes on the scale.
pub type Amount = Kg where 0 < it <= most, "Enter a weight in kilograms, such as 42.5."
