// Whom a grower sold to, and for how much.
import ./kilograms { Kg }

pub type Buyer = Text where it.char_count() <= 60, "Keep the buyer's name to 60 characters."

// In Tanzanian shillings for a kilogram.
pub type Price = Int where 1 <= it <= 1_000_000, "Enter a price in whole shillings, such as 800."

// To the nearest shilling.
pub fn proceeds(weight: Kg, price: Price) -> Int { (weight * price).to_int(:half_up) }

expect proceeds(12.5, 801) == 10_013
