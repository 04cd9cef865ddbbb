// Money, in one currency that has two decimal places.

pub type Money = Decimal(2)

// A price, a fee or a payment. Only a balance can be negative.
pub type Amount = Money where it >= 0, "can't be negative"

// Money for each day or unit of distance, which may be a fraction of a cent.
pub type Rate = Decimal(4) where it >= 0, "can't be negative"

pub const rate_units_per_cent = 100

// A total is more than Money holds.
pub data TooLarge {}
