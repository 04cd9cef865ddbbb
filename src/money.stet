// Money, in one currency that has two decimal places.

pub type Money = Decimal(2)

// A price, a fee or a payment. Only a balance can be negative.
pub type Amount = Money where it >= 0, "can't be negative"
