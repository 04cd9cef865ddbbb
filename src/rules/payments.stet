// Which payments clear the balances.
part of rules

// Any payment to the lender is the first, and the seller makes it. At most two others follow, each
// from a party that then still owes to one that's still owed.
pub spec fn is_netted(payments: [Transfer], balances: Balances) -> Bool {
  first = if balances.of(:lender) == 0 { 0 } else { 1 }
  payments.size <= first + 2 and every at, payment in payments {
    payment.amount > 0
      and if at < first {
        payment.from == :seller and payment.to == :lender and payment.amount == balances.of(:lender)
      } else {
        balances.after_lender(payment.from) < 0 < balances.after_lender(payment.to)
      }
  }
}

// Any payment to the lender is the first, and the seller makes it. At most two others follow, in
// their turns, each for all that the buyer or the seller then owes or is owed.
pub spec fn is_routed(payments: [Transfer], balances: Balances) -> Bool {
  first = if balances.of(:lender) == 0 { 0 } else { 1 }
  payments.size <= first + 2 and every at, payment in payments {
    party = if payment.to == :marketplace { payment.from } else { payment.to }
    payment.amount > 0
      and if at < first {
        payment.from == :seller and payment.to == :lender and payment.amount == balances.of(:lender)
      } else {
        turn(payment) > (if at == first { 0 } else { turn(payments[at - 1]) })
          and payment.gain(party) == balances.after_lender(party)
      }
  }
}

// Where a payment through the marketplace is listed. Any other has 0.
spec fn turn(payment: Transfer) -> Int {
  match (payment.from, payment.to) {
    (:buyer, :marketplace) => 1
    (:seller, :marketplace) => 2
    (:marketplace, :buyer) => 3
    (:marketplace, :seller) => 4
    else => 0
  }
}
