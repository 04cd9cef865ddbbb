// Which payments clear the balances.
part of rules

// Each party's debts and its payments both come to its balance, and the balances add up to zero.
// Callers read the balances' fields, so this names each one as well as going through `of`, which
// the code uses too.
pub spec fn is_balanced(settlement: Settlement) -> Bool {
  Settlement { debts, balances, payments, .. } = settlement
  (every party: Party {
    payments.sum(payment => payment.gain(party)) == balances.of(party).units
      and debts.sum(owed => owed.transfer.gain(party)) == balances.of(party).units
  })
    and balances.buyer.units == payments.sum(payment => payment.gain(:buyer))
    and balances.seller.units == payments.sum(payment => payment.gain(:seller))
    and balances.marketplace.units == payments.sum(payment => payment.gain(:marketplace))
    and (balances.lender else 0).units == payments.sum(payment => payment.gain(:lender))
    and balances.buyer.units
        + balances.seller.units
        + balances.marketplace.units
        + (balances.lender else 0).units
      == 0
}

// On either route, any payment to the lender is the first, and the seller makes it. At most two
// others follow, and none is for nothing.
pub spec fn starts_with_lender(payments: [Transfer], balances: Balances) -> Bool {
  payments.size <= first_other(balances) + 2 and every at, payment in payments {
    payment.amount > 0
      and if at < first_other(balances) {
        payment.from == :seller and payment.to == :lender and payment.amount == balances.of(:lender)
      }
  }
}

// The position of the first payment that isn't the lender's.
spec fn first_other(balances: Balances) -> Int {
  if balances.of(:lender) == 0 { 0 } else { 1 }
}

// Once the lender is paid, money only moves from a party that still owes to one that's still owed.
pub spec fn is_netted(payments: [Transfer], balances: Balances) -> Bool {
  every at, payment in payments {
    if at >= first_other(balances) {
      balances.after_lender(payment.from) < 0 < balances.after_lender(payment.to)
    }
  }
}

// Once the lender is paid, the buyer and the seller each settle all that's left with the
// marketplace, in one payment and in their turns.
pub spec fn is_routed(payments: [Transfer], balances: Balances) -> Bool {
  first = first_other(balances)
  every at, payment in payments {
    party = if payment.to == :marketplace { payment.from } else { payment.to }
    if at >= first {
      turn(payment) > (if at == first { 0 } else { turn(payments[at - 1]) })
        and payment.gain(party) == balances.after_lender(party)
    }
  }
}

// Where a payment through the marketplace is listed. Any other has 0.
spec fn turn(payment: Transfer) -> Int {
  match (payment.from, payment.to) {
    (:buyer, :marketplace) => 1
    (:seller, :marketplace) => 2
    (:marketplace, :buyer) => 3
    (:marketplace, :seller) => 4
    else => 0
  }
}

// Neither the buyer nor the seller ever has to chase the other for money.
pub spec fn keeps_buyer_from_seller(payments: [Transfer]) -> Bool {
  every payment in payments { payment.gain(:buyer) == 0 or payment.gain(:seller) == 0 }
}
