// The claims that compare two calls of `settle`. Those about one call are at its top.
part of unwind

// Sending the money through the marketplace changes only the payments, and never what they come to
// for any party. Nor does it change whether a return is settled.
pub proof fn only_the_route_changes(policy: Policy, deal: Deal, request: Return) {
  spec off = Policy { ..policy, through_marketplace: false }
  spec on = Policy { ..policy, through_marketplace: true }

  claim if settle(off, deal, request) returns direct and settle(on, deal, request) returns routed {
    routed == Settlement { ..direct, payments: routed.payments } and every party: Party {
      routed.payments.sum(payment => payment.gain(party))
        == direct.payments.sum(payment => payment.gain(party))
    }
  }

  claim if settle(off, deal, request) returns _ and settle(on, deal, request) fails _ { false }
  claim if settle(on, deal, request) returns _ and settle(off, deal, request) fails _ { false }
}

// If the buyer pays another installment after the quote, the settlement gives the lender exactly
// that much less, and the interest, which is the last part, stays as it was.
pub proof fn an_installment_counts_once(
  policy: Policy,
  unpaid: Deal,
  paid: Deal,
  request: Return,
  installment: Amount,
) {
  require unpaid.loan is some(before)
    and paid.loan is some(after)
    and differs_by_installment(before, after, installment)

  claim if settle(policy, unpaid, request) returns without
      and settle(policy, paid, request) returns settlement {
    lender_gets(settlement) == lender_gets(without) - installment.units
      and settlement.parts.last()?.value == without.parts.last()?.value
  }
}
