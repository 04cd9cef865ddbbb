// The claims that were paid under a warranty beyond its price, and who repays them.
part of rules

// The cents that a trader paid under its warranties beyond their prices, which `takings` leaves
// out. One warranty's unused price doesn't cover another's claims.
spec fn uncovered_claims(trader: Trader, extras: [Extra]) -> Int {
  extras.sum(extra => if extra.sold_by == trader { beyond_price(extra) } else { 0 })
}

spec fn beyond_price(extra: Extra) -> Int { max(claims_paid(extra) - extra.price.units, 0) }

spec fn claims_paid(extra: Extra) -> Int {
  if extra.cover is :warranty(warranty) { warranty.claims_paid.units } else { 0 }
}

// The cents of claims that are repaid in all.
pub spec fn total_repaid(extras: [Extra], spent_borne_by: Party) -> Int {
  claim if spent_borne_by == :buyer { result == 0 }
  claim if spent_borne_by == :seller { result == uncovered_claims(:marketplace, extras) }
  claim if spent_borne_by == :marketplace { result == uncovered_claims(:seller, extras) }

  extras.sum(extra => repayment(extra, spent_borne_by))
}

// The cents of claims that are repaid to whoever sold an extra, if the other trader is to blame.
spec fn repayment(extra: Extra, spent_borne_by: Party) -> Int {
  if spent_borne_by == :buyer or spent_borne_by == extra.sold_by.party {
    0
  } else {
    beyond_price(extra)
  }
}

spec fn debt_for_claims(extra: Extra, spent_borne_by: Party) -> [Debt] {
  amount = Money.units(repayment(extra, spent_borne_by))
  debt(:claims_repaid(:extra(extra.name)), spent_borne_by, extra.sold_by.party, amount)
}

// The trader that didn't describe the car isn't out of pocket on any one warranty that it sold.
pub spec fn repays_each_warranty(parts: [Part], debts: [Debt], deal: Deal) -> Bool {
  parts.size >= first_fee(deal) and every at, extra in deal.extras {
    if extra.sold_by != deal.sale.described_by {
      is_made_whole(extra, parts[first_extra(deal) + at], debts)
    }
  }
}

// Whoever sold this extra gets back all that it paid for it, in claims and to the buyer: either the
// price covers that, or the other trader owes the rest.
spec fn is_made_whole(extra: Extra, part: Part, debts: [Debt]) -> Bool {
  shortfall = claims_paid(extra) + part.paid_out.units - extra.price.units
  shortfall <= 0 or debts.any(owed => {
    owed.cause == :claims_repaid(part.item)
      and owed.transfer.gain(extra.sold_by.party) >= shortfall
      and owed.transfer.gain(:buyer) == 0
  })
}

// The debts of a misdescribed car's return make every such warranty whole.
pub proof fn repayments_are_enough(
  parts: [Part],
  policy: Policy,
  deal: Deal,
  request: Return,
  to_lender: Amount,
) {
  require days_kept(deal.sale, request) >= 0
  require lists_deal(parts, deal, listed_interest(deal, request), request.replacement)
  require lists_spent(parts, policy, deal, days_kept(deal.sale, request), request.distance)
  require every part in parts { part.is_accounted_for() }

  spec debts = debts_of(parts, deal.sale.described_by.party, deal, to_lender, request.replacement)
  claim repays_each_warranty(parts, debts, deal)

  prove every at, extra in deal.extras {
    if extra.sold_by != deal.sale.described_by {
      is_made_whole(extra, parts[first_extra(deal) + at], debts)
    }
  } by {
    repayment_is_enough(parts, deal, to_lender, request.replacement, at)
  }
}

// A warranty whose claims are beyond its price has nothing paid out, so its repayment is enough.
proof fn repayment_is_enough(
  parts: [Part],
  deal: Deal,
  to_lender: Amount,
  replacement: Replacement?,
  at: Int,
) {
  require 0 <= at < deal.extras.size and first_extra(deal) + at < parts.size

  spec extra = deal.extras[at]
  spec part = parts[first_extra(deal) + at]
  spec to_blame = deal.sale.described_by
  claim if extra.sold_by != to_blame
      and part.item == :extra(extra.name)
      and part.paid_out.units <= max(extra.price.units - claims_paid(extra), 0) {
    is_made_whole(extra, part, debts_of(parts, to_blame.party, deal, to_lender, replacement))
  }

  prove every owed in debt_for_claims(extra, to_blame.party) {
    debts_for_parts(parts, to_blame.party, deal).has(owed)
  }
}
