// The claims that were paid under a warranty beyond its price, and who repays them.
part of rules

// The cents that a trader paid under its warranties beyond their prices, which `takings` leaves
// out. One warranty's unused price doesn't cover another's claims.
pub spec fn uncovered_claims(trader: Trader, extras: [Extra]) -> Int {
  extras.sum(extra => if extra.sold_by == trader { beyond_price(extra) } else { 0 })
}

spec fn beyond_price(extra: Extra) -> Int { max(claims_paid(extra) - extra.price.units, 0) }

spec fn claims_paid(extra: Extra) -> Int {
  if extra.cover is :warranty(warranty) { warranty.claims_paid.units } else { 0 }
}

// The cents of claims that are repaid in all.
pub spec fn total_repaid(extras: [Extra], spent_borne_by: Party) -> Int {
  claim if spent_borne_by == :buyer { result == 0 }
  claim if spent_borne_by == :seller { result == uncovered_claims(:marketplace, extras) }
  claim if spent_borne_by == :marketplace { result == uncovered_claims(:seller, extras) }

  extras.sum(extra => repayment(extra, spent_borne_by))
}

// The cents of claims that are repaid to whoever sold an extra, if the other trader is to blame.
spec fn repayment(extra: Extra, spent_borne_by: Party) -> Int {
  if spent_borne_by == :buyer or spent_borne_by == extra.sold_by.party {
    0
  } else {
    beyond_price(extra)
  }
}

spec fn debt_for_claims(extra: Extra, spent_borne_by: Party) -> [Debt] {
  amount = Money.units(repayment(extra, spent_borne_by))
  debt(:claims_repaid(:extra(extra.name)), spent_borne_by, extra.sold_by.party, amount)
}

// Whoever sold this extra gets back all that it paid for it, in claims and to the buyer: either the
// price covers that, or the other trader owes the rest.
pub spec fn is_made_whole(extra: Extra, part: Part, debts: [Debt]) -> Bool {
  shortfall = claims_paid(extra) + part.paid_out.units - extra.price.units
  shortfall <= 0 or debts.any(owed => {
    owed.cause == :claims_repaid(part.item)
      and owed.transfer.gain(extra.sold_by.party) >= shortfall
      and owed.transfer.gain(:buyer) == 0
  })
}

// A warranty whose claims are beyond its price has nothing paid out, so its repayment is enough.
pub proof fn repayment_is_enough(
  parts: [Part],
  deal: Deal,
  to_lender: Amount,
  replacement: Replacement?,
  at: Int,
) {
  require 0 <= at < deal.extras.size and first_extra(deal) + at < parts.size

  spec extra = deal.extras[at]
  spec part = parts[first_extra(deal) + at]
  spec to_blame = deal.sale.described_by
  claim if extra.sold_by != to_blame
      and part.item == :extra(extra.name)
      and part.paid_out.units <= max(extra.price.units - claims_paid(extra), 0) {
    is_made_whole(extra, part, debts_of(parts, to_blame.party, deal, to_lender, replacement))
  }

  prove every owed in debt_for_claims(extra, to_blame.party) {
    debts_for_parts(parts, to_blame.party, deal).has(owed)
  }
}
