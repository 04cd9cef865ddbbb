// Who owes whom, and why.
part of rules

// Every debt that the return gives rise to, each under its own cause.
pub spec fn debts_of(
  parts: [Part],
  spent_borne_by: Party,
  deal: Deal,
  to_lender: Amount,
  replacement: Replacement?,
) -> [Debt] {
  for_trade_in = if deal.trade_in is some(trade_in) {
    debt(:trade_in_credit, :buyer, trade_in.taken_by.party, trade_in.agreed_value)
  } else {
    []
  }

  for_replacement = if replacement is some(car) {
    debt(:replacement, :buyer, car.sold_by.party, car.price)
  } else {
    []
  }

  debts_for_parts(parts, parts.size, spent_borne_by, deal)
    + for_trade_in
    + debt(:commission, :marketplace, :seller, deal.sale.commission)
    + debt(:loan_repaid, :buyer, :lender, to_lender)
    + for_replacement
}

// The debts for the first `count` parts.
pub spec fn debts_for_parts(
  parts: [Part],
  count: Int,
  spent_borne_by: Party,
  deal: Deal,
) -> [Debt] {
  // Every repayment for those parts is in the list.
  claim every at, extra in deal.extras {
    if first_extra(deal) + at < count <= parts.size {
      every owed in debt_for_claims(extra, spent_borne_by) { result.has(owed) }
    }
  }

  if count <= 0 or count > parts.size { return [] }
  part = parts[count - 1]
  waived = if spent_borne_by == :buyer {
    []
  } else {
    debt(:waived(part.item), spent_borne_by, :buyer, part.spent)
  }

  repaid = if deal.extras.get(count - 1 - first_extra(deal)) is some(extra) {
    debt_for_claims(extra, spent_borne_by)
  } else {
    []
  }

  debts_for_parts(parts, count - 1, spent_borne_by, deal)
    + debt(:paid_out(part.item), part.holder, :buyer, part.paid_out)
    + waived
    + repaid
}

// A debt of nothing isn't listed.
spec fn debt(cause: Cause, from: Party, to: Party, amount: Amount) -> [Debt] {
  if amount == 0 { [] } else { [Debt { cause, transfer: Transfer { from, to, amount } }] }
}

// The cents that a trader is owed apart from the parts: for the trade-in that it credited, the
// commission that it paid and a replacement that it sells. The marketplace owes the commission.
pub spec fn credits(trader: Trader, deal: Deal, replacement: Replacement?) -> Int {
  (if deal.trade_in?.taken_by == trader { deal.trade_in_value() } else { 0 })
    + (if trader == :seller { deal.sale.commission.units } else { -deal.sale.commission.units })
    + (if replacement is some(car) and car.sold_by == trader { car.price.units } else { 0 })
}

pub spec fn owed_to_buyer(parts: [Part], spent_borne_by: Party) -> Int {
  total_paid_out(parts) + (if spent_borne_by == :buyer { 0 } else { total_spent(parts) })
}

pub spec fn owed_by(trader: Trader, parts: [Part], spent_borne_by: Party, repaid: Int) -> Int {
  paid_out_by(trader, parts)
    + (if spent_borne_by == trader.party { total_spent(parts) + repaid } else { -repaid })
}

// The extras among the first `count` parts.
pub spec fn extras_before(deal: Deal, count: Int) -> [Extra] {
  deal.extras[..min(max(count - first_extra(deal), 0), deal.extras.size)]
}
