// Who owes whom, and why.
part of rules

// The workings give each debt its true cause, parties and amount.
pub spec fn lists_debts(settlement: Settlement, deal: Deal, replacement: Replacement?) -> Bool {
  to_lender = settlement.loan?.paid else 0
  settlement.debts
    == debts_of(settlement.parts, settlement.spent_borne_by, deal, to_lender, replacement)
}

// Every debt that the return gives rise to, each under its own cause.
pub spec fn debts_of(
  parts: [Part],
  spent_borne_by: Party,
  deal: Deal,
  to_lender: Amount,
  replacement: Replacement?,
) -> [Debt] {
  for_trade_in = if deal.trade_in is some(trade_in) {
    debt(:trade_in_credit, :buyer, trade_in.taken_by.party, trade_in.agreed_value)
  } else {
    []
  }

  for_replacement = if replacement is some(car) {
    debt(:replacement, :buyer, car.sold_by.party, car.price)
  } else {
    []
  }

  debts_for_parts(parts, spent_borne_by, deal)
    + for_trade_in
    + debt(:commission, :marketplace, :seller, deal.sale.commission)
    + debt(:loan_repaid, :buyer, :lender, to_lender)
    + for_replacement
}

// The debts for a deal's parts, or for the first few of them.
pub spec fn debts_for_parts(parts: [Part], spent_borne_by: Party, deal: Deal) -> [Debt] {
  // Every repayment for those parts is in the list.
  claim every at, extra in deal.extras {
    if first_extra(deal) + at < parts.size {
      every owed in debt_for_claims(extra, spent_borne_by) { result.has(owed) }
    }
  }

  part = parts.last() else return []
  earlier = parts[..parts.size - 1]
  waived = if spent_borne_by == :buyer {
    []
  } else {
    debt(:waived(part.item), spent_borne_by, :buyer, part.spent)
  }

  repaid = if deal.extras.get(earlier.size - first_extra(deal)) is some(extra) {
    debt_for_claims(extra, spent_borne_by)
  } else {
    []
  }

  debts_for_parts(earlier, spent_borne_by, deal)
    + debt(:paid_out(part.item), part.holder, :buyer, part.paid_out)
    + waived
    + repaid
}

// A debt of nothing isn't listed.
spec fn debt(cause: Cause, from: Party, to: Party, amount: Amount) -> [Debt] {
  if amount == 0 { [] } else { [Debt { cause, transfer: Transfer { from, to, amount } }] }
}

// The cents that a trader is owed apart from the parts: for the trade-in that it credited, the
// commission that it paid and a replacement that it sells. The marketplace owes the commission.
pub spec fn credits(trader: Trader, deal: Deal, replacement: Replacement?) -> Int {
  (if deal.trade_in?.taken_by == trader { deal.trade_in_value() } else { 0 })
    + (if trader == :seller { deal.sale.commission.units } else { -deal.sale.commission.units })
    + (if replacement is some(car) and car.sold_by == trader { car.price.units } else { 0 })
}
