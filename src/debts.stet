// Works out who owes whom for a deal's parts, its loan and a replacement.
import ./deal { Deal, Party, Replacement, Trader }
import ./extras { excess_claims }
import ./ledger { Ledger }
import ./loan { ClosedLoan }
import ./money { Money }
import ./parts { extra_at }
import ./rules {
  credits, debts_for_parts, debts_of, extras_before, first_extra, owed_by, owed_to_buyer,
  total_repaid,
}
import ./settlement { Carry, Part }

pub fn post_debts(
  deal: Deal,
  parts: [Part],
  spent_borne_by: Party,
  loan: ClosedLoan?,
  replacement: Replacement?,
) -> Ledger {
  spec owed = owed_to_buyer(parts, spent_borne_by)
  spec to_lender = loan?.figures.paid else 0
  spec owing = deal.trade_in_value()
    + to_lender.units
    + (if replacement is some(car) { car.price.units } else { 0 })
  spec repaid = total_repaid(deal.extras, spent_borne_by)

  proved require parts.size >= first_extra(deal) + deal.extras.size
  proved require spent_borne_by != :lender and every part in parts { part.is_repaid_by_trader() }
  claim fails == (owed + owing + repaid + deal.sale.commission.units > Int.max_value())
  claim if succeeds { result.balances.buyer.units == owed - owing }
  claim if succeeds { result.balances.lender == loan?.figures.paid }
  claim if succeeds {
    result.debts == debts_of(parts, spent_borne_by, deal, to_lender, replacement)
  }

  claim if succeeds {
    every trader: Trader {
      result.balances.of(trader.party).units
        == credits(trader, deal, replacement) - owed_by(trader, parts, spent_borne_by, repaid)
    }
  }

  var ledger = Ledger(has_lender: loan is not none)
  for at, part in parts {
    invariant ledger.balances.buyer.units == owed_to_buyer(parts[..at], spent_borne_by)
    invariant ledger.balances.lender == if loan is none { none } else { 0 }
    invariant ledger.turnover.units
      == ledger.balances.buyer.units + total_repaid(extras_before(deal, at), spent_borne_by)
    invariant ledger.debts == debts_for_parts(parts, at, spent_borne_by, deal)
    invariant every trader: Trader {
      ledger.balances.of(trader.party).units == -owed_by(
        trader,
        parts[..at],
        spent_borne_by,
        total_repaid(extras_before(deal, at), spent_borne_by),
      )
    }

    ledger.owe(part.holder, :buyer, part.paid_out, :paid_out(part.item))
    if spent_borne_by != :buyer {
      ledger.owe(spent_borne_by, :buyer, part.spent, :waived(part.item))
      if extra_at(deal, at) is some(extra) and extra.sold_by.party != spent_borne_by {
        ledger.owe(
          spent_borne_by,
          extra.sold_by.party,
          excess_claims(extra),
          :claims_repaid(:extra(extra.name)),
        )
      }
    }
  }

  // Prices are repaid in full, though the trade-in paid for some of them. Without this debt, the
  // buyer would get its value twice.
  if deal.trade_in is some(trade_in) {
    ledger.owe(:buyer, trade_in.taken_by.party, trade_in.agreed_value, :trade_in_credit)
  }

  ledger.owe(:marketplace, :seller, deal.sale.commission, :commission)
  if loan is some(closed) {
    ledger.owe(:buyer, :lender, closed.figures.paid, :loan_repaid)
  }

  if replacement is some(car) {
    ledger.owe(:buyer, car.sold_by.party, car.price, :replacement)
  }

  ledger
}

// `balance` is the buyer's, after paying for the replacement.
pub fn carry_into(car: Replacement, balance: Money) -> Carry {
  require balance.units > Int.min_value()

  top_up = max(-balance, 0)
  Carry { price: car.price, carried: car.price - top_up, top_up }
}
