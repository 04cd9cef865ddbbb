// What src/books.stet keeps true as it goes through a deal. These terms only carry the proof to
// `settle`, whose claims don't use them.
part of rules

// All that `settle` needs to know about the finished list of parts.
pub spec fn is_breakdown(
  parts: [Part],
  policy: Policy,
  deal: Deal,
  usage: Usage,
  interest: Int?,
  replacement: Replacement?,
) -> Bool {
  put_in = deal.cost() + (interest else 0)
  lists_deal(parts, deal, interest, replacement)
    and lists_spent(parts, policy, deal, usage.days, usage.distance)
    and (every part in parts { part.is_accounted_for() and part.is_repaid_by_trader() })
    and (if deal.trade_in is some(trade_in) { returns_once(parts, trade_in) })
    and total_handed_back(parts, deal) + total_paid_out(parts) + total_spent(parts)
      == put_in + deal.trade_in_value()
    and 0 <= total_spent(parts) <= put_in
    and every trader: Trader {
      paid_out_by(trader, parts) + handed_over(trader, deal, replacement)
        == takings(trader, policy, deal, usage.days, usage.distance)
          + credits(trader, deal, replacement)
    }
}

// `after` is `before`, followed by a part for each of these extras.
pub spec fn adds_extras(before: [Part], after: [Part], extras: [Extra], usage: Usage) -> Bool {
  adds_parts(before, after, extras.size, extras.sum(extra => extra.price.units))
    and (every at, extra in extras {
      part = after[before.size + at]
      is_extra(part, extra) and part.spent.units == extra_spent(extra, usage.days, usage.distance)
    })
    and every trader: Trader {
      paid_out_by(trader, after)
        == paid_out_by(trader, before) + from_extras(trader, extras, usage.days, usage.distance)
    }
}

// The same for fees.
pub spec fn adds_fees(before: [Part], after: [Part], fees: [Fee]) -> Bool {
  adds_parts(before, after, fees.size, fees.sum(fee => fee.amount.units))
    and (every at, fee in fees {
      part = after[before.size + at]
      is_fee(part, fee) and part.spent.units == fee_spent(fee)
    })
    and every trader: Trader {
      paid_out_by(trader, after) == paid_out_by(trader, before) + from_fees(trader, fees)
    }
}

// `after` has `count` more parts, whose `value` in cents is all paid out or spent.
spec fn adds_parts(before: [Part], after: [Part], count: Int, value: Int) -> Bool {
  after.size == before.size + count
    and before.is_prefix_of(after)
    and total_paid_out(after) >= total_paid_out(before)
    and total_paid_out(after) + total_spent(after)
      == total_paid_out(before) + total_spent(before) + value
}

pub spec fn owed_to_buyer(parts: [Part], spent_borne_by: Party) -> Int {
  total_paid_out(parts) + (if spent_borne_by == :buyer { 0 } else { total_spent(parts) })
}

pub spec fn owed_by(trader: Trader, parts: [Part], spent_borne_by: Party, repaid: Int) -> Int {
  paid_out_by(trader, parts)
    + (if spent_borne_by == trader.party { total_spent(parts) + repaid } else { -repaid })
}

// The cents of all the debts for a deal's parts, going by the deal and not by the list of them.
pub spec fn total_for_parts(
  policy: Policy,
  deal: Deal,
  usage: Usage,
  interest: Int,
  replacement: Replacement?,
  spent_borne_by: Party,
) -> Int {
  claim if interest >= 0 {
    result
      <= deal.cost() + deal.trade_in_value() + interest + total_repaid(deal.extras, spent_borne_by)
  }

  is_handed_back = deal.trade_in is some(trade_in) and goes_back(trade_in, replacement)
  refund(deal.sale.price.units, car_spent(policy, deal.sale, usage.distance), spent_borne_by)
    + (if is_handed_back { 0 } else { deal.trade_in_value() })
    + total_for_extras(deal.extras, usage, spent_borne_by)
    + total_for_fees(deal.fees, spent_borne_by)
    + refund(interest, interest, spent_borne_by)
}

// This includes the claims that are repaid.
pub spec fn total_for_extras(extras: [Extra], usage: Usage, spent_borne_by: Party) -> Int {
  extras.sum(
    extra => refund(
      extra.price.units,
      extra_spent(extra, usage.days, usage.distance),
      spent_borne_by,
    ) + repayment(extra, spent_borne_by)
  )
}

pub spec fn total_for_fees(fees: [Fee], spent_borne_by: Party) -> Int {
  fees.sum(fee => refund(fee.amount.units, fee_spent(fee), spent_borne_by))
}

spec fn refund(value: Int, spent: Int, spent_borne_by: Party) -> Int {
  if spent_borne_by == :buyer { value - spent } else { value }
}
