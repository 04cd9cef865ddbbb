// What becomes of each part of a deal.
part of rules

// Each part of the deal is listed once and in order, and nothing else is but any interest, in
// cents.
pub spec fn lists_deal(
  parts: [Part],
  deal: Deal,
  interest: Int?,
  replacement: Replacement?,
) -> Bool {
  parts.size == after_fees(deal) + (if interest is none { 0 } else { 1 })
    and is_car(parts[0], deal.sale)
    and (if deal.trade_in is some(trade_in) { is_trade_in(parts[1], trade_in, replacement) })
    and (every at, extra in deal.extras { is_extra(parts[first_extra(deal) + at], extra) })
    and (every at, fee in deal.fees { is_fee(parts[first_fee(deal) + at], fee) })
    and (if interest is some(cents) { is_interest(parts[after_fees(deal)], cents) })
}

// The positions of those parts, which follow the car and any trade-in.
spec fn first_extra(deal: Deal) -> Int {
  if deal.trade_in is none { 1 } else { 2 }
}

spec fn first_fee(deal: Deal) -> Int { first_extra(deal) + deal.extras.size }
spec fn after_fees(deal: Deal) -> Int { first_fee(deal) + deal.fees.size }

// The car goes back to the seller, whoever described it.
spec fn is_car(part: Part, sale: Sale) -> Bool {
  part.item == :car
    and part.value == sale.price
    and part.holder == :seller
    and part.handed_back_to == :seller
}

spec fn is_trade_in(part: Part, trade_in: TradeIn, replacement: Replacement?) -> Bool {
  part.item == :trade_in
    and part.value == trade_in.agreed_value
    and part.holder == trade_in.taken_by.party
    and if goes_back(trade_in, replacement) {
      part.handed_back_to == :buyer and part.paid_out == 0
    } else {
      part.handed_back_to is none and part.paid_out == trade_in.agreed_value
    }
}

// The buyer gets the trade-in itself if it's still there, and its holder sells no replacement.
spec fn goes_back(trade_in: TradeIn, replacement: Replacement?) -> Bool {
  not trade_in.is_resold and (if replacement is some(car) { car.sold_by != trade_in.taken_by })
}

spec fn is_extra(part: Part, extra: Extra) -> Bool {
  part.item == :extra(extra.name)
    and part.value == extra.price
    and part.holder == extra.sold_by.party
    and part.handed_back_to is none
}

spec fn is_fee(part: Part, fee: Fee) -> Bool {
  part.item == :fee(fee.name)
    and part.value == fee.amount
    and part.holder == fee.collected_by.party
    and part.handed_back_to is none
}

spec fn is_interest(part: Part, interest: Int) -> Bool {
  part.item == :loan_interest
    and part.value.units == interest
    and part.holder == :lender
    and part.handed_back_to is none
    and part.spent == part.value
}

// The trade-in is listed once, and is either handed back or paid out in full. `lists_deal` implies
// this today. It stays because it says what must never happen without using the parts' positions or
// `goes_back`, so a slip that's made in both the code and those would still be caught.
pub spec fn returns_once(parts: [Part], trade_in: TradeIn) -> Bool {
  parts.count(part => part.item == :trade_in) == 1 and every part in parts {
    if part.item == :trade_in {
      if part.handed_back_to == :buyer {
        part.paid_out == 0 and not trade_in.is_resold
      } else {
        part.paid_out == trade_in.agreed_value
      }
    }
  }
}

// What's listed as spent is what was used up, after this many days and this much distance.
pub spec fn lists_spent(
  parts: [Part],
  policy: Policy,
  deal: Deal,
  days: Int,
  distance: Int,
) -> Bool {
  parts.size >= after_fees(deal)
    and parts[0].spent.units == car_spent(policy, deal.sale, distance)
    and (if deal.trade_in is not none { parts[1].spent == 0 })
    and (every at, extra in deal.extras {
      parts[first_extra(deal) + at].spent.units == extra_spent(extra, days, distance)
    })
    and (every at, fee in deal.fees { parts[first_fee(deal) + at].spent.units == fee_spent(fee) })
}

// These three are in cents, rounded down. A rate's units are hundredths of a cent.
spec fn car_spent(policy: Policy, sale: Sale, distance: Int) -> Int {
  min(max(distance - policy.free_distance, 0) * policy.distance_rate.units / 100, sale.price.units)
}

pub spec fn extra_spent(extra: Extra, days: Int, distance: Int) -> Int {
  claim result <= extra.price.units

  price = extra.price.units
  match extra.cover {
    :service(plan) => price * plan.visits_used / plan.visits
    :warranty(warranty) => {
      by_time = price * days / warranty.term_days
      by_distance = if warranty.term_distance is some(term) { price * distance / term } else { 0 }
      min(max(by_time, by_distance) + warranty.claims_paid.units, price)
    }
  }
}

spec fn fee_spent(fee: Fee) -> Int {
  if fee.status is :passed_on(passed_on) {
    fee.amount.units - passed_on.recoverable.units
  } else {
    0
  }
}

pub spec fn total_paid_out(parts: [Part]) -> Int { parts.sum(part => part.paid_out.units) }

pub spec fn total_spent(parts: [Part]) -> Int { parts.sum(part => part.spent.units) }

spec fn paid_out_by(trader: Trader, parts: [Part]) -> Int {
  parts.sum(part => if part.holder == trader.party { part.paid_out.units } else { 0 })
}

// The trade-in is the only thing that a buyer can be handed.
pub spec fn total_handed_back(parts: [Part], deal: Deal) -> Int {
  if parts.any(part => part.handed_back_to == :buyer) { deal.trade_in_value() } else { 0 }
}
