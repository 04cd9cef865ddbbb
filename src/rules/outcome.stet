// What the buyer and the traders end up with.
part of rules

// All the cents that the buyer leaves with, going by the payments and not by the workings.
spec fn buyer_keeps(settlement: Settlement, deal: Deal, request: Return) -> Int {
  settlement.payments.sum(payment => payment.gain(:buyer))
    + total_handed_back(settlement.parts, deal)
    + request.replacement_price()
}

// The same, with what's paid to the lender on the buyer's behalf.
pub spec fn buyer_gets(settlement: Settlement, deal: Deal, request: Return) -> Int {
  buyer_keeps(settlement, deal, request) + settlement.payments.sum(payment => payment.gain(:lender))
}

// A replacement is paid for by all of the buyer's balance, after the loan, before any top-up.
pub spec fn carries_balance(settlement: Settlement, deal: Deal, request: Return) -> Bool {
  balance = buyer_keeps(settlement, deal, request) - total_handed_back(settlement.parts, deal)
  settlement.carry?.price == request.replacement?.price
    and if settlement.carry is some(carry) {
      carry.carried.units + carry.top_up.units == carry.price.units
        and carry.carried.units == min(carry.price.units, balance)
    }
}

// Counting every claim that it paid, a trader ends up where it was before the sale if the other
// misdescribed the car, since that one bears every loss. If nobody did, each is down by just what
// its own warranties' prices didn't cover.
pub spec fn restores_traders(
  settlement: Settlement,
  policy: Policy,
  deal: Deal,
  request: Return,
) -> Bool {
  every trader: Trader {
    loss = if not blames_description(policy, request) {
      uncovered_claims(trader, deal.extras)
    } else if trader == deal.sale.described_by {
      total_spent(settlement.parts)
        + uncovered_claims(:seller, deal.extras)
        + uncovered_claims(:marketplace, deal.extras)
    } else {
      0
    }

    takings(trader, policy, deal, days_kept(deal.sale, request), request.distance)
        - uncovered_claims(trader, deal.extras)
        + settlement.payments.sum(payment => payment.gain(trader.party))
        - handed_over(trader, deal, request.replacement)
      == -loss
  }
}

// The cents that a trader is up once the car is back, if nothing were repaid: what it was paid,
// less what was used up of the things that it sold or collected for. The trade-in was swapped for
// its agreed value, which left nobody up or down.
spec fn takings(trader: Trader, policy: Policy, deal: Deal, days: Int, distance: Int) -> Int {
  sale = deal.sale
  from_car = match trader {
    :seller => sale.price.units - sale.commission.units - car_spent(policy, sale, distance)
    :marketplace => sale.commission.units
  }

  from_car + from_extras(trader, deal.extras, days, distance) + from_fees(trader, deal.fees)
}

spec fn from_extras(trader: Trader, extras: [Extra], days: Int, distance: Int) -> Int {
  extras.sum(extra => {
    if extra.sold_by == trader { extra.price.units - extra_spent(extra, days, distance) } else { 0 }
  })
}

spec fn from_fees(trader: Trader, fees: [Fee]) -> Int {
  fees.sum(fee => if fee.collected_by == trader { fee.amount.units - fee_spent(fee) } else { 0 })
}

// The cents' worth of cars that a trader hands the buyer: the trade-in, a replacement or both.
spec fn handed_over(trader: Trader, deal: Deal, replacement: Replacement?) -> Int {
  returns_trade_in = deal.trade_in is some(trade_in)
    and trade_in.taken_by == trader
    and goes_back(trade_in, replacement)
  (if returns_trade_in { deal.trade_in_value() } else { 0 })
    + (if replacement is some(car) and car.sold_by == trader { car.price.units } else { 0 })
}
