// What a settlement has to say, in the terms that the claims on `settle` use. These functions
// repeat some of the code's arithmetic on purpose. If they called that code, one slip would change
// both.
import time
import ./deal { Deal, Extra, Fee, Loan, Party, Replacement, Return, Sale, TradeIn, Trader }
import ./money { Amount, Money }
import ./policy { Policy }
import ./settlement { Cause, Debt, Part, Transfer }

// Each part of the deal is listed once and in order, and nothing else is.
pub spec fn lists_deal(
  parts: [Part],
  deal: Deal,
  interest: Int,
  replacement: Replacement?,
) -> Bool {
  parts.size == part_count(deal)
    and is_car(parts[0], deal.sale)
    and (if deal.trade_in is some(trade_in) { is_trade_in(parts[1], trade_in, replacement) })
    and (every at, extra in deal.extras { is_extra(parts[first_extra(deal) + at], extra) })
    and (every at, fee in deal.fees { is_fee(parts[first_fee(deal) + at], fee) })
    and (if deal.loan is not none { is_interest(parts[parts.size - 1], interest) })
}

// The positions of those parts, which follow the car and any trade-in.
pub spec fn first_extra(deal: Deal) -> Int {
  if deal.trade_in is none { 1 } else { 2 }
}

spec fn first_fee(deal: Deal) -> Int { first_extra(deal) + deal.extras.size }

spec fn part_count(deal: Deal) -> Int {
  first_fee(deal) + deal.fees.size + (if deal.loan is none { 0 } else { 1 })
}

// The car goes back to the seller, whoever described it.
spec fn is_car(part: Part, sale: Sale) -> Bool {
  part.item == :car
    and part.value == sale.price
    and part.holder == :seller
    and part.handed_back_to == :seller
}

spec fn is_trade_in(part: Part, trade_in: TradeIn, replacement: Replacement?) -> Bool {
  part.item == :trade_in
    and part.value == trade_in.agreed_value
    and part.holder == trade_in.taken_by.party
    and if goes_back(trade_in, replacement) {
      part.handed_back_to == :buyer and part.paid_out == 0
    } else {
      part.handed_back_to is none and part.paid_out == trade_in.agreed_value
    }
}

// The buyer gets the trade-in itself if it's still there, and its holder sells no replacement.
spec fn goes_back(trade_in: TradeIn, replacement: Replacement?) -> Bool {
  not trade_in.is_resold and (if replacement is some(car) { car.sold_by != trade_in.taken_by })
}

spec fn is_extra(part: Part, extra: Extra) -> Bool {
  part.item == :extra(extra.name)
    and part.value == extra.price
    and part.holder == extra.sold_by.party
    and part.handed_back_to is none
}

spec fn is_fee(part: Part, fee: Fee) -> Bool {
  part.item == :fee(fee.name)
    and part.value == fee.amount
    and part.holder == fee.collected_by.party
    and part.handed_back_to is none
}

spec fn is_interest(part: Part, interest: Int) -> Bool {
  part.item == :loan_interest
    and part.value.units == interest
    and part.holder == :lender
    and part.handed_back_to is none
    and part.spent == part.value
}

// These three are in cents, and are 0 if there's no loan.
pub spec fn loan_payoff(deal: Deal, request: Return) -> Int {
  loan = deal.loan else return 0
  days_late = time.days_between(loan.quote_good_through, request.on)
  added = if days_late > 0 { (loan.per_day.units * days_late + 99) / 100 } else { 0 }
  loan.quote.units - cents_since_quote(loan) + added
}

pub spec fn loan_interest(deal: Deal, request: Return) -> Int {
  loan = deal.loan else return 0
  loan_payoff(deal, request) + loan.installments_paid.units - loan.borrowed.units
}

pub spec fn loan_moved(deal: Deal, request: Return) -> Int {
  if request.replacement?.moves_loan == true {
    min(loan_payoff(deal, request), request.replacement_price())
  } else {
    0
  }
}

// `after` is the same loan with the same quote, once the buyer has paid one more installment.
pub spec fn differs_by_installment(before: Loan, after: Loan, installment: Amount) -> Bool {
  after.installments_paid.units == before.installments_paid.units + installment.units
    and cents_since_quote(after) == cents_since_quote(before) + installment.units
    and after.borrowed == before.borrowed
    and after.quote == before.quote
    and after.quote_good_through == before.quote_good_through
    and after.per_day == before.per_day
}

pub spec fn cents_since_quote(loan: Loan) -> Int {
  if loan.paid_since_quote is some(amount) { amount.units } else { 0 }
}

// What's listed as spent is what was used up, after this many days and this much distance.
pub spec fn lists_spent(
  parts: [Part],
  policy: Policy,
  deal: Deal,
  days: Int,
  distance: Int,
) -> Bool {
  parts.size == part_count(deal)
    and parts[0].spent.units == car_spent(policy, deal.sale, distance)
    and (if deal.trade_in is not none { parts[1].spent == 0 })
    and (every at, extra in deal.extras {
      parts[first_extra(deal) + at].spent.units == extra_spent(extra, days, distance)
    })
    and (every at, fee in deal.fees { parts[first_fee(deal) + at].spent.units == fee_spent(fee) })
}

// These three are in cents, rounded down. A rate's units are hundredths of a cent.
spec fn car_spent(policy: Policy, sale: Sale, distance: Int) -> Int {
  min(max(distance - policy.free_distance, 0) * policy.distance_rate.units / 100, sale.price.units)
}

pub spec fn extra_spent(extra: Extra, days: Int, distance: Int) -> Int {
  price = extra.price.units
  match extra.cover {
    :service(plan) => price * plan.visits_used / plan.visits
    :warranty(warranty) => {
      by_time = price * days / warranty.term_days
      by_distance = if warranty.term_distance is some(term) { price * distance / term } else { 0 }
      min(max(by_time, by_distance) + warranty.claims_paid.units, price)
    }
  }
}

spec fn fee_spent(fee: Fee) -> Int {
  if fee.status is :passed_on(passed_on) {
    fee.amount.units - passed_on.recoverable.units
  } else {
    0
  }
}

// The cents that a trader is up once the car is back, if nothing were repaid: what it was paid,
// less what was used up of the things that it sold or collected for. The trade-in was swapped for
// its agreed value, which left nobody up or down.
pub spec fn takings(trader: Trader, policy: Policy, deal: Deal, days: Int, distance: Int) -> Int {
  sale = deal.sale
  from_car = match trader {
    :seller => sale.price.units - sale.commission.units - car_spent(policy, sale, distance)
    :marketplace => sale.commission.units
  }

  from_car + from_extras(trader, deal.extras, days, distance) + from_fees(trader, deal.fees)
}

pub spec fn from_extras(trader: Trader, extras: [Extra], days: Int, distance: Int) -> Int {
  extras.sum(extra => {
    if extra.sold_by == trader { extra.price.units - extra_spent(extra, days, distance) } else { 0 }
  })
}

pub spec fn from_fees(trader: Trader, fees: [Fee]) -> Int {
  fees.sum(fee => if fee.collected_by == trader { fee.amount.units - fee_spent(fee) } else { 0 })
}

// The cents that a trader paid under its warranties beyond their prices, which `takings` leaves
// out. One warranty's unused price doesn't cover another's claims.
pub spec fn uncovered_claims(trader: Trader, extras: [Extra]) -> Int {
  extras.sum(extra => if extra.sold_by == trader { beyond_price(extra) } else { 0 })
}

spec fn beyond_price(extra: Extra) -> Int { max(claims_paid(extra) - extra.price.units, 0) }

spec fn claims_paid(extra: Extra) -> Int {
  if extra.cover is :warranty(warranty) { warranty.claims_paid.units } else { 0 }
}

// Whoever sold this extra gets back all that it paid for it, in claims and to the buyer: either the
// price covers that, or the other trader owes the rest.
pub spec fn is_made_whole(extra: Extra, part: Part, debts: [Debt]) -> Bool {
  shortfall = claims_paid(extra) + part.paid_out.units - extra.price.units
  shortfall <= 0 or debts.any(owed => {
    owed.cause == :claims_repaid(part.item)
      and owed.transfer.gain(extra.sold_by.party) >= shortfall
      and owed.transfer.gain(:buyer) == 0
  })
}

// The cents' worth of cars that a trader hands the buyer: the trade-in, a replacement or both.
pub spec fn handed_over(trader: Trader, deal: Deal, replacement: Replacement?) -> Int {
  returns_trade_in = deal.trade_in is some(trade_in)
    and trade_in.taken_by == trader
    and goes_back(trade_in, replacement)
  (if returns_trade_in { deal.trade_in_value() } else { 0 })
    + (if replacement is some(car) and car.sold_by == trader { car.price.units } else { 0 })
}

// The cents that a trader is owed apart from the parts: for the trade-in that it credited, the
// commission that it paid and a replacement that it sells. The marketplace owes the commission.
pub spec fn credits(trader: Trader, deal: Deal, replacement: Replacement?) -> Int {
  (if deal.trade_in?.taken_by == trader { deal.trade_in_value() } else { 0 })
    + (if trader == :seller { deal.sale.commission.units } else { -deal.sale.commission.units })
    + (if replacement is some(car) and car.sold_by == trader { car.price.units } else { 0 })
}

// Every debt that the return gives rise to, each under its own cause.
pub spec fn debts_of(
  parts: [Part],
  spent_borne_by: Party,
  deal: Deal,
  to_lender: Amount,
  replacement: Replacement?,
) -> [Debt] {
  for_trade_in = if deal.trade_in is some(trade_in) {
    debt(:trade_in_credit, :buyer, trade_in.taken_by.party, trade_in.agreed_value)
  } else {
    []
  }

  for_replacement = if replacement is some(car) {
    debt(:replacement, :buyer, car.sold_by.party, car.price)
  } else {
    []
  }

  debts_for_parts(parts, parts.size, spent_borne_by, deal)
    + for_trade_in
    + debt(:commission, :marketplace, :seller, deal.sale.commission)
    + debt(:loan_repaid, :buyer, :lender, to_lender)
    + for_replacement
}

// The debts for the first `count` parts.
pub spec fn debts_for_parts(
  parts: [Part],
  count: Int,
  spent_borne_by: Party,
  deal: Deal,
) -> [Debt] {
  // Every repayment for those parts is in the list.
  claim every at, extra in deal.extras {
    if first_extra(deal) + at < count <= parts.size {
      every owed in debt_for_claims(extra, spent_borne_by) { result.has(owed) }
    }
  }

  if count <= 0 or count > parts.size { return [] }
  part = parts[count - 1]
  waived = if spent_borne_by == :buyer {
    []
  } else {
    debt(:waived(part.item), spent_borne_by, :buyer, part.spent)
  }

  repaid = if deal.extras.get(count - 1 - first_extra(deal)) is some(extra) {
    debt_for_claims(extra, spent_borne_by)
  } else {
    []
  }

  debts_for_parts(parts, count - 1, spent_borne_by, deal)
    + debt(:paid_out(part.item), part.holder, :buyer, part.paid_out)
    + waived
    + repaid
}

spec fn debt_for_claims(extra: Extra, spent_borne_by: Party) -> [Debt] {
  amount = Money.units(repayment(extra, spent_borne_by))
  debt(:claims_repaid(:extra(extra.name)), spent_borne_by, extra.sold_by.party, amount)
}

// The cents of claims that are repaid in all.
pub spec fn total_repaid(extras: [Extra], spent_borne_by: Party) -> Int {
  claim if spent_borne_by == :buyer { result == 0 }
  claim if spent_borne_by == :seller { result == uncovered_claims(:marketplace, extras) }
  claim if spent_borne_by == :marketplace { result == uncovered_claims(:seller, extras) }

  extras.sum(extra => repayment(extra, spent_borne_by))
}

// The cents of claims that are repaid to whoever sold an extra, if the other trader is to blame.
spec fn repayment(extra: Extra, spent_borne_by: Party) -> Int {
  if spent_borne_by == :buyer or spent_borne_by == extra.sold_by.party {
    0
  } else {
    beyond_price(extra)
  }
}

// A warranty whose claims are beyond its price has nothing paid out, so its repayment is enough.
pub proof fn repayment_is_enough(
  parts: [Part],
  deal: Deal,
  to_lender: Amount,
  replacement: Replacement?,
  at: Int,
) {
  require 0 <= at < deal.extras.size and first_extra(deal) + at < parts.size

  spec extra = deal.extras[at]
  spec part = parts[first_extra(deal) + at]
  spec to_blame = deal.sale.described_by
  claim if extra.sold_by != to_blame
      and part.item == :extra(extra.name)
      and part.paid_out.units <= max(extra.price.units - claims_paid(extra), 0) {
    is_made_whole(extra, part, debts_of(parts, to_blame.party, deal, to_lender, replacement))
  }

  prove every owed in debt_for_claims(extra, to_blame.party) {
    debts_for_parts(parts, parts.size, to_blame.party, deal).has(owed)
  }
}

// A debt of nothing isn't listed.
spec fn debt(cause: Cause, from: Party, to: Party, amount: Amount) -> [Debt] {
  if amount == 0 { [] } else { [Debt { cause, transfer: Transfer { from, to, amount } }] }
}
