// Checks settlements against a model that follows the money. It plays the sale forward, and
// then makes the settlement's payments. Everyone should be back where they began, except
// for whoever bears what was used up. The model calls none of the library's helpers.
import random
import ./deal { Deal, Extra, Loan, Party, Return }
import ./policy { Policy }
import ./samples { draw_deal, draw_policy, draw_return }
import ../unwind { Money, Settlement, Transfer, settle }

fn cents_used(extra: Extra, request: Return) -> Int {
  price = extra.price.units
  match extra.cover {
    :service(plan) => price * plan.visits_used / plan.visits
    :warranty(warranty) => {
      by_time = price * (request.on.day - 1) / warranty.term_days
      by_distance = warranty.term_distance.map(term => price * request.distance / term) else 0
      min(max(by_time, by_distance) + warranty.claims_paid.units, price)
    }
  }
}

// What an extra cost whoever sold it: its use, or all the claims that were paid if that's more.
fn cents_lost(extra: Extra, request: Return) -> Int {
  claims = if extra.cover is :warranty(warranty) { warranty.claims_paid.units } else { 0 }
  max(cents_used(extra, request), claims)
}

// What the lender's books say that the buyer owes, with interest added a day at a time. They
// have every installment, even one that came after the quote, and keep fractions of a cent.
fn cents_owing(loan: Loan, request: Return) -> Int {
  var hundredths = 100 * (loan.quote.units - (loan.paid_since_quote?.units else 0))
  for day in 1..=request.on.day {
    if day > loan.quote_good_through.day { hundredths += loan.per_day.units }
  }

  hundredths.ceil_div(100)
}

// How many cents each party is up, in money and goods, by its name. "gone" has what was used up.
type Worth { cents: Map<Text, Int> = Map() }

fn Worth.move(edit self, from: Str, to: Str, cents: Int) {
  @cents.get_or_insert(from, 0) -= cents
  @cents.get_or_insert(to, 0) += cents
}

fn Worth.of(self, name: Str) -> Int { @cents.get(name) else 0 }

// Where everyone stands once the car is back with the seller, and nothing has been repaid.
fn worth_before_settling(policy: Policy, deal: Deal, request: Return) -> Worth {
  var worth = Worth {}
  wear = max(request.distance - policy.free_distance, 0) * policy.distance_rate.units / 100
  worth.move("buyer", "seller", deal.sale.price.units)
  worth.move("seller", "marketplace", deal.sale.commission.units)
  worth.move("seller", "gone", min(wear, deal.sale.price.units))
  for extra in deal.extras {
    worth.move("buyer", extra.sold_by.name, extra.price.units)
    worth.move(extra.sold_by.name, "gone", cents_lost(extra, request))
  }

  for fee in deal.fees {
    worth.move("buyer", fee.collected_by.name, fee.amount.units)
    if fee.status is :passed_on(passed_on) {
      worth.move(fee.collected_by.name, "gone", fee.amount.units)
      worth.move("gone", fee.collected_by.name, passed_on.recoverable.units)
    }
  }

  // What the lender gets beyond its advance is the price of borrowing, which is used up.
  if deal.loan is some(loan) {
    worth.move("lender", "buyer", loan.borrowed.units)
    worth.move("buyer", "lender", loan.installments_paid.units)
    worth.move(
      "lender",
      "gone",
      loan.installments_paid.units + cents_owing(loan, request) - loan.borrowed.units,
    )
  }

  // The trade-in was swapped for its agreed value, which left nobody up or down.
  worth
}

test "a settlement puts everyone back where they began, apart from what's spent" {
  through_marketplace = each(false, true)
  var rng = random.new(1)
  for _ in 0..10_000 {
    policy = Policy { ..draw_policy(edit rng), through_marketplace }
    deal = draw_deal(edit rng)
    request = draw_return(edit rng)
    settlement = settle(policy, deal, request)

    var worth = worth_before_settling(policy, deal, request)
    for payment in settlement.payments {
      worth.move(payment.from.name, payment.to.name, payment.amount.units)
    }

    if request.replacement is some(car) { worth.move(car.sold_by.name, "buyer", car.price.units) }
    if deal.trade_in is some(trade_in) {
      is_kept = trade_in.is_resold or request.replacement?.sold_by == trade_in.taken_by
      expect (settlement.parts[1].handed_back_to is none) == is_kept
      if not is_kept {
        worth.move(trade_in.taken_by.name, "buyer", trade_in.agreed_value.units)
      }
    }

    // A loan that's moved is worth as much to the lender as a payment, and the buyer owes it.
    if deal.loan is some(loan) and request.replacement is some(car) and car.moves_loan {
      worth.move("buyer", "lender", min(cents_owing(loan, request), car.price.units))
    }

    // With nobody to blame, the buyer pays only for use, and the rest is the risk of selling it.
    if request.reason == "whim" {
      for extra in deal.extras {
        risk = cents_lost(extra, request) - cents_used(extra, request)
        worth.move("gone", extra.sold_by.name, risk)
      }
    }

    loser = if request.reason == "rust" { deal.sale.described_by.name } else { "buyer" }
    for party in Party.all {
      expect worth.of(party.name) == if party.name == loser { -worth.of("gone") } else { 0 }
    }
  }
}

// The cents that the payments leave a party with.
fn cents_paid_to(party: Party, settlement: Settlement) -> Int {
  var worth = Worth {}
  for payment in settlement.payments {
    worth.move(payment.from.name, payment.to.name, payment.amount.units)
  }

  worth.of(party.name)
}

test "the buyer of a misdescribed car ends up as well off as one who didn't borrow" {
  var rng = random.new(3)
  for _ in 0..5000 {
    policy = draw_policy(edit rng)
    deal = draw_deal(edit rng)
    request = Return { ..draw_return(edit rng), reason: "rust" }
    loan = deal.loan else continue
    financed = settle(policy, deal, request)
    outright = settle(policy, Deal { ..deal, loan: none }, request)

    still_owed = cents_owing(loan, request) - cents_paid_to(:lender, financed)
    expect loan.borrowed.units
        - loan.installments_paid.units
        - still_owed
        + cents_paid_to(:buyer, financed)
      == cents_paid_to(:buyer, outright)
    expect financed.parts[..financed.parts.size - 1] == outright.parts
  }
}

// Turns a settlement's direct payments into ones that the marketplace handles. The lender's stays.
fn rerouted(direct: [Transfer]) -> List<Transfer> {
  var worth = Worth {}
  for payment in direct {
    if payment.to != :lender {
      worth.move(payment.from.name, payment.to.name, payment.amount.units)
    }
  }

  var collected = List<Transfer>(), paid = List<Transfer>()
  for party in [Party.buyer, Party.seller] {
    cents = worth.of(party.name)
    amount = Money.units(cents.abs())
    if cents < 0 {
      collected.push(Transfer { from: party, to: :marketplace, amount })
    }

    if cents > 0 {
      paid.push(Transfer { from: :marketplace, to: party, amount })
    }
  }

  direct.filter(payment => payment.to == :lender) + collected + paid
}

test "a marketplace that handles the money changes the payments' route, and nothing else" {
  var rng = random.new(4)
  for _ in 0..10_000 {
    policy = draw_policy(edit rng)
    deal = draw_deal(edit rng)
    request = draw_return(edit rng)
    direct = settle(policy, deal, request)
    expect settle(Policy { ..policy, through_marketplace: true }, deal, request)
      == Settlement { ..direct, payments: rerouted(direct.payments) }
  }
}
