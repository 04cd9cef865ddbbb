// Checks settlements against a model that follows the money. It plays the sale forward, and
// then makes the settlement's payments. Everyone should be back where they began, except
// for whoever bears what was used up. The model calls none of the library's helpers.
import random
import ./deal { Deal, Extra, Party, Return }
import ./policy { Policy }
import ./samples { draw_deal, draw_policy, draw_return }
import ../unwind { settle }

fn cents_used(extra: Extra, request: Return) -> Int {
  price = extra.price.units
  match extra.cover {
    :service(plan) => price * plan.visits_used / plan.visits
    :warranty(warranty) => {
      by_time = price * (request.on.day - 1) / warranty.term_days
      by_distance = warranty.term_distance.map(term => price * request.distance / term) else 0
      min(max(by_time, by_distance) + warranty.claims_paid.units, price)
    }
  }
}

// What an extra cost whoever sold it: its use, or all the claims that were paid if that's more.
fn cents_lost(extra: Extra, request: Return) -> Int {
  claims = if extra.cover is :warranty(warranty) { warranty.claims_paid.units } else { 0 }
  max(cents_used(extra, request), claims)
}

// How many cents each party is up, in money and goods, by its name. "gone" has what was used up.
type Worth { cents: Map<Text, Int> = Map() }

fn Worth.move(edit self, from: Str, to: Str, cents: Int) {
  @cents.get_or_insert(from, 0) -= cents
  @cents.get_or_insert(to, 0) += cents
}

fn Worth.of(self, name: Str) -> Int { @cents.get(name) else 0 }

// Where everyone stands once the car is back with the seller, and nothing has been repaid.
fn worth_before_settling(policy: Policy, deal: Deal, request: Return) -> Worth {
  var worth = Worth {}
  wear = max(request.distance - policy.free_distance, 0) * policy.distance_rate.units / 100
  worth.move("buyer", "seller", deal.sale.price.units)
  worth.move("seller", "marketplace", deal.sale.commission.units)
  worth.move("seller", "gone", min(wear, deal.sale.price.units))
  for extra in deal.extras {
    worth.move("buyer", extra.sold_by.name, extra.price.units)
    worth.move(extra.sold_by.name, "gone", cents_lost(extra, request))
  }

  for fee in deal.fees {
    worth.move("buyer", fee.collected_by.name, fee.amount.units)
    if fee.status is :passed_on(passed_on) {
      worth.move(fee.collected_by.name, "gone", fee.amount.units)
      worth.move("gone", fee.collected_by.name, passed_on.recoverable.units)
    }
  }

  // The trade-in was swapped for its agreed value, which left nobody up or down.
  worth
}

test "a settlement puts everyone back where they began, apart from what's spent" {
  var rng = random.new(1)
  for _ in 0..5000 {
    policy = draw_policy(edit rng)
    deal = draw_deal(edit rng)
    request = draw_return(edit rng)
    settlement = settle(policy, deal, request)

    var worth = worth_before_settling(policy, deal, request)
    for payment in settlement.payments {
      worth.move(payment.from.name, payment.to.name, payment.amount.units)
    }

    if request.replacement is some(car) { worth.move(car.sold_by.name, "buyer", car.price.units) }
    if deal.trade_in is some(trade_in) {
      is_kept = trade_in.is_resold or request.replacement?.sold_by == trade_in.taken_by
      expect (settlement.parts[1].handed_back_to is none) == is_kept
      if not is_kept {
        worth.move(trade_in.taken_by.name, "buyer", trade_in.agreed_value.units)
      }
    }

    // With nobody to blame, the buyer pays only for use, and the rest is the risk of selling it.
    if request.reason == "whim" {
      for extra in deal.extras {
        risk = cents_lost(extra, request) - cents_used(extra, request)
        worth.move("gone", extra.sold_by.name, risk)
      }
    }

    loser = if request.reason == "rust" { deal.sale.described_by.name } else { "buyer" }
    for party in Party.all {
      expect worth.of(party.name) == if party.name == loser { -worth.of("gone") } else { 0 }
    }
  }
}
