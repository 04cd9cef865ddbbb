// Works out how much of a warranty or a service plan has been used, and what it cost beyond that.
import ./deal { Count, Extra, Term, Usage, Warranty }
import ./money { Amount, Money }
import ./rules { extra_spent }

// The share of the price that `used` is of `term`, rounded down to the cent.
fn used_share(price: Amount, used: Count, term: Term) -> Amount {
  claim result.units == min(price.units * used / term, price.units)

  if used >= term { return price }
  Money.units(Int(i128(price.units) * i128(used) / i128(term)))
}

// A warranty runs out by time or by distance, so whichever is further along counts.
fn warranty_used(price: Amount, warranty: Warranty, usage: Usage) -> Amount {
  var elapsed = used_share(price, usage.days, warranty.term_days)
  if warranty.term_distance is some(term) {
    elapsed = max(elapsed, used_share(price, usage.distance, term))
  }

  elapsed + min(warranty.claims_paid, price - elapsed)
}

pub fn used_value(extra: Extra, usage: Usage) -> Amount {
  claim result <= extra.price
  claim result.units == extra_spent(extra, usage.days, usage.distance)

  match extra.cover {
    :warranty(warranty) => warranty_used(extra.price, warranty, usage)
    :service(plan) => used_share(extra.price, plan.visits_used, plan.visits)
  }
}

// The claims that were paid under a warranty beyond its price.
pub fn excess_claims(extra: Extra) -> Amount {
  match extra.cover {
    :warranty(warranty) => max(warranty.claims_paid - extra.price, 0)
    :service(_) => 0
  }
}
