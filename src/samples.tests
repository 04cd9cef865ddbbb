// Draws random policies, deals and returns for other tests. Every return is within its guarantee.
import random
import time
import ./deal {
  Cover, Deal, Extra, Fee, FeeStatus, Loan, PassedOn, Replacement, Return, Sale, ServicePlan,
  TradeIn, Trader, Warranty,
}
import ./money { Amount, Money, Rate }
import ./policy { Policy }

// Zero and tiny amounts are common, so that ties and rounding come up.
fn draw_cents(edit rng: random.Rng) -> Amount {
  Money.units(rng.below([1, 4, 1000, 5_000_000][rng.below(4)]))
}

fn draw_share(edit rng: random.Rng, whole: Amount) -> Amount {
  Money.units(rng.below(whole.units + 1))
}

fn draw_flag(edit rng: random.Rng) -> Bool { rng.below(2) == 0 }

fn draw_trader(edit rng: random.Rng) -> Trader {
  if draw_flag(edit rng) { :seller } else { :marketplace }
}

fn january(day: Int) -> time.Date { time.Date.of(2027, 1, day) else panic("that's a date") }

fn draw_extra(edit rng: random.Rng, name: Str) -> Extra {
  visits = 1 + rng.below(7)
  cover: Cover = if draw_flag(edit rng) {
    :service(ServicePlan { visits, visits_used: rng.below(visits + 1) })
  } else {
    :warranty(Warranty {
      term_days: 1 + rng.below(90),
      term_distance: if draw_flag(edit rng) { 1 + rng.below(5000) } else { none },
      claims_paid: draw_cents(edit rng),
    })
  }

  Extra { name, price: draw_cents(edit rng), sold_by: draw_trader(edit rng), cover }
}

fn draw_fee(edit rng: random.Rng, name: Str) -> Fee {
  amount = draw_cents(edit rng)
  passed_on = PassedOn { recoverable: draw_share(edit rng, amount) }
  status: FeeStatus = if draw_flag(edit rng) { :held } else { :passed_on(passed_on) }
  Fee { name, amount, collected_by: draw_trader(edit rng), status }
}

fn draw_loan(edit rng: random.Rng) -> Loan {
  quote = draw_cents(edit rng)
  installments_paid = draw_cents(edit rng)
  paid_since_quote = draw_share(edit rng, min(installments_paid, quote))
  Loan {
    borrowed: draw_share(edit rng, quote + installments_paid - paid_since_quote),
    installments_paid,
    paid_since_quote: if installments_paid == 0 and draw_flag(edit rng) {
      none
    } else {
      paid_since_quote
    },
    quote,
    quote_good_through: january(1 + rng.below(31)),
    per_day: Rate.units(draw_cents(edit rng).units * [1, 100][rng.below(2)]),
  }
}

pub fn draw_deal(edit rng: random.Rng) -> Deal {
  price = draw_cents(edit rng)
  commission = draw_share(edit rng, price)
  var deal = Deal {
    sale: Sale { price, commission, delivered_on: january(1), described_by: draw_trader(edit rng) },
  }

  if rng.below(4) > 0 {
    deal.trade_in = TradeIn {
      agreed_value: draw_cents(edit rng),
      taken_by: draw_trader(edit rng),
      is_resold: draw_flag(edit rng),
    }
  }

  for n in 0..rng.below(4) { deal.extras.push(draw_extra(edit rng, "Extra {n}")) }
  for n in 0..rng.below(4) { deal.fees.push(draw_fee(edit rng, "Fee {n}")) }
  if draw_flag(edit rng) { deal.loan = draw_loan(edit rng) }
  deal
}

pub fn draw_return(edit rng: random.Rng) -> Return {
  replacement = Replacement {
    price: draw_cents(edit rng),
    sold_by: draw_trader(edit rng),
    moves_loan: draw_flag(edit rng),
  }

  Return {
    on: january(1 + rng.below(31)),
    distance: rng.below(2000),
    reason: if draw_flag(edit rng) { "whim" } else { "rust" },
    replacement: if draw_flag(edit rng) { replacement } else { none },
  }
}

pub fn draw_policy(edit rng: random.Rng) -> Policy {
  Policy {
    max_days: 30,
    max_distance: none,
    free_distance: rng.below(500),
    distance_rate: Rate.units(rng.below(10_000)),
    reasons: Map.of_pairs([("whim", :no_fault), ("rust", :misdescribed)]),
  }
}
