// Decides what becomes of each part of a deal. Blame plays no part here: it only decides who bears
// what's spent, which is the settlement's job.
import ./deal { Deal, Extra, Fee, Replacement, Sale, TradeIn, Trader, Usage }
import ./extras { used_value }
import ./loan { ClosedLoan }
import ./money { Amount }
import ./policy { Policy }
import ./rules {
  credits, from_extras, from_fees, handed_over, lists_deal, lists_spent, paid_out_by, returns_once,
  takings, total_handed_back, total_paid_out, total_spent,
}
import ./settlement { Part }

// The seller gets the car back, and repays its price less the wear.
fn car_part(policy: Policy, sale: Sale, usage: Usage) -> Part {
  spent = policy.distance_charge(usage.distance, sale.price)
  Part {
    item: :car,
    value: sale.price,
    holder: :seller,
    handed_back_to: :seller,
    paid_out: sale.price - spent,
    spent,
  }
}

// The trade-in is paid out at its agreed value if it's gone, or if its holder also sells the
// replacement, and so keeps it toward that car.
fn trade_in_part(trade_in: TradeIn, replacement: Replacement?) -> Part {
  part = Part { item: :trade_in, value: trade_in.agreed_value, holder: trade_in.taken_by.party }
  if trade_in.is_resold or replacement?.sold_by == trade_in.taken_by {
    Part { ..part, paid_out: part.value }
  } else {
    Part { ..part, handed_back_to: :buyer }
  }
}

fn extra_part(extra: Extra, usage: Usage) -> Part {
  spent = used_value(extra, usage)
  Part {
    item: :extra(extra.name),
    value: extra.price,
    holder: extra.sold_by.party,
    paid_out: extra.price - spent,
    spent,
  }
}

fn fee_part(fee: Fee) -> Part {
  paid_out = fee.status.recoverable(fee.amount)
  Part {
    item: :fee(fee.name),
    value: fee.amount,
    holder: fee.collected_by.party,
    paid_out,
    spent: fee.amount - paid_out,
  }
}

// The lender keeps the interest, so all of it is spent.
fn interest_part(interest: Amount) -> Part {
  Part { item: :loan_interest, value: interest, holder: :lender, spent: interest }
}

// The extra that `split` lists at this position, if it lists one there. A part's name can't be used
// to find it, since two extras may have the same one.
pub fn extra_at(deal: Deal, at: Size) -> read Extra? {
  deal.extras.get(at - if deal.trade_in is none { 1 } else { 2 })
}

// Lists the car, the trade-in, the extras, the fees and the loan's interest, in that order.
pub fn split(
  policy: Policy,
  deal: Deal,
  usage: Usage,
  loan: ClosedLoan?,
  replacement: Replacement?,
) -> List<Part> {
  spec interest = loan?.interest.units
  spec put_in = deal.cost() + (interest else 0)

  claim lists_deal(result, deal, interest, replacement)
  claim every part in result { part.is_repaid_by_trader() }
  claim lists_spent(result, policy, deal, usage.days, usage.distance)
  claim every part in result { part.is_accounted_for() }
  claim if deal.trade_in is some(trade_in) { returns_once(result, trade_in) }
  claim total_handed_back(result, deal) + total_paid_out(result) + total_spent(result)
    == put_in + deal.trade_in_value()
  claim 0 <= total_spent(result) <= put_in
  claim every trader: Trader {
    paid_out_by(trader, result) + handed_over(trader, deal, replacement)
      == takings(trader, policy, deal, usage.days, usage.distance)
        + credits(trader, deal, replacement)
  }

  var parts: List<Part> = [car_part(policy, deal.sale, usage)]
  if deal.trade_in is some(trade_in) { parts.push(trade_in_part(trade_in, replacement)) }

  // The invariants say what each loop adds to the totals. The proof is slow without them.
  spec cars = parts
  for at, extra in deal.extras {
    invariant total_paid_out(parts) + total_spent(parts)
      == total_paid_out(cars) + total_spent(cars) + deal.extras[..at].sum(done => done.price.units)
    invariant every trader: Trader {
      paid_out_by(trader, parts)
        == paid_out_by(trader, cars)
          + from_extras(trader, deal.extras[..at], usage.days, usage.distance)
    }

    parts.push(extra_part(extra, usage))
  }

  spec before_fees = parts
  for at, fee in deal.fees {
    invariant total_paid_out(parts) + total_spent(parts)
      == total_paid_out(before_fees)
        + total_spent(before_fees)
        + deal.fees[..at].sum(done => done.amount.units)
    invariant every trader: Trader {
      paid_out_by(trader, parts)
        == paid_out_by(trader, before_fees) + from_fees(trader, deal.fees[..at])
    }

    parts.push(fee_part(fee))
  }

  if loan is some(closed) { parts.push(interest_part(closed.interest)) }
  parts
}
