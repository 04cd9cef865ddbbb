// Decides what becomes of each part of a deal. Blame plays no part here: it only decides who bears
// what's spent, which is for src/books.stet to say.
import ./deal { Extra, Fee, Replacement, Sale, TradeIn, Usage }
import ./extras { used_value }
import ./money { Amount }
import ./policy { Policy }
import ./settlement { Part }

// The seller gets the car back, and repays its price less the wear.
pub fn car_part(policy: Policy, sale: Sale, usage: Usage) -> Part {
  spent = policy.distance_charge(usage.distance, sale.price)
  Part {
    item: :car,
    value: sale.price,
    holder: :seller,
    handed_back_to: :seller,
    paid_out: sale.price - spent,
    spent,
  }
}

// The trade-in is paid out at its agreed value if it's gone, or if its holder also sells the
// replacement, and so keeps it toward that car.
pub fn trade_in_part(trade_in: TradeIn, replacement: Replacement?) -> Part {
  part = Part { item: :trade_in, value: trade_in.agreed_value, holder: trade_in.taken_by.party }
  if trade_in.is_resold or replacement?.sold_by == trade_in.taken_by {
    Part { ..part, paid_out: part.value }
  } else {
    Part { ..part, handed_back_to: :buyer }
  }
}

pub fn extra_part(extra: Extra, usage: Usage) -> Part {
  spent = used_value(extra, usage)
  Part {
    item: :extra(extra.name),
    value: extra.price,
    holder: extra.sold_by.party,
    paid_out: extra.price - spent,
    spent,
  }
}

pub fn fee_part(fee: Fee) -> Part {
  paid_out = fee.status.recoverable(fee.amount)
  Part {
    item: :fee(fee.name),
    value: fee.amount,
    holder: fee.collected_by.party,
    paid_out,
    spent: fee.amount - paid_out,
  }
}

// The lender keeps the interest, so all of it is spent.
pub fn interest_part(interest: Amount) -> Part {
  Part { item: :loan_interest, value: interest, holder: :lender, spent: interest }
}
