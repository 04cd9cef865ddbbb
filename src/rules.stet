// What a settlement has to say, in the terms that the claims on `settle` use. These functions work
// from the caller's facts, and call none of the code that they judge, so one slip can't change
// both.
import ./deal { Deal, Extra, Fee, Replacement, Sale, TradeIn }
import ./parts { Part }

// Each part of the deal is listed once and in order, and nothing else is.
pub spec fn lists_deal(parts: [Part], deal: Deal, replacement: Replacement?) -> Bool {
  first_extra = if deal.trade_in is none { 1 } else { 2 }
  first_fee = first_extra + deal.extras.size

  parts.size == first_fee + deal.fees.size
    and is_car(parts[0], deal.sale)
    and (if deal.trade_in is some(trade_in) { is_trade_in(parts[1], trade_in, replacement) })
    and (every at, extra in deal.extras { is_extra(parts[first_extra + at], extra) })
    and (every at, fee in deal.fees { is_fee(parts[first_fee + at], fee) })
}

// The car goes back to the seller, whoever described it.
spec fn is_car(part: Part, sale: Sale) -> Bool {
  part.item == :car
    and part.value == sale.price
    and part.holder == :seller
    and part.handed_back_to == :seller
}

spec fn is_trade_in(part: Part, trade_in: TradeIn, replacement: Replacement?) -> Bool {
  part.item == :trade_in
    and part.value == trade_in.agreed_value
    and part.holder == trade_in.taken_by
    and if goes_back(trade_in, replacement) {
      part.handed_back_to == :buyer and part.paid_out == 0
    } else {
      part.handed_back_to is none and part.paid_out == trade_in.agreed_value
    }
}

// The buyer gets the trade-in itself if it's still there, and its holder sells no replacement.
spec fn goes_back(trade_in: TradeIn, replacement: Replacement?) -> Bool {
  not trade_in.is_resold and (if replacement is some(car) { car.sold_by != trade_in.taken_by })
}

spec fn is_extra(part: Part, extra: Extra) -> Bool {
  part.item == :extra(extra.name)
    and part.value == extra.price
    and part.holder == extra.sold_by
    and part.handed_back_to is none
}

spec fn is_fee(part: Part, fee: Fee) -> Bool {
  part.item == :fee(fee.name)
    and part.value == fee.amount
    and part.holder == fee.collected_by
    and part.handed_back_to is none
}
