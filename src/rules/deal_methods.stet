// The terms that are methods of a deal's types. Callers can use these in claims of their own.
part of deal

// The cents that the buyer put in, as money or as a trade-in.
pub spec fn Deal.cost(self) -> Int {
  @sale.price.units + @extras.sum(extra => extra.price.units) + @fees.sum(fee => fee.amount.units)
}

pub spec fn Deal.trade_in_value(self) -> Int {
  if @trade_in is some(trade_in) { trade_in.agreed_value.units } else { 0 }
}

pub spec fn Return.replacement_price(self) -> Int {
  if @replacement is some(car) { car.price.units } else { 0 }
}
