// The terms that are methods of a settlement's types. Callers can use these in claims of their own.
part of settlement

// The buyer gets the thing itself and no money for it, or else all its value is paid out or spent.
pub spec fn Part.is_accounted_for(self) -> Bool {
  @paid_out.units + @spent.units == if @handed_back_to == :buyer { 0 } else { @value.units }
}

// Only a trader ever pays a part out.
pub spec fn Part.is_repaid_by_trader(self) -> Bool {
  @holder is :seller | :marketplace or @paid_out == 0
}

// The cents that a party gains by this transfer, which are negative if it pays.
pub spec fn Transfer.gain(self, party: Party) -> Int {
  (if @to == party { @amount.units } else { 0 }) - (if @from == party { @amount.units } else { 0 })
}

// The cents that a party is still owed once the seller has paid the lender.
pub spec fn Balances.after_lender(self, party: Party) -> Int {
  match party {
    :seller => @seller.units + @of(:lender).units
    :lender => 0
    else => @of(party).units
  }
}
