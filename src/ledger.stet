// Adds up what the three parties owe each other, and nets it into the fewest payments.
import ./deal { Item, Party }
import ./money { Amount, Money }

// Money that goes from one party to another.
pub data Transfer { from: Party, to: Party, amount: Amount }

// What each party is owed overall. A party that owes has a negative balance.
pub data Balances { buyer: Money, seller: Money, marketplace: Money }

pub fn Balances.of(self, party: Party) -> Money {
  match party {
    :buyer => @buyer
    :seller => @seller
    :marketplace => @marketplace
  }
}

// The cents that a party gains by this transfer, which are negative if it pays.
pub spec fn Transfer.gain(self, party: Party) -> Int {
  (if @to == party { @amount.units } else { 0 }) - (if @from == party { @amount.units } else { 0 })
}

// Why something is owed.
pub type Cause =
  | paid_out(Item)       // a part goes back to the buyer as money
  | waived(Item)         // whoever misdescribed the car makes good what was spent
  | claims_repaid(Item)  // and repays what the other trader paid beyond a warranty's price
  | trade_in_credit      // the buyer gives up what the trade-in took off the bill
  | commission           // the marketplace gives up what it earned on the sale
  | replacement          // the buyer pays for another car

pub data Debt { cause: Cause, transfer: Transfer }

pub data TooLarge {}

pub type Ledger {
  pub readonly debts: List<Debt> = [],
  pub readonly balances: Balances = Balances { buyer: 0, seller: 0, marketplace: 0 },
  // All the debts added up. No balance can be larger, so only this is tested for overflow.
  pub readonly turnover: Amount = 0,
}
  claim every party: Party {
    @balances.of(party).units == @debts.sum(debt => debt.transfer.gain(party))
  }
  claim @balances.buyer + @balances.seller + @balances.marketplace == 0
  claim every party: Party { -@turnover <= @balances.of(party) <= @turnover }

pub fn Ledger.new() -> Ledger { Ledger {} }

fn Balances.add(edit self, party: Party, change: Money) {
  match party {
    :buyer => @buyer += change
    :seller => @seller += change
    :marketplace => @marketplace += change
  }
}

// Records a debt, unless it's for nothing.
pub fn Ledger.owe(edit self, from: Party, to: Party, amount: Amount, take cause: Cause) {
  claim never panics
  claim fails == (old @turnover.units + amount.units > Int.max_value())

  if amount == 0 { return }
  @turnover = @turnover.checked_add(amount) else fail TooLarge {}
  @balances.add(from, -amount)
  @balances.add(to, amount)
  @debts.push(Debt { cause, transfer: Transfer { from, to, amount } })
}

// The payments that clear every balance.
pub fn Ledger.payments(self) -> List<Transfer> {
  claim never panics
  claim every party: Party {
    result.sum(payment => payment.gain(party)) == @balances.of(party).units
  }

  claim every payment in result {
    payment.amount > 0 and @balances.of(payment.from) < 0 < @balances.of(payment.to)
  }

  claim result.size <= 2

  @payment_between(:buyer, :seller)
    + @payment_between(:buyer, :marketplace)
    + @payment_between(:seller, :marketplace)
}

// Among three parties there's only one debtor or only one creditor, so the smaller of two opposite
// balances is always paid in full between those two.
fn Ledger.payment_between(self, one: Party, other: Party) -> List<Transfer> {
  (from, to) = if @balances.of(one) < 0 { (one, other) } else { (other, one) }
  amount = min(-@balances.of(from), @balances.of(to))
  if amount > 0 { [Transfer { from, to, amount }] } else { [] }
}
