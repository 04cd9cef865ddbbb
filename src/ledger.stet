// Adds up what the parties owe each other, and nets it into payments.
import ./deal { Item, Party }
import ./money { Amount, Money }

// Money that goes from one party to another.
pub data Transfer { from: Party, to: Party, amount: Amount }

// What each party is owed overall. A party that owes has a negative balance.
pub data Balances {
  buyer: Money,
  seller: Money,
  marketplace: Money,
  lender: Money? = none,  // none unless there's a loan
}

pub fn Balances.of(self, party: Party) -> Money {
  match party {
    :buyer => @buyer
    :seller => @seller
    :marketplace => @marketplace
    :lender => @lender else 0
  }
}

// The cents that a party is still owed once the seller has paid the lender.
pub spec fn Balances.after_lender(self, party: Party) -> Int {
  match party {
    :seller => @seller.units + @of(:lender).units
    :lender => 0
    else => @of(party).units
  }
}

// The cents that a party gains by this transfer, which are negative if it pays.
pub spec fn Transfer.gain(self, party: Party) -> Int {
  (if @to == party { @amount.units } else { 0 }) - (if @from == party { @amount.units } else { 0 })
}

// Why something is owed.
pub type Cause =
  | paid_out(Item)       // a part goes back to the buyer as money
  | waived(Item)         // whoever misdescribed the car makes good what was spent
  | claims_repaid(Item)  // and repays what the other trader paid beyond a warranty's price
  | trade_in_credit      // the buyer gives up what the trade-in took off the bill
  | commission           // the marketplace gives up what it earned on the sale
  | loan_repaid          // the buyer closes the loan, or what isn't moved of it
  | replacement          // the buyer pays for another car

pub data Debt { cause: Cause, transfer: Transfer }

pub data TooLarge {}

pub type Ledger {
  pub readonly debts: List<Debt> = [],
  pub readonly balances: Balances,
  // All the debts added up. No balance can be larger, so only this is tested for overflow.
  pub readonly turnover: Amount = 0,
}
  claim every party: Party {
    @balances.of(party).units == @debts.sum(debt => debt.transfer.gain(party))
  }
  claim @balances.buyer + @balances.seller + @balances.marketplace + @balances.of(:lender) == 0
  claim @balances.of(:lender) >= 0
  claim every party: Party { -@turnover <= @balances.of(party) <= @turnover }
  claim -@turnover.units <= @balances.after_lender(:seller) <= @turnover.units

// A lender has a balance even if it's owed nothing.
pub fn Ledger.new(has_lender: Bool = false) -> Ledger {
  lender: Money? = if has_lender { 0 } else { none }
  Ledger { balances: Balances { buyer: 0, seller: 0, marketplace: 0, lender } }
}

fn Balances.add(edit self, party: Party, change: Money) {
  match party {
    :buyer => @buyer += change
    :seller => @seller += change
    :marketplace => @marketplace += change
    :lender => @lender = @of(:lender) + change
  }
}

// Records a debt, unless it's for nothing.
pub fn Ledger.owe(edit self, from: Party, to: Party, amount: Amount, take cause: Cause) {
  proved require from != :lender or amount == 0
  claim never panics
  claim fails == (old @turnover.units + amount.units > Int.max_value())

  if amount == 0 { return }
  @turnover = @turnover.checked_add(amount) else fail TooLarge {}
  @balances.add(from, -amount)
  @balances.add(to, amount)
  @debts.push(Debt { cause, transfer: Transfer { from, to, amount } })
}

// Any payment to the lender is the first, and the seller makes it. At most two others follow, each
// from a party that then still owes to one that's still owed.
pub spec fn is_netted(payments: [Transfer], balances: Balances) -> Bool {
  first = if balances.of(:lender) == 0 { 0 } else { 1 }
  payments.size <= first + 2 and every at, payment in payments {
    payment.amount > 0
      and if at < first {
        payment.from == :seller and payment.to == :lender and payment.amount == balances.of(:lender)
      } else {
        balances.after_lender(payment.from) < 0 < balances.after_lender(payment.to)
      }
  }
}

// Any payment to the lender is the first, and the seller makes it. At most two others follow, in
// their turns, each for all that the buyer or the seller then owes or is owed.
pub spec fn is_routed(payments: [Transfer], balances: Balances) -> Bool {
  first = if balances.of(:lender) == 0 { 0 } else { 1 }
  payments.size <= first + 2 and every at, payment in payments {
    party = if payment.to == :marketplace { payment.from } else { payment.to }
    payment.amount > 0
      and if at < first {
        payment.from == :seller and payment.to == :lender and payment.amount == balances.of(:lender)
      } else {
        payment.turn() > (if at == first { 0 } else { payments[at - 1].turn() })
          and payment.gain(party) == balances.after_lender(party)
      }
  }
}

// Where a payment through the marketplace is listed. Any other has 0.
spec fn Transfer.turn(self) -> Int {
  match (@from, @to) {
    (:buyer, :marketplace) => 1
    (:seller, :marketplace) => 2
    (:marketplace, :buyer) => 3
    (:marketplace, :seller) => 4
    else => 0
  }
}

// The payments that clear every balance.
pub fn Ledger.payments(self, through_marketplace: Bool = false) -> List<Transfer> {
  claim never panics
  claim every party: Party {
    result.sum(payment => payment.gain(party)) == @balances.of(party).units
  }

  claim if through_marketplace {
    is_routed(result, @balances)
  } else {
    is_netted(result, @balances)
  }

  // The seller pays the lender whatever its own balance, since it needs the lien released.
  to_lender = @balances.of(:lender)
  rest = Balances { ..@balances, seller: @balances.seller + to_lender, lender: none }
  payment_of(to_lender, :seller, :lender)
    + if through_marketplace { rest.marketplace_payments() } else { rest.direct_payments() }
}

// The marketplace collects before it pays. That clears its own balance too, since the three add up
// to zero.
fn Balances.marketplace_payments(self) -> List<Transfer> {
  payment_of(-@buyer, :buyer, :marketplace)
    + payment_of(-@seller, :seller, :marketplace)
    + payment_of(@buyer, :marketplace, :buyer)
    + payment_of(@seller, :marketplace, :seller)
}

fn Balances.direct_payments(self) -> List<Transfer> {
  @payment_between(:buyer, :seller)
    + @payment_between(:buyer, :marketplace)
    + @payment_between(:seller, :marketplace)
}

// Among three parties there's only one debtor or only one creditor, so the smaller of two opposite
// balances is always paid in full between those two.
fn Balances.payment_between(self, one: Party, other: Party) -> List<Transfer> {
  (from, to) = if @of(one) < 0 { (one, other) } else { (other, one) }
  payment_of(min(-@of(from), @of(to)), from, to)
}

fn payment_of(amount: Money, from: Party, to: Party) -> List<Transfer> {
  if amount > 0 { [Transfer { from, to, amount }] } else { [] }
}
