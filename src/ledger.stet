// Adds up what the parties owe each other, and nets it into payments.
import ./deal { Party }
import ./money { Amount, Money, TooLarge }
import ./rules { is_netted, is_routed, starts_with_lender }
import ./settlement { Balances, Cause, Debt, Transfer }

pub type Ledger {
  pub readonly debts: List<Debt> = [],
  pub readonly balances: Balances,
  // All the debts added up. No balance can be larger, so only this is tested for overflow.
  pub readonly turnover: Amount = 0,
}
  claim every party: Party {
    @balances.of(party).units == @debts.sum(debt => debt.transfer.gain(party))
  }
  claim @balances.buyer + @balances.seller + @balances.marketplace + @balances.of(:lender) == 0
  claim @balances.of(:lender) >= 0
  claim every party: Party { -@turnover <= @balances.of(party) <= @turnover }
  claim -@turnover.units <= @balances.after_lender(:seller) <= @turnover.units

// A lender has a balance even if it's owed nothing.
pub fn Ledger.new(has_lender: Bool) -> Ledger {
  lender: Money? = if has_lender { 0 } else { none }
  Ledger { balances: Balances { buyer: 0, seller: 0, marketplace: 0, lender } }
}

fn add_to(edit balances: Balances, party: Party, change: Money) {
  match party {
    :buyer => balances.buyer += change
    :seller => balances.seller += change
    :marketplace => balances.marketplace += change
    :lender => balances.lender = balances.of(:lender) + change
  }
}

// Records a debt, unless it's for nothing.
pub fn Ledger.owe(edit self, from: Party, to: Party, amount: Amount, take cause: Cause) {
  proved require from != :lender or amount == 0
  claim never panics
  claim fails == (old @turnover.units + amount.units > Int.max_value())

  if amount == 0 { return }
  @turnover = @turnover.checked_add(amount) else fail TooLarge {}
  add_to(edit @balances, from, -amount)
  add_to(edit @balances, to, amount)
  @debts.push(Debt { cause, transfer: Transfer { from, to, amount } })
}

// The payments that clear every balance.
pub fn Ledger.payments(self, through_marketplace: Bool) -> List<Transfer> {
  claim never panics
  claim every party: Party {
    result.sum(payment => payment.gain(party)) == @balances.of(party).units
  }

  claim starts_with_lender(result, @balances)
  claim if through_marketplace {
    is_routed(result, @balances)
  } else {
    is_netted(result, @balances)
  }

  // The seller pays the lender whatever its own balance, since it needs the lien released.
  to_lender = @balances.of(:lender)
  rest = Balances { ..@balances, seller: @balances.seller + to_lender, lender: none }
  payment_of(to_lender, :seller, :lender)
    + if through_marketplace { marketplace_payments(rest) } else { direct_payments(rest) }
}

// The marketplace collects before it pays. That clears its own balance too, since the three add up
// to zero.
fn marketplace_payments(balances: Balances) -> List<Transfer> {
  payment_of(-balances.buyer, :buyer, :marketplace)
    + payment_of(-balances.seller, :seller, :marketplace)
    + payment_of(balances.buyer, :marketplace, :buyer)
    + payment_of(balances.seller, :marketplace, :seller)
}

fn direct_payments(balances: Balances) -> List<Transfer> {
  payment_between(balances, :buyer, :seller)
    + payment_between(balances, :buyer, :marketplace)
    + payment_between(balances, :seller, :marketplace)
}

// Among three parties there's only one debtor or only one creditor, so the smaller of two opposite
// balances is always paid in full between those two.
fn payment_between(balances: Balances, one: Party, other: Party) -> List<Transfer> {
  (from, to) = if balances.of(one) < 0 { (one, other) } else { (other, one) }
  payment_of(min(-balances.of(from), balances.of(to)), from, to)
}

fn payment_of(amount: Money, from: Party, to: Party) -> List<Transfer> {
  if amount > 0 { [Transfer { from, to, amount }] } else { [] }
}
