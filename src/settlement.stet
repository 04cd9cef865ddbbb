// What the caller gets back: a settlement, or a refusal.
import json { Json }
import ./deal { Count, Party }
import ./money { Amount, Money }

part rules/settlement_methods

pub data Settlement {
  parts: List<Part>,
  spent_borne_by: Party,  // the buyer, or whoever misdescribed the car
  debts: List<Debt>,      // the workings: who owes whom, and why
  balances: Balances,
  payments: List<Transfer>,  // the only money that has to move
  loan: LoanPayoff?,         // none unless there's a loan
  carry: Carry?,             // none unless there's a replacement
}

pub Settlement is Json

// Names one part of a deal.
pub type Item = car | trade_in | extra(Text) | fee(Text) | loan_interest

// One part of a deal, and what becomes of it.
pub data Part {
  item: Item,
  value: Amount,                  // what it counted for in the deal
  holder: Party,                  // who received that value, and so has to give it back
  handed_back_to: Party? = none,  // who gets the thing itself
  paid_out: Amount = 0,           // goes back to the buyer as money
  spent: Amount = 0,              // used up, or gone for good to someone outside the deal
}

// Money that goes from one party to another.
pub data Transfer { from: Party, to: Party, amount: Amount }

// Why something is owed.
pub type Cause =
  | paid_out(Item)       // a part goes back to the buyer as money
  | waived(Item)         // whoever misdescribed the car makes good what was spent
  | claims_repaid(Item)  // and repays what the other trader paid beyond a warranty's price
  | trade_in_credit      // the buyer gives up what the trade-in took off the bill
  | commission           // the marketplace gives up what it earned on the sale
  | loan_repaid          // the buyer closes the loan, or what isn't moved of it
  | replacement          // the buyer pays for another car

pub data Debt { cause: Cause, transfer: Transfer }

// What each party is owed overall. A party that owes has a negative balance.
pub data Balances {
  buyer: Money,
  seller: Money,
  marketplace: Money,
  lender: Money? = none,  // none unless there's a loan
}

pub fn Balances.of(self, party: Party) -> Money {
  match party {
    :buyer => @buyer
    :seller => @seller
    :marketplace => @marketplace
    :lender => @lender else 0
  }
}

// How the loan is closed. The settlement's payments already include this.
pub data LoanPayoff {
  payoff: Amount,  // what closes the loan on the day of the return
  moved: Amount,   // onto the replacement, so the buyer goes on owing it outside the settlement
  paid: Amount,    // the rest, which the seller pays the lender
}

// How a replacement car is paid for. The settlement's payments already include this.
pub data Carry {
  price: Amount,
  carried: Money,  // from the returned deal, and negative if the buyer owed money on that
  top_up: Amount,  // what's left for the buyer to pay
}

// Why a return isn't settled.
pub type Refusal =
  | unknown_reason
  | before_delivery
  | too_late(days: Count, limit: Count)
  | too_far(distance: Count, limit: Count)
  | too_large

pub Refusal is Shown {
  fn text(self) -> LogLine {
    match self {
      :unknown_reason => "the policy doesn't list that reason"
      :before_delivery => "the return is dated before the delivery"
      :too_late(days, limit) =>
        "the car came back on day {days}, and the guarantee ends on day {limit}"
      :too_far(distance, limit) =>
        "the distance driven is {distance}, and the guarantee allows {limit}"
      :too_large => "the amounts are too large to add up"
    }
  }
}
