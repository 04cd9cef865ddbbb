// The facts of a deal and of its return, as the caller gives them.
import json { Json }
import time
import ./money { Amount, Money, Rate }

part rules/deal_methods

// Days, visits or distance. Distance can be in any unit, as long as the policy uses the same one.
pub type Count = Int where it >= 0, "can't be negative"
pub type Term = Int where it >= 1, "must be at least 1"

pub type Party = buyer | seller | marketplace | lender

// A party on the other side of the deal from the buyer.
pub table Trader | party: Party {
  seller         | :seller
  marketplace    | :marketplace
}

// Claims name a trader's party by this column, as the code does, so it has a claim of its own.
claim Trader.seller.party == :seller and Trader.marketplace.party == :marketplace

pub data Sale {
  price: Amount,           // of the car alone, before any trade-in is taken off
  commission: Amount = 0,  // what the seller paid the marketplace out of the price
  delivered_on: time.Date,
  described_by: Trader,  // who answers for the listing
} where commission <= price, "the commission is more than the price"

pub data TradeIn {
  agreed_value: Amount,  // in full, including any part that paid off a loan on it
  taken_by: Trader,
  is_resold: Bool,
}

// A warranty starts on the day of delivery.
pub data Warranty { term_days: Term, term_distance: Term? = none, claims_paid: Amount = 0 }

pub data ServicePlan { visits: Term, visits_used: Count }
  where visits_used <= visits, "more visits were used than the plan has"

pub type Cover = warranty(Warranty) | service(ServicePlan)

pub Cover is Json { tag = :member("type") }

pub data Extra { name: Text, price: Amount, sold_by: Trader, cover: Cover }

// `recoverable` is what the registry, or whoever else got the fee, will repay its collector.
pub data PassedOn { recoverable: Amount }

pub type FeeStatus = held | passed_on(PassedOn)

pub FeeStatus is Json { tag = :member("type") }

// A registration fee, or anything else that was collected for someone outside the deal.
pub data Fee { name: Text, amount: Amount, collected_by: Trader, status: FeeStatus }
  where status.recoverable(amount) <= amount, "more is recoverable than the fee's amount"

// How much of a fee its collector has, or can get back.
pub fn FeeStatus.recoverable(self, amount: Amount) -> Amount {
  match self {
    :held => amount
    :passed_on(passed_on) => passed_on.recoverable
  }
}

// What the buyer borrowed for the car, which the lender has a lien on.
pub data Loan {
  borrowed: Amount,                  // may be more than the deal cost
  installments_paid: Amount = 0,     // all that the buyer has paid the lender since
  paid_since_quote: Amount? = none,  // the part of that which the quote doesn't count yet
  quote: Amount,                     // what would close the loan, as the lender quoted it
  quote_good_through: time.Date,     // the last day on which the quote holds
  per_day: Rate,                     // what's added for each day after that
}
  // The lender gets back at least what it advanced. The stricter test of that below implies this
  // one, which comes first because its message is plainer.
  where quote >= borrowed - installments_paid,
    "the quote and the installments add up to less than was borrowed",
    // Without this figure, an installment that the quote doesn't count would be paid twice.
    if installments_paid > 0 { paid_since_quote is not none },
    "paid_since_quote is needed if any installments were paid",
    // It's a part of the installments.
    if paid_since_quote is some(paid) { paid <= installments_paid },
    "paid_since_quote is more than installments_paid",
    // It comes off the quote, which can't go below zero.
    left_of_quote(quote, paid_since_quote) >= 0, "paid_since_quote is more than the quote",
    // The lender gets back at least what it advanced, with each installment counted only once.
    left_of_quote(quote, paid_since_quote) >= borrowed - installments_paid,
    "the quote and the installments, less paid_since_quote, add up to less than was borrowed"

// What the buyer still owes of a loan's quote.
pub fn left_of_quote(quote: Amount, paid_since_quote: Amount?) -> Money {
  quote - (paid_since_quote else 0)
}

pub data Deal {
  sale: Sale,
  trade_in: TradeIn? = none,
  extras: List<Extra> = [],
  fees: List<Fee> = [],
  loan: Loan? = none,
}
  // A `quote_good_through` before the delivery is taken for a mistyped date, which could otherwise
  // add years of interest.
  where if loan is some(terms) {
    time.days_between(sale.delivered_on, terms.quote_good_through) >= 0
  }, "the loan's quote ran out before the day of delivery"

// Another car that the buyer takes in place of a refund.
pub data Replacement {
  price: Amount,             // with its own extras and fees
  sold_by: Trader,           // the marketplace, if it collects for some other seller
  moves_loan: Bool = false,  // the lender has agreed to move any loan onto this car
}

pub data Return {
  on: time.Date,
  distance: Count,  // driven since delivery
  reason: Text,     // one of the policy's reasons
  replacement: Replacement? = none,
}

pub Deal is Json
pub Return is Json

// How much the buyer used the car.
pub data Usage { days: Count, distance: Count }
