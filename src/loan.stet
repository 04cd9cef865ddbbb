// Works out what closes the buyer's loan, and what borrowing has cost.
import time
import ./deal { Loan, Return, left_of_quote }
import ./money { Amount, Money, TooLarge, rate_units_per_cent }
import ./settlement { LoanPayoff }

// What becomes of a loan on the day of the return.
pub data ClosedLoan {
  figures: LoanPayoff,
  interest: Amount,  // what the lender gets in all, beyond what it advanced
}

pub fn close_loan(loan: Loan, request: Return) -> ClosedLoan {
  payoff = payoff_on(loan, request.on)
  interest = payoff.checked_add(loan.installments_paid - loan.borrowed) else fail TooLarge {}
  moved: Amount = if request.replacement is some(car) and car.moves_loan {
    min(payoff, car.price)
  } else {
    0
  }

  ClosedLoan { figures: LoanPayoff { payoff, moved, paid: payoff - moved }, interest }
}

// What closes the loan on this date. A date before the quote runs out doesn't lower it.
fn payoff_on(loan: Loan, date: time.Date) -> Amount {
  days_late = max(time.days_between(loan.quote_good_through, date), 0)
  owing = left_of_quote(loan.quote, loan.paid_since_quote)
  accrued = i128(loan.per_day.units) * i128(days_late)

  // This alone is rounded against the buyer, since a lender that's short keeps its lien.
  cents = i128(owing.units) + (accrued + rate_units_per_cent - 1) / rate_units_per_cent
  Money.units(Int.of(cents) else fail TooLarge {})
}
