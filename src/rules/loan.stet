// What closes a loan, and what the lender gets.
part of rules

// A loan's figures are given exactly when there's a loan, and are true.
pub spec fn shows_loan(settlement: Settlement, deal: Deal, request: Return) -> Bool {
  payoff = loan_payoff(deal, request)
  moved = loan_moved(deal, request)
  (settlement.loan is none) == (deal.loan is none)
    and (settlement.balances.lender is none) == (deal.loan is none)
    and if settlement.loan is some(closed) {
      closed.payoff.units == payoff
        and closed.moved.units == moved
        and closed.paid.units == payoff - moved
        and closed.moved.units <= request.replacement_price()
    }
}

// The lender gets the whole payoff, less only what's moved, in one payment from the seller. It's in
// no other payment.
pub spec fn pays_lender_once(payments: [Transfer], deal: Deal, request: Return) -> Bool {
  due = loan_payoff(deal, request) - loan_moved(deal, request)
  (if due > 0 {
    payments.first() is some(first)
      and first.from == :seller
      and first.to == :lender
      and first.amount.units == due
  })
    and every at, payment in payments {
      if at > 0 or due == 0 { payment.from != :lender and payment.to != :lender }
    }
}

// The lender is never short, and never a whole cent over. Whatever the quote's date, interest is
// added for no more days than the buyer had the car. A rate's units are hundredths of a cent.
pub spec fn covers_daily_interest(settlement: Settlement, deal: Deal, request: Return) -> Bool {
  loan = deal.loan else return true
  added = 100 * (lender_gets(settlement) + cents_since_quote(loan) - loan.quote.units)
  accrued = loan.per_day.units * max(time.days_between(loan.quote_good_through, request.on), 0)
  accrued <= added < accrued + 100
    and added < loan.per_day.units * days_kept(deal.sale, request) + 100
}

// With the advance, and less the installments and what's still owed, the buyer leaves with the
// deal's cost, as one who didn't borrow does.
pub spec fn borrowing_is_free(settlement: Settlement, deal: Deal, request: Return) -> Bool {
  loan = deal.loan else return true
  still_owed =
    loan_payoff(deal, request) - settlement.payments.sum(payment => payment.gain(:lender))
  buyer_keeps(settlement, deal, request)
      + loan.borrowed.units
      - loan.installments_paid.units
      - still_owed
    == deal.cost()
}

// These three are in cents, and are 0 if there's no loan.
spec fn loan_payoff(deal: Deal, request: Return) -> Int {
  loan = deal.loan else return 0
  days_late = time.days_between(loan.quote_good_through, request.on)
  added = if days_late > 0 { (loan.per_day.units * days_late + 99) / 100 } else { 0 }
  loan.quote.units - cents_since_quote(loan) + added
}

pub spec fn loan_interest(deal: Deal, request: Return) -> Int {
  loan = deal.loan else return 0
  loan_payoff(deal, request) + loan.installments_paid.units - loan.borrowed.units
}

spec fn loan_moved(deal: Deal, request: Return) -> Int {
  if request.replacement?.moves_loan == true {
    min(loan_payoff(deal, request), request.replacement_price())
  } else {
    0
  }
}

spec fn cents_since_quote(loan: Loan) -> Int {
  if loan.paid_since_quote is some(amount) { amount.units } else { 0 }
}

// A loan's interest is listed as a part even at zero, and there's no such part without a loan.
pub spec fn listed_interest(deal: Deal, request: Return) -> Int? {
  if deal.loan is none { none } else { loan_interest(deal, request) }
}

// `after` is the same loan with the same quote, once the buyer has paid one more installment.
pub spec fn differs_by_installment(before: Loan, after: Loan, installment: Amount) -> Bool {
  after.installments_paid.units == before.installments_paid.units + installment.units
    and cents_since_quote(after) == cents_since_quote(before) + installment.units
    and after.borrowed == before.borrowed
    and after.quote == before.quote
    and after.quote_good_through == before.quote_good_through
    and after.per_day == before.per_day
}

// The cents that the lender gets, as a payment or as a loan on the replacement.
pub spec fn lender_gets(settlement: Settlement) -> Int {
  settlement.payments.sum(payment => payment.gain(:lender)) + (settlement.loan?.moved.units else 0)
}
