// What closes a loan, and what the lender gets.
part of rules

// These three are in cents, and are 0 if there's no loan.
pub spec fn loan_payoff(deal: Deal, request: Return) -> Int {
  loan = deal.loan else return 0
  days_late = time.days_between(loan.quote_good_through, request.on)
  added = if days_late > 0 { (loan.per_day.units * days_late + 99) / 100 } else { 0 }
  loan.quote.units - cents_since_quote(loan) + added
}

pub spec fn loan_interest(deal: Deal, request: Return) -> Int {
  loan = deal.loan else return 0
  loan_payoff(deal, request) + loan.installments_paid.units - loan.borrowed.units
}

pub spec fn loan_moved(deal: Deal, request: Return) -> Int {
  if request.replacement?.moves_loan == true {
    min(loan_payoff(deal, request), request.replacement_price())
  } else {
    0
  }
}

pub spec fn cents_since_quote(loan: Loan) -> Int {
  if loan.paid_since_quote is some(amount) { amount.units } else { 0 }
}

// A loan's interest is listed as a part even at zero, and there's no such part without a loan.
pub spec fn listed_interest(deal: Deal, request: Return) -> Int? {
  if deal.loan is none { none } else { loan_interest(deal, request) }
}

// `after` is the same loan with the same quote, once the buyer has paid one more installment.
pub spec fn differs_by_installment(before: Loan, after: Loan, installment: Amount) -> Bool {
  after.installments_paid.units == before.installments_paid.units + installment.units
    and cents_since_quote(after) == cents_since_quote(before) + installment.units
    and after.borrowed == before.borrowed
    and after.quote == before.quote
    and after.quote_good_through == before.quote_good_through
    and after.per_day == before.per_day
}

// The cents that the lender gets, as a payment or as a loan on the replacement.
pub spec fn lender_gets(settlement: Settlement) -> Int {
  settlement.payments.sum(payment => payment.gain(:lender)) + (settlement.loan?.moved.units else 0)
}
