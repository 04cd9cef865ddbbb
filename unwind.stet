// The library's entry point: `settle` turns a returned deal into payments.
pub module
must not panic

import time
import ./src/books { Books, carry_into, post_deal }
import ./src/deal as deals
import ./src/guarantee { covered_usage, who_bears_spent }
import ./src/loan { close_loan }
import ./src/money { TooLarge }
import ./src/policy as policies
import ./src/rules {
  buyer_gets, buyer_keeps, cents_since_quote, debts_of, differs_by_installment, first_extra,
  handed_over, is_made_whole, is_netted, is_routed, is_within_guarantee, lender_gets,
  listed_interest, lists_deal, lists_spent, loan_interest, loan_moved, loan_payoff,
  repayment_is_enough, returns_once, takings, total_handed_back, total_repaid, total_spent,
  uncovered_claims,
}
import ./src/settlement as settlements

part src/comparisons

// The types that callers build.
pub type Money = money.Money
pub type Amount = money.Amount
pub type Rate = money.Rate
pub type Policy = policies.Policy
pub type Blame = policies.Blame
pub type Deal = deals.Deal
pub type Sale = deals.Sale
pub type TradeIn = deals.TradeIn
pub type Extra = deals.Extra
pub type Cover = deals.Cover
pub type Warranty = deals.Warranty
pub type ServicePlan = deals.ServicePlan
pub type Fee = deals.Fee
pub type FeeStatus = deals.FeeStatus
pub type PassedOn = deals.PassedOn
pub type Loan = deals.Loan
pub type Return = deals.Return
pub type Replacement = deals.Replacement
pub type Trader = deals.Trader
pub type Count = deals.Count
pub type Term = deals.Term

// The types that they get back.
pub type Settlement = settlements.Settlement
pub type Party = deals.Party
pub type Item = settlements.Item
pub type Part = settlements.Part
pub type Debt = settlements.Debt
pub type Cause = settlements.Cause
pub type Balances = settlements.Balances
pub type Transfer = settlements.Transfer
pub type LoanPayoff = settlements.LoanPayoff
pub type Carry = settlements.Carry
pub type Refusal = settlements.Refusal

// Reverses a deal, or says why the policy doesn't allow it.
pub fn settle(policy: Policy, deal: Deal, request: Return) -> Settlement fails Refusal
    uses nothing {
  spec is_covered =
    policy.reasons.has(request.reason) and is_within_guarantee(policy, deal.sale, request)
  spec is_misdescribed = policy.reasons.get(request.reason) == :misdescribed
  spec bearer = if is_misdescribed { deal.sale.described_by.party } else { Party.buyer }
  spec days = time.days_between(deal.sale.delivered_on, request.on)
  spec payoff = loan_payoff(deal, request)
  spec moved = loan_moved(deal, request)
  spec put_in = deal.cost() + loan_interest(deal, request)

  // Only the guarantee refuses a return, unless its amounts are near the most that Money holds.
  claim if succeeds { is_covered }
  claim if is_covered
      and 2 * (deal.cost() + deal.trade_in_value() + request.replacement_price())
          + total_repaid(deal.extras, bearer)
          + payoff
          + loan_interest(deal, request)
        <= Int.max_value() {
    succeeds
  }

  // A refusal gives a true reason, with the true figures.
  claim if fails :unknown_reason { not policy.reasons.has(request.reason) }
  claim if fails :before_delivery { days < 0 }
  claim if fails :too_late(day, limit) { day == days and limit == policy.max_days and day > limit }
  claim if fails :too_far(distance, limit) {
    distance == request.distance and policy.max_distance == limit and distance > limit
  }

  claim if fails :too_large { is_covered }

  // The payments balance.
  claim if succeeds {
    every party: Party {
      result.payments.sum(payment => payment.gain(party)) == result.balances.of(party).units
        and result.debts.sum(debt => debt.transfer.gain(party)) == result.balances.of(party).units
    }
  }

  claim if succeeds {
    result.balances.buyer
        + result.balances.seller
        + result.balances.marketplace
        + (result.balances.lender else 0)
      == 0
  }

  // Callers read these fields, so this claim doesn't go through `of`, which the code uses too.
  claim if succeeds {
    result.balances.buyer.units == result.payments.sum(payment => payment.gain(:buyer))
      and result.balances.seller.units == result.payments.sum(payment => payment.gain(:seller))
      and result.balances.marketplace.units
        == result.payments.sum(payment => payment.gain(:marketplace))
      and (result.balances.lender else 0).units
        == result.payments.sum(payment => payment.gain(:lender))
  }

  // Once the lender is paid, money only moves from a party that owes overall to one that's owed.
  claim if succeeds and not policy.through_marketplace {
    is_netted(result.payments, result.balances)
  }

  // Or else the buyer and the seller each settle what's left with the marketplace, in one payment.
  claim if succeeds and policy.through_marketplace { is_routed(result.payments, result.balances) }

  // Then neither of them ever has to chase the other for money.
  claim if succeeds and policy.through_marketplace {
    every payment in result.payments { payment.gain(:buyer) == 0 or payment.gain(:seller) == 0 }
  }

  // A loan's figures are given exactly when there's a loan, and are true.
  claim if succeeds {
    (result.loan is none) == (deal.loan is none)
      and (result.balances.lender is none) == (deal.loan is none)
  }

  claim if succeeds and result.loan is some(closed) {
    closed.payoff.units == payoff
      and closed.moved.units == moved
      and closed.paid.units == payoff - moved
      and closed.moved.units <= request.replacement_price()
  }

  // The lender gets the whole payoff, less only what's moved, in one payment from the seller.
  claim if succeeds and payoff > moved {
    result.payments.first() is some(first)
      and first.from == :seller
      and first.to == :lender
      and first.amount.units == payoff - moved
  }

  claim if succeeds {
    every at, payment in result.payments {
      if at > 0 or payoff == moved { payment.from != :lender and payment.to != :lender }
    }
  }

  // The lender is never short, and never a whole cent over. Whatever the quote's date, interest is
  // added for no more days than the buyer had the car. A rate's units are hundredths of a cent.
  claim if succeeds and deal.loan is some(terms) {
    added = 100 * (lender_gets(result) + cents_since_quote(terms) - terms.quote.units)
    accrued = terms.per_day.units * max(time.days_between(terms.quote_good_through, request.on), 0)
    accrued <= added < accrued + 100 and added < terms.per_day.units * days + 100
  }

  // The parts are the deal's own, and each thing that's handed back goes to its first owner.
  claim if succeeds {
    lists_deal(result.parts, deal, listed_interest(deal, request), request.replacement)
  }

  claim if succeeds {
    lists_spent(result.parts, policy, deal, days, request.distance)
  }

  // The workings give each debt its true cause, parties and amount.
  claim if succeeds {
    result.debts == debts_of(
      result.parts,
      result.spent_borne_by,
      deal,
      result.loan?.paid else 0,
      request.replacement,
    )
  }

  // The buyer gets the trade-in or its agreed value, and never both.
  claim if succeeds and deal.trade_in is some(trade_in) { returns_once(result.parts, trade_in) }

  // Everything that the buyer put in comes back or is spent, and no part is overcharged.
  claim if succeeds {
    every part in result.parts { part.is_accounted_for() }
  }

  claim if succeeds { 0 <= buyer_gets(result, deal, request) <= put_in }
  claim if succeeds and not is_misdescribed {
    buyer_gets(result, deal, request) == put_in - total_spent(result.parts)
  }

  // The buyer of a misdescribed car loses nothing.
  claim if succeeds and is_misdescribed { buyer_gets(result, deal, request) == put_in }

  // Nor does borrowing cost that buyer anything. With the advance, and less the installments and
  // what's still owed, they leave with the deal's cost, as a buyer who didn't borrow does.
  claim if succeeds and is_misdescribed and deal.loan is some(terms) {
    still_owed = payoff - result.payments.sum(payment => payment.gain(:lender))
    buyer_keeps(result, deal, request)
        + terms.borrowed.units
        - terms.installments_paid.units
        - still_owed
      == deal.cost()
  }

  // The settlement names the party that bears what's spent.
  claim if succeeds { result.spent_borne_by == bearer }

  // Counting every claim that it paid, a trader ends up where it was before the sale if the other
  // misdescribed the car, since that one bears every loss. If nobody did, each is down by just what
  // its own warranties' prices didn't cover.
  claim if succeeds {
    every trader: Trader {
      loss = if not is_misdescribed {
        uncovered_claims(trader, deal.extras)
      } else if trader == deal.sale.described_by {
        total_spent(result.parts)
          + uncovered_claims(:seller, deal.extras)
          + uncovered_claims(:marketplace, deal.extras)
      } else {
        0
      }

      takings(trader, policy, deal, days, request.distance)
          - uncovered_claims(trader, deal.extras)
          + result.payments.sum(payment => payment.gain(trader.party))
          - handed_over(trader, deal, request.replacement)
        == -loss
    }
  }

  // Nobody is out of pocket on any one warranty that it sold, if the other misdescribed the car.
  claim if succeeds and is_misdescribed {
    every at, extra in deal.extras {
      if extra.sold_by != deal.sale.described_by {
        is_made_whole(extra, result.parts[first_extra(deal) + at], result.debts)
      }
    }
  }

  // A replacement is paid for by all of the buyer's balance, after the loan, before any top-up.
  claim if succeeds { result.carry?.price == request.replacement?.price }
  claim if succeeds and result.carry is some(carry) {
    carry.carried + carry.top_up == carry.price
      and carry.carried.units == min(
        carry.price.units,
        buyer_keeps(result, deal, request) - total_handed_back(result.parts, deal),
      )
  }

  spent_borne_by = who_bears_spent(policy, deal.sale, request.reason)
  usage = covered_usage(policy, deal.sale, request)
  loan = deal.loan.map(terms => close_loan(terms, request)) catch TooLarge(_) {
    fail Refusal.too_large
  }

  Books { parts, ledger, .. } = post_deal(
    policy, deal, usage, loan, request.replacement, spent_borne_by,
  ) catch TooLarge(_) {
    fail Refusal.too_large
  }

  prove every at, extra in deal.extras {
    if is_misdescribed and extra.sold_by != deal.sale.described_by {
      is_made_whole(extra, parts[first_extra(deal) + at], ledger.debts)
    }
  } by {
    repayment_is_enough(parts, deal, loan?.figures.paid else 0, request.replacement, at)
  }

  Settlement {
    parts,
    spent_borne_by,
    debts: ledger.debts,
    balances: ledger.balances,
    payments: ledger.payments(policy.through_marketplace),
    loan: loan?.figures,
    carry: request.replacement.map(car => carry_into(car, ledger.balances.buyer)),
  }
}
