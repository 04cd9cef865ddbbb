// The library's entry point: `settle` turns a returned deal into payments.
pub module
must not panic

import ./src/books { Books, carry_into, post_deal }
import ./src/deal as deals
import ./src/guarantee { covered_usage, who_bears_spent }
import ./src/loan { close_loan }
import ./src/money { TooLarge }
import ./src/policy as policies
import ./src/rules {
  bearer, blames_description, borrowing_is_free, buyer_gets, carries_balance, covers,
  covers_daily_interest, days_kept, differs_by_installment, fits_in_money, is_balanced, is_netted,
  is_routed, is_true_refusal, keeps_buyer_from_seller, lender_gets, listed_interest, lists_deal,
  lists_debts, lists_spent, loan_interest, pays_lender_once, repayments_are_enough,
  repays_each_warranty, restores_traders, returns_once, shows_loan, starts_with_lender, total_spent,
}
import ./src/settlement as settlements

part src/comparisons

// The types that callers build.
pub type Money = money.Money
pub type Amount = money.Amount
pub type Rate = money.Rate
pub type Policy = policies.Policy
pub type Blame = policies.Blame
pub type Deal = deals.Deal
pub type Sale = deals.Sale
pub type TradeIn = deals.TradeIn
pub type Extra = deals.Extra
pub type Cover = deals.Cover
pub type Warranty = deals.Warranty
pub type ServicePlan = deals.ServicePlan
pub type Fee = deals.Fee
pub type FeeStatus = deals.FeeStatus
pub type PassedOn = deals.PassedOn
pub type Loan = deals.Loan
pub type Return = deals.Return
pub type Replacement = deals.Replacement
pub type Trader = deals.Trader
pub type Count = deals.Count
pub type Term = deals.Term

// The types that they get back.
pub type Settlement = settlements.Settlement
pub type Party = deals.Party
pub type Item = settlements.Item
pub type Part = settlements.Part
pub type Debt = settlements.Debt
pub type Cause = settlements.Cause
pub type Balances = settlements.Balances
pub type Transfer = settlements.Transfer
pub type LoanPayoff = settlements.LoanPayoff
pub type Carry = settlements.Carry
pub type Refusal = settlements.Refusal

// Reverses a deal, or says why the policy doesn't allow it.
pub fn settle(policy: Policy, deal: Deal, request: Return) -> Settlement fails Refusal
    uses nothing {
  spec is_covered = covers(policy, deal.sale, request)
  spec is_misdescribed = blames_description(policy, request)
  spec days = days_kept(deal.sale, request)
  spec put_in = deal.cost() + loan_interest(deal, request)

  // Only the guarantee refuses a return, unless its amounts are near the most that Money holds.
  claim if succeeds { is_covered }
  claim if is_covered and fits_in_money(policy, deal, request) { succeeds }
  claim if fails Refusal(refusal) { is_true_refusal(refusal, policy, deal.sale, request) }

  // The parts are the deal's own, and each is handed back, paid out or spent as the rules say.
  claim if succeeds {
    lists_deal(result.parts, deal, listed_interest(deal, request), request.replacement)
  }

  claim if succeeds {
    lists_spent(result.parts, policy, deal, days, request.distance)
  }

  claim if succeeds {
    every part in result.parts { part.is_accounted_for() }
  }

  claim if succeeds and deal.trade_in is some(trade_in) { returns_once(result.parts, trade_in) }

  // The buyer gets back all that they put in, less what's spent unless the car was misdescribed.
  claim if succeeds { result.spent_borne_by == bearer(policy, deal.sale, request) }
  claim if succeeds { 0 <= buyer_gets(result, deal, request) <= put_in }
  claim if succeeds and is_misdescribed { buyer_gets(result, deal, request) == put_in }
  claim if succeeds and not is_misdescribed {
    buyer_gets(result, deal, request) == put_in - total_spent(result.parts)
  }

  claim if succeeds { carries_balance(result, deal, request) }

  // The traders end up where they were before the sale, apart from the losses that each bears.
  claim if succeeds { restores_traders(result, policy, deal, request) }
  claim if succeeds and is_misdescribed { repays_each_warranty(result.parts, result.debts, deal) }

  // A loan is closed for just what's owed on it, and costs the buyer of a misdescribed car nothing.
  claim if succeeds { shows_loan(result, deal, request) }
  claim if succeeds { pays_lender_once(result.payments, deal, request) }
  claim if succeeds { covers_daily_interest(result, deal, request) }
  claim if succeeds and is_misdescribed { borrowing_is_free(result, deal, request) }

  // Each debt is true, and the debts, the balances and the payments all agree to the cent.
  claim if succeeds { lists_debts(result, deal, request.replacement) }
  claim if succeeds { is_balanced(result) }

  // The payments take the route that the policy asks for.
  claim if succeeds { starts_with_lender(result.payments, result.balances) }
  claim if succeeds and not policy.through_marketplace {
    is_netted(result.payments, result.balances)
  }

  claim if succeeds and policy.through_marketplace {
    is_routed(result.payments, result.balances) and keeps_buyer_from_seller(result.payments)
  }

  spent_borne_by = who_bears_spent(policy, deal.sale, request.reason)
  usage = covered_usage(policy, deal.sale, request)
  loan = deal.loan.map(terms => close_loan(terms, request)) catch TooLarge(_) {
    fail Refusal.too_large
  }

  Books { parts, ledger, .. } = post_deal(
    policy, deal, usage, loan, request.replacement, spent_borne_by,
  ) catch TooLarge(_) {
    fail Refusal.too_large
  }

  prove if is_misdescribed { repays_each_warranty(parts, ledger.debts, deal) } by {
    repayments_are_enough(parts, policy, deal, request, loan?.figures.paid else 0)
  }

  Settlement {
    parts,
    spent_borne_by,
    debts: ledger.debts,
    balances: ledger.balances,
    payments: ledger.payments(policy.through_marketplace),
    loan: loan?.figures,
    carry: request.replacement.map(car => carry_into(car, ledger.balances.buyer)),
  }
}
