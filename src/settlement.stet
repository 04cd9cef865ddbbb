// The library's entry point: `settle` turns a returned deal into payments.
must not panic

import json { Json }
import time
import ./deal { Count, Deal, Party, Return, Sale, Usage }
import ./ledger { Balances, Debt, Ledger, TooLarge, Transfer }
import ./parts { Part, split }
import ./policy { Policy }

pub data Settlement {
  parts: List<Part>,
  spent_borne_by: Party,  // the buyer, or whoever misdescribed the car
  debts: List<Debt>,      // the workings: who owes whom, and why
  balances: Balances,
  payments: List<Transfer>,  // the only money that has to move
}

pub Settlement is Json

pub type Refusal =
  | unknown_reason
  | before_delivery
  | too_late(days: Count, limit: Count)
  | too_far(distance: Count, limit: Count)
  | too_large

pub Refusal is Shown {
  fn text(self) -> LogLine {
    match self {
      :unknown_reason => "the policy doesn't list that reason"
      :before_delivery => "the return is dated before the delivery"
      :too_late(days, limit) =>
        "the car came back on day {days}, and the guarantee ends on day {limit}"
      :too_far(distance, limit) =>
        "the distance driven is {distance}, and the guarantee allows {limit}"
      :too_large => "the amounts are too large to add up"
    }
  }
}

spec fn is_within_guarantee(policy: Policy, sale: Sale, request: Return) -> Bool {
  0 <= time.days_between(sale.delivered_on, request.on) <= policy.max_days
    and (if policy.max_distance is some(limit) { request.distance <= limit } else { true })
}

// Reverses a deal, or says why the policy doesn't allow it.
pub fn settle(policy: Policy, deal: Deal, request: Return) -> Settlement uses nothing {
  spec is_covered =
    policy.reasons.has(request.reason) and is_within_guarantee(policy, deal.sale, request)

  claim if succeeds { is_covered }
  claim if is_covered and 2 * deal.sale.price.units <= Int.max_value() { succeeds }

  // The payments balance.
  claim if succeeds {
    every party: Party {
      result.payments.sum(payment => payment.gain(party)) == result.balances.of(party).units
        and result.debts.sum(debt => debt.transfer.gain(party)) == result.balances.of(party).units
    }
  }

  claim if succeeds {
    result.balances.buyer + result.balances.seller + result.balances.marketplace == 0
  }

  // The buyer loses what's spent, and nothing at all if the car was misdescribed.
  claim if succeeds {
    deal.sale.price.units - result.balances.buyer.units
      == if policy.reasons.get(request.reason) == :misdescribed {
        0
      } else {
        result.parts.sum(part => part.spent.units)
      }
  }

  spent_borne_by = who_bears_spent(policy, deal.sale, request.reason)
  usage = covered_usage(policy, deal.sale, request)
  parts = split(policy, deal, usage)
  ledger = post_debts(deal, parts, spent_borne_by) catch TooLarge(_) { fail Refusal.too_large }

  Settlement {
    parts,
    spent_borne_by,
    debts: ledger.debts,
    balances: ledger.balances,
    payments: ledger.payments(),
  }
}

// A reason that the policy doesn't list is refused, so that a slip can't cost the buyer a waiver.
fn who_bears_spent(policy: Policy, sale: Sale, reason: Str) -> Party {
  blame = policy.reasons.get(reason) else fail Refusal.unknown_reason
  match blame {
    :no_fault => :buyer
    :misdescribed => sale.described_by.party
  }
}

// How much the car was used, provided that the guarantee covers that much.
fn covered_usage(policy: Policy, sale: Sale, request: Return) -> Usage {
  days =
    Count.of(time.days_between(sale.delivered_on, request.on)) else fail Refusal.before_delivery
  if days > policy.max_days { fail Refusal.too_late(days, policy.max_days) }
  if policy.max_distance is some(limit) and request.distance > limit {
    fail Refusal.too_far(request.distance, limit)
  }

  Usage { days, distance: request.distance }
}

fn post_debts(deal: Deal, parts: [Part], spent_borne_by: Party) -> Ledger {
  var ledger = Ledger()
  for part in parts {
    ledger.owe(part.holder.party, :buyer, part.paid_out, :paid_out(part.item))
    if spent_borne_by != :buyer {
      ledger.owe(spent_borne_by, :buyer, part.spent, :waived(part.item))
    }
  }

  ledger.owe(:marketplace, :seller, deal.sale.commission, :commission)
  ledger
}
