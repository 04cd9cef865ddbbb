// Applies the policy to a return: whether the guarantee covers it, and who's to blame.
import time
import ./deal { Count, Party, Return, Sale, Usage }
import ./policy { Policy }
import ./settlement { Refusal }

// A reason that the policy doesn't list is refused, so that a slip can't cost the buyer a waiver.
pub fn who_bears_spent(policy: Policy, sale: Sale, reason: Str) -> Party {
  blame = policy.reasons.get(reason) else fail Refusal.unknown_reason
  match blame {
    :no_fault => :buyer
    :misdescribed => sale.described_by.party
  }
}

// How much the car was used, provided that the guarantee covers that much.
pub fn covered_usage(policy: Policy, sale: Sale, request: Return) -> Usage {
  days =
    Count.of(time.days_between(sale.delivered_on, request.on)) else fail Refusal.before_delivery
  if days > policy.max_days { fail Refusal.too_late(days, policy.max_days) }
  if policy.max_distance is some(limit) and request.distance > limit {
    fail Refusal.too_far(request.distance, limit)
  }

  Usage { days, distance: request.distance }
}
