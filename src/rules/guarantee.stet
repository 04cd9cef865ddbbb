// Which returns are settled, and who's to blame.
part of rules

pub spec fn days_kept(sale: Sale, request: Return) -> Int {
  time.days_between(sale.delivered_on, request.on)
}

// The policy lists the reason, and the return is within the guarantee.
pub spec fn covers(policy: Policy, sale: Sale, request: Return) -> Bool {
  policy.reasons.has(request.reason)
    and 0 <= days_kept(sale, request) <= policy.max_days
    and (if policy.max_distance is some(limit) { request.distance <= limit })
}

// The amounts aren't near the most that Money holds.
pub spec fn fits_in_money(policy: Policy, deal: Deal, request: Return) -> Bool {
  2 * (deal.cost() + deal.trade_in_value() + request.replacement_price())
      + total_repaid(deal.extras, bearer(policy, deal.sale, request))
      + loan_payoff(deal, request)
      + loan_interest(deal, request)
    <= Int.max_value()
}

// A refusal gives a true reason, with the true figures.
pub spec fn is_true_refusal(refusal: Refusal, policy: Policy, sale: Sale, request: Return) -> Bool {
  match refusal {
    :unknown_reason => not policy.reasons.has(request.reason)
    :before_delivery => days_kept(sale, request) < 0
    :too_late(day, limit) =>
      day == days_kept(sale, request) and limit == policy.max_days and day > limit
    :too_far(distance, limit) =>
      distance == request.distance and policy.max_distance == limit and distance > limit
    :too_large => covers(policy, sale, request)
  }
}

pub spec fn blames_description(policy: Policy, request: Return) -> Bool {
  policy.reasons.get(request.reason) == :misdescribed
}

// The party that bears what's spent.
pub spec fn bearer(policy: Policy, sale: Sale, request: Return) -> Party {
  if blames_description(policy, request) { sale.described_by.party } else { :buyer }
}
