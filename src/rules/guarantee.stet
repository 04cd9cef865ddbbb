// Which returns are settled.
part of rules

pub spec fn is_within_guarantee(policy: Policy, sale: Sale, request: Return) -> Bool {
  0 <= time.days_between(sale.delivered_on, request.on) <= policy.max_days
    and (if policy.max_distance is some(limit) { request.distance <= limit } else { true })
}
