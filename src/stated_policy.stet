// How a policy is read and written.
//
// JSON reads a `Count?` that's left out as none, so a forgotten line would remove the limit on
// distance. No option of Json requires an optional field, and callers rely on that field's type. So
// a policy is read as a StatedPolicy, which must match Policy in all but the type of
// `max_distance`. src/policy.tests checks that every field is carried both ways, and that the
// defaults agree.
part of policy

pub Policy is Json

// Unlike a `Count?`, this has to be given, even as null.
type StatedLimit = distinct Count?

data StatedPolicy {
  max_days: Count,
  max_distance: StatedLimit,
  free_distance: Count,
  distance_rate: Rate,
  reasons: Map<Text, Blame>,
  through_marketplace: Bool = routes_by_default,
}

pub Policy is StandIn {
  fn stand_in(self) -> StatedPolicy {
    StatedPolicy {
      max_days: @max_days,
      max_distance: StatedLimit(@max_distance),
      free_distance: @free_distance,
      distance_rate: @distance_rate,
      reasons: @reasons,
      through_marketplace: @through_marketplace,
    }
  }

  fn from_stand_in(take stated: StatedPolicy) -> Policy? {
    Policy {
      max_days: stated.max_days,
      max_distance: stated.max_distance.value,
      free_distance: stated.free_distance,
      distance_rate: stated.distance_rate,
      reasons: take stated.reasons,
      through_marketplace: stated.through_marketplace,
    }
  }
}
