// The marketplace's guarantee: which returns it accepts, whom it blames and what driving costs.
import json { Json }
import ./deal { Count }
import ./money { Amount, Money, Rate, rate_units_per_cent }

pub type Blame = no_fault | misdescribed

pub data Policy {
  max_days: Count,       // after the day of delivery
  max_distance: Count?,  // none, or null in JSON, if there's no limit
  free_distance: Count,
  distance_rate: Rate,  // for the distance beyond what's free
  reasons: Map<Text, Blame>,
  through_marketplace: Bool = false,  // the buyer and the seller never pay each other
}

pub Policy is Json

// JSON reads a `Count?` that's left out as none, so a forgotten line would remove the limit. This
// type has to be given, even as null.
type StatedLimit = distinct Count?

// A policy as it's read and written.
data StatedPolicy {
  max_days: Count,
  max_distance: StatedLimit,
  free_distance: Count,
  distance_rate: Rate,
  reasons: Map<Text, Blame>,
  through_marketplace: Bool = false,
}

pub Policy is StandIn {
  fn stand_in(self) -> StatedPolicy {
    StatedPolicy {
      max_days: @max_days,
      max_distance: StatedLimit(@max_distance),
      free_distance: @free_distance,
      distance_rate: @distance_rate,
      reasons: @reasons,
      through_marketplace: @through_marketplace,
    }
  }

  fn from_stand_in(take stated: StatedPolicy) -> Policy? {
    Policy {
      max_days: stated.max_days,
      max_distance: stated.max_distance.value,
      free_distance: stated.free_distance,
      distance_rate: stated.distance_rate,
      reasons: take stated.reasons,
      through_marketplace: stated.through_marketplace,
    }
  }
}

// The charge for driving a car of this price, rounded down to the cent.
pub fn Policy.distance_charge(self, distance: Count, price: Amount) -> Amount {
  claim result.units
    == min(max(distance - @free_distance, 0) * @distance_rate.units / 100, price.units)

  charged = max(distance - @free_distance, 0)
  cents = i128(charged) * i128(@distance_rate.units) / rate_units_per_cent
  if cents < price.units { Money.units(Int(cents)) } else { price }
}
