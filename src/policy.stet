// The marketplace's guarantee: which returns it accepts, whom it blames and what driving costs.
import json { Json }
import ./deal { Count }
import ./money { Amount, Money, Rate, rate_units_per_cent }

part stated_policy

pub type Blame = no_fault | misdescribed

const routes_by_default = false

// A field that's added here also goes in src/stated_policy.stet.
pub data Policy {
  max_days: Count,       // after the day of delivery
  max_distance: Count?,  // none, or null in JSON, if there's no limit
  free_distance: Count,
  distance_rate: Rate,  // for the distance beyond what's free
  reasons: Map<Text, Blame>,
  through_marketplace: Bool = routes_by_default,  // the buyer and the seller never pay each other
}

// The charge for driving a car of this price, rounded down to the cent.
pub fn Policy.distance_charge(self, distance: Count, price: Amount) -> Amount {
  claim result.units
    == min(max(distance - @free_distance, 0) * @distance_rate.units / 100, price.units)

  charged = max(distance - @free_distance, 0)
  cents = i128(charged) * i128(@distance_rate.units) / rate_units_per_cent
  if cents < price.units { Money.units(Int(cents)) } else { price }
}
