// Decides what becomes of each part of a deal. Blame plays no part here: it only decides who bears
// what's spent, which is the settlement's job.
import ./deal { Deal, Item, Sale, Trader, Usage }
import ./money { Amount }
import ./policy { Policy }

// Something that the buyer put into the deal, split by what becomes of it.
pub data Part {
  item: Item,
  holder: Trader,        // who received it, and so has to give it back
  paid_out: Amount = 0,  // goes back to the buyer as money
  spent: Amount = 0,     // used up, or gone for good to someone outside the deal
}

// All the cents that a part accounts for.
pub spec fn Part.value(self) -> Int { @paid_out.units + @spent.units }

// The seller gets the car back, and repays its price less the wear.
fn car_part(policy: Policy, sale: Sale, usage: Usage) -> Part {
  spent = policy.distance_charge(usage.distance, sale.price)
  Part { item: :car, holder: :seller, paid_out: sale.price - spent, spent }
}

pub fn split(policy: Policy, deal: Deal, usage: Usage) -> List<Part> {
  claim result.sum(part => part.value()) == deal.sale.price.units

  [car_part(policy, deal.sale, usage)]
}
