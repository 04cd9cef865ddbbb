# Used Car Deal Unwound

A Stet library that reverses a used car sale, and a command that drives it. Given a marketplace's policy, a deal and its return, it decides which parts are handed back, paid out or spent. Then it nets what the buyer, the seller and the marketplace owe each other into at most two payments, carrying the buyer's balance into a replacement car if there is one.

| Part | Handed back | Paid out | Spent |
|-|-|-|-|
| Car | to the seller | its price, less what's spent | the charge for distance beyond the free allowance |
| Trade-in | to the buyer, unless it's paid out | its agreed value, if it was resold or its holder also sells the replacement | |
| Warranty | | its price, less what's spent | the larger of its shares of time and distance used, plus claims paid |
| Service plan | | its price, less what's spent | the share of its visits used |
| Fee | | what its collector still holds or can recover | the rest |

The buyer bears what's spent, unless the policy blames the return on a misdescribed car. Then whoever described the car does. A fee's collector reclaims the recoverable part from the registry, outside the settlement.

## The command

    stet build
    tmp/main examples/policy.json examples/changed-mind.json
    tmp/main --json examples/policy.json < examples/exchange.json

The first run prints [this statement](examples/changed-mind.txt), which ends:

    The seller pays the buyer 19,700.00
    The marketplace pays the buyer 2,023.50

The JSON's fields are those of the types in [src/policy.stet](src/policy.stet) and [src/deal.stet](src/deal.stet). The exit code is 1 if the return is refused, 2 for bad input and 3 if output was lost.

## The library

Call `settle`, which returns a `Settlement` or fails with a `Refusal`. From a file in src/:

```stet
import time
import ./deal { Deal, Return, Sale, TradeIn }
import ./policy { Policy }
import ./settlement { settle }

fn main() {
  policy = Policy {
    max_days: 30,
    max_distance: 1500,
    free_distance: 250,
    distance_rate: 0.45,
    reasons: Map.of_pairs([("changed_mind", :no_fault), ("hidden_damage", :misdescribed)]),
  }
  day = time.Date { year: 2027, month: 1, day: 4 }
  deal = Deal {
    sale: Sale { price: 20_000, delivered_on: day, described_by: :seller },
    trade_in: TradeIn { agreed_value: 6000, taken_by: :seller, is_resold: false },
  }

  settlement = settle(policy, deal, Return { on: day, distance: 350, reason: "changed_mind" })
  for payment in settlement.payments {
    Console.print("{payment.from.name} pays {payment.amount}")  // seller pays 13955.00
  }
}
```

## What's proved

These hold for every call of `settle`:
- The buyer gets the trade-in or its full agreed value, never both and never neither. One that was resold is never handed back.
- The buyer of a misdescribed car leaves with exactly what they put in, counting payments, a trade-in that's handed back and any replacement car. Any other buyer leaves with that less what's listed as spent.
- No buyer leaves with more than they put in, or loses more than that, and no part is charged for more than its listed value.
- Each party's payments come to exactly its listed debts, and the three balances add up to zero.
- The buyer's whole balance goes toward a replacement, up to its price, before any top-up is asked for.
- A return is refused if it's outside the guarantee or the policy doesn't list its reason. Any other is settled, as long as its amounts total under 46 quadrillion. Beyond that it may be refused as too large.
- It never crashes on an overflow or any other panic.

## What's only tested
- How much of each part is spent, and when a trade-in that wasn't resold is kept toward a replacement.
- Whether the seller or the marketplace owes each debt. A model that follows the money checks this, and the line above, on 5,000 random deals.
- Reading JSON, the printed statement and the exit codes.

Input is checked at run time, as it's read: amounts aren't negative, dates exist, and no share is larger than its whole.
