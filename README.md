# Used Car Deal Unwound

This program reverses a used car sale when the buyer returns the car under a marketplace's guarantee. By then the trade-in may have been resold, a warranty partly used and fees passed on to others. The program decides which parts of the deal are handed back, which are paid out in money and which are spent.

It then nets what the buyer, the seller and the marketplace owe each other into at most two payments, and carries the buyer's balance into a replacement car if there is one. If the buyer borrowed for the car, one more payment closes the loan. You can run it as a command, or call it as a [Stet library](#the-library).

## Settling a return

The command reads two JSON files. The *policy* is the marketplace's guarantee, and the *case* is one deal and its return. From this folder, build the command and run it on an example [policy](examples/policy.json) and [case](examples/changed-mind.json):

    stet build src/unwind/main.stet -o tmp/unwind
    tmp/unwind examples/policy.json examples/changed-mind.json

It prints this statement. The first table says what becomes of each part, the second says who owes whom and why, and the last lines are the only payments that have to be made.

    Part              Value   Paid out   Spent  Handed back to
    Car           20,000.00  19,820.00  180.00  seller
    Trade-in       6,000.00   6,000.00    0.00
    Warranty       1,460.00   1,423.50   36.50
    Service plan     480.00     360.00  120.00
    Registration     300.00     120.00  180.00

    The buyer bears what's spent.

    Owed for                   By           To         Amount
    Car, paid out              seller       buyer   19,820.00
    Trade-in, paid out         seller       buyer    6,000.00
    Warranty, paid out         marketplace  buyer    1,423.50
    Service plan, paid out     seller       buyer      360.00
    Registration, paid out     seller       buyer      120.00
    Trade-in credit, reversed  buyer        seller   6,000.00
    Commission, returned       marketplace  seller     600.00

    The seller pays the buyer 19,700.00
    The marketplace pays the buyer 2,023.50

If you name no case, the command reads one from standard input. With `--json`, it prints the settlement as JSON:

    tmp/unwind --json examples/policy.json < examples/exchange.json

A return is refused if it's outside the guarantee, or if the policy doesn't list its reason. The exit code is 0 if the return is settled, 1 if it's refused, 2 for bad input and 3 if the settlement couldn't all be written.

## What goes in a policy and a case

Amounts are numbers in one currency, with up to two decimal places. The two rates, `distance_rate` and `per_day`, may have four. Days, visits and distances are whole numbers, and a distance can be in any unit as long as both files use the same one. No number can be negative. A date is written like `"2027-01-04"`, and a *trader* is `"seller"` or `"marketplace"`.

Every field is required unless the last column below says what leaving it out means. A misspelled field is bad input. So is `null`, except for `max_distance`, `trade_in`, `loan`, `replacement`, `term_distance` and `paid_since_quote`, where it means that there is none.

### The policy

| Field | What it is | If it's left out |
|-|-|-|
| `max_days` | The last day on which the car may come back, counting the day of delivery as day 0. | |
| `max_distance` | The furthest that the car may have been driven. To have no limit, write `null`, since leaving it out is bad input. | |
| `free_distance` | How far the car may be driven without a charge. | |
| `distance_rate` | The charge for each unit of distance beyond that. | |
| `reasons` | An object that maps each reason for a return to `"no_fault"` or `"misdescribed"`. | |
| `through_marketplace` | Whether the payments go [through the marketplace](#payments-through-the-marketplace), as `true` or `false`. | It's false. |

### The case

A case is an object with a `deal` and a `return`. A deal has a `sale`, and may have a `trade_in`, a list of `extras`, a list of `fees` and a `loan`. A return may have a `replacement`. Between them, [traded-down.json](examples/traded-down.json) and [financed.json](examples/financed.json) show every field.

| In | Field | What it is | If it's left out |
|-|-|-|-|
| `sale` | `price` | The price of the car alone, before any trade-in is taken off. | |
| | `commission` | What the seller paid the marketplace out of that price. | It's 0. |
| | `delivered_on` | The date of delivery, on which any warranty starts too. | |
| | `described_by` | The trader who answers for the listing. | |
| `trade_in` | `agreed_value` | Its full value, including any part that paid off a loan on it. | |
| | `taken_by` | The trader who took it. | |
| | `is_resold` | Whether it has been resold, as `true` or `false`. | |
| Each of `extras` | `name`, `price` | Its name for the statement, and what the buyer paid for it. | |
| | `sold_by` | The trader who sold it. | |
| | `cover` | An object whose `type` is `"warranty"` or `"service"`, with the fields below. | |
| A warranty's `cover` | `term_days` | How many days it lasts, which is at least 1. | |
| | `term_distance` | How far it lasts, which is at least 1. | The warranty has no limit on distance. |
| | `claims_paid` | What has been paid under it. | It's 0. |
| A service plan's `cover` | `visits`, `visits_used` | How many visits it has, which is at least 1, and how many were used. | |
| Each of `fees` | `name`, `amount` | Its name for the statement, and what the buyer paid. | |
| | `collected_by` | The trader who collected it. | |
| | `status` | `{"type": "held"}` if the collector still has it. Otherwise it's like `{"type": "passed_on", "recoverable": 120}`, with the amount that the collector can get back. | |
| `loan` | `borrowed` | What the lender advanced, which may be more than the deal cost. | |
| | `installments_paid` | All that the buyer has paid the lender. | It's 0. |
| | `paid_since_quote` | The part of those installments that the quote doesn't count yet. | It's 0 if no installments were paid. Otherwise that's bad input. |
| | `quote` | What the lender said would close the loan. | |
| | `quote_good_through` | The last date on which that quote holds. | |
| | `per_day` | What the lender adds for each day after that. | |
| `return` | `on` | The date on which the car came back. | |
| | `distance` | How far it was driven since the delivery. | |
| | `reason` | One of the policy's reasons, spelled exactly as it is there. | |
| `replacement` | `price` | The price of the car that the buyer takes instead, with its own extras and fees. | |
| | `sold_by` | The trader who sells it. That's the marketplace if it collects for another seller. | |
| | `moves_loan` | Whether the lender has agreed to move the loan onto it. Without a loan, this has no effect. | It's false. |

## How a return is settled

| Part | Handed back | Paid out | Spent |
|-|-|-|-|
| Car | to the seller | its price, less what's spent | the charge for distance beyond the free allowance |
| Trade-in | to the buyer, unless it's paid out | its agreed value, if it was resold or its holder also sells the replacement | |
| Warranty | | its price, less what's spent | the larger of its shares of time and distance used, plus claims paid |
| Service plan | | its price, less what's spent | the share of its visits used |
| Fee | | what its collector still holds or can recover | the rest |
| Loan interest | | | all of it: the payoff plus the installments paid, less what was borrowed |

The buyer bears what's spent, unless the policy blames the return on a misdescribed car. Then whoever described the car does. A fee's collector reclaims the recoverable part from the registry, outside the settlement.

If one of the seller and the marketplace misdescribed the car and the other sold a warranty, the first also repays the second for the claims paid beyond that warranty's price. The statement calls that debt "NAME, claims repaid", and its cause in the JSON is `{"claims_repaid": {"extra": "NAME"}}`.

### A loan

A loan's payoff is the lender's `quote`, less `paid_since_quote`, plus `per_day` for each day from `quote_good_through` to the return. An earlier return doesn't lower it. The total for all the days is rounded up to the cent, once, so that the lender is never short. Every other charge is rounded down, in the buyer's favor.

`paid_since_quote` doesn't lower `per_day`, even if it's the whole quote, so only a fresh quote is exact.

A quote that ran out before the day of delivery is bad input. One that's good through that day, or any later day, is accepted. Other mistyped dates can't be noticed, so check them against the paperwork.

If a replacement has `moves_loan`, the smaller of the payoff and that car's price is moved onto it, and the buyer goes on owing that outside the settlement. The buyer owes the lender the rest ("Loan, repaid", or `loan_repaid` in the JSON). The seller pays that debt, since it needs the lien released, and the other three parties are netted with that payment counted.

With a loan, the JSON's balances have `lender`, and the settlement has `loan`, with `payoff`, `moved` and `paid`. The statement shows those three in a table, as in [this example](examples/financed.txt).

### Payments through the marketplace

When the policy's `through_marketplace` is true, the buyer and the seller never pay each other. Each pays the marketplace what it owes overall, or is paid by the marketplace what it's owed. So the marketplace may both collect and pay, even when its own balance is zero. The statement above would then end:

    The seller pays the marketplace 19,700.00
    The marketplace pays the buyer 21,723.50

Payments to the marketplace are listed before those from it. Where two go the same way, the buyer's comes first. Only the payments change: the parts, the debts, the balances and what's carried into a replacement stay as they are.

A loan is the one exception. The seller still pays the lender directly, and that payment is still listed first. The seller then settles with the marketplace with that payment counted.

## The library

Add this folder to your project with `stet add DIR cars/unwind`. Its types have the same fields as the JSON above. Call `settle`, which returns a `Settlement` or fails with a `Refusal`:

```stet
import time
import cars/unwind { Deal, Policy, Return, Sale, TradeIn, settle }

fn main() {
  policy = Policy {
    max_days: 30,
    max_distance: 1500,
    free_distance: 250,
    distance_rate: 0.45,
    reasons: Map.of_pairs([("changed_mind", :no_fault), ("hidden_damage", :misdescribed)]),
  }
  day = time.Date { year: 2027, month: 1, day: 4 }
  deal = Deal {
    sale: Sale { price: 20_000, delivered_on: day, described_by: :seller },
    trade_in: TradeIn { agreed_value: 6000, taken_by: :seller, is_resold: false },
  }

  settlement = settle(policy, deal, Return { on: day, distance: 350, reason: "changed_mind" })
  for payment in settlement.payments {
    Console.print("{payment.from.name} pays {payment.amount}")  // seller pays 13955.00
  }
}
```

## What's proved

These hold for every call of `settle`. The claims are at the top of that function, in [unwind.stet](unwind.stet), and those that compare two calls are in [src/comparisons.stet](src/comparisons.stet). Their terms are defined in [src/rules/](src/rules/). Run `stet prove` to check them, and `stet test --scripts` to run the tests.

**Which returns are settled**
- A return is refused if it's outside the guarantee or the policy doesn't list its reason. Any other is settled, unless its amounts total 46 quadrillion or more, when it may be refused as too large. That total includes repaid claims and a loan's payoff and interest.
- A refusal for the reason, the date or the distance is true, and so are the figures in it.
- `settle` never crashes on an overflow or any other panic.

**What becomes of each part**
- Each part of the deal is listed once, with the deal's own value and holder, and nothing else is listed but a loan's interest, which comes last. The car goes back to the seller, whoever described it.
- The buyer gets the trade-in or its full agreed value, never both and never neither. It's handed back exactly when it wasn't resold and its holder isn't selling the replacement. A marketplace that only collects for the replacement's seller counts as selling it.
- What's spent of each part is what the table above says, rounded down to the cent apart from a loan's interest, and never more than the part cost.

**Who ends up with what**
- The buyer of a misdescribed car gets back exactly what they put in: the cost of the car, the extras and the fees, plus a loan's interest. Any other buyer gets that less what's spent, which is never less than nothing. It may come as money, the trade-in, a replacement car or a payment to their lender.
- The seller and the marketplace each end up where they were before the sale, counting every warranty claim that they paid, with two exceptions. Whoever misdescribed the car is down by all that's spent, and by all claims beyond a warranty's price. If nobody is to blame, such claims stay with whoever sold the warranty.
- If the other party misdescribed the car, nobody is out of pocket on any one warranty that they sold.
- The settlement names the party that bears what's spent.
- Each debt is listed with its true cause, parties and amount. Overall, each party pays or gets exactly what its debts come to, and all the balances add up to zero.
- There are at most two payments besides the lender's. With `through_marketplace` off, each is from a party that still owes money, once the lender is paid, to one that's still owed.
- The buyer's whole balance, after the debt to the lender, goes toward a replacement, up to its price, before any top-up is asked for.

**A loan**
- The payoff and what's moved are as described above, and what's moved is never more than the replacement's price.
- Going by the quote and `per_day`, the lender is never short, and never a whole cent over. Daily interest is added for no more days than the buyer had the car.
- An installment that's paid after the quote lowers what the lender gets, paid or moved, by exactly its amount. It doesn't change the interest.
- The lender gets the whole payoff, less only what's moved, in one payment from the seller, which is listed first. If that comes to nothing, there's no such payment. The lender is in no other payment.
- If the car was misdescribed, having borrowed costs the buyer nothing up to the return: they end up as well off as a buyer who didn't borrow. Interest that a moved loan earns after that is theirs to pay.
- A settlement has a loan's figures and a lender's balance exactly when the deal has a loan.

**Through the marketplace**
- With `through_marketplace` on, the buyer and the seller never pay each other.
- The seller still pays any lender directly. Then the buyer and the seller each settle all that's left in one payment to or from the marketplace, in the order described above. A payment of nothing isn't listed.
- The setting changes only the payments. It never changes what any party pays or gets overall, or whether a return is settled.

## Where the proofs stop
- They start at the values that `settle` is given, and end at the one that it returns. They take the deal to have been paid in full, and can't tell whether the facts are true, or whether a deal was already settled by an earlier call.
- "Where they were" goes by the deal's figures. The returned car counts at its price less the distance charge, a trade-in at its agreed value even if it was resold for something else, and a fee's recoverable part as already recovered. The used share of a warranty or a service plan counts as a cost to whoever sold it, even if no claim was paid.
- The claims count days with the same standard function as the code. Tests try the guarantee's last day and a loan's daily interest across a leap day.

## What's only tested
- Tests cover how the command reads JSON: which fields are required, what leaving one out or writing `null` means, and that misspelled fields and impossible values are refused. A Stet caller should use `json.decode_strict`, as the command does, since `json.decode` drops a misspelled field.
- The four printed statements in examples/ are compared whole, and 2,000 random ones are checked against their settlements, word by word. Another test checks that a long name is printed whole, and leaves the other lines alone.
- Three `--json` answers are compared whole. [One of them](examples/traded-down.settled.json) has every field but a loan's, and another has those. Other tests check the cause of a repayment of claims, and payments through the marketplace.
- A script adds the library to another project, and runs the example above there.
- Tests check the wording of refusals, which one is given when several apply, and the exit codes 0 to 3. Lost output is tried with a closed pipe and, where the system has /dev/full, a full disk.

A model that follows the money also checks 10,000 random deals, about half of them with a loan, independently of the claims. It settles each both directly and through the marketplace.

## What's checked at run time
Amounts aren't negative, and dates exist. A commission is at most the car's price, the visits used are at most the plan's, and what's recoverable is at most the fee. A loan with installments gives `paid_since_quote`, which is at most those installments and at most the quote. Its quote and installments, less that amount, cover what was borrowed, and its quote didn't run out before the day of delivery. The command checks all that as it reads its input, and exits with 2. A Stet caller that builds such a value panics there, before `settle` is called.
