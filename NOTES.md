# Notes

## Open questions about the spec
- **What counts as a usage charge?** We take it to be the charge for distance and the used share of each extra. Fees that can't be recovered are treated the same way, so the buyer of a misdescribed car loses nothing at all.
- **Who pays for what's waived?** Whoever described the car: the seller or the marketplace. The other one ends up as in any other return.
- **Does a misdescribed car get longer to come back?** Not here. The spec speaks only of returns within the guarantee, so its limits apply whatever the reason.
- **May the buyer choose between the trade-in and its value?** No. It's handed back unless it has been resold, or the party that holds it also sells the replacement.
- **Should a marketplace that only collects for another seller keep the trade-in?** Here it does, since a replacement's `sold_by` can't tell collecting from selling. The buyer gets the agreed value. The alternative is a third kind of seller, and the trade-in handed back.
- **Who pays for warranty claims beyond the warranty's price?** Whoever sold the warranty, even if the other party misdescribed the car. A marketplace that took 1,000 for a warranty and paid 4,000 to repair the seller's hidden damage stays 3,000 down. The alternative is that whoever is to blame repays it.

## Rules that must always hold
1. I get back my trade-in or its agreed value: never both, and never neither.
2. If the policy blames my return on a misdescribed car, I pay nothing for having used it.
3. The payments balance to the cent: each of us pays or gets exactly what we owe or are owed.
4. Every cent that I put in is handed back, paid out or spent. I never get more than I put in, and I'm never charged more for a part than it cost.
5. Taking a replacement car neither costs me any of my balance nor adds to it.
6. A return within the guarantee is settled, and one outside it is refused.
7. The seller gets the car back. The seller and the marketplace each end up where they were before the sale, except that whoever misdescribed the car bears what's spent, and that whoever sold a warranty bears the claims that its price didn't cover.

## Other rules
- The day of delivery is day 0. The guarantee's last day and last unit of distance are inside it.
- Every charge is rounded down to the cent, in the buyer's favor.
- A reason has to match one of the policy's exactly.
- The marketplace gives up its commission on every return, whoever is to blame.
- The deal is taken to have been paid in full, with whoever took the trade-in paying its agreed value toward the buyer's bill. Repaying a loan is up to the buyer.
- A gain or a loss on reselling the trade-in stays with whoever resold it.
- The statement prints every name whole. A line whose label is over 80 characters isn't lined up with the others.
