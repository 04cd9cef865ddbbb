# Notes

## Open questions about the spec
None.

## Rules that must always hold
1. I get back my trade-in or its agreed value: never both, and never neither.
2. If the policy blames my return on a misdescribed car, I pay nothing for having used it.
3. There are at most two payments, and they balance to the cent: each of us pays or gets exactly what we owe or are owed.
4. Every cent that I put in is handed back, paid out or spent. I never get more than I put in, and I'm never charged more for a part than it cost.
5. Taking a replacement car neither costs me any of my balance nor adds to it.
6. A return within the guarantee is settled, and one outside it is refused.
7. The seller gets the car back. The seller and the marketplace each end up where they were before the sale, except that whoever misdescribed the car bears what's spent and all claims beyond a warranty's price. If nobody is to blame, such claims stay with whoever sold the warranty.
8. If the other party misdescribed the car, I'm never out of pocket on a warranty that I sold.
9. A repayment of claims never changes what the buyer gets or owes overall.

## Other rules
- The waiver covers the charge for distance, the used share of each extra and fees that can't be recovered.
- Whoever described the car pays for what's waived.
- The guarantee's limits are the same for every reason.
- The buyer doesn't choose between the trade-in and its value. It's handed back unless it has been resold, or the party that holds it also sells the replacement.
- A marketplace that only collects for the replacement's seller counts as selling it.
- The day of delivery is day 0. The guarantee's last day and last unit of distance are inside it.
- Every charge is rounded down to the cent, in the buyer's favor.
- A reason has to match one of the policy's exactly.
- Claims are repaid for each warranty alone, even one that cost nothing. The debt is listed directly after that warranty's other debts, or where they would have been.
- The marketplace gives up its commission on every return, whoever is to blame.
- The deal is taken to have been paid in full, with whoever took the trade-in paying its agreed value toward the buyer's bill. Repaying a loan is up to the buyer.
- A gain or a loss on reselling the trade-in stays with whoever resold it.
- The statement prints every name whole. A line whose label is over 80 characters isn't lined up with the others.
- The statement labels a fee by its name, even if that's "Car" or "Trade-in". The JSON tells them apart.
- `--help` exits with 101 if its output can't be written.
