# Notes

## Open questions about the spec
None.

## Rules that must always hold
1. I get back my trade-in or its agreed value: never both, and never neither.
2. If the policy blames my return on a misdescribed car, I pay nothing for having used it.
3. There are at most two payments besides the lender's. The payments among all four of us balance to the cent: overall, each of us pays or gets exactly what we owe or are owed.
4. Every cent that I put in is handed back, paid out or spent. I never get more than I put in, and I'm never charged more for a part than it cost.
5. Taking a replacement car neither costs me any of my balance nor adds to it.
6. A return within the guarantee is settled, and one outside it is refused.
7. The seller gets the car back. The seller and the marketplace each end up where they were before the sale, except that whoever misdescribed the car bears what's spent and all claims beyond a warranty's price. If nobody is to blame, such claims stay with whoever sold the warranty.
8. If the other party misdescribed the car, I'm never out of pocket on a warranty that I sold.
9. A repayment of claims never changes what the buyer gets or owes overall.
10. The lender gets the whole payoff, less only what's moved, in one payment from the seller. What's moved is never more than the replacement's price.
11. If the car was misdescribed, having borrowed for it costs me nothing.
12. With `through_marketplace` on, the buyer and the seller never pay each other.
13. That setting never changes what any of us pays or gets overall.
14. The lender is paid what closes my loan, less only what's moved: never less, and never again for an installment that I've paid.
15. What I paid since the quote is never counted as interest.
16. A guarantee has no limit on distance only if its policy says so.

In these rules, a loan's interest counts as something that the buyer put in, and the payment to the lender as something that the buyer got.

## Other rules
- The waiver covers the charge for distance, the used share of each extra, fees that can't be recovered and a loan's interest.
- Whoever described the car pays for what's waived.
- The guarantee's limits are the same for every reason.
- The buyer doesn't choose between the trade-in and its value. It's handed back unless it has been resold, or the party that holds it also sells the replacement. A loan makes no difference to that.
- A marketplace that only collects for the replacement's seller counts as selling it.
- The day of delivery is day 0. The guarantee's last day and last unit of distance are inside it.
- Every charge is rounded down to the cent, in the buyer's favor. The one exception is a loan's daily interest, whose total is rounded up.
- A reason has to match one of the policy's exactly.
- Claims are repaid for each warranty alone, even one that cost nothing. The debt is listed directly after that warranty's other debts, or where they would have been.
- The marketplace gives up its commission on every return, whoever is to blame.
- The deal is taken to have been paid in full, with whoever took the trade-in paying its agreed value toward the buyer's bill.
- A gain or a loss on reselling the trade-in stays with whoever resold it.
- A loan may be for more than the deal cost.
- The interest is listed even at zero, and the lender holds it. Moving the loan doesn't change it.
- Without a loan, `moves_loan` has no effect.
- The debt to the lender is listed after the commission's place and before the replacement's.
- The seller's payment to the lender is made even if the seller is owed money overall or the refund doesn't cover it. A buyer who's short pays a trader, and never the lender.
- The debt to the lender may make the balance that's carried into a replacement negative.
- With `through_marketplace` on, the seller still pays the lender directly, since it needs the lien released. The other payments go through the marketplace with that one counted.
- `through_marketplace` can't be `null`. Like any value but true or false, that's bad input.
- The statement prints every name whole. A line whose label is over 80 characters isn't lined up with the others.
- The statement labels a fee by its name, even if that's "Car", "Trade-in" or "Loan interest". The JSON tells them apart.
- `--help` exits with 101 if its output can't be written.
