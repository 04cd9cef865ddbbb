# Notes

## Open questions about the spec
None.

## Rules that must always hold
1. A return within the guarantee is settled, and one outside it is refused. A guarantee has no limit on distance only if its policy says so.
2. I get back my trade-in or its agreed value: never both, and never neither.
3. Every cent that I put in is handed back, paid out or spent. I never get more than I put in, and I'm never charged more for a part than it cost.
4. If the policy blames my return on a misdescribed car, I pay nothing for having used it, or for having borrowed for it up to the return.
5. Neither taking a replacement car nor a repayment of warranty claims costs me any of my balance or adds to it.
6. The seller gets the car back. The seller and the marketplace each end up where they were before the sale, except that whoever misdescribed the car bears what's spent and all claims beyond a warranty's price. So the other is never out of pocket on any one warranty that it sold. If nobody is to blame, such claims stay with whoever sold the warranty.
7. The lender gets what closes my loan, less only what's moved, in one payment from the seller. What's moved is never more than the replacement's price. An installment that I've paid, even since the quote, is never paid again or counted as interest.
8. There are at most two payments besides the lender's, and with `through_marketplace` on, none is between the buyer and the seller. On or off, the payments balance to the cent: overall, each of the four of us pays or gets exactly what we owe or are owed, which that setting never changes.

In these rules, "I" am the buyer. A loan's interest counts as something that I put in, and the payment to the lender as something that I got.

## Other rules
- The guarantee's limits are the same for every reason.
- The marketplace gives up its commission on every return, whoever is to blame.
- Whoever took the trade-in is taken to have paid its agreed value toward the buyer's bill, and keeps any gain or loss on reselling it.
- Claims are repaid for each warranty alone, even one that cost nothing. Nobody repays a visit under a free service plan.
- A repayment of claims is listed directly after that warranty's other debts, or where they would have been. The debt to the lender is listed after the commission's place and before the replacement's.
- A loan's interest is listed even at zero, and the lender holds it. Moving the loan doesn't change it.
- The seller pays the lender even if the seller is owed money overall or the refund doesn't cover it. A buyer who's short pays a trader, or carries a negative balance into a replacement, and never pays the lender.
- The statement prints every name whole. A line whose label is over 80 characters isn't lined up with the others.
- The statement labels a fee by its name, even if that's "Car", "Trade-in" or "Loan interest". The JSON tells them apart.
- `--help` exits with 101 if its output can't be written.
