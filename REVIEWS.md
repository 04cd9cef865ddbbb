# Reviews

## 2027-01-09, after `through_marketplace` (416f082)
**No bug found.**

### What was tried
- The ticket's eight cases, and 10,000 random ones through the built command against a separate model. They mixed trade-ins, extras, fees, loans, replacements, ties, zeros and the guarantee's edges, with the setting on and off. The parts' figures, balances, loan, carry, payments and refusals all agreed.
- Odd input: exponents, parts of a cent, overflow, impossible dates, repeated and misspelled fields, `null`, and files that were cut short, doubled, swapped, linked, piped or in other encodings. Each was read rightly or refused.
- Names with line breaks, terminal escapes, wide or right-to-left text, and 10 MB of text. A closed output exits with 3.
- 200,000 warranties or fees beside a loan, and 500,000 reasons. The slowest run took 3.3 s.
- A caller in another project, which built impossible values, edited valid ones into them, and read a settlement back from its JSON.

### For the owner to decide
These follow the written rules, but could hurt a user. The figures are for the car and policy of the ticket "Send the money through the marketplace". "The loan" is `{"borrowed": 18000, "quote": 18050, "quote_good_through": "2027-01-14", "per_day": 4.25}`.

1. **With a loan, not every payment goes through the marketplace**, though the ticket says that every one does. With the loan and the setting on, the seller pays the lender 18,050.00 and the marketplace 1,305.00, and the marketplace pays the buyer 1,905.00. So a marketplace that handles the money never sees whether the buyer's loan was closed. This is NOTES.md's open question.
2. **A mistyped year on a loan's quote is settled without a warning.** With `quote_good_through` as 2026-01-14, nearly a year before the delivery, the lender is paid 19,601.25. The buyer's refund falls from 1,905.00 to 353.75. NOTES.md allows any date. Should a quote that ran out before the delivery be bad input?
3. **A Stet caller that reads a deal with `json.decode` loses a misspelled part.** With `tradein` for `trade_in`, the deal has no trade-in, so the seller would pay its value in money even if it could be handed back. The command and `json.decode_strict` refuse that input.
4. **Interest after the return isn't made good on a moved loan.** With the loan, `hidden_damage` and a replacement at 25,000 with `moves_loan`, the buyer gets 50.00 of interest back and goes on owing 18,050.00. That now includes the 50.00, and any interest on it is the buyer's. Rule 11, "having borrowed for it costs me nothing", holds up to the day of the return.
5. **A policy that leaves out `max_distance` has no limit on distance**, though every other limit is required. A return for `hidden_damage` after a distance of 40,000 is then refunded in full. Should having no limit take an explicit `null`?

Gaps that the owner settled in earlier tickets aren't listed again, such as a deal being settled twice, or the guarantee's limits applying to a misdescribed car.

## 2027-01-09, a second look at the same code (c59133f)
**No bug found.** This review looked where the one above didn't.

### What was tried
- The tickets' promises that old answers don't change. Builds from before `through_marketplace`, loans and repaid claims printed the same bytes as today's, in both forms, for 3,000, 1,517 and 1,345 random deals that don't use those features.
- The 3,000 deals again, changing one thing at a time. What the buyer ends up with never rose with days or distance, and never fell when the car was misdescribed. It didn't depend on who described the car, the commission, a replacement, a moved loan or a resold trade-in. Reversing the extras and fees changed no payment.
- A replacement that's returned in its turn, with the loan that was moved onto it.
- 1,033 inputs with one field left out, reordered or of the wrong type. Also amounts as people write them (`"20,000"`, `"$20000"`), other forms of date, and a reason listed twice. Each was read rightly or refused.
- Every Unicode character in a name, empty names, and names that look like payments. None added a line or changed a figure. 80 MB of emoji names took 1.9 s.
- Mistakes in the arguments, closed standard streams, and the command's own JSON piped back into it.
- A caller in another project, with extreme counts and dates. Its policy, deal and return came back from JSON unchanged, and the command gave the same settlement for them.

### For the owner to decide
These follow the written rules too, and continue the list above, with the same car, policy and loan.

6. **An installment that's paid after the quote was given is paid to the lender twice.** Nothing says when the installments were paid, and neither README.md nor the `Loan` type says that the quote has to be newer than all of them. With the loan, `installments_paid` of 400 and a return on 2027-01-24, the lender is paid 18,092.50, and the 400.00 is counted in "Loan interest" of 492.50. The buyer gets 1,862.50, where a fresh quote of 17,692.50 gives 2,262.50. At worst the buyer has repaid it all. With installments of 18,050 and `hidden_damage`, the "interest" is 18,100.00, and the seller pays 37,500.00 in all, in place of 19,450.00, with no warning. Should a loan say what's been paid since the quote?
7. **A buyer who hasn't paid in full is refunded in full.** A deal can't say that some of its price is still unpaid, as when the car was delivered against a deposit of 2,000. That buyer gets 19,955.00, and the statement doesn't say that it assumes full payment. README.md and NOTES.md do.
8. **A warranty's seller can gain from the other's misdescription.** The marketplace sells a warranty for 1,000, for 90 days or a distance of 3,000, and pays no claims. On a return for `hidden_damage`, it keeps 116.66, which the seller makes good to the buyer. Rule 7's "where they were before the sale" holds only because the used share counts as a cost, as README.md says. The other way round, a visit under a free service plan is repaid by nobody, though a claim under a free warranty is.
9. **A lender's daily interest can't have a fraction of a cent**, though the rate for distance can. A `per_day` of 4.2466 is bad input, so staff have to round it. Rounded down, it would pay the lender less than closes the loan.

## What the owner decided
The ticket "Pay the lender the right amount, and don't drop the limit on distance" had gaps 2, 5, 6 and 9 mended. Gaps 1, 3, 4, 7 and 8 stay as built.
