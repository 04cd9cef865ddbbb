# Reviews

## 2027-01-09, after `through_marketplace` (416f082)
**No bug found.**

### What was tried
- The ticket's eight cases, and 10,000 random ones through the built command against a separate model. They mixed trade-ins, extras, fees, loans, replacements, ties, zeros and the guarantee's edges, with the setting on and off. The parts' figures, balances, loan, carry, payments and refusals all agreed.
- Odd input: exponents, parts of a cent, overflow, impossible dates, repeated and misspelled fields, `null`, and files that were cut short, doubled, swapped, linked, piped or in other encodings. Each was read rightly or refused.
- Names with line breaks, terminal escapes, wide or right-to-left text, and 10 MB of text. A closed output exits with 3.
- 200,000 warranties or fees beside a loan, and 500,000 reasons. The slowest run took 3.3 s.
- A caller in another project, which built impossible values, edited valid ones into them, and read a settlement back from its JSON.

### For the owner to decide
These follow the written rules, but could hurt a user. The figures are for the car and policy of the ticket "Send the money through the marketplace". "The loan" is `{"borrowed": 18000, "quote": 18050, "quote_good_through": "2027-01-14", "per_day": 4.25}`.

1. **With a loan, not every payment goes through the marketplace**, though the ticket says that every one does. With the loan and the setting on, the seller pays the lender 18,050.00 and the marketplace 1,305.00, and the marketplace pays the buyer 1,905.00. So a marketplace that handles the money never sees whether the buyer's loan was closed. This is NOTES.md's open question.
2. **A mistyped year on a loan's quote is settled without a warning.** With `quote_good_through` as 2026-01-14, nearly a year before the delivery, the lender is paid 19,601.25. The buyer's refund falls from 1,905.00 to 353.75. NOTES.md allows any date. Should a quote that ran out before the delivery be bad input?
3. **A Stet caller that reads a deal with `json.decode` loses a misspelled part.** With `tradein` for `trade_in`, the deal has no trade-in, so the seller would pay its value in money even if it could be handed back. The command and `json.decode_strict` refuse that input.
4. **Interest after the return isn't made good on a moved loan.** With the loan, `hidden_damage` and a replacement at 25,000 with `moves_loan`, the buyer gets 50.00 of interest back and goes on owing 18,050.00. That now includes the 50.00, and any interest on it is the buyer's. Rule 11, "having borrowed for it costs me nothing", holds up to the day of the return.
5. **A policy that leaves out `max_distance` has no limit on distance**, though every other limit is required. A return for `hidden_damage` after a distance of 40,000 is then refunded in full. Should having no limit take an explicit `null`?

Gaps that the owner settled in earlier tickets aren't listed again, such as a deal being settled twice, or the guarantee's limits applying to a misdescribed car.
