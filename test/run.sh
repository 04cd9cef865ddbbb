#!/bin/sh
# Builds the command, and runs it in an empty folder.
set -eu

scratch=$(mktemp -d)
trap 'rm -rf "$scratch"' EXIT
PROGRAM=$scratch/unwind
stet build src/unwind/main.stet -o "$PROGRAM"
cd "$scratch"

# print_policy [FIELDS]
# Any FIELDS, here and below, are JSON members, each followed by a comma.
print_policy() {
  cat <<END
{${1-} "max_days": 30, "max_distance": null, "free_distance": 0, "distance_rate": 0.5,
 "reasons": {"changed_mind": "no_fault", "rust": "misdescribed"}}
END
}

# print_case DATE REASON [FIELDS]
# The car cost 9,000 on 2027-01-04, and its distance is charged at 50.00. The FIELDS go in the deal.
print_case() {
  cat <<END
{"deal": {${3-} "sale": {"price": 9000, "delivered_on": "2027-01-04", "described_by": "seller"}},
 "return": {"on": "$1", "distance": 100, "reason": "$2"}}
END
}

# large_list NAME ITEM
# A field that lists the ITEM 200,000 times, with its position in place of any %d.
large_list() {
  awk -v name="$1" -v item="$2" 'BEGIN {
    print "\"" name "\": ["
    for (i = 0; i < 200000; i++) printf((i ? "," : "") item "\n", i)
    print "],"
  }'
}

print_policy > policy.json
print_case 2027-01-08 changed_mind > case.json
"$PROGRAM" --json policy.json case.json > out
grep -qF '"buyer": 8950.00' out

# A late return is refused, and no settlement is printed.
code=0
print_case 2027-03-01 changed_mind | "$PROGRAM" policy.json > out 2> err || code=$?
test "$code" = 1
test ! -s out
grep -qF 'the guarantee ends on day 30' err

# Output that can't be written exits with 3. Only some systems have a device that's always full.
if [ -c /dev/full ]; then
  code=0
  "$PROGRAM" policy.json case.json > /dev/full 2> err || code=$?
  test "$code" = 3
  grep -qF 'the output is incomplete' err
fi

# A deal can have any number of parts. Here 200,000 fees of a cent add 2,000.00 to the refund.
fee='{"name": "Fee %d", "amount": 0.01, "collected_by": "seller", "status": {"type": "held"}}'
fees=$(large_list fees "$fee")
print_case 2027-01-08 changed_mind "$fees" > fees.json
"$PROGRAM" policy.json fees.json > out
test "$(tail -n 1 out)" = 'The seller pays the buyer 10,950.00'
"$PROGRAM" --json policy.json fees.json > out
grep -qF '"buyer": 10950.00' out

# That's far more than a pipe holds, so a reader that stops at the first line loses the rest.
{
  code=0
  "$PROGRAM" policy.json fees.json 2> err || code=$?
  echo "$code" > code
} | head -n 1 > out
test "$(cat code)" = 3
grep -qF 'the output is incomplete' err

# Each of 200,000 warranties with one name cost 0.01 and had claims of 0.03, so 4,000.00 is repaid.
cover='{"type": "warranty", "term_days": 730, "claims_paid": 0.03}'
warranty='{"name": "Warranty", "price": 0.01, "sold_by": "marketplace", "cover": '$cover'}'
print_case 2027-01-08 rust "$(large_list extras "$warranty")" > warranties.json
"$PROGRAM" policy.json warranties.json > out
test "$(grep -c '^Warranty, claims repaid ' out)" = 200000
test "$(tail -n 1 out)" = 'The seller pays the marketplace 4,000.00'

# The 200,000 fees, with a loan whose quote ran out 4 days before the return.
loan='"loan": {"borrowed": 8000, "quote": 8020, "quote_good_through": "2027-01-04", "per_day": 2},'
print_case 2027-01-08 changed_mind "$loan $fees" > financed.json
"$PROGRAM" policy.json financed.json > out
test "$(tail -n 2 out)" = 'The seller pays the lender 8,028.00
The seller pays the buyer 2,922.00'

# The same deal, with a marketplace that handles the money.
print_policy '"through_marketplace": true,' > routing.json
"$PROGRAM" routing.json financed.json > out
test "$(tail -n 3 out)" = 'The seller pays the lender 8,028.00
The seller pays the marketplace 2,922.00
The marketplace pays the buyer 2,922.00'

# The 200,000 fees, with 400 paid since the loan's quote. Its 4 days at 2.0001 round up to 8.01.
loan='"loan": {"borrowed": 8000, "quote": 8020, "quote_good_through": "2027-01-04",
  "per_day": 2.0001, "installments_paid": 400, "paid_since_quote": 400},'
print_case 2027-01-08 changed_mind "$loan $fees" > installment.json
"$PROGRAM" policy.json installment.json > out
test "$(tail -n 2 out)" = 'The seller pays the lender 7,628.01
The seller pays the buyer 3,321.99'
