#!/bin/sh
# Builds the command, and runs it in an empty folder.
set -eu

scratch=$(mktemp -d)
trap 'rm -rf "$scratch"' EXIT
PROGRAM=$scratch/unwind
stet build src/unwind/main.stet -o "$PROGRAM"
cd "$scratch"

cat > policy.json <<'END'
{"max_days": 30, "max_distance": null, "free_distance": 0, "distance_rate": 0.5,
 "reasons": {"changed_mind": "no_fault"}}
END
cat > case.json <<'END'
{"deal": {"sale": {"price": 9000, "delivered_on": "2027-01-04", "described_by": "seller"}},
 "return": {"on": "2027-01-08", "distance": 100, "reason": "changed_mind"}}
END

"$PROGRAM" --json policy.json case.json > out
grep -qF '"buyer": 8950.00' out

# A late return is refused, and no settlement is printed.
code=0
sed s/2027-01-08/2027-03-01/ case.json | "$PROGRAM" policy.json > out 2> err || code=$?
test "$code" = 1
test ! -s out
grep -qF 'the guarantee ends on day 30' err

# Output that can't be written exits with 3. Only some systems have a device that's always full.
if [ -c /dev/full ]; then
  code=0
  "$PROGRAM" policy.json case.json > /dev/full 2> err || code=$?
  test "$code" = 3
  grep -qF 'the output is incomplete' err
fi

# A deal can have any number of parts. Here 200,000 fees of a cent add 2,000.00 to the refund.
awk 'BEGIN {
  print "{\"deal\": {\"fees\": ["
  for (i = 0; i < 200000; i++) {
    printf "%s{\"name\": \"Fee %d\", \"amount\": 0.01, ", (i ? "," : ""), i
    print "\"collected_by\": \"seller\", \"status\": {\"type\": \"held\"}}"
  }
  print "],"
}' > large.json
sed 's/{"deal": {//' case.json >> large.json
"$PROGRAM" policy.json large.json > out
test "$(tail -n 1 out)" = 'The seller pays the buyer 10,950.00'
"$PROGRAM" --json policy.json large.json > out
grep -qF '"buyer": 10950.00' out

# That's far more than a pipe holds, so a reader that stops at the first line loses the rest.
{
  code=0
  "$PROGRAM" policy.json large.json 2> err || code=$?
  echo "$code" > code
} | head -n 1 > out
test "$(cat code)" = 3
grep -qF 'the output is incomplete' err

# Each of 200,000 warranties with one name cost 0.01 and had claims of 0.03, so 4,000.00 is repaid.
sed 's/"changed_mind": "no_fault"/"rust": "misdescribed"/' policy.json > blaming.json
awk 'BEGIN {
  print "{\"deal\": {\"extras\": ["
  for (i = 0; i < 200000; i++) {
    printf "%s{\"name\": \"Warranty\", \"price\": 0.01, ", (i ? "," : "")
    print "\"sold_by\": \"marketplace\","
    print "\"cover\": {\"type\": \"warranty\", \"term_days\": 730, \"claims_paid\": 0.03}}"
  }
  print "],"
}' > warranties.json
sed 's/{"deal": {//; s/changed_mind/rust/' case.json >> warranties.json
"$PROGRAM" blaming.json warranties.json > out
test "$(grep -c '^Warranty, claims repaid ' out)" = 200000
test "$(tail -n 1 out)" = 'The seller pays the marketplace 4,000.00'

# The 200,000 fees again, with a loan whose quote ran out 4 days before the return.
loan='"borrowed": 8000, "quote": 8020, "quote_good_through": "2027-01-04", "per_day": 2'
sed "1s/{\"fees\"/{\"loan\": {$loan}, \"fees\"/" large.json > financed.json
"$PROGRAM" policy.json financed.json > out
test "$(tail -n 2 out)" = 'The seller pays the lender 8,028.00
The seller pays the buyer 2,922.00'

# The same deal, with a marketplace that handles the money.
sed 's/^{/{"through_marketplace": true, /' policy.json > routing.json
"$PROGRAM" routing.json financed.json > out
test "$(tail -n 3 out)" = 'The seller pays the lender 8,028.00
The seller pays the marketplace 2,922.00
The marketplace pays the buyer 2,922.00'

# The large financed deal, with 400 paid since the quote. Its 4 days at 2.0001 round up to 8.01.
since='"installments_paid": 400, "paid_since_quote": 400'
sed "1s/\"per_day\": 2/\"per_day\": 2.0001, $since/" financed.json > installment.json
"$PROGRAM" policy.json installment.json > out
test "$(tail -n 2 out)" = 'The seller pays the lender 7,628.01
The seller pays the buyer 3,321.99'
