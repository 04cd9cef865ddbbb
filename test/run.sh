#!/bin/sh
# Runs the built program, $PROGRAM, in an empty folder.
set -eu

cat > policy.json <<'END'
{"max_days": 30, "free_distance": 0, "distance_rate": 0.5, "reasons": {"changed_mind": "no_fault"}}
END
cat > case.json <<'END'
{"deal": {"sale": {"price": 9000, "delivered_on": "2027-01-04", "described_by": "seller"}},
 "return": {"on": "2027-01-08", "distance": 100, "reason": "changed_mind"}}
END

"$PROGRAM" --json policy.json case.json > out
grep -qF '"buyer": 8950.00' out

# A late return is refused, and no settlement is printed.
code=0
sed s/2027-01-08/2027-03-01/ case.json | "$PROGRAM" policy.json > out 2> err || code=$?
test "$code" = 1
test ! -s out
grep -qF 'the guarantee ends on day 30' err
