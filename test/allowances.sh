#!/bin/sh
# Takes every key that one count shows, where the count stops at its full 5,000. The branches go in
# the opposite order to the table's, first for one key each and then for all the rest.
set -eu

cat > plan <<PLAN
cuts 6
depths 0-9
max-step 7
min-difference 1 by 2
master Building 352641
floor Floor-1 572641 under Building shares 1 2
floor Floor-2 712641 under Building shares 1 2
floor Floor-3 132641 under Building shares 1 2
retired 574885
PLAN

"$PROGRAM" reserve plan --tenants 6 --keys 8 > out
"$PROGRAM" count plan > table
grep -Eq '^Total +0 +48 .* 5,000\+$' table

# These figures are promised, and those of a search for just one key more aren't.
if grep -q promised table; then exit 1; fi
"$PROGRAM" count plan --find 5001 | tail -n 1 | grep -q "^These figures aren't promised"

tr -d ',+' < table | awk '$2 ~ /\*/ { rows = $1 " " ($4 + $6) "\n" rows } END { printf "%s", rows }' > allowances

while read -r master _; do
  "$PROGRAM" issue plan --under "$master" --keys 1 > out
done < allowances

while read -r master allowance; do
  "$PROGRAM" issue plan --under "$master" --keys $((allowance - 1)) > out
done < allowances

"$PROGRAM" count plan > table
grep -Eq '^Total +5,048 +0 ' table
