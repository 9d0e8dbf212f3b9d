#!/bin/sh
# Plans from 600,000 report rows, with and without --recent-periods.
set -eu
. "$(dirname "$0")/country.inc"

write_country 2027-01 '1 carton'

# Each item is used at 10 a day, so 340 of its 1,000 tablets go in the 34 days before they expire.
"$PROGRAM" in --on 2027-01-07 > out
test "$(grep -cE '2026-12-28 +1000 +10.00 +0.8 +660 +5 +100$' out)" = 50000

# Every period has the same use, so the latest ones give the same plan.
"$PROGRAM" in --on 2027-01-07 --recent-periods 3 > recent
cmp out recent
