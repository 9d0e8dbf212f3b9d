#!/bin/sh
# If every period is over a year long, each of the 600,000 gets its note.
set -eu
. "$(dirname "$0")/country.inc"

write_country 2027-01 '1 carton'
edit_reports 's/2026-\(..\)-01,2026-..-28/1\10-01-01,1\11-12-31/'

"$PROGRAM" in --on 2027-01-07 > out
test "$(grep -c 'is over a year long, so check its dates$' out)" = 600000
