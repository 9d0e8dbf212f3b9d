#!/bin/sh
# With ditto marks at the end of every row, each of the 600,000 is refused.
set -eu
. "$(dirname "$0")/country.inc"

write_country 2027-01 '1 carton'
edit_reports '1s/$/,a,b,c/; 2,$s/$/,",","/'

code=0
"$PROGRAM" in --on 2027-01-07 > out 2> err || code=$?
test "$code" = 1
test "$(grep -c "a quote isn't closed on this line$" err)" = 600000
