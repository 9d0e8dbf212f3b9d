#!/bin/sh
# A plan that couldn't be written is never taken for a success.
set -eu
. "$(dirname "$0")/country.inc"

write_country 2027-01 '1 carton'

code=0
"$PROGRAM" in --on 2027-01-07 > /dev/full 2> err || code=$?
test "$code" = 3
grep -q 'the output is incomplete' err
