#!/bin/sh
# If the batches had expired before the first period, each of the 600,000 periods gets its note.
set -eu
. "$(dirname "$0")/country.inc"

write_country 2025-12 '1 carton'

"$PROGRAM" in --on 2027-01-07 > out
test "$(grep -c 'no batch was in date for 28 days, so check days_empty$' out)" = 600000
