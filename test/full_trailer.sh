#!/bin/sh
# Quotes for a trailer that's full of euro pallets, for one pallet too many, and for a full payload
# of 2,000 small pallets in 100 sizes.
set -eu
. "$(dirname "$0")/helpers.sh"

write_rates 4.5

# Quotes in euros for COUNT unstackable pallets of these SIZES.
quote() { pallets "$1" "$2" 0 | as_job EUR 1360 | "$PROGRAM" rates.json > out 2> err; }

quote 34 '120, 80, 100, 500'
expect_line out '^By floor length, 13.60 m +23800 kg$'
expect_line out '^Fuel adjustment +-3.00$'
expect_line out '^Total +97.00$'

code=0
quote 35 '120, 80, 100, 500' || code=$?
[ "$code" = 1 ] || fail "expected exit code 1, but got $code"
expect_line err '40 cm longer than the trailer'

quote 2000 '5 + n % 10, 5 + n % 100 / 10, 100, 12'
expect_line out '^Chargeable weight +24000 kg$'
[ "$(grep -cE ' P[0-9]+$' out)" = 2000 ] || fail "expected 2000 stacks"
