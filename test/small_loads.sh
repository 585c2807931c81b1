#!/bin/sh
# Quotes for trips of 2,000 pallets in many ordinary loads, each of which is searched for its least
# floor.
set -eu
. "$(dirname "$0")/helpers.sh"

write_rates 5.5

# Seconds of processor time, for each quote.
ulimit -t 10

# Quotes for loads of SIZE pallets, on a trailer of this LENGTH. SIDES is awk for pallet n's length,
# width and height.
#
#   expect_quote SIZE LENGTH SIDES STACKABLE [LOAD_LIMIT]
expect_quote() {
  pallets 2000 "$3, 5" "$4" "${5:-}" | as_trip "$1" 1 "$2" 245 > trip.json
  "$PROGRAM" --trip rates.json trip.json > out || fail "no quote in time for: $*"
  expect_pallets out 2000
}

boxes='30 + n % 13, 15 + n % 14, 15 + n % 11'
expect_quote 12 1360 "$boxes" 1
[ "$(tail -n 1 out)" = 'Trip total  94605.50 PLN' ] || fail "wrong total: $(tail -n 1 out)"

# The work goes by how many selections of a load make a stack, and how many fit in a row. So these
# have few or many of each. In the last ones, each pallet of a load can stand on the next.
expect_quote 12 99000 "$boxes" 0
expect_quote 12 200000 '110 + n * 7 % 50, 60 + n * 11 % 50, 100' 1
expect_quote 40 99000 '30 + n % 3, 15 + n % 3, 15' 1
expect_quote 12 99000 '30 + n % 12, 15 + n % 12, 5' 1 50
expect_quote 12 99000 '150 + n % 12, 130 + n % 12, 24' 1
expect_quote 12 99000 '130 + n % 12, 100 + n % 12, 50' 1
