#!/bin/sh
# Quotes for the slowest trips of 60 pallets with sides of 60 cm or more. No two pallets are alike,
# and few have a side in common.
set -eu
. "$(dirname "$0")/helpers.sh"

write_rates 5

# Seconds of processor time, for each quote. The slowest take up to 0.3 s.
ulimit -t 2

# Quotes for loads of SIZE pallets, which come off at STOPS stops, on a trailer of this WIDTH.
expect_quote() {
  pallets 60 '120 + n * 7 % 60, 60 + n, (n % 20 ? 200 : 50), 10' 1 |
    as_trip "$1" "$2" 9000 "$3" | "$PROGRAM" --trip rates.json > out

  expect_pallets out 60
  [ "$(grep -c '^Customer C' out)" -eq $((60 / $1)) ] || fail "a customer is missing for: $*"
  expect_line out '^Trip total'
}

for width in 245 1500; do
  expect_quote 1 1 "$width"
  expect_quote 1 60 "$width"
  expect_quote 12 1 "$width"
  expect_quote 12 5 "$width"
  expect_quote 60 1 "$width"
done
