#!/bin/sh
# Quotes for the slowest ordinary loads. Their pallets are so small that every selection of them
# fits in a row, and no two kinds have a side in common.
set -eu
. "$(dirname "$0")/helpers.sh"

write_rates 5

# Seconds of processor time, for each quote. They take about 0.02 s.
ulimit -t 2

# Expects COUNT pallets of KINDS kinds, which are STACKABLE or not, to take METRES of floor.
expect_floor() {
  width="1 + (n + 1) % $2"
  pallets "$1" "$2 + $width, $width, 1, 1" "$3" 50 | as_job PLN 1360 | "$PROGRAM" rates.json > out
  expect_line out "^By floor length, $4 m"
}

for stackable in 1 0; do
  expect_floor 12 12 "$stackable" 0.12
  expect_floor 40 3 "$stackable" 0.03
done
