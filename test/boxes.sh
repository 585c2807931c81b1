#!/bin/sh
# Quotes for 500 boxes with sides from 20 to 60 cm, half of them stackable. Loads of small, varied
# stacks are slow, and this is one that README.md gives a time for.
set -eu
. "$(dirname "$0")/helpers.sh"

write_rates 5
pallets 500 'draw(20, 60), draw(20, 60), draw(20, 60), 10' 'n % 2 == 0' | as_job PLN 3000 > job.json

# Seconds of processor time. That's over ten times the README's figure, to allow for a slow machine.
ulimit -t 10
"$PROGRAM" rates.json job.json > out

expect_pallets out 500
expect_line out '^Total +400.00$'
