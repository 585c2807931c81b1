#!/bin/sh
# Runs the built program, $PROGRAM, on the slowest load that README.md gives a time for: 500 boxes
# with sides from 20 to 60 cm, half of them stackable.
set -eu

cat > rates.json <<'END'
{ "currency": "PLN",
  "equivalents": { "kg_per_cubic_metre": 333, "kg_per_loading_metre": 1750 },
  "diesel": { "base_price": 5, "current_price": 5, "percent_of_freight": 30 },
  "countries": { "PL": [{ "up_to_kg": 100000, "per_km": 4 }] } }
END

# This draws its own numbers, since awk's differ from one machine to the next.
awk 'function side() { seed = seed * 16807 % 2147483647; return 20 + seed % 41 }
BEGIN {
  seed = 1
  print "{ \"currency\": \"PLN\", \"trailer\": { \"length_cm\": 3000 },"
  print "\"route\": [{ \"type\": \"road\", \"country\": \"PL\", \"km\": 100 }], \"pallets\": ["
  for (n = 1; n <= 500; n++) {
    printf "{ \"id\": \"P%d\", \"length_cm\": %d, \"width_cm\": %d, ", n, side(), side()
    printf "\"height_cm\": %d, \"weight_kg\": 10, \"stackable\": %s }%s\n",
      side(), (n % 2 ? "true" : "false"), (n < 500 ? "," : "] }")
  }
}' > job.json

# Seconds of processor time. That's over ten times the README's figure, to allow for a slow machine.
ulimit -t 10
"$PROGRAM" rates.json job.json > out

[ "$(grep -oE 'P[0-9]+' out | sort -u | wc -l)" -eq 500 ]
grep -qE '^Total +400.00$' out
