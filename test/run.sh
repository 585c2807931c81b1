#!/bin/sh
# Runs the built program, $PROGRAM, on a full trailer, on a large, varied load, and on a full disk.
set -eu
output=out

cat > rates.json <<'END'
{ "currency": "PLN", "pln_per_eur": 4,
  "equivalents": { "kg_per_cubic_metre": 333, "kg_per_loading_metre": 1750 },
  "diesel": { "base_price": 5, "current_price": 4.5, "percent_of_freight": 30 },
  "countries": { "PL": [{ "up_to_kg": 30000, "per_km": 4 }] } }
END

# Quotes for COUNT pallets of WEIGHT kg, with SIZES sizes that grow from LENGTH and WIDTH.
quote() {
  awk -v count="$1" -v weight="$2" -v sizes="$3" -v long="$4" -v short="$5" 'BEGIN {
    print "{ \"currency\": \"EUR\","
    print "\"route\": [{ \"type\": \"road\", \"country\": \"PL\", \"km\": 100 }], \"pallets\": ["
    for (n = 1; n <= count; n++) {
      printf "{ \"id\": \"P%d\", \"length_cm\": %d, \"width_cm\": %d, ",
        n, long + n % sizes % 10, short + n % sizes / 10
      printf "\"height_cm\": 100, \"weight_kg\": %d, \"stackable\": false }%s\n",
        weight, (n < count ? "," : "] }")
    }
  }' | "$PROGRAM" rates.json > "$output" 2> err
}

expect_line() {
  grep -qE -- "$2" "$1" || { echo "expected '$2' in $1, but got: $(tail "$1")"; exit 1; }
}

quote 34 500 1 120 80
expect_line out '^By floor length, 13.60 m +23800 kg$'
expect_line out '^Fuel adjustment +-3.00$'
expect_line out '^Total +97.00$'

code=0
quote 35 500 1 120 80 || code=$?
[ "$code" = 1 ]
expect_line err '40 cm longer than the trailer'

quote 2000 12 100 5 5
expect_line out '^Chargeable weight +24000 kg$'
[ "$(grep -cE ' P[0-9]+$' out)" = 2000 ]

if [ -c /dev/full ]; then
  code=0
  output=/dev/full
  quote 1 500 1 120 80 || code=$?
  [ "$code" = 3 ]
  expect_line err 'the output is incomplete'
fi
