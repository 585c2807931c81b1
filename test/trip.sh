#!/bin/sh
# Runs the built program, $PROGRAM, on the slowest trips of 60 pallets with sides of 60 cm or more.
# No two pallets are alike, and few have a side in common.
set -eu

cat > rates.json <<'END'
{ "currency": "PLN",
  "equivalents": { "kg_per_cubic_metre": 333, "kg_per_loading_metre": 1750 },
  "diesel": { "base_price": 5, "current_price": 5, "percent_of_freight": 30 },
  "countries": { "PL": [{ "up_to_kg": 100000, "per_km": 4 }] } }
END

# Seconds of processor time, for each quote. The slowest take up to 0.3 s.
ulimit -t 2

# Quotes for loads of SIZE pallets, which come off at STOPS stops, on a trailer of this WIDTH.
expect_quote() {
  awk -v size="$1" -v stops="$2" -v width="$3" 'BEGIN {
    printf "{ \"currency\": \"PLN\", \"trailer\": { \"length_cm\": 9000, \"width_cm\": %d },\n", width
    print "\"route\": ["
    for (n = 1; n <= stops; n++) {
      printf "{ \"type\": \"road\", \"country\": \"PL\", \"km\": 1 }%s\n", (n < stops ? "," : "],")
    }

    print "\"loads\": ["
    for (n = 0; n < 60; n++) {
      if (n % size == 0) {
        printf "{ \"customer\": \"C%d\", \"last_section\": %d, \"pallets\": [\n",
          n, 1 + int(n / size) % stops
      }

      printf "{ \"id\": \"P%d\", \"length_cm\": %d, \"width_cm\": %d, ", n, 120 + n * 7 % 60, 60 + n
      printf "\"height_cm\": %d, \"weight_kg\": 10, \"stackable\": true }%s\n",
        (n % 20 ? 200 : 50), (n == 59 ? "] }] }" : (n + 1) % size ? "," : "] },")
    }
  }' | "$PROGRAM" --trip rates.json > out

  [ "$(grep -oE 'P[0-9]+' out | sort -u | wc -l)" -eq 60 ]
  [ "$(grep -c '^Customer C' out)" -eq $((60 / $1)) ]
  grep -q '^Trip total' out
}

for width in 245 1500; do
  expect_quote 1 1 "$width"
  expect_quote 1 60 "$width"
  expect_quote 12 1 "$width"
  expect_quote 12 5 "$width"
  expect_quote 60 1 "$width"
done
