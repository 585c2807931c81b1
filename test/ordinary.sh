#!/bin/sh
# Runs the built program, $PROGRAM, on the slowest ordinary loads. Their pallets are so small that
# every selection of them fits in a row, and no two kinds have a side in common.
set -eu

cat > rates.json <<'END'
{ "currency": "PLN",
  "equivalents": { "kg_per_cubic_metre": 333, "kg_per_loading_metre": 1750 },
  "diesel": { "base_price": 5, "current_price": 5, "percent_of_freight": 30 },
  "countries": { "PL": [{ "up_to_kg": 30000, "per_km": 4 }] } }
END

# Seconds of processor time, for each quote. They take about 0.02 s.
ulimit -t 2

# Expects COUNT pallets of KINDS kinds, which are STACKABLE or not, to take METRES of floor.
expect_floor() {
  awk -v count="$1" -v kinds="$2" -v stackable="$3" 'BEGIN {
    print "{ \"currency\": \"PLN\","
    print "\"route\": [{ \"type\": \"road\", \"country\": \"PL\", \"km\": 100 }], \"pallets\": ["
    for (n = 1; n <= count; n++) {
      printf "{ \"id\": \"P%d\", \"length_cm\": %d, \"width_cm\": %d, ",
        n, kinds + 1 + n % kinds, 1 + n % kinds
      printf "\"height_cm\": 1, \"weight_kg\": 1, \"stackable\": %s, \"max_load_kg\": 50 }%s\n",
        stackable, (n < count ? "," : "] }")
    }
  }' | "$PROGRAM" rates.json > out

  grep -q "^By floor length, $4 m" out || { echo "expected $4 m, but got: $(cat out)"; exit 1; }
}

for stackable in true false; do
  expect_floor 12 12 "$stackable" 0.12
  expect_floor 40 3 "$stackable" 0.03
done
