#!/bin/sh
# Runs the built program, $PROGRAM, on a trip of 2,000 pallets in many ordinary loads, each of which
# is searched for its least floor.
set -eu

cat > rates.json <<'END'
{ "currency": "PLN",
  "equivalents": { "kg_per_cubic_metre": 333, "kg_per_loading_metre": 1750 },
  "diesel": { "base_price": 5, "current_price": 5.5, "percent_of_freight": 30 },
  "countries": { "PL": [{ "up_to_kg": 1500, "per_km": 1.1 }, { "up_to_kg": 99000, "per_km": 4 }] } }
END

# Seconds of processor time, for each quote.
ulimit -t 10

# Quotes for loads of SIZE pallets, on a trailer of this LENGTH. SIDES gives pallet n's length, width
# and height in awk, and MARKS is the rest of its JSON.
expect_quote() {
  awk -v size="$1" -v trailer="$2" -v marks="$4" 'BEGIN {
    printf "{ \"currency\": \"PLN\", \"trailer\": { \"length_cm\": %d },\n", trailer
    print "\"route\": [{ \"type\": \"road\", \"country\": \"PL\", \"km\": 500 }], \"loads\": ["
    for (n = 0; n < 2000; n++) {
      if (n % size == 0) printf "{ \"customer\": \"C%d\", \"pallets\": [\n", n
      printf "{ \"id\": \"P%d\", \"length_cm\": %d, \"width_cm\": %d, \"height_cm\": %d, ", n, '"$3"'
      printf "\"weight_kg\": 5, %s }%s\n",
        marks, (n == 1999 ? "] }] }" : (n + 1) % size ? "," : "] },")
    }
  }' | "$PROGRAM" --trip rates.json > out || { echo "no quote in time for: $*"; exit 1; }

  [ "$(grep -oE 'P[0-9]+' out | sort -u | wc -l)" -eq 2000 ]
}

boxes='30 + n % 13, 15 + n % 14, 15 + n % 11'
expect_quote 12 1360 "$boxes" '"stackable": true'
[ "$(tail -n 1 out)" = 'Trip total  94605.50 PLN' ]

# The work goes by how many selections of a load make a stack, and how many fit in a row. So these
# have few or many of each. In the last ones, each pallet of a load can stand on the next.
expect_quote 12 99000 "$boxes" '"stackable": false'
expect_quote 12 200000 '110 + n * 7 % 50, 60 + n * 11 % 50, 100' '"stackable": true'
expect_quote 40 99000 '30 + n % 3, 15 + n % 3, 15' '"stackable": true'
expect_quote 12 99000 '30 + n % 12, 15 + n % 12, 5' '"stackable": true, "max_load_kg": 50'
expect_quote 12 99000 '150 + n % 12, 130 + n % 12, 24' '"stackable": true'
expect_quote 12 99000 '130 + n % 12, 100 + n % 12, 50' '"stackable": true'
