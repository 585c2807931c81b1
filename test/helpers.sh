# What the scripts share. Each starts in an empty folder, with the built program in $PROGRAM. This
# file has no #! line, so it isn't run as a script itself.

# Writes rates.json, with diesel at PRICE against a base of 5.
write_rates() {
  cat > rates.json <<END
{ "currency": "PLN", "pln_per_eur": 4,
  "equivalents": { "kg_per_cubic_metre": 333, "kg_per_loading_metre": 1750 },
  "diesel": { "base_price": 5, "current_price": $1, "percent_of_freight": 30 },
  "countries": {
    "PL": [{ "up_to_kg": 1500, "per_km": 1.1 }, { "up_to_kg": 100000, "per_km": 4 }] } }
END
}

# Prints COUNT pallets, one to a line, with a LOAD_LIMIT if one is given. SIZES is awk for pallet
# n's length, width, height and weight, and STACKABLE is an awk condition. They count n from 0, and
# may call draw(low, high), which unlike awk's rand() gives the same numbers on every machine.
#
#   pallets COUNT SIZES STACKABLE [LOAD_LIMIT]
pallets() {
  awk -v count="$1" -v limit="${4:-null}" '
    function draw(low, high) {
      seed = seed * 16807 % 2147483647
      return low + seed % (high - low + 1)
    }

    BEGIN {
      seed = 1
      for (n = 0; n < count; n++) {
        printf "{ \"id\": \"P%d\", ", n
        printf "\"length_cm\": %d, \"width_cm\": %d, \"height_cm\": %d, \"weight_kg\": %d, ", '"$2"'
        printf "\"stackable\": %s, \"max_load_kg\": %s }\n", ('"$3"') ? "true" : "false", limit
      }
    }'
}

# Prints a JSON list of the lines that it reads.
as_list() { echo "[$(paste -s -d , -)]"; }

# Prints a route of COUNT roads in Poland, of KM each.
roads() {
  seq "$1" | sed 's/.*/{ "type": "road", "country": "PL", "km": '"$2"' }/' | as_list
}

# Reads pallets, and prints a job of 100 km in this CURRENCY, on a trailer of this LENGTH.
as_job() {
  printf '{ "currency": "%s", "trailer": { "length_cm": %d }, "route": %s, "pallets": %s }\n' \
    "$1" "$2" "$(roads 1 100)" "$(as_list)"
}

# Reads pallets, and prints a trip with SIZE of them to a load. The loads come off in turn at STOPS
# stops, which are 500 km apart.
#
#   as_trip SIZE STOPS TRAILER_LENGTH TRAILER_WIDTH
as_trip() {
  loads=$(awk -v size="$1" -v stops="$2" '
    (NR - 1) % size == 0 {
      printf "%s{ \"customer\": \"C%d\", ", (NR > 1 ? "] }\n" : ""), NR - 1
      printf "\"last_section\": %d, \"pallets\": [%s", 1 + (NR - 1) / size % stops, $0
      next
    }

    { printf ", %s", $0 }
    END { print "] }" }' | as_list)

  printf '{ "currency": "PLN", "trailer": { "length_cm": %d, "width_cm": %d },\n' "$3" "$4"
  printf '  "route": %s, "loads": %s }\n' "$(roads "$2" 500)" "$loads"
}

fail() {
  echo "$1"
  exit 1
}

# Expects FILE to have a line that matches PATTERN.
expect_line() { grep -qE -- "$2" "$1" || fail "expected '$2' in $1, but got: $(tail "$1")"; }

# Expects the plan in FILE to have COUNT different pallets.
expect_pallets() {
  found=$(grep -oE 'P[0-9]+' "$1" | sort -u | wc -l)
  [ "$found" -eq "$2" ] || fail "expected $2 pallets in $1, but got $found"
}
