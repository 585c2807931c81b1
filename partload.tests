// These tests call the library as another program would.
import json
import ./src/samples { demo_job, demo_rates, demo_trip_json }

// Shows a row's length, and each of its stacks from the floor upward, as in "80: a/b c".
fn describe(row: Row) -> Text {
  shown = row.stacks.map(stack => stack.pallets.map(pallet => pallet.id).join("/"))
  "{row.length_cm}: {shown.join(" ")}"
}

test "a load is arranged without any rates, as it is in its quote" {
  job = demo_job()
  plan = arrange(job.pallets, job.trailer)
  expect plan.rows.map(describe) == ["100: tiles/lamps paper/glass", "90: lathe"]
  expect plan.floor_length_cm == 190

  quoted = quote(job, demo_rates())
  expect quoted.plan == plan and quoted.total == 1290.69
}

test "both calls refuse a load that exceeds the caller's own trailer" {
  (trailer, reason) = each(
    (Trailer { length_cm: 189 }, Refusal.too_long(1)),
    (Trailer { width_cm: 99 }, Refusal.too_wide("paper")),
    (Trailer { height_cm: 159 }, Refusal.too_tall("lamps")),
    (Trailer { payload_kg: 2500 }, Refusal.too_heavy(20)),
  )

  job = Job { ..demo_job(), trailer }
  expect arrange(job.pallets, trailer) fails refusal and refusal == reason
  expect quote(job, demo_rates()) fails refusal and refusal == reason
}

test "a job reads back as it was written" (pallet: Pallet, trailer: Trailer) {
  job = Job { currency: :pln, pallets: [pallet], route: [], trailer }
  expect json.decode_strict<Job>(json.encode(job)) == job
}

test "a trip is planned and quoted, or refused" {
  var trip = json.decode_strict<Trip>(demo_trip_json)
  prices = demo_rates()
  quoted = quote_trip(trip, prices)
  expect quoted.plan.rows.map(row => row.stacks.map(placed => placed.customer).join(" "))
    == ["Nordverk", "Drukpol Nordverk"]
  expect quoted.bills.map(bill => bill.customer) == ["Nordverk", "Drukpol"]
  expect quoted.totals == [Money { amount: 1440.58, currency: :pln }]

  trip.trailer.payload_kg = 1849
  expect quote_trip(trip, prices) fails :too_heavy(1)
}
