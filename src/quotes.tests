import ./fuel { Diesel }
import ./money { ExchangeRate, Money }
import ./rates { Band, PerKm }
import ./route { Ferry, Road }
import ./samples { copies, demo_rates, eur, euro, low, road, tall, unstackable, usual_rates }
import ./weights { Equivalents }

// Five pallets make three stacks, which stand in one row of 120 cm.
fn to_sweden(currency: Currency) -> Job {
  route: List<Section> = [
    road(300, 160),
    :ferry(Ferry { name: "Ystad", fare: eur(400) }),
    road(60, country: "SE"),
  ]

  Job { currency, pallets: copies(5, euro("P")), route }
}

test "a quote in złoty, worked by hand" {
  quoted = quote(to_sweden(:pln), usual_rates())
  expect quoted.weights
    == Weights { actual_kg: 1500, volume_kg: 1599, floor_kg: 2100, chargeable_kg: 2100 }
  expect quoted.legs.map(leg => leg.freight()) == [660, 0, 180]
  expect quoted.legs.map(leg => leg.shared_cost()) == [14, 150.5, 0]
  expect quoted.fuel_adjustment == 25.2
  expect quoted.total == 1029.7
}

test "the same quote in euros" {
  quoted = quote(to_sweden(:eur), usual_rates())
  expect quoted.legs.map(leg => leg.freight()) == [153.49, 0, 41.86]
  expect quoted.legs.map(leg => leg.shared_cost()) == [3.26, 35, 0]
  expect quoted.fuel_adjustment == 5.86
  expect quoted.total == 239.47
}

test "a load that counts as more than the payload pays the whole toll and fare, and no more" {
  job = Job { ..to_sweden(:pln), trailer: Trailer { payload_kg: 1500 } }
  expect quote(job, usual_rates()).legs.map(leg => leg.shared_cost()) == [160, 1720, 0]
}

test "there's no quote without a route, or for a load that doesn't fit" {
  expect quote(Job { ..to_sweden(:pln), route: [] }, usual_rates()) fails :no_route
  short = Job { ..to_sweden(:pln), trailer: Trailer { length_cm: 119 } }
  expect quote(short, usual_rates()) fails :too_long(1)
}

test "without an exchange rate, a quote is given just when nothing needs converting" {
  currency = each(Currency.all)
  rates = Rates { ..usual_rates(), currency: each(Currency.all), pln_per_eur: none }
  toll = Money { amount: 160, currency: each(Currency.all) }
  fare = Money { amount: 400, currency: each(Currency.all) }
  job = Job {
    ..to_sweden(currency),
    route: [:road(Road { country: "PL", km: 300, toll }), :ferry(Ferry { name: "Ystad", fare })],
  }

  if [rates.currency, toll.currency, fare.currency] == [currency; 3] {
    expect quote(job, rates).total == 728.8
  } else {
    expect quote(job, rates) fails :no_exchange_rate
  }
}

test "any prices give a quote, unless it's too large to hold" (
  currency: Currency,
  toll_road: Road,
  ferry: Ferry,
  per_km: PerKm,
  diesel: Diesel,
  equivalents: Equivalents,
  pln_per_eur: ExchangeRate,
) {
  var rates = Rates { ..usual_rates(), diesel, equivalents, pln_per_eur }
  rates.countries[toll_road.country] = [Band { up_to_kg: Int.max_value(), per_km }]
  job = Job { ..to_sweden(currency), route: [:road(toll_road), :ferry(ferry)] }
  quoted = quote(job, rates) catch refusal {
    expect refusal == :number_too_large
    return
  }

  expect quoted.total >= quoted.legs.sum(leg => leg.shared_cost())
}

fn quote_for_500_km(pallets: [Pallet], trailer: Trailer = Trailer {}) -> Quote {
  job = Job { currency: :pln, pallets, route: [road(500)], trailer }
  quote(job, demo_rates())
}

// `stet test --coverage` generates calls of helpers too, and a long list has too many orders.
type Few = List<Pallet> where it.size <= 4

// A test that calls this runs once for each order of the pallets.
fn quote_in_each_order(pallets: Few) -> Quote {
  var listed = List<Pallet>()
  for at, pallet in pallets { listed.insert(each(0..at + 1), pallet) }
  quote_for_500_km(listed)
}

// Shows each stack from the floor upward, as in "a/b c".
fn Quote.stacked(self) -> Text {
  @plan.rows
    .flat_map(row => row.stacks.map(stack => stack.pallets.map(pallet => pallet.id).join("/")))
    .join(" ")
}

const foam = euro("foam", 90, 100)
const paper = euro("paper", 80, 500)
const pump = unstackable(euro("pump", 80, 600))

test "the heavier pallet goes lower, under a top that's at least as heavy" {
  quoted = quote_in_each_order([foam, paper, Pallet { ..pump, weight_kg: each(600, 500) }])
  expect quoted.stacked() == "paper/foam/pump"
  expect quoted.plan.floor_length_cm == 80 and quoted.weights.chargeable_kg == 1400
  expect quoted.total == 566.5
}

test "the heavier pallet goes lower if it can just bear the load" {
  quoted = quote_in_each_order([foam, Pallet { ..paper, max_load_kg: 700 }, pump])
  expect quoted.stacked() == "paper/foam/pump"
  expect quoted.total == 566.5
}

test "the heavier pallet stays up if it couldn't bear the load" {
  quoted = quote_in_each_order([foam, Pallet { ..paper, max_load_kg: 699 }, pump])
  expect quoted.stacked() == "foam/paper/pump"
  expect quoted.total == 566.5
}

test "a light floor-only pallet stays on the floor" {
  quoted = quote_in_each_order([Pallet { ..foam, floor_only: true }, paper, pump])
  expect quoted.stacked() == "foam/paper/pump"
  expect quoted.total == 566.5
}

test "a light pallet stays under one that it would overhang" {
  quoted = quote_in_each_order([Pallet { ..foam, width_cm: 100 }, paper, pump])
  expect quoted.stacked() == "foam/paper/pump"
  expect quoted.plan.floor_length_cm == 100 and quoted.weights.chargeable_kg == 1750
  expect quoted.total == 824
}

test "several pallets under a heavy top go in order of weight" {
  quoted = quote_in_each_order([euro("a", 70, 100), euro("b", 60, 200), euro("c", 50, 300), pump])
  expect quoted.stacked() == "c/b/a/pump"
  expect quoted.total == 566.5
}

// The floor length, the chargeable weight and the total.
fn Quote.charged(self) -> (Int, Int, Amount) {
  (@plan.floor_length_cm, @weights.chargeable_kg, @total)
}

test "tall pallets ride on low ones, whether or not they're stackable themselves" {
  pallets = copies(2, low) + copies(2, Pallet { ..tall, stackable: each(true, false) })
  expect quote_for_500_km(pallets).charged() == (100, 1750, 824)
}

test "two taller pallets go in different stacks, if that saves a stack" {
  pallets = copies(2, euro("a", 110, 200)) + copies(4, euro("b", 80, 200))
  expect quote_for_500_km(pallets).charged() == (80, 1727, 824)
}

test "a pallet with a load limit gets the top that it can bear" {
  quoted = quote_in_each_order([
    Pallet { ..unstackable(euro("a", 60, 550)), width_cm: 100 },
    Pallet { ..euro("b", 70, 1050), width_cm: 120, max_load_kg: 600 },
    Pallet { ..euro("c", 145, 1100), width_cm: 120 },
    Pallet { ..euro("d", 70, 650), max_load_kg: 100 },
  ])

  expect quoted.charged() == (120, 3350, 1133)
  expect quoted.stacked().words().list().sorted() == ["b/a", "c/d"]
}

test "twelve pallets that all differ get the least floor" {
  pallets = List.filled_by(12, at => euro("P{at}", if at < 4 { 110 } else { 80 }, 201 + at))
  expect quote_for_500_km(pallets).charged() == (160, 3453, 1133)
}

test "forty pallets of two kinds are only refused if their least floor is too long" {
  pallets = copies(20, low) + copies(20, tall)
  expect quote_for_500_km(pallets, Trailer { length_cm: 1000 }).charged() == (1000, 17_500, 2266)
  expect quote_for_500_km(pallets, Trailer { length_cm: 999 }) fails :too_long(1)
}

test "a kilogram more on two pallets doesn't cost a load its least floor" {
  var pallets = copies(13, low) + copies(13, tall)
  pallets[0].weight_kg = 201
  pallets[13].weight_kg = 201
  expect quote_for_500_km(pallets).charged() == (680, 11_900, 1648)
}

test "forty pallets of two sizes get their least floor, though no two weigh the same" {
  var pallets = copies(20, low) + copies(20, tall)
  for at in 0..40 { pallets[at].weight_kg = 181 + at }
  expect quote_for_500_km(pallets).charged() == (1000, 17_500, 2266)
  expect quote_for_500_km(pallets, Trailer { length_cm: 1000 }).charged() == (1000, 17_500, 2266)
  expect quote_for_500_km(pallets, Trailer { length_cm: 990 }) fails :too_long(10)
}
