import random
import ./cargo { Centimetres }
import ./fuel { Diesel }
import ./models { Drop, from_the_doors }
import ./money { ExchangeRate }
import ./quotes { Quote }
import ./rates { Band, PerKm }
import ./route { Ferry, Road, Share }
import ./samples {
  DrawnLoad, copies, demo_job, demo_rates, eur, euro, load, numbered, pallets_from, plain, pln,
  road,
}

fn quoted(trip: Trip) -> TripQuote { quote_trip(trip, demo_rates()) }

fn trip_of(loads: [Load], route: [Section] = [road(500)]) -> Trip {
  Trip { currency: :pln, loads, route }
}

// Each customer's total.
fn TripQuote.charged(self) -> List<Amount> { @bills.map(bill => bill.total) }

// What each of those aboard pays of a section's toll or fare.
fn TripQuote.shares(self, at: Size) -> List<Amount> {
  @bills.filter_map(bill => bill.legs.get(at)?.leg.shared_cost())
}

// Shows the rows from the front wall, as in "B | A C".
fn TripQuote.customers(self) -> Text {
  @plan.rows.map(row => row.stacks.map(placed => placed.customer).join(" ")).join(" | ")
}

test "three stackable pallets stand side by side, and each is charged as if alone" {
  trip = quoted(trip_of(["A", "B", "C"].map(customer => {
    Load { customer, pallets: [euro("p1", 100, 200)] }
  })))

  expect trip.customers() == "A B C" and trip.plan.floor_length_cm == 120
  expect trip.charged() == [566.5, 566.5, 566.5] and trip.totals == [pln(1699.5)]
}

fn with_crate(crate_off: Int, last_off: Int) -> TripQuote {
  var crate = load("B", 1, crate_off)
  crate.pallets[0] = Pallet { ..crate.pallets[0], length_cm: 240, width_cm: 100 }
  quoted(trip_of([load("A", 1, 1), crate, load("C", 1, last_off)], List.filled(3, road(100))))
}

test "two pallets can't share a row if a crate comes off between them" {
  apart = with_crate(2, 3)
  expect apart.customers() == "C | B | A" and apart.plan.floor_length_cm == 260
  expect apart.charged() == [113.3, 329.6, 339.9]

  together = with_crate(3, 2)
  expect together.customers() == "B | A C" and together.plan.floor_length_cm == 180
  expect together.charged() == [113.3, 494.4, 226.6]
}

test "34 customers fill the trailer and share its toll, and 35 are refused" {
  loads = List.filled_by(35, at => load("C{at}", 1))
  trip = quoted(trip_of(loads[..34], [road(500, 340)]))
  expect trip.plan.floor_length_cm == 1360 and trip.totals == [pln(19_601)]
  expect trip.bills.all(bill => bill.legs[0].share == Share { kg: 1400, of_kg: 47_600 })
  expect trip.shares(0) == [Amount(10); 34] and trip.charged() == [Amount(576.5); 34]
  expect quoted(trip_of(loads, [road(500, 340)])) fails :too_long(40)
}

test "a fare is shared by those still aboard" {
  ferry = Ferry { name: "Ystad", fare: eur(500) }
  to_sweden = trip_of(
    [load("A", 10, kg: 1600), load("B", 16), load("C", 6, 1)],
    [road(300, 120), :ferry(ferry), road(100, country: "SE")],
  )

  trip = quoted(to_sweden)
  expect trip.plan.floor_length_cm == 1280 and trip.plan.weight_kg == 20_400
  expect trip.bills.map(bill => bill.weights.chargeable_kg) == [16_000, 11_200, 4200]
  expect trip.bills[0].legs[..2].map(each => Int(each.share.of_kg)) == [31_400, 27_200]
  expect trip.shares(0) == [61.15, 42.8, 16.05] and trip.shares(1) == [1264.71, 885.29]
  expect trip.charged() == [3313.76, 2545.19, 695.85] and trip.totals == [pln(6554.8)]

  in_euros = quoted(Trip { ..to_sweden, currency: :eur })
  expect in_euros.charged() == [770.65, 591.9, 161.82] and in_euros.totals == [eur(1524.37)]
}

test "a full payload's shares are rounded down, and a kilogram more is refused" {
  full = trip_of(["A", "B", "C"].map(customer => load(customer, 10, kg: 700)), [road(500, 200)])
  trip = quoted(Trip { ..full, trailer: Trailer { payload_kg: 21_000 } })
  expect trip.plan.floor_length_cm == 1200 and trip.shares(0) == [66.66, 66.66, 66.66]
  expect trip.charged() == [1714.66, 1714.66, 1714.66] and trip.totals == [pln(5143.98)]
  expect quoted(Trip { ..full, trailer: Trailer { payload_kg: 20_999 } }) fails :too_heavy(1)
}

fn towards_prague(last_section: Int?) -> TripQuote {
  route = [road(500), road(100, country: "CZ")]
  quoted(trip_of([load("A", 1, 1), load("B", 1, last_section)], route))
}

test "only the sections that a load is aboard for need rates" {
  expect towards_prague(none) fails :own_job("B", :unknown_country("CZ"))
  trip = towards_prague(1)
  expect trip.charged() == [566.5, 566.5] and trip.plan.floor_length_cm == 80
}

test "a last section that the route doesn't have is refused" {
  section = each(3, 0, -1, Int.min_value(), Int.max_value())
  expect towards_prague(section) fails :no_section("B", named) and named == section
  expect quoted(trip_of([load("A", 1)], [])) fails :own_job("A", :no_route)
}

test "a fare after every load's last section needs no exchange rate" {
  ferry = Ferry { name: "Ystad", fare: eur(500) }
  trip = trip_of([load("A", 1, 1)], [road(500), :ferry(ferry)])
  expect quote_trip(trip, Rates { ..demo_rates(), pln_per_eur: none }).totals == [pln(566.5)]
}

test "every load needs a customer of its own" {
  expect quoted(trip_of([])) fails :no_loads
  expect quoted(trip_of([load("A", 1), load(each(" ", "", "\u{a0}\t"), 1)])) fails :no_customer(2)
  expect quoted(trip_of([load("A", 1), load("A", 1)])) fails :repeated_customer("A")
  expect quoted(trip_of([load("A", 1), load(each("a", "A "), 1)])).bills.size == 2
}

test "a load whose own job is refused is named" {
  expect quoted(trip_of([load("A", 1), load("B", 0)])) fails :own_job("B", :no_pallets)
  expect quoted(trip_of([load("A", 35), load("B", 1)])) fails :own_job("A", :too_long(40))
}

test "a sum that's too large to hold is refused, though each own job is quoted" {
  most = Int.max_value()
  var rates = demo_rates()
  rates.countries["PL"] = [Band { up_to_kg: most, per_km: 1 }]
  rates.equivalents.kg_per_loading_metre = most
  bulky = Trip { ..trip_of([load("A", 1), load("B", 1)]), trailer: Trailer { payload_kg: most } }
  expect quote_trip(bulky, rates) fails :number_too_large

  rates = demo_rates()
  rates.countries["PL"] = [Band { up_to_kg: most, per_km: 100 }]
  far = trip_of([load("A", 1), load("B", 1)], [road(500_000_000_000_000)])

  expect quote_trip(far, rates) fails :number_too_large

  // Each currency's total has to fit, and they're never added together.
  rates.pln_per_eur = 1
  mixed = Trip { ..far, loads: [load("A", 1), load("B", 1, currency: :eur)] }
  expect quote_trip(mixed, rates).totals
    == [pln(51_500_000_000_000_000), eur(51_500_000_000_000_000)]
}

// A has one pallet for the first section, and B has two for both.
fn two_customers(currency: Currency, of_a: Currency?, of_b: Currency?) -> Trip {
  loads = [load("A", 1, 1, currency: of_a), load("B", 2, currency: of_b)]
  Trip { currency, loads, route: [road(300, 120), road(200)] }
}

// The charges that aren't zero, and then the total.
fn Bill.lines(self) -> List<Amount> {
  charges = @legs.flat_map(each => [each.leg.freight(), each.leg.shared_cost()])
  charges.filter(amount => amount != 0) + [@fuel_adjustment, @total]
}

test "a trip whose loads are all in euros is quoted as a trip in euros" {
  trip = quoted(two_customers(:pln, :eur, :eur))
  expect trip.bills[1].lines() == [76.74, 1.63, 51.16, 3.84, 133.37]
  expect trip.charged() == [80.67, 133.37] and trip.totals == [eur(214.04)]
  expect trip == quoted(two_customers(:eur, none, none))
}

test "each customer is charged in their own currency, and each currency has a total" {
  trip = quoted(
    trip_of(
      [load("A", 2, 1), load("B", 4, currency: :eur), load("C", 1, 2, currency: :eur)],
      [road(300, 120), :ferry(Ferry { name: "Ystad", fare: eur(500) }), road(100, country: "SE")],
    )
  )

  expect trip.plan.floor_length_cm == 280
  expect trip.bills.map(bill => bill.currency) == [:pln, :eur, :eur]
  expect trip.bills[0].lines() == [330, 7, 9.9, 346.9]
  expect trip.bills[1].lines() == [111.63, 3.26, 58.33, 69.77, 5.44, 248.43]
  expect trip.bills[2].lines() == [76.74, 1.63, 29.17, 2.3, 109.84]
  expect trip.totals == [pln(346.9), eur(358.27)]
}

test "an exchange rate is needed only if some load's own job needs it" {
  no_rate = Rates { ..demo_rates(), pln_per_eur: none }
  expect quote_trip(two_customers(:pln, :eur, none), no_rate) fails :own_job("A", :no_exchange_rate)
  expect quote_trip(two_customers(:eur, :pln, none), no_rate) fails :own_job("B", :no_exchange_rate)
  expect quote_trip(two_customers(:eur, :pln, :pln), no_rate).totals == [pln(920.4)]
}

test "names that differ only in case or white space each have their own currency" {
  trip = quoted(trip_of([load("A", 1), load("A ", 1, currency: :eur), load("a", 1)]))
  expect trip.charged() == [566.5, 131.75, 566.5] and trip.totals == [pln(1133), eur(131.75)]
}

test "customers in both currencies never pay more of a toll than the whole truck does" {
  // Quoted twice and cut together, they'd pay 50.00 PLN and 11.63 EUR, which is worth 50.009 PLN.
  halves = trip_of([load("A", 17), load("B", 17, currency: :eur)], [road(500, 100)])
  expect quoted(Trip { ..halves, trailer: Trailer { payload_kg: 23_800 } }).shares(0) == [50, 11.62]
}

// So many plain pallets, of this length and width.
fn sized(count: u8, length_cm: Centimetres, width_cm: Centimetres) -> List<Pallet> {
  List.filled(count, Pallet { ..plain, length_cm, width_cm })
}

// Quotes the goods as a job, and as a trip of one customer.
fn quoted_both_ways(
  goods: [Pallet],
  route: [Section],
  trailer: Trailer = Trailer {},
) -> (Quote, TripQuote) {
  pallets = numbered(goods)
  job = Job { currency: :pln, pallets, route, trailer }
  trip = Trip { ..trip_of([Load { customer: "A", pallets }], route), trailer }
  (quote(job, demo_rates()), quoted(trip))
}

test "a trip's only customer is charged for the floor that its plan takes" {
  (job, trip) = quoted_both_ways(
    sized(5, 120, 120)
      + sized(5, 120, 100)
      + sized(6, 110, 110)
      + sized(7, 80, 60)
      + sized(8, 60, 40),
    demo_job().route,
  )

  expect trip.plan.floor_length_cm == 1110 and trip.bills[0].floor_length_cm == 1110
  expect job.plan.floor_length_cm == 1110 and job.weights.chargeable_kg == 19_425
  expect job.total == 3852.26 and trip.totals == [pln(3852.26)]
}

test "a load isn't refused when a trip's rows for it would fit" {
  (job, trip) = quoted_both_ways(
    sized(7, 120, 120)
      + sized(7, 120, 100)
      + sized(7, 114, 114)
      + sized(6, 60, 40)
      + sized(5, 80, 60),
    [road(500)],
  )

  expect job.plan.floor_length_cm == 1342 and trip.plan.floor_length_cm == 1342
  expect job.weights.chargeable_kg == 23_485 and trip.bills[0].weights == job.weights
  expect job.total == 2266 and trip.totals == [pln(2266)]
}

// Up to six each of nine sizes, with sides from 40 to 160 cm, which take several batches.
fn varied_goods(seed: u64) -> List<Pallet> {
  var rng = random.new(seed), goods = List<Pallet>()
  for _ in 0..9 {
    goods.append(sized(u8(1 + rng.below(6)), 40 + 5 * rng.below(25), 40 + 5 * rng.below(25)))
  }

  goods
}

// The floor that a trip's search finds for each seed's goods. A job mustn't take more.
const trip_floors = [1180, 1540, 1435, 1830, 1025, 1785, 1910, 1585, 1830, 2110, 1720, 980]

test "any load takes the same floor as a job and as a trip, and no more than is recorded" {
  seed = each(0..trip_floors.size)
  (job, trip) = quoted_both_ways(
    varied_goods(u64(seed)),
    [:ferry(Ferry { name: "Ystad", fare: pln(500) })],
    Trailer { length_cm: 10_000 },
  )
  expect trip.plan.floor_length_cm == job.plan.floor_length_cm
  expect job.plan.floor_length_cm <= trip_floors[seed]
}

test "a trip is only called too long if no rows of its stacks would fit" {
  set_time_limit(120s)
  var rng = random.new(u64(each(0..4)))
  (sizes, count) = each((14, 1), (4, 10), (16, 1), (6, 5))
  loads = List.filled_by(sizes, at => {
    pallets = numbered(sized(u8(count), 60 + rng.below(101), 60 + rng.below(101)))
    Load { customer: "C{at}", pallets, last_section: if at == 0 { 1 + rng.below(2) } else { 2 } }
  })

  drops = loads.flat_map(each => each.pallets.map(pallet => {
    Drop { footprint: pallet.footprint(), last_section: each.last_section else 2 }
  }))

  trailer = Trailer { length_cm: from_the_doors(drops) - 1 }
  (trip, rates) = (Trip { ..trip_of(loads, [road(100), road(100)]), trailer }, demo_rates())
  expect quote_trip(trip, rates) fails refusal
    and (refusal is not :too_long(_) or refusal == :too_long(1))
}

// Quotes for loads of one pallet each, in so many sizes, and then these, on a trailer of 2 m.
fn quoted_on_2_metres(count: u8, sizes: Centimetres, others: [Load] = []) -> TripQuote {
  loads = List.filled_by(count, at => {
    Load { customer: "C{at}", pallets: sized(1, 120 + at % sizes, 80) }
  })

  quoted(Trip { ..trip_of(loads + others), trailer: Trailer { length_cm: 200 } })
}

test "a trip is surely too long only with few stacks, and if each load is ordinary" {
  expect quoted_on_2_metres(14, 14) fails :too_long(_)
  expect quoted_on_2_metres(15, 5) fails :maybe_too_long(_)
  expect quoted_on_2_metres(40, 4) fails :too_long(_)
  expect quoted_on_2_metres(41, 1) fails :maybe_too_long(_)

  // These sheets make one stack, but only 40 of them are an ordinary load.
  sheets = copies(41, euro("p", 1, 1))
  expect quoted_on_2_metres(13, 13, [
    Load { customer: "A", pallets: sheets[..40] },
  ]) fails :too_long(_)
  expect quoted_on_2_metres(13, 13, [
    Load { customer: "A", pallets: sheets },
  ]) fails :maybe_too_long(_)
}

type DrawnLoads = List<DrawnLoad> where 1 <= it.size <= 10

fn trip_from(drawn: DrawnLoads) -> Trip {
  loads = List.filled_by(drawn.size, at => {
    // It's one of the route's three sections, or is left out.
    section = Int(drawn[at].last_section) % 4
    last_section: Int? = if section > 0 { section } else { none }
    pallets = pallets_from(drawn[at].sketches)
    Load { customer: "C{at}", pallets, last_section, currency: drawn[at].currency }
  })

  // The payload is just enough, so that the shares have to be scaled down and rounded.
  payload_kg = loads.sum(each => each.pallets.sum(pallet => Int(pallet.weight_kg)))
  route = [road(100, 200), road(100, 0.07), road(100)]
  Trip { ..trip_of(loads, route), trailer: Trailer { length_cm: 10_000, payload_kg } }
}

test "the order of the loads changes no price and no floor length" (drawn: DrawnLoads, seed: u64) {
  var trip = trip_from(drawn)
  listed = quoted(trip)

  var rng = random.new(seed)
  rng.shuffle(edit trip.loads)
  shuffled = quoted(trip)
  expect shuffled.plan.floor_length_cm == listed.plan.floor_length_cm
  expect shuffled.bills.sorted_by(bill => bill.customer[..]) == listed.bills
  expect shuffled.bills.map(bill => bill.customer) == trip.loads.map(each => each.customer)
  expect shuffled.totals == listed.totals
}

test "the others' currencies change only how a customer's shares are rounded" (drawn: DrawnLoads) {
  trip = trip_from(drawn)
  mixed = quoted(trip)
  for currency in Currency.all {
    alike = quoted(Trip {
      ..trip,
      currency,
      loads: trip.loads.map(each => Load { ..each, currency: none }),
    })

    expect mixed.plan == alike.plan
    for at, bill in mixed.bills {
      other = alike.bills[at]
      expect bill.weights == other.weights
      expect bill.legs.map(each => each.share) == other.legs.map(each => each.share)
      if bill.currency != currency { continue }

      expect bill.fuel_adjustment == other.fuel_adjustment
      for section, each in bill.legs {
        leg = other.legs[section].leg
        expect each.leg.freight() == leg.freight()
        expect (each.leg.shared_cost() - leg.shared_cost()).units.abs() <= 1
      }
    }
  }
}

test "any prices give a quote, unless a number is too large to hold" (
  currency: Currency,
  toll_road: Road,
  ferry: Ferry,
  per_km: PerKm,
  diesel: Diesel,
  pln_per_eur: ExchangeRate,
  spare_kg: Size,
  currency_of_b: Currency?,
) {
  var rates = Rates { ..demo_rates(), diesel, pln_per_eur }
  rates.countries[toll_road.country] = [Band { up_to_kg: Int.max_value(), per_km }]
  trip = Trip {
    currency,
    loads: [load("A", 1), load("B", 3, 1, currency: currency_of_b), load("C", 1)],
    route: [:road(toll_road), :ferry(ferry)],
    trailer: Trailer { payload_kg: 1000 + spare_kg },
  }

  shared = quote_trip(trip, rates) catch refusal {
    expect refusal is :number_too_large | :own_job(_, :number_too_large)
    return
  }

  charged = shared.charged()
  expect shared.totals == match (currency, currency_of_b) {
    (:pln, some(:eur)) => [pln(charged[0] + charged[2]), eur(charged[1])]
    (:eur, some(:pln)) => [pln(charged[1]), eur(charged[0] + charged[2])]
    else => [Money { amount: charged.sum(), currency }]
  }
}
