// Plans and quotes a trip, on which several customers' loads share the trailer.

must only panic explicitly

import json { Json }
import ./bills { Bill, OwnQuote, bills_for }
import ./cargo { Pallet, Trailer }
import ./money { Amount, Currency, Exchange }
import ./quotes { Job, quote }
import ./rates { Rates }
import ./refusals { TripRefusal }
import ./route { Section }
import ./trip_loading { OwnPlan, TripRow, floor_length, share_rows }

// It goes on at the start, and comes off after its last section, counted from 1, or else at the
// end.
pub data Load { customer: Text, pallets: List<Pallet>, last_section: Int? = none }

pub data Trip {
  currency: Currency,
  loads: List<Load>,
  route: List<Section>,
  trailer: Trailer = Trailer {},
}

pub Trip is Json

// The rows run from the front wall, with no gaps. The weight is the actual one, at the start.
pub data TripPlan { floor_length_cm: Int, weight_kg: Int, rows: List<TripRow> }

pub data TripQuote {
  currency: Currency,
  trailer: Trailer,
  plan: TripPlan,
  bills: List<Bill>,  // In the order of the trip's loads.
  total: Amount,
}

// The load's pallets on its sections.
fn Trip.own_job(self, load: Load) -> Job {
  if load.last_section is some(section) and not (1 <= section <= @route.size) {
    fail TripRefusal.no_section(load.customer, section)
  }

  route = @route[..(load.last_section else @route.size)]
  Job { currency: @currency, pallets: load.pallets, route, trailer: @trailer }
}

fn check_customers(loads: [Load]) {
  if loads.is_empty() { fail TripRefusal.no_loads }

  var seen = Set<Text>()
  for at, load in loads {
    if load.customer.is_blank() { fail TripRefusal.no_customer(at + 1) }
    if seen.has(load.customer) { fail TripRefusal.repeated_customer(load.customer) }
    seen.add(load.customer)
  }
}

fn Trip.quote_alone(self, load: Load, rates: Rates) -> OwnQuote {
  job = @own_job(load)
  quoted = quote(job, rates) catch reason { fail TripRefusal.own_job(load.customer, reason) }
  OwnQuote { customer: load.customer, quote: quoted }
}

fn plan_trip(loads: [OwnQuote], trailer: Trailer) -> TripPlan {
  proved require every own in loads { own.quote.weights.actual_kg >= 0 }

  weight_kg = loads.sum(own => i128(own.quote.weights.actual_kg))
  if weight_kg > trailer.payload_kg { fail TripRefusal.too_heavy(weight_kg - trailer.payload_kg) }

  plans = loads.map(own => {
    OwnPlan { customer: own.customer, last_section: own.quote.legs.size, plan: own.quote.plan }
  })

  rows = share_rows(plans, trailer.width_cm)
  length_cm = floor_length(rows)
  if length_cm > trailer.length_cm { fail TripRefusal.too_long(length_cm - trailer.length_cm) }
  TripPlan { floor_length_cm: Int(length_cm), weight_kg: Int(weight_kg), rows }
}

pub fn quote_trip(trip: Trip, rates: Rates) -> TripQuote {
  check_customers(trip.loads)
  loads = trip.loads.map(load => trip.quote_alone(load, rates))
  plan = plan_trip(loads, trip.trailer)

  if loads.sum(own => i128(own.quote.share.kg)) > Int.max_value() {
    fail TripRefusal.number_too_large
  }

  exchange = Exchange { target: trip.currency, pln_per_eur: rates.pln_per_eur }
  bills = bills_for(loads, trip.route, trip.trailer.payload_kg, exchange)
  units = Int.of(bills.sum(bill => i128(bill.total.units))) else fail TripRefusal.number_too_large
  TripQuote {
    currency: trip.currency,
    trailer: trip.trailer,
    plan,
    bills,
    total: Amount.units(units),
  }
}
