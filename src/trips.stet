// Plans and quotes a trip, on which several customers' loads share the trailer.

must only panic explicitly

part proofs/trips

import json { Json }
import ./bills { Bill, OwnQuote, bills_for, is_shared_right, is_within_whole }
import ./cargo { Pallet, Trailer, total_weight }
import ./loading { Plan }
import ./money { Amount, Currency, Money }
import ./ordinary { counts_as_ordinary, is_ordinary }
import ./quotes { Job, is_true_of_job, quote }
import ./rates { Rates }
import ./refusals { TripRefusal, is_too_large }
import ./route { Section }
import ./rows { floor_length, times_placed }
import ./trip_loading {
  OwnPlan, TripRow, has_few_stacks, has_nothing_blocked, share_rows, times_carried, times_planned,
}

// It goes on at the start, and comes off after its last section, counted from 1, or else at the
// end. It's quoted in its own currency, or else in the trip's.
pub data Load {
  customer: Text,
  pallets: List<Pallet>,
  last_section: Int? = none,
  currency: Currency? = none,
}

pub data Trip {
  currency: Currency,
  loads: List<Load>,
  route: List<Section>,
  trailer: Trailer = Trailer {},
}

pub Trip is Json

// The rows run from the front wall, with no gaps. The weight is the actual one, at the start.
pub data TripPlan { floor_length_cm: Int, weight_kg: Int, rows: List<TripRow> }

pub data TripQuote {
  trailer: Trailer,
  plan: TripPlan,
  bills: List<Bill>,    // In the order of the trip's loads.
  totals: List<Money>,  // One for each currency that has a bill, with złoty first.
}

pub spec fn Trip.last_section_of(self, load: Load) -> Int { load.last_section else @route.size }

pub spec fn Trip.currency_of(self, load: Load) -> Currency { load.currency else @currency }

// The load's pallets on its sections, in its currency and on the trip's trailer.
pub spec fn Trip.own_job(self, load: Load) -> Job {
  route = @route[..@last_section_of(load).clamp(0, @route.size)]
  Job { currency: @currency_of(load), pallets: load.pallets, route, trailer: @trailer }
}

// Each customer's pallets are placed once, and each stack is marked with its load's last section.
spec fn TripPlan.places_once(self, trip: Trip) -> Bool {
  (every load in trip.loads {
    every pallet: Pallet {
      times_carried(@rows, load.customer, pallet) == if load.pallets.has(pallet) { 1 } else { 0 }
    }
  })
    and every row in @rows {
      every placed in row.stacks {
        any load in trip.loads {
          placed.customer == load.customer and placed.last_section == trip.last_section_of(load)
        }
      }
    }
}

spec fn TripPlan.is_within(self, trailer: Trailer) -> Bool {
  @floor_length_cm == @rows.sum(row => row.length_cm)
    and @floor_length_cm <= trailer.length_cm
    and @weight_kg <= trailer.payload_kg
    and every row in @rows {
      row.is_within(trailer.width_cm)
        and every placed in row.stacks { placed.stack.height() <= trailer.height_cm }
    }
}

spec fn Trip.weight(self) -> Int {
  @loads.sum(load => load.pallets.sum(pallet => pallet.weight_kg))
}

// The stacking rules aren't listed here, since every Stack keeps those.
pub spec fn TripPlan.is_for(self, trip: Trip) -> Bool {
  @places_once(trip)
    and @weight_kg == trip.weight()
    and @is_within(trip.trailer)
    and has_nothing_blocked(@rows)
}

// Each of the customer's stacks is one that their own job's plan has.
pub spec fn TripPlan.keeps_stacks(self, customer: Text, own: Plan) -> Bool {
  every row in @rows {
    every placed in row.stacks {
      if placed.customer == customer {
        any own_row in own.rows { own_row.stacks.has(placed.stack) }
      }
    }
  }
}

pub spec fn TripQuote.shares_each_section(self, trip: Trip, rates: Rates) -> Bool {
  every at, section in trip.route {
    is_shared_right(@bills, at, section.cost(), trip.trailer.payload_kg, rates.pln_per_eur)
  }
}

// Together, the customers pay no more of any toll or fare than the whole truck does.
pub spec fn TripQuote.stays_within_wholes(self, trip: Trip, rates: Rates) -> Bool {
  every at, section in trip.route {
    if section.cost() is some(cost) { is_within_whole(@bills, at, cost, rates.pln_per_eur) }
  }
}

spec fn billed_in(currency: Currency, bills: [Bill]) -> Int {
  bills.sum(bill => if bill.currency == currency { bill.total.units } else { 0 })
}

// Each currency that has a bill has one total, with złoty first. It's the sum of those bills.
pub spec fn are_totals(totals: [Money], bills: [Bill]) -> Bool {
  (every currency: Currency {
    totals.any(total => total.currency == currency) == bills.any(bill => bill.currency == currency)
  })
    and (totals.size <= 1
      or (totals.size == 2 and totals[0].currency is :pln and totals[1].currency is :eur))
    and every total in totals { total.amount.units == billed_in(total.currency, bills) }
}

spec fn quoted_in(currency: Currency, loads: [OwnQuote]) -> Int {
  loads.sum(own => if own.quote.currency == currency { own.quote.total.units } else { 0 })
}

// Whether the loads' customers are a true reason to refuse them.
spec fn is_true_of_customers(refusal: TripRefusal, loads: [Load]) -> Bool {
  match refusal {
    :no_loads => loads.is_empty()
    :no_customer(number) => 1 <= number <= loads.size and loads[number - 1].customer.is_blank()
    :repeated_customer(customer) => loads.count(load => load.customer == customer) > 1
    else => false
  }
}

spec fn is_true_of_own_job(refusal: TripRefusal, load: Load, trip: Trip, rates: Rates) -> Bool {
  has_section = load.last_section is none or 1 <= trip.last_section_of(load) <= trip.route.size
  match refusal {
    :no_section(customer, section) =>
      customer == load.customer and load.last_section == section and not has_section
    :own_job(customer, reason) => customer == load.customer
      and has_section
      and is_true_of_job(reason, trip.own_job(load), rates)
    else => false
  }
}

// The length of the rows that we find for the loads, however long the trailer is.
spec fn shared_length(loads: [OwnPlan], trailer: Trailer) -> Int {
  share_rows(loads, trailer.width_cm).sum(row => row.length_cm)
}

spec fn Trip.tries_every_plan(self, loads: [OwnPlan]) -> Bool {
  has_few_stacks(loads) and every load in @loads { is_ordinary(load.pallets) }
}

// Whether this is a true reason to refuse the trip.
pub spec fn is_true_of_trip(refusal: TripRefusal, trip: Trip, rates: Rates) -> Bool {
  trailer = trip.trailer
  match refusal {
    :no_loads | :no_customer(_) | :repeated_customer(_) => is_true_of_customers(refusal, trip.loads)
    :no_section(_, _) | :own_job(_, _) => any load in trip.loads {
      is_true_of_own_job(refusal, load, trip, rates)
    }
    :too_heavy(excess_kg) => excess_kg > 0 and trip.weight() == trailer.payload_kg + excess_kg
    :too_long(excess_cm) | :maybe_too_long(excess_cm) => excess_cm > 0
      and trip.own_quotes(rates) returns loads
      and shared_length(plans_of(loads), trailer) == trailer.length_cm + excess_cm
      and (refusal is :too_long(_)) == trip.tries_every_plan(plans_of(loads))
    :number_too_large => trip.own_quotes(rates) returns loads
      and (is_too_large(loads.sum(own => own.quote.share.kg))
        or is_too_large(quoted_in(:pln, loads))
        or is_too_large(quoted_in(:eur, loads)))
  }
}

fn check_customers(loads: [Load]) {
  claim if fails TripRefusal(refusal) { is_true_of_customers(refusal, loads) }
  claim if succeeds {
    every refusal: TripRefusal { not is_true_of_customers(refusal, loads) }
  }

  claim if succeeds {
    every one in 0..loads.size {
      every other in 0..one { loads[one].customer != loads[other].customer }
    }
  }

  if loads.is_empty() { fail TripRefusal.no_loads }

  var seen = Set<Text>()
  for at, load in loads {
    invariant every customer: Text {
      loads[..at].count(earlier => earlier.customer == customer)
        == if seen.has(customer) { 1 } else { 0 }
    }

    if load.customer.is_blank() { fail TripRefusal.no_customer(at + 1) }
    if seen.has(load.customer) { fail TripRefusal.repeated_customer(load.customer) }
    seen.add(load.customer)
  }
}

fn Trip.quote_alone(self, load: Load, rates: Rates) -> OwnQuote {
  claim if succeeds { result.quote == quote(@own_job(load), rates) }
  claim if succeeds { is_quote_of(result, load, self, rates) }
  claim if fails TripRefusal(refusal) { is_true_of_own_job(refusal, load, self, rates) }
  claim if succeeds {
    every refusal: TripRefusal { not is_true_of_own_job(refusal, load, self, rates) }
  }

  if load.last_section is some(section) and not (1 <= section <= @route.size) {
    fail TripRefusal.no_section(load.customer, section)
  }

  route = @route[..(load.last_section else @route.size)]
  currency = load.currency else @currency
  job = Job { currency, pallets: load.pallets, route, trailer: @trailer }
  quoted = quote(job, rates) catch reason { fail TripRefusal.own_job(load.customer, reason) }
  OwnQuote { customer: load.customer, quote: quoted }
}

fn Trip.own_quotes(self, rates: Rates) -> List<OwnQuote> {
  @loads.map(load => @quote_alone(load, rates))
}

fn plans_of(loads: [OwnQuote]) -> List<OwnPlan> {
  loads.map(own => {
    OwnPlan { customer: own.customer, last_section: own.quote.legs.size, plan: own.quote.plan }
  })
}

fn plan_trip(trip: Trip, loads: [OwnPlan]) -> TripPlan {
  proved require trip.has_own_plans(loads)
  claim if succeeds { result.is_for(trip) }
  claim if succeeds {
    every load in loads { result.keeps_stacks(load.customer, load.plan) }
  }

  claim if succeeds {
    result.floor_length_cm <= loads.sum(load => load.plan.floor_length_cm)
  }

  claim if succeeds and loads is [only] { result.floor_length_cm == only.plan.floor_length_cm }

  claim if fails TripRefusal(refusal) {
    match refusal {
      :too_heavy(excess_kg) =>
        excess_kg > 0 and trip.weight() == trip.trailer.payload_kg + excess_kg
      :too_long(excess_cm) | :maybe_too_long(excess_cm) => excess_cm > 0
        and shared_length(loads, trip.trailer) == trip.trailer.length_cm + excess_cm
        and (refusal is :too_long(_)) == trip.tries_every_plan(loads)
      else => false
    }
  }

  claim if succeeds { result.floor_length_cm == shared_length(loads, trip.trailer) }
  claim if succeeds { result.rows == share_rows(loads, trip.trailer.width_cm) }

  trailer = trip.trailer
  weight_kg = total_weight(trip.loads.flat_map(load => load.pallets))
  if weight_kg > trailer.payload_kg { fail TripRefusal.too_heavy(weight_kg - trailer.payload_kg) }

  rows = share_rows(loads, trailer.width_cm)
  length_cm = floor_length(rows)
  if length_cm > trailer.length_cm {
    excess_cm = length_cm - trailer.length_cm
    tried_every_plan =
      has_few_stacks(loads) and trip.loads.all(load => counts_as_ordinary(load.pallets))
    if tried_every_plan { fail TripRefusal.too_long(excess_cm) }
    fail TripRefusal.maybe_too_long(excess_cm)
  }

  prove every at, load in trip.loads {
    every pallet: Pallet {
      times_carried(rows, load.customer, pallet) == if load.pallets.has(pallet) { 1 } else { 0 }
    }
  } by {
    only_their_own_counts(loads, at, pallet)
  }

  TripPlan { floor_length_cm: Int(length_cm), weight_kg: Int(weight_kg), rows }
}

fn totals_of(bills: [Bill]) -> List<Money> {
  proved require every bill in bills { bill.total >= 0 }
  claim if succeeds { are_totals(result, bills) }
  claim if fails TripRefusal(refusal) {
    refusal is :number_too_large
      and (is_too_large(billed_in(:pln, bills)) or is_too_large(billed_in(:eur, bills)))
  }

  Currency.all.filter(currency => bills.any(bill => bill.currency == currency)).map(currency => {
    sum = bills.sum(bill => if bill.currency == currency { i128(bill.total.units) } else { 0 })
    units = Int.of(sum) else fail TripRefusal.number_too_large
    Money { amount: Amount.units(units), currency }
  })
}

pub fn quote_trip(trip: Trip, rates: Rates) -> TripQuote {
  claim if succeeds { result.plan.is_for(trip) }
  claim if succeeds {
    trip.own_quotes(rates) returns loads
      and result.plan.rows == share_rows(plans_of(loads), trip.trailer.width_cm)
  }

  // Each customer keeps their own job's stacks and charges, and never pays more than for that job.
  claim if succeeds {
    result.bills.size == trip.loads.size and every at, load in trip.loads {
      bill = result.bills[at]
      quote(trip.own_job(load), rates) returns own
        and result.plan.keeps_stacks(load.customer, own.plan)
        and bill.customer == load.customer
        and bill.currency == trip.currency_of(load)
        and bill.follows(own)
        and bill.legs.size == trip.last_section_of(load)
        and 0 <= bill.total <= own.total
    }
  }

  claim if succeeds { result.shares_each_section(trip, rates) }
  claim if succeeds { result.stays_within_wholes(trip, rates) }
  claim if succeeds { are_totals(result.totals, result.bills) }
  claim if succeeds { result.trailer == trip.trailer }

  // It's no longer than the own jobs' rows end to end.
  claim if succeeds {
    result.plan.floor_length_cm <= result.bills.sum(bill => bill.floor_length_cm)
  }

  // A customer who has the trip to themselves is charged for just the floor that its plan takes.
  claim if succeeds and trip.loads.size == 1 {
    every bill in result.bills { bill.floor_length_cm == result.plan.floor_length_cm }
  }

  // The reason that's given is true, and there's no quote while one is. The exception is that a
  // trip's total may fit where the sum of its own jobs' wouldn't.
  claim if fails TripRefusal(refusal) { is_true_of_trip(refusal, trip, rates) }
  claim if succeeds {
    every refusal: TripRefusal {
      refusal is :number_too_large or not is_true_of_trip(refusal, trip, rates)
    }
  }

  check_customers(trip.loads)
  loads = trip.own_quotes(rates)
  plan = plan_trip(trip, plans_of(loads))

  if loads.sum(own => i128(own.quote.share.kg)) > Int.max_value() {
    fail TripRefusal.number_too_large
  }

  bills = bills_for(loads, trip.route, trip.trailer.payload_kg, rates.pln_per_eur)
  proof billed_no_more_than_quoted(:pln, bills, loads)
  proof billed_no_more_than_quoted(:eur, bills, loads)
  TripQuote { trailer: trip.trailer, plan, totals: totals_of(bills), bills }
}
