// Quotes for carrying part of a truck's load. This is all that another program needs to import.

pub module

import ./src/bills
import ./src/cargo
import ./src/fuel
import ./src/loading
import ./src/money
import ./src/quotes
import ./src/rates
import ./src/refusals
import ./src/route
import ./src/rows
import ./src/stacks
import ./src/trip_loading
import ./src/trips
import ./src/weights

// What the dispatcher supplies.
pub type Job = quotes.Job
pub type Trip = trips.Trip
pub type Load = trips.Load
pub type Pallet = cargo.Pallet
pub type Trailer = cargo.Trailer
pub type Section = route.Section
pub type Road = route.Road
pub type Ferry = route.Ferry
pub type Money = money.Money
pub type Currency = money.Currency
pub type Rates = rates.Rates
pub type RateTable = rates.RateTable
pub type Band = rates.Band
pub type Equivalents = weights.Equivalents
pub type Diesel = fuel.Diesel

// What comes back.
pub type Quote = quotes.Quote
pub type Refusal = refusals.Refusal
pub type Plan = loading.Plan
pub type Row = rows.Row
pub type Stack = stacks.Stack
pub type Footprint = cargo.Footprint
pub type Weights = weights.Weights
pub type Share = route.Share
pub type Leg = route.Leg
pub type RoadLeg = route.RoadLeg
pub type FerryLeg = route.FerryLeg

// What comes back for a trip.
pub type TripQuote = trips.TripQuote
pub type TripRefusal = refusals.TripRefusal
pub type TripPlan = trips.TripPlan
pub type TripRow = trip_loading.TripRow
pub type TripStack = trip_loading.TripStack
pub type Bill = bills.Bill
pub type TripLeg = bills.TripLeg

// The numbers in those.
pub type Centimetres = cargo.Centimetres
pub type Kilograms = cargo.Kilograms
pub type Kilometres = route.Kilometres
pub type Amount = money.Amount
pub type Price = money.Price
pub type ExchangeRate = money.ExchangeRate
pub type PerKm = rates.PerKm
pub type DieselPrice = fuel.DieselPrice
pub type Percent = fuel.Percent

// Arranges the job's pallets and prices its route.
pub fn quote(job: Job, prices: Rates) -> Quote fails Refusal {
  claim if succeeds { result.plan.is_for(job.pallets, job.trailer) }
  claim if succeeds { result.plan == arrange(job.pallets, job.trailer) }
  claim if succeeds {
    result.weights.are_for(job.pallets, result.plan.floor_length_cm, prices.equivalents)
  }

  claim if succeeds { result.charges_each_section(job, prices) }
  claim if succeeds { result.adds_up(prices) and result.total >= 0 }

  // It's refused just when there's a reason, and the reason that's given is true.
  claim if fails Refusal(refusal) { quotes.is_true_of_job(refusal, job, prices) }
  claim if succeeds {
    every refusal: Refusal { not quotes.is_true_of_job(refusal, job, prices) }
  }

  // An ordinary load is charged for no more floor than it needs.
  claim if succeeds {
    loading.is_least_if_ordinary(result.plan.floor_length_cm, job.pallets, job.trailer)
  }

  // "Too long" means that no permitted plan fits.
  claim if fails :too_long(excess_cm) {
    loading.is_least(job.trailer.length_cm + excess_cm, job.pallets, job.trailer)
  }

  quotes.quote(job, prices)
}

// Arranges a load without pricing it.
pub fn arrange(pallets: [Pallet], trailer: Trailer) -> Plan fails Refusal {
  claim if succeeds { result.is_for(pallets, trailer) }
  claim if succeeds {
    result.floor_length_cm == loading.floor_needed(pallets, trailer)
  }

  claim if fails Refusal(refusal) { loading.is_true_of_load(refusal, pallets, trailer) }
  claim if succeeds {
    every refusal: Refusal { not loading.is_true_of_load(refusal, pallets, trailer) }
  }

  // An ordinary load is charged for no more floor than it needs.
  claim if succeeds {
    loading.is_least_if_ordinary(result.floor_length_cm, pallets, trailer)
  }

  // "Too long" means that no permitted plan fits.
  claim if fails :too_long(excess_cm) {
    loading.is_least(trailer.length_cm + excess_cm, pallets, trailer)
  }

  loading.arrange(pallets, trailer)
}

// Arranges several customers' loads on one trailer, and prices each one's part of the route.
pub fn quote_trip(trip: Trip, prices: Rates) -> TripQuote fails TripRefusal {
  claim if succeeds { result.plan.is_for(trip) }

  // Each customer keeps their own job's stacks and charges, and never pays more than for that job.
  claim if succeeds {
    result.bills.size == trip.loads.size and every at, load in trip.loads {
      bill = result.bills[at]
      quotes.quote(trip.own_job(load), prices) returns own
        and result.plan.keeps_stacks(load.customer, own.plan)
        and bill.customer == load.customer
        and bill.currency == trip.currency_of(load)
        and bill.follows(own)
        and bill.legs.size == trip.last_section_of(load)
        and 0 <= bill.total <= own.total
    }
  }

  claim if succeeds { result.shares_each_section(trip, prices) }
  claim if succeeds { result.stays_within_wholes(trip, prices) }
  claim if succeeds { trips.are_totals(result.totals, result.bills) }
  claim if succeeds { result.trailer == trip.trailer }

  // It's no longer than the own jobs' rows end to end.
  claim if succeeds {
    result.plan.floor_length_cm <= result.bills.sum(bill => bill.floor_length_cm)
  }

  // A customer who has the trip to themselves is charged for just the floor that its plan takes.
  claim if succeeds and trip.loads.size == 1 {
    every bill in result.bills { bill.floor_length_cm == result.plan.floor_length_cm }
  }

  // The reason that's given is true, and there's no quote while one is. The exception is that a
  // trip's total may fit where the sum of its own jobs' wouldn't.
  claim if fails TripRefusal(refusal) { trips.is_true_of_trip(refusal, trip, prices) }
  claim if succeeds {
    every refusal: TripRefusal {
      refusal is :number_too_large or not trips.is_true_of_trip(refusal, trip, prices)
    }
  }

  trips.quote_trip(trip, prices)
}
