// The library's entry point, which quotes for carrying part of a truck's load.
import json { Json }
import ./cargo { Pallet, Trailer }
import ./loading { Plan, arrange }
import ./money { Amount, Currency, Exchange }
import ./rates { Rates }
import ./refusals { Refusal }
import ./route { Leg, Section, Share, Tariff }
import ./weights { Weights, weigh }

// One customer's load, where it goes, and the currency to quote in.
pub data Job {
  currency: Currency,
  pallets: List<Pallet>,
  route: List<Section>,
  trailer: Trailer = Trailer {},
}

pub Job is Json

pub data Quote {
  currency: Currency,
  plan: Plan,
  weights: Weights,
  share: Share,
  legs: List<Leg>,
  fuel_adjustment: Amount,
  total: Amount,
}

fn add_up(amounts: [Amount]) -> Amount {
  claim if succeeds { result.units == amounts.sum(amount => amount.units) }
  claim if succeeds and amounts.all(amount => amount >= 0) { result >= 0 }

  units = amounts.sum(amount => i128(amount.units))
  Amount.units(Int.of(units) else fail Refusal.number_too_large)
}

pub fn quote(job: Job, rates: Rates) -> Quote {
  claim if succeeds {
    result.plan.places_once(job.pallets)
      and result.plan.is_within(job.trailer)
      and result.plan.has_weight_low()
      and result.weights.are_for(job.pallets, result.plan.floor_length_cm, rates.equivalents)
      and result.weights.actual_kg <= job.trailer.payload_kg
  }

  // Each section is charged once, for that weight and in the job's currency.
  claim if succeeds {
    chargeable_kg = result.weights.chargeable_kg
    exchange = Exchange { target: job.currency, pln_per_eur: rates.pln_per_eur }
    tariff = Tariff { rates, chargeable_kg, share: result.share, exchange }
    result.currency == job.currency
      and result.share.kg == min(chargeable_kg, job.trailer.payload_kg)
      and result.share.of_kg == job.trailer.payload_kg
      and result.legs.size == job.route.size
      and every at, leg in result.legs { tariff.is_price(leg, job.route[at]) }
  }

  // Diesel moves only the freight, and the total is the sum of the lines.
  claim if succeeds {
    freight = result.legs.sum(leg => leg.freight_line())
    shared_costs = result.legs.sum(leg => leg.shared_line())
    result.fuel_adjustment.units == rates.diesel.adjustment_due(freight)
      and result.total.units == freight + shared_costs + result.fuel_adjustment.units
  }

  claim if succeeds { result.total >= 0 }

  // A euro is never charged as a złoty, or a złoty as a euro, for want of a rate.
  claim if succeeds and rates.pln_per_eur is none {
    every section in job.route { section.is_priced_in(job.currency, rates) }
  }

  if job.route.is_empty() { fail Refusal.no_route }
  plan = arrange(job.pallets, job.trailer)
  weights = weigh(job.pallets, plan.floor_length_cm, rates.equivalents)

  // A bulky load can count as more than the payload, but it still takes only one truck.
  payload_kg = job.trailer.payload_kg
  share = Share { kg: min(weights.chargeable_kg, payload_kg), of_kg: payload_kg }
  exchange = Exchange { target: job.currency, pln_per_eur: rates.pln_per_eur }
  tariff = Tariff { rates, chargeable_kg: weights.chargeable_kg, share, exchange }
  legs = job.route.map(section => tariff.price(section))
  prove every at, leg in legs { leg.shared_cost() >= 0 } by {
    prove tariff.is_price(leg, job.route[at])
  }

  freight = add_up(legs.map(leg => leg.freight()))
  shared_costs = add_up(legs.map(leg => leg.shared_cost()))
  fuel_adjustment = rates.diesel.adjustment(freight)
  total = add_up([freight, shared_costs, fuel_adjustment])
  Quote { currency: job.currency, plan, weights, share, legs, fuel_adjustment, total }
}
