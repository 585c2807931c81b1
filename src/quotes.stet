// Quotes for one customer's job: arranges its load, weighs it and prices its route.

must only panic explicitly

import json { Json }
import ./cargo { Pallet, Trailer }
import ./loading { Plan, arrange, floor_needed, is_least, is_least_if_ordinary, is_true_of_load }
import ./money { Amount, Currency, Exchange }
import ./rates { Rates }
import ./refusals { Refusal, is_too_large }
import ./route { Leg, Section, Share, Tariff }
import ./weights { Weights, greatest_weight, weigh }

// One customer's load, where it goes, and the currency to quote in.
pub data Job {
  currency: Currency,
  pallets: List<Pallet>,
  route: List<Section>,
  trailer: Trailer = Trailer {},
}

pub Job is Json

pub data Quote {
  currency: Currency,
  plan: Plan,
  weights: Weights,
  share: Share,
  legs: List<Leg>,
  fuel_adjustment: Amount,
  total: Amount,
}

// Each section is charged once, for the chargeable weight and in the job's currency.
pub spec fn Quote.charges_each_section(self, job: Job, rates: Rates) -> Bool {
  chargeable_kg = @weights.chargeable_kg
  exchange = Exchange { target: job.currency, pln_per_eur: rates.pln_per_eur }
  tariff = Tariff { rates, chargeable_kg, share: @share, exchange }
  @currency == job.currency
    and @share.kg == min(chargeable_kg, job.trailer.payload_kg)
    and @share.of_kg == job.trailer.payload_kg
    and @legs.size == job.route.size
    and every at, leg in @legs { tariff.is_price(leg, job.route[at]) }
}

// Diesel moves only the freight, and the total is the sum of the lines.
pub spec fn Quote.adds_up(self, rates: Rates) -> Bool {
  freight = @legs.sum(leg => leg.freight_line())
  shared_costs = @legs.sum(leg => leg.shared_line())
  @fuel_adjustment.units == rates.diesel.adjustment_due(freight)
    and @total.units == freight + shared_costs + @fuel_adjustment.units
}

// Whether all the freight, or the total, is too large to hold.
spec fn has_too_large_a_sum(route: [Section], tariff: Tariff) -> Bool {
  freight = route.sum(section => tariff.freight_due(section))
  shared_costs = route.sum(section => tariff.share_due(section))
  fuel = tariff.rates.diesel.adjustment_due(freight)
  is_too_large(freight) or is_too_large(freight + shared_costs + fuel)
}

spec fn is_true_of_route(refusal: Refusal, route: [Section], tariff: Tariff) -> Bool {
  (refusal is :number_too_large and has_too_large_a_sum(route, tariff))
    or any section in route { tariff.is_true_of(refusal, section) }
}

// Whether this is a true reason to refuse the job.
pub spec fn is_true_of_job(refusal: Refusal, job: Job, rates: Rates) -> Bool {
  if refusal is :no_route { return job.route.is_empty() }
  if is_true_of_load(refusal, job.pallets, job.trailer) { return true }

  floor_cm = floor_needed(job.pallets, job.trailer)
  chargeable_kg = greatest_weight(job.pallets, floor_cm, rates.equivalents)
  if is_too_large(chargeable_kg) { return refusal is :number_too_large }

  payload_kg = job.trailer.payload_kg
  share = Share { kg: min(chargeable_kg, payload_kg), of_kg: payload_kg }
  exchange = Exchange { target: job.currency, pln_per_eur: rates.pln_per_eur }
  is_true_of_route(refusal, job.route, Tariff { rates, chargeable_kg, share, exchange })
}

fn add_up(amounts: [Amount]) -> Amount {
  claim if succeeds { result.units == amounts.sum(amount => amount.units) }
  claim if succeeds and amounts.all(amount => amount >= 0) { result >= 0 }
  claim if fails and amounts.sum(amount => amount.units) >= 0 {
    fails :number_too_large and is_too_large(amounts.sum(amount => amount.units))
  }

  units = amounts.sum(amount => i128(amount.units))
  Amount.units(Int.of(units) else fail Refusal.number_too_large)
}

pub fn quote(job: Job, rates: Rates) -> Quote {
  claim if succeeds { result.plan.is_for(job.pallets, job.trailer) }
  claim if succeeds { result.plan == arrange(job.pallets, job.trailer) }
  claim if succeeds {
    result.weights.are_for(job.pallets, result.plan.floor_length_cm, rates.equivalents)
  }

  claim if succeeds { result.charges_each_section(job, rates) }
  claim if succeeds { result.adds_up(rates) }
  claim if succeeds { result.total >= 0 }

  // A euro is never charged as a złoty, or a złoty as a euro, for want of a rate.
  claim if succeeds and rates.pln_per_eur is none {
    every section in job.route { section.is_priced_in(job.currency, rates) }
  }

  // It's refused just when there's a reason, and the reason that's given is true.
  claim if fails Refusal(refusal) { is_true_of_job(refusal, job, rates) }
  claim if succeeds {
    every refusal: Refusal { not is_true_of_job(refusal, job, rates) }
  }

  // An ordinary load is charged for no more floor than it needs.
  claim if succeeds {
    is_least_if_ordinary(result.plan.floor_length_cm, job.pallets, job.trailer)
  }

  // "Too long" means that no permitted plan fits.
  claim if fails :too_long(excess_cm) {
    is_least(job.trailer.length_cm + excess_cm, job.pallets, job.trailer)
  }

  if job.route.is_empty() { fail Refusal.no_route }
  plan = arrange(job.pallets, job.trailer)
  weights = weigh(job.pallets, plan.floor_length_cm, rates.equivalents)

  // A bulky load can count as more than the payload, but it still takes only one truck.
  payload_kg = job.trailer.payload_kg
  share = Share { kg: min(weights.chargeable_kg, payload_kg), of_kg: payload_kg }
  exchange = Exchange { target: job.currency, pln_per_eur: rates.pln_per_eur }
  tariff = Tariff { rates, chargeable_kg: weights.chargeable_kg, share, exchange }
  legs = job.route.map(section => tariff.price(section))
  prove every at, leg in legs { leg.shared_cost() >= 0 } by {
    prove tariff.is_price(leg, job.route[at])
  }

  // Each sum is the same by the sections (for a refusal), by the lines (for a quote) and in the
  // code.
  spec freight_due = job.route.sum(section => tariff.freight_due(section))
  spec shares_due = job.route.sum(section => tariff.share_due(section))
  prove legs.sum(leg => leg.freight_line()) == freight_due
  prove legs.sum(leg => leg.shared_line()) == shares_due
  prove legs.map(leg => leg.freight()).sum(amount => amount.units) == freight_due
  prove legs.map(leg => leg.shared_cost()).sum(amount => amount.units) == shares_due
  prove freight_due >= 0 and shares_due >= 0

  freight = add_up(legs.map(leg => leg.freight()))
  shared_costs = add_up(legs.map(leg => leg.shared_cost()))
  fuel_adjustment = rates.diesel.adjustment(freight)
  total = add_up([freight, shared_costs, fuel_adjustment])
  Quote { currency: job.currency, plan, weights, share, legs, fuel_adjustment, total }
}
