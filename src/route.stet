// The sections of a route, and what a load pays for each.

must not panic

import json { Json }
import ./cargo { Kilograms }
import ./money { Amount, Currency, Exchange, Money, Unrounded, part_is_worth_no_more }
import ./rates { PerKm, Rates }
import ./refusals { Refusal, is_too_large }

pub type Kilometres = Decimal(3) where it >= 0

// Tolls and fares are what the whole truck pays.
pub type Section = road(Road) | ferry(Ferry)
pub data Road { country: Text, km: Kilometres, toll: Money? = none }
pub data Ferry { name: Text, fare: Money }

pub Section is Json { tag = :member("type") }

// Its toll or its fare.
pub fn Section.cost(self) -> Money? {
  claim if self is :road(road) { result == road.toll }
  claim if self is :ferry(ferry) { result == ferry.fare }

  match self {
    :road(road) => road.toll
    :ferry(ferry) => ferry.fare
  }
}

// Whether all its prices are in one currency.
pub spec fn Section.is_priced_in(self, currency: Currency, rates: Rates) -> Bool {
  match self {
    :road(road) => rates.currency == currency
      and if road.toll is some(toll) { toll.currency == currency }
    :ferry(ferry) => ferry.fare.currency == currency
  }
}

// A section with its charges. `per_km` is in the rates' currency, and the amounts in the quote's.
pub type Leg = road(RoadLeg) | ferry(FerryLeg)
pub data RoadLeg { road: Road, per_km: PerKm, freight: Amount, toll_share: Amount }
pub data FerryLeg { ferry: Ferry, fare_share: Amount }

// Claims add up a quote's lines with these two, and never with the code's own methods below.
pub spec fn Leg.freight_line(self) -> Int {
  if self is :road(road) { road.freight.units } else { 0 }
}

pub spec fn Leg.shared_line(self) -> Int {
  match self {
    :road(road) => road.toll_share.units
    :ferry(ferry) => ferry.fare_share.units
  }
}

// The toll or the fare of its section.
pub spec fn Leg.whole_cost(self) -> Money? {
  match self {
    :road(charged) => charged.road.toll
    :ferry(charged) => charged.ferry.fare
  }
}

// It's for the same section, at the same rate and for the same freight.
pub spec fn Leg.differs_only_in_share(self, other: Leg) -> Bool {
  match (self, other) {
    (:road(one), :road(two)) => one == RoadLeg { ..two, toll_share: one.toll_share }
    (:ferry(one), :ferry(two)) => one.ferry == two.ferry
    else => false
  }
}

pub fn Leg.freight(self) -> Amount {
  claim result.units == @freight_line()

  match self {
    :road(road) => road.freight
    :ferry(_) => 0
  }
}

// The load's share of the toll or the fare.
pub fn Leg.shared_cost(self) -> Amount {
  claim result.units == @shared_line()

  match self {
    :road(road) => road.toll_share
    :ferry(ferry) => ferry.fare_share
  }
}

// The part of the truck that a load takes.
pub data Share { kg: Int, of_kg: Kilograms } where 0 <= kg <= of_kg

// All that decides what one load pays for a section.
pub data Tariff { rates: read Rates, chargeable_kg: Int, share: Share, exchange: Exchange }

spec fn Tariff.is_share(self, amount: Amount, cost: Money) -> Bool {
  amount.units == @exchange.worth(cost.amount.units * @share.kg, @share.of_kg, cost.currency)
    // Nobody pays more than the whole truck does.
    and @exchange.worth(cost.amount.units, 1, cost.currency) is some(whole)
    and 0 <= amount.units <= whole
}

spec fn Tariff.is_charged_right(self, leg: RoadLeg) -> Bool {
  @rates.is_rate(leg.per_km, leg.road.country, @chargeable_kg)
    and leg.freight >= 0
    and leg.freight.units
      == @exchange.worth(leg.per_km.units * leg.road.km.units, 100_000, @rates.currency)
    and if leg.road.toll is some(toll) {
      @is_share(leg.toll_share, toll)
    } else {
      leg.toll_share == 0
    }
}

pub spec fn Tariff.is_price(self, leg: Leg, section: Section) -> Bool {
  match (leg, section) {
    (:road(charged), :road(road)) => charged.road == road and @is_charged_right(charged)
    (:ferry(charged), :ferry(ferry)) =>
      charged.ferry == ferry and @is_share(charged.fare_share, ferry.fare)
    else => false
  }
}

// What a section's two charges come to, however large. One that can't be worked out counts as 0.
pub spec fn Tariff.freight_due(self, section: Section) -> Int {
  :road(road) = section else return 0
  rate = @rates.rate_due(road.country, @chargeable_kg)
  @exchange.worth(rate * road.km.units, 100_000, @rates.currency) else 0
}

pub spec fn Tariff.share_due(self, section: Section) -> Int {
  whole: Money? = match section {
    :road(road) => road.toll
    :ferry(ferry) => ferry.fare
  }

  cost = whole else return 0
  @exchange.worth(cost.amount.units * @share.kg, @share.of_kg, cost.currency) else 0
}

// Whether this is a true reason why the section has no price.
pub spec fn Tariff.is_true_of(self, refusal: Refusal, section: Section) -> Bool {
  match refusal {
    :no_exchange_rate =>
      @exchange.pln_per_eur is none and not section.is_priced_in(@exchange.target, @rates)
    :number_too_large => is_too_large(@freight_due(section)) or is_too_large(@share_due(section))
    else => section is :road(road) and @rates.is_gap(refusal, road.country, @chargeable_kg)
  }
}

fn Tariff.share_of(self, cost: Money) -> Amount {
  claim if succeeds { @is_share(result, cost) }

  proof part_is_worth_no_more(@exchange, cost, @share.kg, @share.of_kg)
  @exchange.part_of(cost, @share.kg, @share.of_kg, :to_nearest)
}

fn Tariff.price_road(self, road: Road) -> RoadLeg {
  claim if succeeds { result.road == road and @is_charged_right(result) }

  per_km = @rates.per_km(road.country, @chargeable_kg)

  // The product has seven decimal places, which is five more than an amount.
  numerator = i128(per_km.units) * road.km.units
  unrounded = Unrounded { numerator, denominator: 100_000, currency: @rates.currency }
  toll_share = if road.toll is some(toll) { @share_of(toll) } else { Amount(0) }
  RoadLeg { road, per_km, freight: @exchange.convert(unrounded), toll_share }
}

pub fn Tariff.price(self, section: Section) -> Leg {
  claim if succeeds { @is_price(result, section) }
  claim if succeeds {
    result.freight_line() == @freight_due(section) and result.shared_line() == @share_due(section)
  }

  claim if fails Refusal(refusal) { @is_true_of(refusal, section) }
  claim if succeeds {
    every refusal: Refusal { not @is_true_of(refusal, section) }
  }

  match section {
    :road(road) => :road(@price_road(road))
    :ferry(ferry) => :ferry(FerryLeg { ferry, fare_share: @share_of(ferry.fare) })
  }
}
