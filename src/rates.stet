// The haulier's prices.

must not panic

import json { Json }
import ./cargo { Kilograms }
import ./fuel { Diesel }
import ./money { Currency, ExchangeRate }
import ./refusals { Refusal }
import ./weights { Equivalents }

pub type PerKm = Decimal(4) where it >= 0

// The price of a kilometre, for a load whose chargeable weight is at most `up_to_kg`.
pub data Band { up_to_kg: Kilograms, per_km: PerKm }

pub type RateTable = List<Band>
  where every at in 1..it.size { it[at - 1].up_to_kg < it[at].up_to_kg },
    "must be in rising order of up_to_kg"

pub data Rates {
  currency: Currency,  // That of the rate tables.
  countries: Map<Text, RateTable>,
  equivalents: Equivalents,
  diesel: Diesel,
  pln_per_eur: ExchangeRate? = none,
}

pub Rates is Json

// The rate is that of the first band in the country's table that holds the weight.
pub spec fn Rates.is_rate(self, per_km: PerKm, country: Str, chargeable_kg: Int) -> Bool {
  @countries.get(country) is some(bands) and any at in 0..bands.size {
    bands[at].per_km == per_km
      and chargeable_kg <= bands[at].up_to_kg
      and every lighter in 0..at { bands[lighter].up_to_kg < chargeable_kg }
  }
}

// The same rate in ten-thousandths, or 0 if there's none.
pub spec fn Rates.rate_due(self, country: Str, chargeable_kg: Int) -> Int {
  bands = @countries.get(country) else return 0
  at = bands.find_where(band => chargeable_kg <= band.up_to_kg) else return 0
  bands[at].per_km.units
}

// Whether this is a true reason why there's no rate.
pub spec fn Rates.is_gap(self, refusal: Refusal, country: Str, chargeable_kg: Int) -> Bool {
  match (refusal, @countries.get(country)) {
    (:unknown_country(named), none) => named == country
    (:above_rate_table(named, kg), some(bands)) => named == country
      and kg == chargeable_kg
      and every band in bands { band.up_to_kg < kg }
    else => false
  }
}

pub fn Rates.per_km(self, country: Str, chargeable_kg: Int) -> PerKm fails Refusal {
  claim if succeeds { @is_rate(result, country, chargeable_kg) }
  claim if succeeds { result.units == @rate_due(country, chargeable_kg) }
  claim if fails Refusal(refusal) { @is_gap(refusal, country, chargeable_kg) }

  bands = @countries.get(country) else fail Refusal.unknown_country(country)
  band = bands.first_where(each => chargeable_kg <= each.up_to_kg)
    else fail Refusal.above_rate_table(country, chargeable_kg)
  band.per_km
}
