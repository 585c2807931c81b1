// Values that the tests of several modules share.
import json
import random
import ./cargo { Centimetres, Footprint, Kilograms, Pallet, Trailer }
import ./fuel { Diesel }
import ./money { Currency, Money, Price }
import ./quotes { Job }
import ./rates { Band, RateTable, Rates }
import ./route { Kilometres, Road, Section }
import ./trips { Load }
import ./weights { Equivalents }

pub const demo_rates_json: Str = embed "../demo/rates.json"
pub const demo_job_json: Str = embed "../demo/job.json"
pub const demo_trip_json: Str = embed "../demo/trip.json"

pub fn demo_rates() -> Rates { json.decode_strict<Rates>(demo_rates_json) }
pub fn demo_job() -> Job { json.decode_strict<Job>(demo_job_json) }

// Fewer bands than the demo's, for quotes that are worked by hand.
pub fn usual_rates() -> Rates {
  var countries = Map<Text, RateTable>()
  countries["PL"] = [
    Band { up_to_kg: 1500, per_km: 1.1 },
    Band { up_to_kg: 6000, per_km: 2.2 },
    Band { up_to_kg: 30_000, per_km: 4.4 },
  ]
  countries["SE"] = [Band { up_to_kg: 6000, per_km: 3 }]
  equivalents = Equivalents { kg_per_cubic_metre: 333, kg_per_loading_metre: 1750 }
  diesel = Diesel { base_price: 5, current_price: 5.5, percent_of_freight: 30 }
  Rates { currency: :pln, countries, equivalents, diesel, pln_per_eur: 4.3 }
}

pub fn pln(amount: Price) -> Money { Money { amount, currency: :pln } }
pub fn eur(amount: Price) -> Money { Money { amount, currency: :eur } }

// Its toll is in złoty.
pub fn road(km: Kilometres, toll: Price? = none, country: Str = "PL") -> Section {
  :road(Road { country, km, toll: toll.map(amount => pln(amount)) })
}

pub const endless = Trailer { length_cm: Int.max_value(), payload_kg: Int.max_value() }

// A stackable euro pallet.
pub fn euro(id: Str, height_cm: Centimetres = 100, weight_kg: Kilograms = 300) -> Pallet {
  Pallet { id, length_cm: 120, width_cm: 80, height_cm, weight_kg, stackable: true }
}

pub fn unstackable(take pallet: Pallet) -> Pallet { Pallet { ..pallet, stackable: false } }

pub const plain = unstackable(euro("p", 100, 200))

// A tall one can ride on a low one, but greedy stacking puts the low ones on each other.
pub const low = Pallet { ..euro("low", 80, 200), width_cm: 100 }
pub const tall = euro("tall", 160, 200)

// Adds each pallet's position to its id, counting from 1.
pub fn numbered(pallets: [Pallet]) -> List<Pallet> {
  List.filled_by(pallets.size, at => Pallet { ..pallets[at], id: "{pallets[at].id}{at + 1}" })
}

pub fn copies(count: u8, pallet: Pallet) -> List<Pallet> { numbered(List.filled(count, pallet)) }

// So many plain pallets, of this weight each.
pub fn load(
  customer: Str,
  count: u8,
  last_section: Int? = none,
  currency: Currency? = none,
  kg: Kilograms = 200,
) -> Load {
  pallets = copies(count, Pallet { ..plain, weight_kg: kg })
  Load { customer, pallets, last_section, currency }
}

pub type Step = Int where 1 <= it <= 6

// A pallet to generate. Its numbers are coarse, so that ties and exact fits are common.
pub data Sketch {
  length: Step,
  width: Step,
  height: Step,
  weight: Step,
  max_load: Step?,
  mark: Step,
}

pub fn pallets_from(sketches: [Sketch]) -> List<Pallet> {
  List.filled_by(sketches.size, at => {
    sketch = sketches[at]
    Pallet {
      id: "P{at}",
      length_cm: 40 + 20 * sketch.length,
      width_cm: 40 + 20 * sketch.width,
      height_cm: 30 * sketch.height,
      weight_kg: 150 * sketch.weight,
      stackable: sketch.mark is not 4 | 5,
      max_load_kg: sketch.max_load.map(load => Kilograms(150 * load)),
      floor_only: sketch.mark is 5 | 6,
    }
  })
}

// Low pallets of just two footprints, which make tall stacks with many permitted orders.
pub fn alike_pallets_from(sketches: [Sketch]) -> List<Pallet> {
  pallets_from(sketches).map(pallet => {
    short_cm = if pallet.width_cm > 140 { 100 } else { 80 }
    (length_cm, width_cm) = if pallet.length_cm > 100 { (120, short_cm) } else { (short_cm, 120) }
    max_load_kg = pallet.max_load_kg.map(limit => Kilograms(3 * limit))
    Pallet { ..pallet, length_cm, width_cm, height_cm: pallet.height_cm / 3, max_load_kg }
  })
}

type Sketches = List<Sketch> where 1 <= it.size <= 6

// A customer's load to generate.
pub data DrawnLoad { sketches: Sketches, last_section: Step, currency: Currency? }

fn footprint_of(one_cm: Centimetres, other_cm: Centimetres) -> Footprint {
  Footprint { long_cm: max(one_cm, other_cm), short_cm: min(one_cm, other_cm) }
}

// A footprint to generate, from a small carton to a long beam or a wide crate.
pub data Shape { length: Step, width: Step }

// It's up to 720 × 180 cm.
pub fn Shape.footprint(self) -> Footprint {
  footprint_of(20 * @length * @length, 5 * @width * @width)
}

// It's up to 360 × 150 cm, so it goes into a narrower trailer.
pub fn Shape.compact_footprint(self) -> Footprint {
  footprint_of(10 * @length * @length, 25 * @width)
}

// So many each of several different footprints, whose sides are from 60 to 160 cm.
pub fn assorted(seed: u64, sizes: u8, count: u8) -> List<Footprint> {
  var rng = random.new(seed), drawn = List<Footprint>()
  while drawn.size < sizes {
    drawn.push_unique(footprint_of(60 + rng.below(101), 60 + rng.below(101)))
  }

  drawn.flat_map(footprint => List.filled(count, footprint))
}
