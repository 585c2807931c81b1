// Values that the tests of several modules share.
import ./cargo { Centimetres, Kilograms, Pallet }
import ./fuel { Diesel }
import ./rates { Band, RateTable, Rates }
import ./weights { Equivalents }

// A stackable euro pallet.
pub fn euro(id: Str, height_cm: Centimetres = 100, weight_kg: Kilograms = 300) -> Pallet {
  Pallet { id, length_cm: 120, width_cm: 80, height_cm, weight_kg, stackable: true }
}

pub fn unstackable(take pallet: Pallet) -> Pallet { Pallet { ..pallet, stackable: false } }

pub type Step = Int where 1 <= it <= 6

// A pallet to generate. Its numbers are coarse, so that ties and exact fits are common.
pub data Sketch {
  length: Step,
  width: Step,
  height: Step,
  weight: Step,
  max_load: Step?,
  mark: Step,
}

pub fn pallets_from(sketches: [Sketch]) -> List<Pallet> {
  List.filled_by(sketches.size, at => {
    sketch = sketches[at]
    Pallet {
      id: "P{at}",
      length_cm: 40 + 20 * sketch.length,
      width_cm: 40 + 20 * sketch.width,
      height_cm: 30 * sketch.height,
      weight_kg: 150 * sketch.weight,
      stackable: sketch.mark is not 4 | 5,
      max_load_kg: sketch.max_load.map(load => Kilograms(150 * load)),
      floor_only: sketch.mark is 5 | 6,
    }
  })
}

// Low pallets of just two footprints, which make tall stacks with many permitted orders.
pub fn alike_pallets_from(sketches: [Sketch]) -> List<Pallet> {
  pallets_from(sketches).map(pallet => {
    short_cm = if pallet.width_cm > 140 { 100 } else { 80 }
    (length_cm, width_cm) = if pallet.length_cm > 100 { (120, short_cm) } else { (short_cm, 120) }
    max_load_kg = pallet.max_load_kg.map(limit => Kilograms(3 * limit))
    Pallet { ..pallet, length_cm, width_cm, height_cm: pallet.height_cm / 3, max_load_kg }
  })
}

pub fn usual_rates() -> Rates {
  var countries = Map<Text, RateTable>()
  countries["PL"] = [
    Band { up_to_kg: 1500, per_km: 1.1 },
    Band { up_to_kg: 6000, per_km: 2.2 },
    Band { up_to_kg: 30_000, per_km: 4.4 },
  ]
  countries["SE"] = [Band { up_to_kg: 6000, per_km: 3 }]
  equivalents = Equivalents { kg_per_cubic_metre: 333, kg_per_loading_metre: 1750 }
  diesel = Diesel { base_price: 5, current_price: 5.5, percent_of_freight: 30 }
  Rates { currency: :pln, countries, equivalents, diesel, pln_per_eur: 4.3 }
}
