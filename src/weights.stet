// Works out the weight that a load is charged for.

must not panic

import ./cargo { Kilograms, Pallet, total_weight }
import ./refusals { Refusal, is_too_large }

// What a cubic metre, and a metre of the trailer's floor at its full width, count as.
pub data Equivalents { kg_per_cubic_metre: Kilograms, kg_per_loading_metre: Kilograms }

pub data Weights { actual_kg: Int, volume_kg: Int, floor_kg: Int, chargeable_kg: Int }

spec fn cubic_cm(pallets: [Pallet]) -> Int {
  pallets.sum(pallet => pallet.length_cm * pallet.width_cm * pallet.height_cm)
}

// Each equivalent is that of the whole load, rounded up to a kilogram.
spec fn by_volume(pallets: [Pallet], factors: Equivalents) -> Int {
  (cubic_cm(pallets) * factors.kg_per_cubic_metre).ceil_div(1_000_000)
}

spec fn by_floor(floor_cm: Int, factors: Equivalents) -> Int {
  (floor_cm * factors.kg_per_loading_metre).ceil_div(100)
}

pub spec fn greatest_weight(pallets: [Pallet], floor_cm: Int, factors: Equivalents) -> Int {
  actual_kg = pallets.sum(pallet => pallet.weight_kg)
  max(actual_kg, max(by_volume(pallets, factors), by_floor(floor_cm, factors)))
}

// They're the load's three weights, and the greatest is charged.
pub spec fn Weights.are_for(self, pallets: [Pallet], floor_cm: Int, factors: Equivalents) -> Bool {
  @actual_kg == pallets.sum(pallet => pallet.weight_kg)
    and @volume_kg == by_volume(pallets, factors)
    and @floor_kg == by_floor(floor_cm, factors)
    and [@actual_kg, @volume_kg, @floor_kg].has(@chargeable_kg)
    and every kg in [@actual_kg, @volume_kg, @floor_kg] { kg <= @chargeable_kg }
}

fn total_volume(pallets: [Pallet]) -> i128 {
  claim if succeeds { result == cubic_cm(pallets) }
  claim if fails { cubic_cm(pallets) > i128.max_value() }

  var total: i128 = 0
  for pallet in pallets {
    area = i128(pallet.length_cm) * pallet.width_cm
    volume = area.checked_mul(pallet.height_cm) else fail Refusal.number_too_large
    total = total.checked_add(volume) else fail Refusal.number_too_large
  }

  total
}

// The weight of a quantity, if `unit` of it counts as `kg_per_unit`.
fn equivalent(quantity: i128, kg_per_unit: Kilograms, unit: Int) -> Int {
  require unit >= 1
  claim if fails and quantity >= 0 { quantity * kg_per_unit > Int.max_value() * unit }

  kg = quantity.mul_div(kg_per_unit, unit, :ceiling) else fail Refusal.number_too_large
  Int.of(kg) else fail Refusal.number_too_large
}

pub fn weigh(pallets: [Pallet], floor_cm: Int, factors: Equivalents) -> Weights {
  claim if succeeds { result.are_for(pallets, floor_cm, factors) }
  claim if fails and floor_cm >= 0 {
    fails :number_too_large and is_too_large(greatest_weight(pallets, floor_cm, factors))
  }

  actual_kg = Int.of(total_weight(pallets)) else fail Refusal.number_too_large
  volume_kg = equivalent(total_volume(pallets), factors.kg_per_cubic_metre, 1_000_000)
  floor_kg = equivalent(floor_cm, factors.kg_per_loading_metre, 100)
  chargeable_kg = max(actual_kg, max(volume_kg, floor_kg))
  Weights { actual_kg, volume_kg, floor_kg, chargeable_kg }
}
