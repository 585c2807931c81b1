import ./samples { euro }

const usual = Equivalents { kg_per_cubic_metre: 333, kg_per_loading_metre: 1750 }

test "weight, volume or floor length may decide" {
  expect weigh([euro("a", 100, 1500)], 80, usual)
    == Weights { actual_kg: 1500, volume_kg: 320, floor_kg: 1400, chargeable_kg: 1500 }
  expect weigh([euro("a", 250), euro("b", 250)], 80, usual)
    == Weights { actual_kg: 600, volume_kg: 1599, floor_kg: 1400, chargeable_kg: 1599 }
  expect weigh([euro("a")], 81, usual)
    == Weights { actual_kg: 300, volume_kg: 320, floor_kg: 1418, chargeable_kg: 1418 }
}

test "a weight that's too large to hold is refused" {
  most = Int.max_value()
  cube = Pallet { ..euro("a", most), length_cm: most, width_cm: most }
  expect weigh([cube], 80, usual) fails :number_too_large
  expect weigh([euro("a", 100, most), euro("b")], 80, usual) fails :number_too_large
  expect weigh([euro("a")], most, usual) fails :number_too_large
}
