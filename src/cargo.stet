// Pallets, and the trailer that carries them.

must not panic

part cargo_input

pub type Centimetres = Int where it >= 1
pub type Kilograms = Int where it >= 1

// Its height and weight include the pallet itself. It may be turned to stand either way.
pub data Pallet {
  id: Text,
  length_cm: Centimetres,
  width_cm: Centimetres,
  height_cm: Centimetres,
  weight_kg: Kilograms,
  // Whether others may stand on it. A wrong guess is costly, so it has no default.
  stackable: Bool,
  max_load_kg: Kilograms? = none,  // The most that all the pallets above it may weigh.
  floor_only: Bool = false,        // Whether it must not stand on another.
}

// The sizes are those of the inside. The defaults describe a standard curtainsider.
pub data Trailer {
  length_cm: Centimetres = 1360,
  width_cm: Centimetres = 245,
  height_cm: Centimetres = 270,
  payload_kg: Kilograms = 24_000,
}

// The floor that something covers, whichever way it's turned.
pub data Footprint { long_cm: Centimetres, short_cm: Centimetres } where short_cm <= long_cm

pub fn Footprint.area(self) -> i128 { i128(@long_cm) * @short_cm }

// How much of the trailer's length and width it takes in a row of a given length. It stands
// lengthwise if the row is long enough, since that leaves the most room beside it.
pub fn Footprint.along(self, row_cm: Centimetres) -> Centimetres {
  // It's the longest side that the row has room for.
  claim result == @long_cm or result == @short_cm
  claim every side in [@long_cm, @short_cm] {
    if side <= row_cm { side <= result <= row_cm }
  }

  if @long_cm <= row_cm { @long_cm } else { @short_cm }
}

pub fn Footprint.across(self, row_cm: Centimetres) -> Centimetres {
  // The two are the footprint's own sides, one each.
  claim max(result, @along(row_cm)) == @long_cm and min(result, @along(row_cm)) == @short_cm

  if @long_cm <= row_cm { @short_cm } else { @long_cm }
}

// The lengths that are worth trying for a row. It's as long as a side of one of its stacks, or it
// could be shorter.
pub fn sides_of(footprints: [Footprint]) -> Set<Centimetres> {
  claim every footprint in footprints {
    result.has(footprint.short_cm) and result.has(footprint.long_cm)
  }

  Set.of(footprints.flat_map(footprint => [footprint.short_cm, footprint.long_cm]))
}

pub spec fn Pallet.has_sides(self, one_cm: Int, other_cm: Int) -> Bool {
  (@length_cm == one_cm and @width_cm == other_cm)
    or (@length_cm == other_cm and @width_cm == one_cm)
}

// Whether it goes into a gap, turned one way or the other.
pub spec fn Pallet.goes_into(self, gap_cm: Int) -> Bool {
  @length_cm <= gap_cm or @width_cm <= gap_cm
}

// The least width that it can take in a row that it goes into.
pub spec fn Pallet.width_in_row(self, row_cm: Int) -> Int {
  if @width_cm > row_cm { return @width_cm }
  if @length_cm > row_cm { return @length_cm }
  min(@length_cm, @width_cm)
}

// It's the same pallet, or a lighter one, and its marks and load limit permit all that the other's
// do.
pub spec fn Pallet.is_no_stricter_than(self, other: Pallet) -> Bool {
  if @max_load_kg is some(limit) and not (other.max_load_kg is some(kg) and kg <= limit) {
    return false
  }

  self == Pallet {
    ..other,
    weight_kg: @weight_kg,
    stackable: @stackable,
    floor_only: @floor_only,
    max_load_kg: @max_load_kg,
  }
    and @weight_kg <= other.weight_kg
    and (@stackable or not other.stackable)
    and (other.floor_only or not @floor_only)
}

pub spec fn has_no_load_limit(pallets: [Pallet]) -> Bool {
  every pallet in pallets { pallet.max_load_kg is none }
}

pub fn Pallet.footprint(self) -> Footprint {
  claim @has_sides(result.long_cm, result.short_cm)

  Footprint { long_cm: max(@length_cm, @width_cm), short_cm: min(@length_cm, @width_cm) }
}

// What's left without its id, and with its long side as its length.
pub fn Pallet.unlabelled(self) -> Pallet {
  footprint = @footprint()
  Pallet { ..self, id: "", length_cm: footprint.long_cm, width_cm: footprint.short_cm }
}

// Totals are i128s, so that no input can overflow them.
pub fn total_weight(pallets: [Pallet]) -> i128 {
  claim result == pallets.sum(pallet => pallet.weight_kg)

  pallets.sum(pallet => i128(pallet.weight_kg))
}

pub fn total_height(pallets: [Pallet]) -> i128 {
  claim result == pallets.sum(pallet => pallet.height_cm)

  pallets.sum(pallet => i128(pallet.height_cm))
}
