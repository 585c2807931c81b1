// A pallet and a trailer as they're given in a file. Only an optional can be null there, so each
// field with a default is read as one, and null counts as left out.
part of cargo

pub data GivenPallet {
  id: Text,
  length_cm: Centimetres,
  width_cm: Centimetres,
  height_cm: Centimetres,
  weight_kg: Kilograms,
  stackable: Bool,
  max_load_kg: Kilograms? = none,
  floor_only: Bool? = none,
}

pub Pallet is StandIn {
  fn stand_in(self) -> GivenPallet {
    GivenPallet {
      id: @id,
      length_cm: @length_cm,
      width_cm: @width_cm,
      height_cm: @height_cm,
      weight_kg: @weight_kg,
      stackable: @stackable,
      max_load_kg: @max_load_kg,
      floor_only: @floor_only,
    }
  }

  fn from_stand_in(take given: GivenPallet) -> Pallet? {
    Pallet {
      id: given.id,
      length_cm: given.length_cm,
      width_cm: given.width_cm,
      height_cm: given.height_cm,
      weight_kg: given.weight_kg,
      stackable: given.stackable,
      max_load_kg: given.max_load_kg,
      floor_only: given.floor_only else false,
    }
  }
}

pub data GivenTrailer {
  length_cm: Centimetres? = none,
  width_cm: Centimetres? = none,
  height_cm: Centimetres? = none,
  payload_kg: Kilograms? = none,
}

pub Trailer is StandIn {
  fn stand_in(self) -> GivenTrailer? {
    GivenTrailer {
      length_cm: @length_cm,
      width_cm: @width_cm,
      height_cm: @height_cm,
      payload_kg: @payload_kg,
    }
  }

  fn from_stand_in(take given: GivenTrailer?) -> Trailer? {
    standard = Trailer {}
    Trailer {
      length_cm: given?.length_cm else standard.length_cm,
      width_cm: given?.width_cm else standard.width_cm,
      height_cm: given?.height_cm else standard.height_cm,
      payload_kg: given?.payload_kg else standard.payload_kg,
    }
  }
}
