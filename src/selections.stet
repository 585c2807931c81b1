// Numbers the ways to choose some of a load's pallets, and finds the cheapest way to split each.
import ./cargo { Pallet }

// A pallet without its labels, and how many of it the load has.
pub data Kind { pallet: Pallet, count: Size }

// Their order doesn't depend on the pallets' labels or order.
pub fn kinds_of(pallets: [Pallet]) -> List<Kind> {
  var distinct = List<Pallet>()
  for pallet in pallets { distinct.push_unique(pallet.unlabelled()) }
  distinct.sort_by(pallet => {
    marks = (pallet.stackable, pallet.floor_only, pallet.max_load_kg else 0)
    (pallet.length_cm, pallet.width_cm, pallet.height_cm, pallet.weight_kg, marks)
  })

  distinct.map(pallet => Kind { pallet, count: pallets.count(each => each.unlabelled() == pallet) })
}

// A selection's number has a digit for each kind, lowest first, which is the count that it takes.
// So taking a part out of a selection subtracts their numbers, and the last one is the whole load.
pub fn selection(kinds: [Kind], number: Size) -> List<Pallet> {
  kind = kinds.first() else return []
  radix = kind.count + 1
  List.filled(number % radix, kind.pallet) + selection(kinds[1..], number / radix)
}

pub fn selection_count(kinds: [Kind]) -> Size {
  kind = kinds.first() else return 1
  (kind.count + 1) * selection_count(kinds[1..])
}

// The selections that can be taken out of one, from the empty one to itself.
fn parts_of(kinds: [Kind], whole: Size) -> List<Size> {
  kind = kinds.first() else return [0]
  radix = kind.count + 1
  var parts = List<Size>()
  for rest in parts_of(kinds[1..], whole / radix) {
    for count in 0..whole % radix + 1 { parts.push(count + radix * rest) }
  }

  parts
}

// A way to split a selection: what its pieces cost in all, and the first of them.
pub data Split { cost: i128, first_piece: Size }

// Tries each first piece, with the cheapest split of the smaller selection that it leaves.
fn cheapest_split(kinds: [Kind], costs: [Int?], smaller: [Split?]) -> Split? {
  whole = smaller.size
  var cheapest: Split? = none
  for first_piece in parts_of(kinds, whole) {
    if first_piece == 0 { continue }
    first_cost = costs[first_piece] else continue
    rest = smaller[whole - first_piece] else continue
    cost = rest.cost + first_cost
    if cheapest is some(known) and known.cost <= cost { continue }
    cheapest = Split { cost, first_piece }
  }

  cheapest
}

// Takes what each selection costs as one piece, or none if it can't be one. Returns the cheapest
// split of each, or none if it can't be made of pieces.
pub fn cheapest_splits(kinds: [Kind], costs: [Int?]) -> List<Split?> {
  var splits: List<Split?> = [Split { cost: 0, first_piece: 0 }]
  while splits.size < costs.size { splits.push(cheapest_split(kinds, costs, splits)) }
  splits
}

pub fn pieces_of(splits: [Split?], whole: Size) -> List<Size> {
  var pieces = List<Size>(), left = whole
  while left > 0 {
    split = splits[left] else panic("the selection has a split")
    pieces.push(split.first_piece)
    left -= split.first_piece
  }

  pieces
}
