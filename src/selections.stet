// Numbers the ways to choose some of a load's pallets, and finds the cheapest way to split each.

part proofs/selections

import ./cargo { Centimetres, Pallet }

// A pallet without its labels, and how many of it the load has.
pub data Kind { pallet: Pallet, count: Size }

pub spec fn count_of_kind(pallets: [Pallet], kind: Pallet) -> Int {
  pallets.count(pallet => pallet.unlabelled() == kind)
}

pub spec fn has_kind(kinds: [Kind], pallet: Pallet) -> Bool {
  any kind in kinds { kind.pallet == pallet }
}

pub spec fn are_distinct(kinds: [Kind]) -> Bool {
  every one in 0..kinds.size {
    every other in one + 1..kinds.size { kinds[one].pallet != kinds[other].pallet }
  }
}

pub spec fn has_enough(kinds: [Kind], pallets: [Pallet]) -> Bool {
  every kind in kinds { count_of_kind(pallets, kind.pallet) <= kind.count }
}

// Whether these could be some of the load's pallets.
pub spec fn is_selection(kinds: [Kind], pallets: [Pallet]) -> Bool {
  has_enough(kinds, pallets) and every pallet in pallets { has_kind(kinds, pallet.unlabelled()) }
}

// Their order doesn't depend on the pallets' labels or order.
pub fn kinds_of(pallets: [Pallet]) -> List<Kind> {
  claim are_distinct(result)
  claim every pallet in pallets { has_kind(result, pallet.unlabelled()) }
  claim every kind in result {
    1 <= kind.count and kind.count == count_of_kind(pallets, kind.pallet)
  }

  var distinct = List<Pallet>()
  for at, pallet in pallets {
    invariant every kind: Pallet {
      distinct.count_of(kind) == min(count_of_kind(pallets[..at], kind), 1)
    }

    distinct.push_unique(pallet.unlabelled())
  }

  distinct.sort_by(pallet => {
    marks = (pallet.stackable, pallet.floor_only, pallet.max_load_kg else 0)
    (pallet.length_cm, pallet.width_cm, pallet.height_cm, pallet.weight_kg, marks)
  })

  distinct.map(pallet => Kind { pallet, count: pallets.count(each => each.unlabelled() == pallet) })
}

// A selection's number has a digit for each kind, lowest first, which is the count that it takes.
// So taking a part out of a selection subtracts their numbers, and the last one is the whole load.
pub spec fn number_of(kinds: [Kind], pallets: [Pallet]) -> Int {
  kind = kinds.first() else return 0
  count_of_kind(pallets, kind.pallet) + (kind.count + 1) * number_of(kinds[1..], pallets)
}

pub spec fn last_number(kinds: [Kind]) -> Int {
  kind = kinds.first() else return 0
  kind.count + (kind.count + 1) * last_number(kinds[1..])
}

// A kind's digit in a number.
pub spec fn count_in(kinds: [Kind], number: Int, pallet: Pallet) -> Int {
  kind = kinds.first() else return 0
  higher = count_in(kinds[1..], number / (kind.count + 1), pallet)
  if kind.pallet == pallet { higher + number % (kind.count + 1) } else { higher }
}

// Whether no digit of the part is more than that of the whole.
pub spec fn is_part(kinds: [Kind], part: Int, whole: Int) -> Bool {
  kind = kinds.first() else return part == 0
  radix = kind.count + 1
  part % radix <= whole % radix and is_part(kinds[1..], part / radix, whole / radix)
}

pub fn selection(kinds: [Kind], number: Size) -> List<Pallet> {
  claim every pallet: Pallet { result.count_of(pallet) == count_in(kinds, number, pallet) }

  kind = kinds.first() else return []
  radix = kind.count + 1
  List.filled(number % radix, kind.pallet) + selection(kinds[1..], number / radix)
}

pub fn selection_count(kinds: [Kind]) -> Size {
  claim result == last_number(kinds) + 1 and result >= 1

  kind = kinds.first() else return 1
  (kind.count + 1) * selection_count(kinds[1..])
}

// The selections that can be taken out of one, from the empty one to itself.
fn parts_of(kinds: [Kind], whole: Size) -> List<Size> {
  claim every part: Size {
    if is_part(kinds, part, whole) { result.has(part) }
  }

  kind = kinds.first() else return [0]
  radix = kind.count + 1
  var parts = List<Size>()
  rests = parts_of(kinds[1..], whole / radix)
  for at, rest in rests {
    invariant every part: Size {
      if part % radix <= whole % radix and rests[..at].has(part / radix) { parts.has(part) }
    }

    for count in 0..whole % radix + 1 {
      invariant every part: Size {
        if part % radix < count and part / radix == rest { parts.has(part) }
      }

      parts.push(count + radix * rest)
    }
  }

  parts
}

// A way to split a selection: what its pieces cost in all, and the first of them.
pub data Split { cost: i128, first_piece: Size }

pub spec fn costs_at_most(splits: [Split?], number: Int, cost: Int) -> Bool {
  0 <= number < splits.size and splits[number] is some(split) and split.cost <= cost
}

// No split can be bettered by another first piece, followed by the split of what that leaves.
pub spec fn are_cheapest(kinds: [Kind], costs: [Centimetres?], splits: [Split?]) -> Bool {
  costs_at_most(splits, 0, 0) and splits.size <= costs.size and every whole in 1..splits.size {
    every piece in 1..=whole {
      if is_part(kinds, piece, whole)
          and costs[piece] is some(cost)
          and splits[whole - piece] is some(rest) {
        costs_at_most(splits, whole, cost + rest.cost)
      }
    }
  }
}

// Tries each first piece, with the cheapest split of the smaller selection that it leaves.
fn cheapest_split(kinds: [Kind], costs: [Centimetres?], smaller: [Split?]) -> Split? {
  require smaller.size < costs.size
  claim every piece in 1..=smaller.size {
    if is_part(kinds, piece, smaller.size)
        and costs[piece] is some(cost)
        and smaller[smaller.size - piece] is some(rest) {
      result is some(split) and split.cost <= cost + rest.cost
    }
  }

  whole = smaller.size
  var cheapest: Split? = none
  parts = parts_of(kinds, whole)
  for at, first_piece in parts {
    invariant every piece in 1..=whole {
      if parts[..at].has(piece)
          and costs[piece] is some(cost)
          and smaller[whole - piece] is some(rest) {
        cheapest is some(split) and split.cost <= cost + rest.cost
      }
    }

    if first_piece == 0 { continue }
    first_cost = costs[first_piece] else continue
    rest = smaller[whole - first_piece] else continue
    cost = rest.cost + first_cost
    if cheapest is some(known) and known.cost <= cost { continue }
    cheapest = Split { cost, first_piece }
  }

  cheapest
}

// Takes what each selection costs as one piece, or none if it can't be one. Returns the cheapest
// split of each, or none if it can't be made of pieces.
pub fn cheapest_splits(kinds: [Kind], costs: [Centimetres?]) -> List<Split?> {
  require costs.size >= 1
  claim result.size == costs.size and are_cheapest(kinds, costs, result)

  var splits: List<Split?> = [Split { cost: 0, first_piece: 0 }]
  while splits.size < costs.size { splits.push(cheapest_split(kinds, costs, splits)) }

  splits
}

pub fn pieces_of(splits: [Split?], whole: Size) -> List<Size> {
  var pieces = List<Size>(), left = whole
  while left > 0 {
    split = splits[left] else panic("the selection has a split")
    pieces.push(split.first_piece)
    left -= split.first_piece
  }

  pieces
}
