// Numbers the ways to choose some of a load's pallets, and finds the cheapest way to split each.

part proofs/selections

import ./cargo { Centimetres, Pallet }

// A pallet without its labels, and how many of it the load has.
pub data Kind { pallet: Pallet, count: Size }

pub spec fn count_of_kind(pallets: [Pallet], kind: Pallet) -> Int {
  pallets.count(pallet => pallet.unlabelled() == kind)
}

pub spec fn has_kind(kinds: [Kind], pallet: Pallet) -> Bool {
  any kind in kinds { kind.pallet == pallet }
}

pub spec fn are_distinct(kinds: [Kind]) -> Bool {
  every one in 0..kinds.size {
    every other in one + 1..kinds.size { kinds[one].pallet != kinds[other].pallet }
  }
}

pub spec fn has_enough(kinds: [Kind], pallets: [Pallet]) -> Bool {
  every kind in kinds { count_of_kind(pallets, kind.pallet) <= kind.count }
}

// Whether these could be some of the load's pallets.
pub spec fn is_selection(kinds: [Kind], pallets: [Pallet]) -> Bool {
  has_enough(kinds, pallets) and every pallet in pallets { has_kind(kinds, pallet.unlabelled()) }
}

// Their order doesn't depend on the pallets' labels or order.
pub fn kinds_of(pallets: [Pallet]) -> List<Kind> {
  claim are_distinct(result)
  claim every pallet in pallets { has_kind(result, pallet.unlabelled()) }
  claim every kind in result {
    1 <= kind.count and kind.count == count_of_kind(pallets, kind.pallet)
  }

  var distinct = List<Pallet>()
  for at, pallet in pallets {
    invariant every kind: Pallet {
      distinct.count_of(kind) == min(count_of_kind(pallets[..at], kind), 1)
    }

    distinct.push_unique(pallet.unlabelled())
  }

  distinct.sort_by(pallet => {
    marks = (pallet.stackable, pallet.floor_only, pallet.max_load_kg else 0)
    (pallet.length_cm, pallet.width_cm, pallet.height_cm, pallet.weight_kg, marks)
  })

  distinct.map(pallet => Kind { pallet, count: pallets.count(each => each.unlabelled() == pallet) })
}

// A selection's number has a digit for each kind, lowest first, which is the count that it takes.
// So taking a part out of a selection subtracts their numbers, and the last one is the whole load.
pub spec fn number_of(kinds: [Kind], pallets: [Pallet]) -> Int {
  kind = kinds.first() else return 0
  count_of_kind(pallets, kind.pallet) + (kind.count + 1) * number_of(kinds[1..], pallets)
}

pub spec fn last_number(kinds: [Kind]) -> Int {
  kind = kinds.first() else return 0
  kind.count + (kind.count + 1) * last_number(kinds[1..])
}

// A kind's digit in a number.
pub spec fn count_in(kinds: [Kind], number: Int, pallet: Pallet) -> Int {
  kind = kinds.first() else return 0
  higher = count_in(kinds[1..], number / (kind.count + 1), pallet)
  if kind.pallet == pallet { higher + number % (kind.count + 1) } else { higher }
}

// Whether the load has enough pallets for both selections at once, so that no digit carries.
pub spec fn go_together(kinds: [Kind], one: Int, other: Int) -> Bool {
  kind = kinds.first() else return one == 0 and other == 0
  radix = kind.count + 1
  one % radix + other % radix < radix and go_together(kinds[1..], one / radix, other / radix)
}

pub fn selected_pallets(kinds: [Kind], number: Size) -> List<Pallet> {
  claim every pallet: Pallet { result.count_of(pallet) == count_in(kinds, number, pallet) }

  kind = kinds.first() else return []
  radix = kind.count + 1
  List.filled(number % radix, kind.pallet) + selected_pallets(kinds[1..], number / radix)
}

pub fn pallet_selection_count(kinds: [Kind]) -> Size {
  claim result == last_number(kinds) + 1 and result >= 1

  kind = kinds.first() else return 1
  (kind.count + 1) * pallet_selection_count(kinds[1..])
}

spec fn is_rising(numbers: [Size]) -> Bool {
  every one in 0..numbers.size {
    every other in one + 1..numbers.size { numbers[one] < numbers[other] }
  }
}

// They're just the selections that go together with the piece, in rising order.
spec fn are_rests_of(rests: [Size], kinds: [Kind], piece: Int) -> Bool {
  is_rising(rests) and every rest: Size { rests.has(rest) == go_together(kinds, piece, rest) }
}

pub spec fn lists_rests(lists: [List<Size>], kinds: [Kind]) -> Bool {
  lists.size == last_number(kinds) + 1
    and every piece, rests in lists { are_rests_of(rests, kinds, piece) }
}

// Gives each number a new lowest digit, in each way up to `most`.
fn with_digits(numbers: [Size], radix: Size, most: Size) -> List<Size> {
  proved require is_rising(numbers), most < radix
  claim is_rising(result)
  claim every number: Size {
    result.has(number) == (number % radix <= most and numbers.has(number / radix))
  }

  var longer = List<Size>()
  longer.reserve(numbers.size * (most + 1))
  for at, higher in numbers {
    for digit in 0..most + 1 {
      invariant is_rising(longer) and every number in longer { number < digit + radix * higher }
      invariant every number: Size {
        longer.has(number)
          == ((number % radix <= most and numbers[..at].has(number / radix))
            or (number % radix < digit and number / radix == higher))
      }

      longer.push(digit + radix * higher)
    }
  }

  longer
}

// For each selection, lists those that can be made of the pallets that it leaves.
pub fn list_rests(kinds: [Kind]) -> List<List<Size>> {
  claim lists_rests(result, kinds)

  kind = kinds.first() else return [[0]]
  radix = kind.count + 1
  higher = list_rests(kinds[1..])
  List.filled_by(pallet_selection_count(kinds), piece => {
    with_digits(higher[piece / radix], radix, kind.count - piece % radix)
  })
}

// A way to split a selection: what its pieces cost in all, and the lowest of their numbers.
pub data Split { cost: i128, first_piece: Size }

pub spec fn costs_at_most(splits: [Split?], number: Int, cost: Int) -> Bool {
  0 <= number < splits.size and splits[number] is some(split) and split.cost <= cost
}

// No split can be bettered by this piece, with the split of what that leaves.
spec fn is_tried(kinds: [Kind], splits: [Split?], piece: Int, cost: Int) -> Bool {
  every rest, split in splits {
    if go_together(kinds, piece, rest) and split is some(known) {
      costs_at_most(splits, piece + rest, cost + known.cost)
    }
  }
}

pub spec fn are_cheapest(kinds: [Kind], costs: [Centimetres?], splits: [Split?]) -> Bool {
  costs_at_most(splits, 0, 0) and splits.size == costs.size and every piece in 1..costs.size {
    if costs[piece] is some(cost) { is_tried(kinds, splits, piece, cost) }
  }
}

// The splits when nothing can be a piece.
pub fn no_splits(count: Size) -> List<Split?> {
  List.filled_by(count, number => if number == 0 {
    Split { cost: 0, first_piece: 0 }
  } else {
    none
  })
}

spec fn is_no_dearer(splits: [Split?], before: [Split?]) -> Bool {
  splits.size == before.size and every number, split in before {
    if split is some(was) { costs_at_most(splits, number, was.cost) }
  }
}

// Each split that's cheaper than before is the piece, with the split of one of its rests.
spec fn gains_only_by(
  splits: [Split?],
  before: [Split?],
  rests: [Size],
  piece: Size,
  cost: Centimetres,
) -> Bool {
  every number, split in splits {
    if split is some(now) and not costs_at_most(before, number, now.cost) {
      number >= piece
        and rests.has(number - piece)
        and costs_at_most(splits, number - piece, now.cost - cost)
    }
  }
}

spec fn is_tried_with(splits: [Split?], rests: [Size], piece: Size, cost: Centimetres) -> Bool {
  every rest in rests {
    if splits.get(rest) is some(some(known)) {
      costs_at_most(splits, piece + rest, cost + known.cost)
    }
  }
}

// Tries a piece with the split of each rest. Those rise, so a split can have the piece many times.
fn try_piece(edit splits: List<Split?>, rests: [Size], piece: Size, cost: Centimetres) {
  proved require is_rising(rests), piece >= 1
  claim is_no_dearer(splits, old splits)
  claim gains_only_by(splits, old splits, rests, piece, cost)
  claim is_tried_with(splits, rests, piece, cost)

  for rest in rests {
    others = splits[rest] else continue
    first_piece = if rest == 0 { piece } else { min(piece, others.first_piece) }
    split = Split { cost: others.cost + cost, first_piece }
    if splits[piece + rest] is some(known)
        and (known.cost, known.first_piece) <= (split.cost, first_piece) {
      continue
    }

    splits[piece + rest] = split
  }
}

// `splits` has each selection's cheapest split, or none if it can't be made of pieces. This brings
// it up to date, when what each costs as one piece falls from `was` to `now`. A selection that
// can't be a piece has no cost. Only the pieces whose cost has changed are tried.
pub fn lower_costs(
  edit splits: List<Split?>,
  kinds: [Kind],
  rests: [List<Size>],
  was: [Centimetres?],
  now: [Centimetres?],
) {
  proved require lists_rests(rests, kinds), are_cheapest(kinds, was, splits), now.size == was.size
  claim are_cheapest(kinds, now, splits)

  for piece in 1..now.size {
    invariant every other in 1..now.size {
      if (if other < piece { now[other] } else { was[other] }) is some(cost) {
        is_tried(kinds, splits, other, cost)
      }
    }

    if now[piece] is some(cost) and was[piece] != cost {
      spec before = splits
      try_piece(edit splits, rests[piece], piece, cost)
      proof pieces_stay_tried(kinds, splits, before, rests[piece], piece, cost)
    }
  }
}

pub fn pieces_of(splits: [Split?], whole: Size) -> List<Size> {
  var pieces = List<Size>(), left = whole
  while left > 0 {
    split = splits[left] else panic("the selection has a split")
    pieces.push(split.first_piece)
    left -= split.first_piece
  }

  pieces
}
