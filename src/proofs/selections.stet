// Ties a selection's number to the pallets that it stands for.
part of selections

pub proof fn number_is_in_range(kinds: [Kind], pallets: [Pallet]) {
  require has_enough(kinds, pallets)
  claim 0 <= number_of(kinds, pallets) <= last_number(kinds)
  decreases kinds.size

  if kinds.size > 0 { number_is_in_range(kinds[1..], pallets) }
}

pub proof fn nothing_is_zero(kinds: [Kind], pallets: [Pallet]) {
  require pallets.is_empty()
  claim number_of(kinds, pallets) == 0
}

pub proof fn whole_load_is_last(kinds: [Kind], pallets: [Pallet]) {
  require every kind in kinds { kind.count == count_of_kind(pallets, kind.pallet) }
  claim number_of(kinds, pallets) == last_number(kinds)
  decreases kinds.size

  if kinds.size > 0 { whole_load_is_last(kinds[1..], pallets) }
}

proof fn lowest_digit(kinds: [Kind], pallets: [Pallet]) {
  require kinds.size > 0, has_enough(kinds, pallets)
  claim number_of(kinds, pallets) % (kinds[0].count + 1) == count_of_kind(pallets, kinds[0].pallet)
  claim number_of(kinds, pallets) / (kinds[0].count + 1) == number_of(kinds[1..], pallets)

  number_is_in_range(kinds[1..], pallets)
}

pub proof fn number_keeps_counts(kinds: [Kind], pallets: [Pallet], pallet: Pallet) {
  require are_distinct(kinds), has_enough(kinds, pallets)
  claim count_in(kinds, number_of(kinds, pallets), pallet)
    == if has_kind(kinds, pallet) { count_of_kind(pallets, pallet) } else { 0 }
  decreases kinds.size

  if kinds.size > 0 {
    lowest_digit(kinds, pallets)
    number_keeps_counts(kinds[1..], pallets, pallet)
  }
}

proof fn numbers_add(kinds: [Kind], piece: [Pallet], rest: [Pallet]) {
  require has_enough(kinds, piece + rest)
  claim number_of(kinds, piece + rest) == number_of(kinds, piece) + number_of(kinds, rest)
  claim go_together(kinds, number_of(kinds, piece), number_of(kinds, rest))
  decreases kinds.size

  if kinds.size > 0 {
    lowest_digit(kinds, piece)
    lowest_digit(kinds, rest)
    numbers_add(kinds[1..], piece, rest)
  }
}

pub proof fn parts_are_selections(kinds: [Kind], piece: [Pallet], rest: [Pallet]) {
  require is_selection(kinds, piece + rest)
  claim is_selection(kinds, piece) and is_selection(kinds, rest)
}

// The step that shows, a piece at a time, that no split costs less than the one that was found.
pub proof fn one_more_piece(
  kinds: [Kind],
  costs: [Centimetres?],
  splits: [Split?],
  piece: [Pallet],
  rest: [Pallet],
) {
  require has_enough(kinds, piece + rest), are_cheapest(kinds, costs, splits)
  require splits.size == last_number(kinds) + 1
  claim if costs.get(number_of(kinds, piece)) is some(some(cost))
      and splits.get(number_of(kinds, rest)) is some(some(split)) {
    costs_at_most(splits, number_of(kinds, piece + rest), cost + split.cost)
  }

  numbers_add(kinds, piece, rest)
}

proof fn digits_add(one: Int, other: Int, radix: Int) {
  require one >= 0, other >= 0, radix >= 1, one % radix + other % radix < radix
  claim (one + other) / radix == one / radix + other / radix
  claim (one + other) % radix == one % radix + other % radix
}

// Three selections that go together do so in any order.
proof fn pieces_change_places(kinds: [Kind], one: Int, other: Int, rest: Int) {
  require one >= 0, other >= 0, rest >= 0
  require go_together(kinds, one, rest), go_together(kinds, other, one + rest)
  claim go_together(kinds, other, rest) and go_together(kinds, one, other + rest)
  decreases kinds.size

  if kinds.size > 0 {
    radix = kinds[0].count + 1
    digits_add(one, rest, radix)
    digits_add(other, rest, radix)
    pieces_change_places(kinds[1..], one / radix, other / radix, rest / radix)
  }
}

// Trying one piece never makes it worth trying an earlier one again.
proof fn pieces_stay_tried(
  kinds: [Kind],
  splits: [Split?],
  before: [Split?],
  rests: [Size],
  piece: Size,
  cost: Centimetres,
) {
  require piece >= 1, are_rests_of(rests, kinds, piece), is_tried_with(splits, rests, piece, cost)
  require is_no_dearer(splits, before), gains_only_by(splits, before, rests, piece, cost)
  claim is_tried(kinds, splits, piece, cost)
  claim every other: Size {
    every other_cost: Centimetres {
      if is_tried(kinds, before, other, other_cost) { is_tried(kinds, splits, other, other_cost) }
    }
  } by {
    stays_tried_below(kinds, splits, before, rests, piece, cost, other, other_cost, splits.size)
  }
}

// If a rest's split has gained the new piece, the other piece could have come before that.
proof fn stays_tried_below(
  kinds: [Kind],
  splits: [Split?],
  before: [Split?],
  rests: [Size],
  piece: Size,
  cost: Centimetres,
  other: Size,
  other_cost: Centimetres,
  end: Int,
) {
  require piece >= 1, are_rests_of(rests, kinds, piece), is_tried(kinds, splits, piece, cost)
  require is_no_dearer(splits, before), gains_only_by(splits, before, rests, piece, cost)
  require is_tried(kinds, before, other, other_cost), 0 <= end <= splits.size
  claim every rest in 0..end {
    if go_together(kinds, other, rest) and splits[rest] is some(known) {
      costs_at_most(splits, other + rest, other_cost + known.cost)
    }
  }

  decreases end

  if end > 0 {
    rest = end - 1
    stays_tried_below(kinds, splits, before, rests, piece, cost, other, other_cost, rest)
    if go_together(kinds, other, rest)
        and splits[rest] is some(known)
        and not costs_at_most(before, rest, known.cost) {
      pieces_change_places(kinds, piece, other, rest - piece)

      // The other piece was tried with the smaller rest, and the new one goes on top of that.
      prove costs_at_most(splits, other + (rest - piece), other_cost + known.cost - cost)
    }
  }
}
