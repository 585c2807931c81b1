// Ties a selection's number to the pallets that it stands for.
part of selections

pub proof fn number_is_in_range(kinds: [Kind], pallets: [Pallet]) {
  require has_enough(kinds, pallets)
  claim 0 <= number_of(kinds, pallets) <= last_number(kinds)
  decreases kinds.size

  if kinds.size > 0 { number_is_in_range(kinds[1..], pallets) }
}

pub proof fn nothing_is_zero(kinds: [Kind], pallets: [Pallet]) {
  require pallets.is_empty()
  claim number_of(kinds, pallets) == 0
}

pub proof fn whole_load_is_last(kinds: [Kind], pallets: [Pallet]) {
  require every kind in kinds { kind.count == count_of_kind(pallets, kind.pallet) }
  claim number_of(kinds, pallets) == last_number(kinds)
  decreases kinds.size

  if kinds.size > 0 { whole_load_is_last(kinds[1..], pallets) }
}

proof fn lowest_digit(kinds: [Kind], pallets: [Pallet]) {
  require kinds.size > 0, has_enough(kinds, pallets)
  claim number_of(kinds, pallets) % (kinds[0].count + 1) == count_of_kind(pallets, kinds[0].pallet)
  claim number_of(kinds, pallets) / (kinds[0].count + 1) == number_of(kinds[1..], pallets)

  number_is_in_range(kinds[1..], pallets)
}

pub proof fn number_keeps_counts(kinds: [Kind], pallets: [Pallet], pallet: Pallet) {
  require are_distinct(kinds), has_enough(kinds, pallets)
  claim count_in(kinds, number_of(kinds, pallets), pallet)
    == if has_kind(kinds, pallet) { count_of_kind(pallets, pallet) } else { 0 }
  decreases kinds.size

  if kinds.size > 0 {
    lowest_digit(kinds, pallets)
    number_keeps_counts(kinds[1..], pallets, pallet)
  }
}

proof fn numbers_add(kinds: [Kind], piece: [Pallet], rest: [Pallet]) {
  require has_enough(kinds, piece + rest)
  claim number_of(kinds, piece + rest) == number_of(kinds, piece) + number_of(kinds, rest)
  claim is_part(kinds, number_of(kinds, piece), number_of(kinds, piece + rest))
  decreases kinds.size

  if kinds.size > 0 {
    lowest_digit(kinds, piece)
    numbers_add(kinds[1..], piece, rest)
  }
}

pub proof fn parts_are_selections(kinds: [Kind], piece: [Pallet], rest: [Pallet]) {
  require is_selection(kinds, piece + rest)
  claim is_selection(kinds, piece) and is_selection(kinds, rest)
}

// The step that shows, a piece at a time, that no split costs less than the one that was found.
pub proof fn one_more_piece(
  kinds: [Kind],
  costs: [Centimetres?],
  splits: [Split?],
  piece: [Pallet],
  rest: [Pallet],
) {
  require has_enough(kinds, piece + rest), are_cheapest(kinds, costs, splits)
  require splits.size == last_number(kinds) + 1
  claim if costs.get(number_of(kinds, piece)) is some(some(cost))
      and splits.get(number_of(kinds, rest)) is some(some(split)) {
    costs_at_most(splits, number_of(kinds, piece + rest), cost + split.cost)
  }

  numbers_add(kinds, piece, rest)
  number_is_in_range(kinds, piece + rest)
}
