// Why no permitted stack, row or plan escapes the search.
part of stack_search

proof fn labels_change_no_rule(pallets: [Pallet]) {
  require keeps_stacking_rules(pallets)
  claim keeps_stacking_rules(pallets.map(pallet => pallet.unlabelled()))

  bare = pallets.map(pallet => pallet.unlabelled())
  prove every level in 0..pallets.size {
    bare[level + 1..].sum(above => above.weight_kg)
      == pallets[level + 1..].sum(above => above.weight_kg)
  }
}

// Without its labels, a stack is a permitted order of the selection that has its number.
proof fn stack_is_an_order(kinds: [Kind], stack: Stack, group: [Pallet], roof_cm: Int) {
  require are_distinct(kinds), could_stack(stack, kinds, roof_cm)
  require every pallet: Pallet {
    group.count_of(pallet) == count_in(kinds, number_of(kinds, stack.pallets), pallet)
  }

  claim is_permitted_order(stack.pallets.map(pallet => pallet.unlabelled()), group, roof_cm)

  bare = stack.pallets.map(pallet => pallet.unlabelled())
  labels_change_no_rule(stack.pallets)
  prove every pallet: Pallet { bare.count_of(pallet) == group.count_of(pallet) } by {
    selections.number_keeps_counts(kinds, stack.pallets, pallet)
  }
}

// Stacks in a row are one split of their pallets, so they're no narrower than the cheapest.
proof fn no_stacks_are_narrower(
  kinds: [Kind],
  footprints: [Footprint?],
  widths: [Centimetres?],
  splits: [Split?],
  stacks: [Stack],
  row_cm: Centimetres,
  roof_cm: Int,
) {
  require has_every_stack(footprints, kinds, roof_cm), widths.size == footprints.size
  require every number, width in widths { width == width_in_row(footprints[number], row_cm) }
  require splits.size == widths.size, are_cheapest(kinds, widths, splits)
  require is_selection(kinds, in_stacks(stacks))
  require every stack in stacks {
    stack.height() <= roof_cm and stack.pallets[0].goes_into(row_cm)
  }

  claim costs_at_most(
    splits,
    number_of(kinds, in_stacks(stacks)),
    stacks.sum(stack => stack.pallets[0].width_in_row(row_cm)),
  )
  decreases stacks.size

  if stacks.first() is some(first) {
    rest = in_stacks(stacks[1..])
    prove in_stacks(stacks) == first.pallets + rest
    no_stacks_are_narrower(kinds, footprints, widths, splits, stacks[1..], row_cm, roof_cm)
    selections.number_is_in_range(kinds, first.pallets)
    selections.one_more_piece(kinds, widths, splits, first.pallets, rest)
  } else {
    selections.nothing_is_zero(kinds, in_stacks(stacks))
  }
}

// The longest of the sides that a row has room for. Cutting it to that length turns no stack.
spec fn longest_within(sides: [Centimetres], row_cm: Centimetres) -> Centimetres {
  claim result <= row_cm
  claim every side in sides {
    if side <= row_cm { side <= result and sides.has(result) }
  }

  side = sides.first() else return 1
  longest = longest_within(sides[1..], row_cm)
  if longest <= side <= row_cm { side } else { longest }
}

spec fn trimmed(row: Row, sides: [Centimetres]) -> Row {
  Row { ..row, length_cm: longest_within(sides, row.length_cm) }
}

proof fn trimmed_row_fits(
  kinds: [Kind],
  sides: [Centimetres],
  row: Row,
  width_cm: Int,
  roof_cm: Int,
) {
  require could_load(row, kinds, width_cm, roof_cm)
  require every kind in kinds {
    sides.has(kind.pallet.length_cm) and sides.has(kind.pallet.width_cm)
  }

  claim could_load(trimmed(row, sides), kinds, width_cm, roof_cm)
  claim sides.has(trimmed(row, sides).length_cm)

  length_cm = longest_within(sides, row.length_cm)
  prove every stack in row.stacks {
    sides.has(stack.pallets[0].length_cm) and sides.has(stack.pallets[0].width_cm)
  } by {
    prove in_stacks(row.stacks).has(stack.pallets[0])
  }

  prove every stack in row.stacks {
    stack.pallets[0].goes_into(length_cm)
      and stack.pallets[0].width_in_row(length_cm) == stack.pallets[0].width_in_row(row.length_cm)
  }
}

// Rows are one split of their pallets, so they're no shorter than the cheapest.
proof fn no_rows_are_shorter(
  kinds: [Kind],
  layouts: [Layout?],
  lengths: [Centimetres?],
  splits: [Split?],
  rows: [Row],
  width_cm: Int,
  roof_cm: Int,
) {
  require has_every_row(layouts, kinds, width_cm, roof_cm), lengths.size == layouts.size
  require every number, length in lengths { length == layouts[number]?.length_cm }
  require splits.size == lengths.size, are_cheapest(kinds, lengths, splits)
  require is_selection(kinds, in_rows(rows)), every row in rows { row.is_inside(width_cm, roof_cm) }
  claim costs_at_most(splits, number_of(kinds, in_rows(rows)), rows.sum(row => row.length_cm))
  decreases rows.size

  if rows.first() is some(first) {
    (piece, rest) = (in_stacks(first.stacks), in_rows(rows[1..]))
    prove in_rows(rows) == piece + rest
    selections.parts_are_selections(kinds, piece, rest)
    no_rows_are_shorter(kinds, layouts, lengths, splits, rows[1..], width_cm, roof_cm)
    if first.stacks.size > 0 {
      selections.one_more_piece(kinds, lengths, splits, piece, rest)
    }
  } else {
    selections.nothing_is_zero(kinds, in_rows(rows))
  }
}

proof fn counts_in_stacks(stacks: [Stack], pallet: Pallet) {
  claim in_stacks(stacks).count_of(pallet) == times_stacked(stacks, pallet)
}

proof fn counts_in_rows(rows: [Row], pallet: Pallet) {
  claim in_rows(rows).count_of(pallet) == times_placed(rows, pallet)
  decreases rows.size

  if rows.first() is some(first) {
    prove in_rows(rows) == in_stacks(first.stacks) + in_rows(rows[1..])
    counts_in_stacks(first.stacks, pallet)
    counts_in_rows(rows[1..], pallet)
  }
}

proof fn plan_is_last_selection(kinds: [Kind], pallets: [Pallet], rows: [Row]) {
  require every pallet: Pallet { times_placed(rows, pallet) == pallets.count_of(pallet) }
  require every pallet in pallets { selections.has_kind(kinds, pallet.unlabelled()) }
  require every kind in kinds { kind.count == selections.count_of_kind(pallets, kind.pallet) }
  claim is_selection(kinds, in_rows(rows)) and number_of(kinds, in_rows(rows)) == last_number(kinds)

  placed = in_rows(rows)
  prove every pallet: Pallet { placed.count_of(pallet) == pallets.count_of(pallet) } by {
    counts_in_rows(rows, pallet)
  }

  prove is_permutation(placed, pallets)
  selections.whole_load_is_last(kinds, placed)
}
