// How the plans for two loads, or for one load on two trailers, compare.
part of loading

// A dispatcher who's told that a load is or may be too long gets a plan on a trailer that's longer
// by that much, and on none that's shorter.
pub proof fn excess_length_is_exact(pallets: [Pallet], trailer: Trailer, length_cm: Centimetres) {
  claim if arrange(pallets, trailer) fails :too_long(excess_cm) | :maybe_too_long(excess_cm) {
    (arrange(pallets, Trailer { ..trailer, length_cm }) succeeds)
      == (length_cm >= trailer.length_cm + excess_cm)
  }
}

spec fn differ_only_in_weights(one: [Pallet], other: [Pallet]) -> Bool {
  one.size == other.size and every at, pallet in one {
    other[at] == Pallet { ..pallet, weight_kg: other[at].weight_kg }
  }
}

// If no pallet has a load limit, the weights never change the floor that an ordinary load takes.
// These are the rows that `floor_needed` measures, for a plan or a refusal.
pub proof fn weights_change_no_floor(
  one: [Pallet],
  other: [Pallet],
  width_cm: Centimetres,
  roof_cm: Centimetres,
) {
  require is_ordinary(one), has_no_load_limit(one), differ_only_in_weights(one, other)
  require every pallet in one { pallet.height_cm <= roof_cm and pallet.goes_into(width_cm) }
  claim if best_rows(one, width_cm, roof_cm) returns first {
    if best_rows(other, width_cm, roof_cm) returns second {
      first.sum(row => row.length_cm) == second.sum(row => row.length_cm)
    }
  }

  prove load_to_search(one) == load_to_search(other)
}

// A customer can't shorten an ordinary load by adding a pallet, or by permitting less. In each case
// the harder load's plan can be turned into one for the easier load, whose own is no longer.
proof fn plan_is_no_longer(pallets: [Pallet], trailer: Trailer, rows: List<Row>) {
  require is_ordinary(pallets), can_carry(rows, pallets, trailer.width_cm, trailer.height_cm)
  require rows.size <= 1 << 48
  claim if arrange(pallets, trailer) returns plan {
    plan.floor_length_cm <= rows.sum(row => row.length_cm)
  }
}

pub proof fn one_more_pallet_never_shortens(pallets: [Pallet], extra: Size, trailer: Trailer) {
  require extra < pallets.size, is_ordinary(pallets.without(extra))
  claim if arrange(pallets, trailer) returns plan {
    if arrange(pallets.without(extra), trailer) returns fewer {
      fewer.floor_length_cm <= plan.floor_length_cm
    }
  }

  if arrange(pallets, trailer) returns plan {
    (width_cm, roof_cm) = (trailer.width_cm, trailer.height_cm)
    prove can_carry(plan.rows, pallets, width_cm, roof_cm)
    rest = rows_without(plan.rows, pallets[extra], width_cm, roof_cm)
    plan_is_no_longer(pallets.without(extra), trailer, rest)
  }
}

spec fn rows_without(rows: List<Row>, pallet: Pallet, width_cm: Int, roof_cm: Int) -> List<Row> {
  require times_placed(rows, pallet) >= 1, every row in rows { row.is_inside(width_cm, roof_cm) }
  claim result.size == rows.size
  claim result.sum(row => row.length_cm) == rows.sum(row => row.length_cm)
  claim every row in result { row.is_inside(width_cm, roof_cm) }
  claim every other: Pallet {
    times_placed(result, other) == times_placed(rows, other) - [pallet].count_of(other)
  }

  at = rows.find_where(row => times_stacked(row.stacks, pallet) >= 1) else never
  rows.with_item_at(at, row_without(rows[at], pallet, width_cm, roof_cm))
}

spec fn row_without(row: Row, pallet: Pallet, width_cm: Int, roof_cm: Int) -> Row {
  require times_stacked(row.stacks, pallet) >= 1, row.is_inside(width_cm, roof_cm)
  claim result.length_cm == row.length_cm and result.is_inside(width_cm, roof_cm)
  claim every other: Pallet {
    times_stacked(result.stacks, other)
      == times_stacked(row.stacks, other) - [pallet].count_of(other)
  }

  at = row.stacks.find_where(stack => stack.pallets.count_of(pallet) >= 1) else never
  stack = row.stacks[at]
  if stack.pallets.size == 1 { return Row { ..row, stacks: row.stacks.without(at) } }
  level = stack.pallets.find(pallet) else never
  Row { ..row, stacks: row.stacks.with_item_at(at, stack.without(level)) }
}

// Any number of the pallets may have stricter marks, or be heavier.
pub proof fn stricter_or_heavier_never_shortens(
  loose: [Pallet],
  strict: [Pallet],
  trailer: Trailer,
) {
  require is_ordinary(loose), are_loosened(loose, strict)
  claim if arrange(strict, trailer) returns plan {
    if arrange(loose, trailer) returns freer { freer.floor_length_cm <= plan.floor_length_cm }
  }

  if arrange(strict, trailer) returns plan {
    (width_cm, roof_cm) = (trailer.width_cm, trailer.height_cm)
    prove can_carry(plan.rows, strict, width_cm, roof_cm)
    rows = all_loosened(plan.rows, loose, strict, strict.size, width_cm, roof_cm)
    prove loose[..strict.size] + strict[strict.size..] == loose
    plan_is_no_longer(loose, trailer, rows)
  }
}

proof fn stricter_needs_as_much(
  length_cm: Int,
  loose: [Pallet],
  strict: [Pallet],
  width_cm: Int,
  roof_cm: Int,
) {
  require are_loosened(loose, strict), needs_at_least(length_cm, loose, width_cm, roof_cm)
  claim needs_at_least(length_cm, strict, width_cm, roof_cm)

  prove every rows: List<Row> {
    if can_carry(rows, strict, width_cm, roof_cm) { length_cm <= rows.sum(row => row.length_cm) }
  } by {
    prove can_carry(
      all_loosened(rows, loose, strict, strict.size, width_cm, roof_cm),
      loose,
      width_cm,
      roof_cm,
    )
  }
}

pub spec fn are_loosened(loose: [Pallet], strict: [Pallet]) -> Bool {
  loose.size == strict.size and every at, pallet in loose { pallet.is_no_stricter_than(strict[at]) }
}

// The rows, with the first `count` of the strict pallets replaced by their loose ones.
spec fn all_loosened(
  rows: List<Row>,
  loose: [Pallet],
  strict: [Pallet],
  count: Int,
  width_cm: Int,
  roof_cm: Int,
) -> List<Row> {
  require are_loosened(loose, strict), 0 <= count <= strict.size
  require can_carry(rows, strict, width_cm, roof_cm)
  claim result.size == rows.size
  claim result.sum(row => row.length_cm) == rows.sum(row => row.length_cm)
  claim can_carry(result, loose[..count] + strict[count..], width_cm, roof_cm)
  decreases count

  if count == 0 { return rows }
  (was, now) = (strict[count - 1], loose[count - 1])
  earlier = all_loosened(rows, loose, strict, count - 1, width_cm, roof_cm)
  prove times_placed(earlier, was) >= 1
  at = earlier.find_where(row => times_stacked(row.stacks, was) >= 1) else never
  earlier.with_item_at(at, row_loosened(earlier[at], was, now, width_cm, roof_cm))
}

spec fn row_loosened(row: Row, was: Pallet, now: Pallet, width_cm: Int, roof_cm: Int) -> Row {
  require times_stacked(row.stacks, was) >= 1, row.is_inside(width_cm, roof_cm)
  require now.is_no_stricter_than(was)
  claim result.length_cm == row.length_cm and result.is_inside(width_cm, roof_cm)
  claim every other: Pallet {
    times_stacked(result.stacks, other)
      == times_stacked(row.stacks, other) - [was].count_of(other) + [now].count_of(other)
  }

  at = row.stacks.find_where(stack => stack.pallets.count_of(was) >= 1) else never
  stack = row.stacks[at]
  level = stack.pallets.find(was) else never
  Row { ..row, stacks: row.stacks.with_item_at(at, stack.loosened(level, now)) }
}
