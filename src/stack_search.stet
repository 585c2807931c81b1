// Finds which pallets to stack together, so that their rows take the least floor length. It works
// out which selections of a load make a stack, then the shortest row that holds each selection, and
// then the shortest split of the whole load into rows. Only ordinary loads get it (see
// loading.stet).

part proofs/stack_search

import ./cargo { Centimetres, Footprint, Pallet, sides_of }
import ./ordinary { max_ordinary_selections }
import ./rows { Row, can_carry, needs_at_least, times_placed }
import ./selections {
  Kind, Split, are_cheapest, are_distinct, costs_at_most, count_in, is_selection, kinds_of,
  last_number, list_rests, lists_rests, lower_costs, no_splits, number_of, pieces_of,
  selected_pallets, pallet_selection_count,
}
import ./stacks {
  Stack, in_order, is_permitted_order, join_first_with_room, keeps_stacking_rules, times_stacked,
}

spec fn could_stack(stack: Stack, kinds: [Kind], roof_cm: Int) -> Bool {
  is_selection(kinds, stack.pallets) and stack.height() <= roof_cm
}

spec fn has_every_stack(footprints: [Footprint?], kinds: [Kind], roof_cm: Int) -> Bool {
  footprints.size == last_number(kinds) + 1 and every stack: Stack {
    if could_stack(stack, kinds, roof_cm)
        and footprints.get(number_of(kinds, stack.pallets)) is some(footprint) {
      footprint == stack.footprint()
    }
  }
}

// The floor that a selection covers as one stack, or none if it can't make one.
fn stack_footprint(kinds: [Kind], number: Size, roof_cm: Centimetres) -> Footprint? {
  proved require are_distinct(kinds)
  claim every stack: Stack {
    if could_stack(stack, kinds, roof_cm) and number_of(kinds, stack.pallets) == number {
      result == stack.footprint()
    }
  }

  group = selected_pallets(kinds, number)
  found = Stack.of_all(group, roof_cm)
  prove every stack: Stack {
    if could_stack(stack, kinds, roof_cm) and number_of(kinds, stack.pallets) == number {
      found?.footprint() == stack.footprint()
    }
  } by {
    stack_is_an_order(kinds, stack, group, roof_cm)
  }

  found?.footprint()
}

fn width_in_row(footprint: Footprint?, row_cm: Centimetres) -> Centimetres? {
  base = try footprint
  if base.short_cm <= row_cm { base.across(row_cm) } else { none }
}

// The lengths that are worth trying for a row of these kinds, from the shortest.
fn sides_of_kinds(kinds: [Kind]) -> List<Centimetres> {
  claim every kind in kinds {
    result.has(kind.pallet.length_cm) and result.has(kind.pallet.width_cm)
  }

  sides_of(kinds.map(kind => kind.pallet.footprint())).keys().sorted()
}

// A row, with each of its stacks as a selection.
data Layout { length_cm: Centimetres, stacks: List<Size> }

spec fn in_stacks(stacks: [Stack]) -> [Pallet] { stacks.flat_map(stack => stack.pallets) }
spec fn in_rows(rows: [Row]) -> [Pallet] { rows.flat_map(row => in_stacks(row.stacks)) }

spec fn could_load(row: Row, kinds: [Kind], width_cm: Int, roof_cm: Int) -> Bool {
  row.stacks.size >= 1
    and is_selection(kinds, in_stacks(row.stacks))
    and row.is_inside(width_cm, roof_cm)
}

// The layout of the row's pallets is no longer than the row.
spec fn is_matched(row: Row, kinds: [Kind], layouts: [Layout?]) -> Bool {
  layouts.get(number_of(kinds, in_stacks(row.stacks))) is some(some(layout))
    and layout.length_cm <= row.length_cm
}

spec fn has_every_row(layouts: [Layout?], kinds: [Kind], width_cm: Int, roof_cm: Int) -> Bool {
  layouts.size == last_number(kinds) + 1 and every row: Row {
    if could_load(row, kinds, width_cm, roof_cm) { is_matched(row, kinds, layouts) }
  }
}

// Gives a row of this length to each selection whose stacks fit across it, unless it has a shorter.
fn offer_row(
  edit layouts: List<Layout?>,
  splits: [Split?],
  length_cm: Centimetres,
  width_cm: Centimetres,
) {
  require layouts.size == splits.size
  claim layouts.size == splits.size
  claim every number, layout in layouts {
    if costs_at_most(splits, number, width_cm) {
      layout is some(row) and row.length_cm <= length_cm
    }
  }

  claim every number, layout in layouts {
    if (old layouts)[number] is some(was) { layout is some(row) and row.length_cm <= was.length_cm }
  }

  for number, split in splits {
    if layouts[number] is some(known) and known.length_cm <= length_cm { continue }
    if split is some(narrowest) and narrowest.cost <= width_cm {
      layouts[number] = Layout { length_cm, stacks: pieces_of(splits, number) }
    }
  }
}

// The shortest row that holds each selection, or none if no row does. A row of a given length holds
// it if its narrowest split into stacks fits between the walls. The lengths are tried from the
// shortest, so a stack's width only falls, and it's tried just for its own two sides.
fn shortest_layouts(
  kinds: [Kind],
  rests: [List<Size>],
  width_cm: Centimetres,
  roof_cm: Centimetres,
) -> List<Layout?> {
  proved require are_distinct(kinds), lists_rests(rests, kinds)
  require pallet_selection_count(kinds) <= max_ordinary_selections
  claim has_every_row(result, kinds, width_cm, roof_cm)

  footprints =
    List.filled_by(pallet_selection_count(kinds), number => stack_footprint(kinds, number, roof_cm))
  sides = sides_of_kinds(kinds)
  var layouts = List<Layout?>.filled(footprints.size, none)
  var widths = List<Centimetres?>.filled(footprints.size, none), splits = no_splits(footprints.size)
  for at, length_cm in sides {
    invariant every row: Row {
      if could_load(row, kinds, width_cm, roof_cm) and sides[..at].has(row.length_cm) {
        is_matched(row, kinds, layouts)
      }
    }

    narrower = footprints.map(footprint => width_in_row(footprint, length_cm))
    lower_costs(edit splits, kinds, rests, widths, narrower)
    widths = narrower
    offer_row(edit layouts, splits, length_cm, width_cm)
    prove every row: Row {
      if could_load(row, kinds, width_cm, roof_cm) and row.length_cm == length_cm {
        is_matched(row, kinds, layouts)
      }
    } by {
      no_stacks_are_narrower(kinds, footprints, widths, splits, row.stacks, length_cm, roof_cm)
    }
  }

  // A row of any other length can be trimmed to one that was tried.
  prove every row: Row {
    if could_load(row, kinds, width_cm, roof_cm) { is_matched(row, kinds, layouts) }
  } by {
    trimmed_row_fits(kinds, sides, row, width_cm, roof_cm)
  }

  layouts
}

pub data Stacking {
  kind_of_each: List<Pallet>,  // The kind that each pallet was searched as, in the load's order.
  groups: List<List<Pallet>>,  // The kinds of the pallets in each stack.
  floor_length_cm: i128,       // What the stacks' shortest rows take.
}

pub fn tightest_stacking(
  pallets: [Pallet],
  width_cm: Centimetres,
  roof_cm: Centimetres,
) -> Stacking {
  claim needs_at_least(result.floor_length_cm, pallets, width_cm, roof_cm)

  kinds = kinds_of(pallets)
  rests = list_rests(kinds)
  layouts = shortest_layouts(kinds, rests, width_cm, roof_cm)
  lengths = layouts.map(layout => layout?.length_cm)
  var splits = no_splits(lengths.size)
  lower_costs(edit splits, kinds, rests, List.filled(lengths.size, none), lengths)
  load = splits.size - 1
  shortest = splits[load] else panic("each pallet fits in a row of its own")
  prove every rows: List<Row> {
    if can_carry(rows, pallets, width_cm, roof_cm) {
      shortest.cost <= rows.sum(row => row.length_cm)
    }
  } by {
    plan_is_last_selection(kinds, pallets, rows)
    no_rows_are_shorter(kinds, layouts, lengths, splits, rows, width_cm, roof_cm)
  }

  var groups = List<List<Pallet>>()
  for row in pieces_of(splits, load) {
    layout = layouts[row] else panic("each piece is a row")
    groups.append(layout.stacks.map(stack => selected_pallets(kinds, stack)))
  }

  kind_of_each = pallets.map(pallet => pallet.unlabelled())
  Stacking { kind_of_each, groups, floor_length_cm: shortest.cost }
}

// Gives each pallet a place that a group has for its kind. Those of a kind go from the heaviest,
// and then in the order of their ids.
fn Stacking.share_out(self, pallets: [Pallet]) -> List<List<Pallet>> {
  claim every pallet: Pallet {
    result.sum(share => share.count_of(pallet)) == pallets.count_of(pallet)
  }

  var places = Map<Pallet, List<Int>>()
  for at, group in reverse @groups {
    for kind in group { places.get_or_insert(kind, []).push(at) }
  }

  kind_of = Map.of_pairs(List.filled_by(pallets.size, at => (pallets[at], @kind_of_each[at])))
  var shares = List.filled(@groups.size, List<Pallet>())
  queue = in_order(pallets, :large)
  for done, pallet in queue {
    invariant every other: Pallet {
      shares.sum(share => share.count_of(other)) == queue[..done].count_of(other)
    }

    at = places[kind_of[pallet]].pop() else panic("the search leaves a place for every pallet")
    shares[at].push(pallet)
  }

  shares
}

// Two stacks that could be one are joined, even where that saves no floor. It never costs any.
pub fn Stacking.stack_up(self, pallets: [Pallet], roof_cm: Centimetres) -> List<Stack> {
  claim every pallet: Pallet { times_stacked(result, pallet) == pallets.count_of(pallet) }
  claim every stack in result { stack.height() <= roof_cm }

  var stacks = List<Stack>()
  shares = @share_out(pallets)
  for done, share in shares {
    invariant every pallet: Pallet {
      times_stacked(stacks, pallet) == shares[..done].sum(each => each.count_of(pallet))
    }

    stack = Stack.of_all(share, roof_cm) else panic("the search only proposes permitted stacks")
    join_first_with_room(edit stacks, stack, roof_cm)
  }

  stacks
}
