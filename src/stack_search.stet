// Finds which pallets to stack together, so that their rows take the least floor length.
import ./cargo { Centimetres, Footprint, Pallet }
import ./selections { Kind, cheapest_splits, kinds_of, pieces_of, selection, selection_count }
import ./stacks { Stack, in_order, join_first_with_room, times_stacked }

// The work grows exponentially with a load's variety. These have at most 4,096 selections.
pub fn can_search(pallets: [Pallet]) -> Bool {
  pallets.size <= 12 or (pallets.size <= 40 and kinds_of(pallets).size <= 3)
}

// The floor that each selection covers as one stack, or none if it can't make one.
fn stack_footprints(kinds: [Kind], roof_cm: Centimetres) -> List<Footprint?> {
  List.filled_by(selection_count(kinds), number => {
    Stack.of_all(selection(kinds, number), roof_cm)?.footprint()
  })
}

fn width_in_row(footprint: Footprint?, row_cm: Centimetres) -> Centimetres? {
  base = try footprint
  if base.short_cm <= row_cm { base.across(row_cm) } else { none }
}

// A row is as long as a side of one of its pallets, or it could be shorter.
fn row_lengths(kinds: [Kind]) -> List<Centimetres> {
  var sides = List<Centimetres>()
  for kind in kinds {
    sides.push_unique(kind.pallet.length_cm)
    sides.push_unique(kind.pallet.width_cm)
  }

  sides
}

// A row, with each of its stacks as a selection.
data Layout { length_cm: Centimetres, stacks: List<Size> }

// The shortest row that holds each selection, or none if no row does. A row of a given length holds
// it if its narrowest split into stacks fits between the walls.
fn shortest_layouts(kinds: [Kind], width_cm: Centimetres, roof_cm: Centimetres) -> List<Layout?> {
  footprints = stack_footprints(kinds, roof_cm)
  var layouts = List<Layout?>.filled(footprints.size, none)
  for length_cm in row_lengths(kinds) {
    splits = cheapest_splits(kinds, footprints.map(footprint => width_in_row(footprint, length_cm)))
    for number, split in splits {
      if layouts[number] is some(known) and known.length_cm <= length_cm { continue }
      if split is some(narrowest) and narrowest.cost <= width_cm {
        layouts[number] = Layout { length_cm, stacks: pieces_of(splits, number) }
      }
    }
  }

  layouts
}

// Stacks of unlabelled pallets, and the floor length that their shortest rows take.
pub data Stacking { groups: List<List<Pallet>>, floor_length_cm: i128 }

pub fn tightest_stacking(
  pallets: [Pallet],
  width_cm: Centimetres,
  roof_cm: Centimetres,
) -> Stacking {
  kinds = kinds_of(pallets)
  layouts = shortest_layouts(kinds, width_cm, roof_cm)
  splits = cheapest_splits(kinds, layouts.map(layout => layout?.length_cm))
  load = splits.size - 1
  shortest = splits[load] else panic("each pallet fits in a row of its own")

  var groups = List<List<Pallet>>()
  for row in pieces_of(splits, load) {
    layout = layouts[row] else panic("each piece is a row")
    groups.append(layout.stacks.map(stack => selection(kinds, stack)))
  }

  Stacking { groups, floor_length_cm: shortest.cost }
}

// Gives each pallet a place that a group has for its kind. Alike ones go in the order of their ids.
fn Stacking.share_out(self, pallets: [Pallet]) -> List<List<Pallet>> {
  claim every pallet: Pallet {
    result.sum(share => share.count_of(pallet)) == pallets.count_of(pallet)
  }

  var places = Map<Pallet, List<Int>>()
  for at, group in reverse @groups {
    for kind in group { places.get_or_insert(kind, []).push(at) }
  }

  var shares = List.filled(@groups.size, List<Pallet>())
  queue = in_order(pallets, :large)
  for done, pallet in queue {
    invariant every other: Pallet {
      shares.sum(share => share.count_of(other)) == queue[..done].count_of(other)
    }

    at = places[pallet.unlabelled()].pop() else panic("the search leaves a place for every pallet")
    shares[at].push(pallet)
  }

  shares
}

// Two stacks that could be one are joined, even where that saves no floor. It never costs any.
pub fn Stacking.stack_up(self, pallets: [Pallet], roof_cm: Centimetres) -> List<Stack> {
  claim every pallet: Pallet { times_stacked(result, pallet) == pallets.count_of(pallet) }
  claim every stack in result { stack.height() <= roof_cm }

  var stacks = List<Stack>()
  shares = @share_out(pallets)
  for done, share in shares {
    invariant every pallet: Pallet {
      times_stacked(stacks, pallet) == shares[..done].sum(each => each.count_of(pallet))
    }

    stack = Stack.of_all(share, roof_cm) else panic("the search only proposes permitted stacks")
    join_first_with_room(edit stacks, stack, roof_cm)
  }

  stacks
}
