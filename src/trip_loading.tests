import random
import ./cargo { Footprint, Pallet, Trailer }
import ./loading { arrange }
import ./models { Drop, from_the_doors }
import ./rows { fits_across }
import ./samples { DrawnLoad, Step, endless, euro, pallets_from, plain }

fn own(customer: Str, last_section: Int, pallets: [Pallet]) -> OwnPlan {
  OwnPlan { customer, last_section, plan: arrange(pallets, endless) }
}

// Shows each row's length and its stacks' customers, as in "120: A B".
fn shown(loads: [OwnPlan]) -> List<Text> {
  share_rows(loads, 245).map(row => {
    "{row.length_cm}: {row.stacks.map(placed => placed.customer).join(" ")}"
  })
}

const crate = Pallet { ..plain, length_cm: 240, width_cm: 100 }

test "customers' stackable pallets stand side by side, and not on each other" {
  expect shown(["A", "B", "C"].map(name => own(name, 1, [euro("p1")]))) == ["120: A B C"]
}

test "what comes off last is at the front wall" {
  expect shown([own("A", 1, [plain]), own("B", 2, [crate]), own("C", 3, [plain])])
    == ["80: C", "100: B", "80: A"]
  expect shown([own("A", 1, [plain]), own("B", 3, [crate]), own("C", 2, [plain])])
    == ["100: B", "80: A C"]
}

fn row_for(last_sections: [Int]) -> TripRow {
  stacks = last_sections.map(last_section => {
    TripStack { customer: "A", last_section, stack: Stack(plain) }
  })

  TripRow { length_cm: 120, stacks }
}

test "the checks reject rows that block a stack, or that don't fit" {
  expect can_unload([row_for([2, 3]), row_for([2]), row_for([1, 2])])
  expect not can_unload([row_for([3, 1]), row_for([2])])
  expect not can_unload([row_for([1]), row_for([]), row_for([1, 2])])
  expect fits_across(row_for([1, 1, 1]), 240) and not fits_across(row_for([1, 1, 1]), 239)
  expect not fits_across(TripRow { ..row_for([1]), length_cm: 79 }, 245)
}

fn plans_from(drawn: [DrawnLoad]) -> List<OwnPlan> {
  List.filled_by(drawn.size, at => {
    own("C{at}", drawn[at].last_section, pallets_from(drawn[at].sketches))
  })
}

type Loads = List<DrawnLoad> where it.size <= 12

test "each load keeps its own stacks, in rows no longer than they need be" (drawn: Loads) {
  loads = plans_from(drawn)
  rows = share_rows(loads, 245)
  placed = rows.flat_map(row => row.stacks)
  for load in loads {
    theirs = placed.filter(each => each.customer == load.customer)
    own_stacks = load.plan.rows.flat_map(row => row.stacks)
    expect theirs.size == own_stacks.size
    expect own_stacks.all(stack => theirs.any(each => each.stack == stack))
    expect theirs.all(each => each.last_section == load.last_section)
  }

  expect rows.all(row => not fits_across(TripRow { ..row, length_cm: row.length_cm - 1 }, 245))
}

type SmallLoads = List<DrawnLoad> where it.size <= 4

test "a small trip gets the shortest rows for its stacks" (drawn: SmallLoads) {
  loads = plans_from(drawn)
  drops = stacks_of(loads).map(placed => {
    Drop { footprint: placed.stack.footprint(), last_section: placed.last_section }
  })

  expect floor_length(share_rows(loads, 245)) == from_the_doors(drops)
}

// Loads of up to four pallets that all differ, and come off together, so they take several batches.
fn varied_loads(seed: u64) -> List<OwnPlan> {
  var rng = random.new(seed)
  List.filled_by(12, at => {
    pallets = List.filled_by(1 + rng.below(4), number => {
      (length_cm, width_cm) = (60 + 5 * rng.below(21), 60 + 5 * rng.below(21))
      Pallet { ..plain, id: "p{number}", length_cm, width_cm }
    })

    own("C{at}", 1, pallets)
  })
}

test "the order of the loads doesn't change the rows' lengths, even in batches" {
  seed = u64(each(0..6))
  var loads = varied_loads(seed), rng = random.new(seed)
  lengths = share_rows(loads, 245).map(row => row.length_cm)
  rng.shuffle(edit loads)
  expect share_rows(loads, 245).map(row => row.length_cm) == lengths
}

// Nothing is promised of these but the own rows' length. The gain mustn't shrink unseen.
test "trips that take several batches are shorter than their own rows" {
  trips = List.filled_by(4, seed => varied_loads(u64(seed)))
  expect trips.map(loads => loads.sum(load => load.plan.floor_length_cm))
    == [2395, 2140, 1695, 2080]
  expect trips.map(loads => floor_length(share_rows(loads, 245))) == [1865, 1755, 1195, 1610]
}

test "a row of more than one batch is kept whole" {
  beams =
    List.filled_by(16, at => Pallet { ..plain, id: "p{at}", length_cm: 600 - at, width_cm: 15 })
  expect floor_length(share_rows([own("A", 1, beams), own("B", 1, [plain])], 245)) == 680
}

type AnyPallets = List<(Pallet, Step)> where it.size <= 9

// The claims say nothing about a call that panics, as one would if the search went wrong.
test "pallets of any size get rows" (drawn: AnyPallets, least_width_cm: Centimetres) {
  var trailer = Trailer { ..endless, width_cm: least_width_cm, height_cm: Int.max_value() }
  for (pallet, _) in drawn {
    trailer.width_cm = max(trailer.width_cm, pallet.footprint().short_cm)
  }

  loads = drawn.map(((pallet, last_section)) => {
    OwnPlan { customer: "A", last_section, plan: arrange([Pallet { ..pallet, id: "p1" }], trailer) }
  })

  expect share_rows(loads, trailer.width_cm).sum(row => row.stacks.size) == drawn.size
}
