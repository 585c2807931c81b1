import ./models { by_brute_force, row_by_row }
import ./samples { Shape, Sketch, assorted, pallets_from }

const euro = Footprint { long_cm: 120, short_cm: 80 }
const industrial = Footprint { long_cm: 120, short_cm: 100 }

fn floor_length(footprints: [Footprint], width_cm: Centimetres = 245) -> Int {
  find_patterns(footprints, width_cm).sum(pattern => Int(pattern.length_cm))
}

test "two or more euro pallets take the trade's 0.4 loading metres each" {
  count = each(2..=34)
  expect floor_length(List.filled(count, euro)) == 40 * count
}

test "a part-filled row takes its whole length" {
  expect floor_length([]) == 0
  expect floor_length([euro]) == 80
  expect floor_length(List.filled(25, industrial)) == 1300
  expect floor_length(List.filled(26, industrial)) == 1300
}

test "a row may touch both walls" {
  expect floor_length([euro, euro, euro], 240) == 120
  expect floor_length([euro, euro, euro], 239) == 200
}

test "of two equally short plans, the one that starts with the fuller row is chosen" {
  expect find_patterns([euro; 5], 245).map(pattern => Int(pattern.length_cm)) == [120, 80]
}

test "wide stacks are paired with narrow ones" {
  wide = Footprint { long_cm: 160, short_cm: 100 }
  narrow = Footprint { long_cm: 100, short_cm: 80 }
  expect floor_length([wide, wide, narrow, narrow]) == 200
}

type Few = List<Sketch> where it.size <= 7
type Width = Int where 160 <= it <= 300

test "no arrangement in rows is shorter" (sketches: Few, width_cm: Width) {
  footprints = pallets_from(sketches).map(pallet => pallet.footprint())
  expect floor_length(footprints, width_cm) == by_brute_force(footprints, [], width_cm)
}

test "14 different stacks, or 40 of four sizes, make one batch and get the shortest rows" {
  (sizes, copies) = each((14, 1), (4, 10))
  footprints = assorted(u64(each(0..5)), u8(sizes), u8(copies))
  expect floor_length(footprints) == row_by_row(footprints)

  var waiting = copy footprints
  _ = take_batch(edit waiting, batch_limit)
  expect waiting.is_empty()
}

// Footprints have the most selections when the stacks are shared evenly among them.
test "the most varied stacks that are promised one batch do make one" {
  (sizes, count) = each((max_varied_stacks, max_varied_stacks), (max_footprints, max_alike_stacks))
  var waiting = List.filled_by(count, at => Footprint { ..euro, long_cm: 120 + at % sizes })
  expect is_surely_one_batch(waiting)
  _ = take_batch(edit waiting, batch_limit)
  expect waiting.is_empty()
}

// These loads take about 10 m each. Their customers pay for the excess, so it mustn't grow unseen.
test "20 different stacks, which take two batches, come close to the shortest rows" {
  loads = List.filled_by(5, seed => assorted(u64(seed), 20, 1))
  expect loads.map(load => floor_length(load) - row_by_row(load)) == [15, 24, 36, 4, 22]
}

type BatchLimit = Int where 2 <= it <= 64

test "batches give each footprint one place" (sketches: List<Sketch>, limit: BatchLimit) {
  footprints = pallets_from(sketches).map(pallet => pallet.footprint())
  lots = find_patterns(footprints, 245, limit).flat_map(pattern => pattern.lots)
  expect lots.sum(lot => lot.count) == footprints.size
  for footprint in footprints {
    expect lots.filter(lot => lot.footprint == footprint).sum(lot => lot.count)
      == footprints.count(other => other == footprint)
  }
}

test "a batch's part-filled row is filled from the next batch" {
  in_threes = find_patterns(List.filled(26, industrial), 245, max_selections: 4)
  expect in_threes.sum(pattern => Int(pattern.length_cm)) == 1300
}

// Whether the lots could all stand in a row of this length, each turned whichever way suits.
fn could_share_a_row(lots: [Lot], length_cm: Int) -> Bool {
  var width_cm = 0
  for lot in lots.filter(each => each.count > 0) {
    (long, short) = (lot.footprint.long_cm, lot.footprint.short_cm)
    if short > length_cm { return false }
    width_cm += lot.count * if long <= length_cm { short } else { long }
  }

  width_cm <= 245
}

test "no row is paid for whose stacks would all fit in another" (
  shapes: List<Shape>,
  limit: BatchLimit,
) {
  rows = find_patterns(shapes.map(shape => shape.footprint()), 245, limit)
  for at, row in rows {
    expect could_share_a_row(row.lots, row.length_cm)
    for other in rows[..at] + rows[at + 1..] {
      expect not could_share_a_row(row.lots + other.lots, row.length_cm)
    }
  }
}
