import random
import ./models { Drop, from_the_doors, trip_by_brute_force }
import ./samples { Shape, Step, assorted }

const euro = Footprint { long_cm: 120, short_cm: 80 }
const crate = Footprint { long_cm: 240, short_cm: 100 }

fn lengths(stops: [List<Footprint>]) -> List<Int> {
  find_ordered_patterns(stops, 245).map(pattern => Int(pattern.length_cm))
}

test "stacks of several stops share a row, unless one that comes off between them can't" {
  expect lengths([[euro], [euro], [euro]]) == [120]
  expect lengths([[euro], [crate], [euro]]) == [80, 100, 80]
  expect lengths([[euro], [euro], [crate]]) == [80, 100]
}

test "of two equally short plans, the one that ends with the emptier row is chosen" {
  expect lengths([List.filled(5, euro)]) == [120, 80]
}

test "euro pallets take 0.4 loading metres each, even if each has a stop of its own" {
  count = each(2..=40)
  expect lengths(List.filled(count, [euro])).sum() == 40 * count
}

fn floor_length(drops: [Drop], width_cm: Centimetres = 245, limit: Int = batch_limit) -> Int {
  stops = drops
    .sorted_by(drop => drop.last_section)
    .chunks_by(drop => drop.last_section)
    .map(stop => stop.map(drop => drop.footprint))
  find_ordered_patterns(stops, width_cm, limit).sum(pattern => Int(pattern.length_cm))
}

fn drops_from(shapes: [(Shape, Step)]) -> List<Drop> {
  shapes.map(((shape, last_section)) => Drop { footprint: shape.compact_footprint(), last_section })
}

type Few = List<(Shape, Step)> where it.size <= 6
type Width = Int where 150 <= it <= 400

test "no rows that can be unloaded are shorter" (shapes: Few, width_cm: Width) {
  drops = drops_from(shapes)
  expect floor_length(drops, width_cm) == trip_by_brute_force(drops, [], width_cm)
}

test "14 different stacks, or 40 of four footprints, get the shortest rows" {
  (sizes, copies) = each((14, 1), (4, 10))
  (seed, stops) = (u64(each(0..4)), each(1, 2, 3, 6, 41))
  var rng = random.new(seed), drops = List<Drop>()
  for footprint in assorted(seed, u8(sizes), u8(copies)) {
    drops.push(Drop { footprint, last_section: rng.below(stops) })
  }

  expect floor_length(drops) == from_the_doors(drops)
}

// The shortest rows that take the footprints in the order given.
fn floor_in_order(drops: [Drop]) -> Int {
  in_order = drops.sorted_by(drop => drop.last_section)
  from_the_doors(List.filled_by(drops.size, at => Drop { ..in_order[at], last_section: at }))
}

type BatchLimit = Int where 2 <= it <= 64

test "batches do no worse than the order given" (shapes: List<(Shape, Step)>, limit: BatchLimit) {
  drops = drops_from(shapes)
  expect floor_length(drops, 245, limit) <= floor_in_order(drops)
}
