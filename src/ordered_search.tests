import random
import ./models { Drop, from_the_doors, trip_by_brute_force }
import ./samples { Step }

const euro = Footprint { long_cm: 120, short_cm: 80 }
const crate = Footprint { long_cm: 240, short_cm: 100 }

fn lengths(stops: [List<Footprint>]) -> List<Int> {
  find_ordered_patterns(stops, 245).map(pattern => Int(pattern.length_cm))
}

test "stacks of several stops share a row, unless one that comes off between them can't" {
  expect lengths([[euro], [euro], [euro]]) == [120]
  expect lengths([[euro], [crate], [euro]]) == [80, 100, 80]
  expect lengths([[euro], [euro], [crate]]) == [80, 100]
}

test "of two equally short plans, the one that ends with the emptier row is chosen" {
  expect lengths([List.filled(5, euro)]) == [120, 80]
}

test "euro pallets take 0.4 loading metres each, even if each has a stop of its own" {
  count = each(2..=40)
  expect lengths(List.filled(count, [euro])).sum() == 40 * count
}

fn floor_length(drops: [Drop], width_cm: Centimetres = 245, limit: Int = batch_limit) -> Int {
  stops = drops
    .sorted_by(drop => drop.last_section)
    .chunks_by(drop => drop.last_section)
    .map(stop => stop.map(drop => drop.footprint))
  find_ordered_patterns(stops, width_cm, limit).sum(pattern => Int(pattern.length_cm))
}

// From a small carton to a long beam or a wide crate.
data Shape { length: Step, width: Step, last_section: Step }

fn Shape.drop(self) -> Drop {
  (one, other) = (10 * @length * @length, 25 * @width)
  footprint = Footprint { long_cm: max(one, other), short_cm: min(one, other) }
  Drop { footprint, last_section: @last_section }
}

type Few = List<Shape> where it.size <= 6
type Width = Int where 150 <= it <= 400

test "no rows that can be unloaded are shorter" (shapes: Few, width_cm: Width) {
  drops = shapes.map(shape => shape.drop())
  expect floor_length(drops, width_cm) == trip_by_brute_force(drops, [], width_cm)
}

// Some copies each of several footprints, whose sides are from 60 to 160 cm, each for any stop.
fn assorted(seed: u64, sizes: u8, copies: u8, stops: u8) -> List<Drop> {
  var rng = random.new(seed), drops = List<Drop>()
  for _ in 0..sizes {
    (one, other) = (60 + rng.below(101), 60 + rng.below(101))
    footprint = Footprint { long_cm: max(one, other), short_cm: min(one, other) }
    for _ in 0..copies {
      drops.push(Drop { footprint, last_section: rng.below(Int(stops) + 1) })
    }
  }

  drops
}

test "14 different stacks, or 40 of four footprints, get the shortest rows" {
  (sizes, copies) = each((14, 1), (4, 10))
  drops = assorted(u64(each(0..4)), u8(sizes), u8(copies), u8(each(0, 1, 2, 5, 40)))
  expect floor_length(drops) == from_the_doors(drops)
}

// The shortest rows that take the footprints in the order given.
fn floor_in_order(drops: [Drop]) -> Int {
  in_order = drops.sorted_by(drop => drop.last_section)
  from_the_doors(List.filled_by(drops.size, at => Drop { ..in_order[at], last_section: at }))
}

type BatchLimit = Int where 2 <= it <= 64

test "batches do no worse than the order given" (shapes: List<Shape>, limit: BatchLimit) {
  drops = shapes.map(shape => shape.drop())
  expect floor_length(drops, 245, limit) <= floor_in_order(drops)
}
