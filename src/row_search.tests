import ./samples { Sketch, pallets_from }

const euro = Footprint { long_cm: 120, short_cm: 80 }
const industrial = Footprint { long_cm: 120, short_cm: 100 }

fn floor_length(footprints: [Footprint], width_cm: Centimetres = 245) -> Int {
  find_patterns(footprints, width_cm).sum(pattern => Int(pattern.length_cm))
}

test "two or more euro pallets take the trade's 0.4 loading metres each" {
  count = each(2..=34)
  expect floor_length(List.filled(count, euro)) == 40 * count
}

test "a part-filled row takes its whole length" {
  expect floor_length([]) == 0
  expect floor_length([euro]) == 80
  expect floor_length(List.filled(25, industrial)) == 1300
  expect floor_length(List.filled(26, industrial)) == 1300
}

test "a row may touch both walls" {
  expect floor_length([euro, euro, euro], 240) == 120
  expect floor_length([euro, euro, euro], 239) == 200
}

test "wide stacks are paired with narrow ones" {
  wide = Footprint { long_cm: 160, short_cm: 100 }
  narrow = Footprint { long_cm: 100, short_cm: 80 }
  expect floor_length([wide, wide, narrow, narrow]) == 200
}

data ModelRow { length: Int = 0, width: Int = 0 }

// Tries each footprint, turned each way, in each row so far and in a new one.
fn by_brute_force(left: [Footprint], rows: [ModelRow], width_cm: Int) -> Int {
  next = left.first() else return rows.sum(row => row.length)
  var shortest = Int.max_value()
  for at in 0..=rows.size {
    for (length, width) in [(next.long_cm, next.short_cm), (next.short_cm, next.long_cm)] {
      var tried = copy rows
      if at == rows.size { tried.push(ModelRow {}) }
      tried[at] = ModelRow { length: max(tried[at].length, length), width: tried[at].width + width }
      if tried[at].width > width_cm { continue }
      shortest = min(shortest, by_brute_force(left[1..], tried, width_cm))
    }
  }

  shortest
}

type Few = List<Sketch> where it.size <= 7
type Width = Int where 160 <= it <= 300

test "no arrangement in rows is shorter" (sketches: Few, width_cm: Width) {
  footprints = pallets_from(sketches).map(pallet => pallet.footprint())
  expect floor_length(footprints, width_cm) == by_brute_force(footprints, [], width_cm)
}

type BatchLimit = Int where 2 <= it <= 64

test "batches give each footprint one place" (sketches: List<Sketch>, limit: BatchLimit) {
  footprints = pallets_from(sketches).map(pallet => pallet.footprint())
  lots = find_patterns(footprints, 245, limit).flat_map(pattern => pattern.lots)
  expect lots.sum(lot => lot.count) == footprints.size
  for footprint in footprints {
    expect lots.filter(lot => lot.footprint == footprint).sum(lot => lot.count)
      == footprints.count(other => other == footprint)
  }
}

test "a batch's part-filled row is filled from the next batch" {
  in_threes = find_patterns(List.filled(26, industrial), 245, max_selections: 4)
  expect in_threes.sum(pattern => Int(pattern.length_cm)) == 1300
}
