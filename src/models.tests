// Slow, plain ways to stack and arrange a load, which the tests compare the real ones with.
import ./cargo { Footprint, Pallet }

// Whether these may stand on each other from the floor upward, under a roof of 270 cm.
pub fn is_permitted(pallets: [Pallet]) -> Bool {
  for level in 1..pallets.size {
    (lower, upper) = (pallets[level - 1], pallets[level])
    fits = [(upper.length_cm, upper.width_cm), (upper.width_cm, upper.length_cm)].any(
      ((length, width)) => length <= lower.length_cm and width <= lower.width_cm
    )
    load_kg = pallets[level..].sum(pallet => Int(pallet.weight_kg))
    if not fits or not lower.stackable or upper.floor_only { return false }
    if lower.max_load_kg is some(limit) and load_kg > limit { return false }
  }

  pallets.sum(pallet => Int(pallet.height_cm)) <= 270
}

pub data ModelRow { length: Int = 0, width: Int = 0 }

// Tries each footprint, turned each way, in each row so far and in a new one.
pub fn by_brute_force(left: [Footprint], rows: [ModelRow], width_cm: Int) -> Int {
  next = left.first() else return rows.sum(row => row.length)
  var shortest = Int.max_value()
  for at in 0..=rows.size {
    for (length, width) in [(next.long_cm, next.short_cm), (next.short_cm, next.long_cm)] {
      var tried = copy rows
      if at == rows.size { tried.push(ModelRow {}) }
      tried[at] = ModelRow { length: max(tried[at].length, length), width: tried[at].width + width }
      if tried[at].width > width_cm { continue }
      shortest = min(shortest, by_brute_force(left[1..], tried, width_cm))
    }
  }

  shortest
}

// A second model, for loads that are too large for brute force. It fills one row at a time in every
// way, and remembers the answer for each list of footprints that's left.
type RowByRow { known: Map<List<Footprint>, Int> = Map() }

fn RowByRow.shortest(edit self, left: [Footprint]) -> Int {
  if left.is_empty() { return 0 }
  if @known.get(left) is some(length) { return length }
  length = @with_added(ModelRow {}, left, 0)
  @known[left] = length
  length
}

// The least length, if the footprint at this position joins the row, as later ones then may.
fn RowByRow.with_added(edit self, row: ModelRow, left: [Footprint], at: Int) -> Int {
  (next, rest) = (left[at], left[..at] + left[at + 1..])
  var shortest = Int.max_value()
  for (length, width) in [(next.long_cm, next.short_cm), (next.short_cm, next.long_cm)] {
    grown = ModelRow { length: max(row.length, length), width: row.width + width }
    if grown.width > 245 { continue }
    shortest = min(shortest, grown.length + @shortest(rest))
    for later in at..rest.size {
      if later > at and rest[later] == rest[later - 1] { continue }
      shortest = min(shortest, @with_added(grown, rest, later))
    }
  }

  shortest
}

pub fn row_by_row(footprints: [Footprint]) -> Int {
  var model = RowByRow {}
  model.shortest(footprints)
}
