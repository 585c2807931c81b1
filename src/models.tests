// Slow, plain ways to stack and arrange a load, which the tests compare the real ones with.
import ./cargo { Footprint, Pallet }

// Whether these may stand on each other from the floor upward, under a roof of 270 cm.
pub fn is_permitted(pallets: [Pallet]) -> Bool {
  for level in 1..pallets.size {
    (lower, upper) = (pallets[level - 1], pallets[level])
    fits = [(upper.length_cm, upper.width_cm), (upper.width_cm, upper.length_cm)].any(
      ((length, width)) => length <= lower.length_cm and width <= lower.width_cm
    )
    load_kg = pallets[level..].sum(pallet => Int(pallet.weight_kg))
    if not fits or not lower.stackable or upper.floor_only { return false }
    if lower.max_load_kg is some(limit) and load_kg > limit { return false }
  }

  pallets.sum(pallet => Int(pallet.height_cm)) <= 270
}

// Tries every order in which the pallets that are left could go on those that are placed.
pub fn has_a_permitted_order(left: [Pallet], placed: [Pallet]) -> Bool {
  if not is_permitted(placed) or (placed + left).sum(pallet => Int(pallet.height_cm)) > 270 {
    return false
  }

  left.is_empty() or any at in 0..left.size {
    has_a_permitted_order(left[..at] + left[at + 1..], placed + [left[at]])
  }
}

pub data ModelRow { length: Int = 0, width: Int = 0 }

// Tries each footprint, turned each way, in each row so far and in a new one.
pub fn by_brute_force(left: [Footprint], rows: [ModelRow], width_cm: Int) -> Int {
  next = left.first() else return rows.sum(row => row.length)
  var shortest = Int.max_value()
  for at in 0..=rows.size {
    for (length, width) in [(next.long_cm, next.short_cm), (next.short_cm, next.long_cm)] {
      var tried = copy rows
      if at == rows.size { tried.push(ModelRow {}) }
      tried[at] = ModelRow { length: max(tried[at].length, length), width: tried[at].width + width }
      if tried[at].width > width_cm { continue }
      shortest = min(shortest, by_brute_force(left[1..], tried, width_cm))
    }
  }

  shortest
}

// A second model, for loads that are too large for brute force. It fills one row at a time in every
// way, and remembers the answer for each list of footprints that's left.
type RowByRow { known: Map<List<Footprint>, Int> = Map() }

fn RowByRow.shortest(edit self, left: [Footprint]) -> Int {
  if left.is_empty() { return 0 }
  if @known.get(left) is some(length) { return length }
  length = @with_added(ModelRow {}, left, 0)
  @known[left] = length
  length
}

// The least length, if the footprint at this position joins the row, as later ones then may.
fn RowByRow.with_added(edit self, row: ModelRow, left: [Footprint], at: Int) -> Int {
  (next, rest) = (left[at], left[..at] + left[at + 1..])
  var shortest = Int.max_value()
  for (length, width) in [(next.long_cm, next.short_cm), (next.short_cm, next.long_cm)] {
    grown = ModelRow { length: max(row.length, length), width: row.width + width }
    if grown.width > 245 { continue }
    shortest = min(shortest, grown.length + @shortest(rest))
    for later in at..rest.size {
      if later > at and rest[later] == rest[later - 1] { continue }
      shortest = min(shortest, @with_added(grown, rest, later))
    }
  }

  shortest
}

pub fn row_by_row(footprints: [Footprint]) -> Int {
  var model = RowByRow {}
  model.shortest(footprints)
}

// Makes one stack at a time in every way. Another stack never shortens the rows, so it turns back
// once they're as long as the best so far.
type StackByStack {
  rows: RowByRow = RowByRow {},
  tried: Set<(List<Footprint>, List<Pallet>)> = Set(),
  shortest: Int = Int.max_value(),
}

fn StackByStack.start_stack(edit self, floor: [Footprint], left: [Pallet]) {
  length = @rows.shortest(floor)
  if length >= @shortest or @tried.has((copy floor, copy left)) { return }
  @tried.add((copy floor, copy left))
  if left.is_empty() { @shortest = length } else { @grow_stack(floor, [left[0]], left[1..], 0) }
}

// Each pallet from position `first` on may join the stack, at any level.
fn StackByStack.grow_stack(
  edit self,
  floor: [Footprint],
  stack: [Pallet],
  left: [Pallet],
  first: Int,
) {
  if not is_permitted(stack) { return }
  for at in first..left.size {
    if at > first and left[at] == left[at - 1] { continue }
    rest = left[..at] + left[at + 1..]
    for level in 0..=stack.size {
      if level > 0 and stack[level - 1] == left[at] { continue }
      @grow_stack(floor, stack[..level] + [left[at]] + stack[level..], rest, at)
    }
  }

  grown = floor + [stack[0].footprint()]
  @start_stack(grown.sorted_by(footprint => (footprint.long_cm, footprint.short_cm)), left)
}

// The least floor length of any stacking and any rows, in a trailer of the usual width and height.
pub fn stack_by_stack(pallets: [Pallet]) -> Int {
  // It would get the same answer without these two steps, but much more slowly.
  nameless = pallets.map(pallet => {
    footprint = pallet.footprint()
    Pallet { ..pallet, id: "", length_cm: footprint.long_cm, width_cm: footprint.short_cm }
  })

  largest_first = nameless.sorted_by(pallet => (-pallet.length_cm, -pallet.width_cm))

  var model = StackByStack {}
  model.start_stack([], largest_first)
  model.shortest
}

// A stack's footprint, and the section after which it comes off.
pub data Drop { footprint: Footprint, last_section: Int }

pub data ModelTripRow { length: Int = 0, width: Int = 0, last_sections: List<Int> = [] }

// Whether the rows have an order in which none blocks another.
fn can_unload(rows: [ModelTripRow]) -> Bool {
  every at in 0..rows.size {
    every other in rows[..at] {
      rows[at].last_sections.all(one => other.last_sections.all(each => one <= each))
        or rows[at].last_sections.all(one => other.last_sections.all(each => one >= each))
    }
  }
}

// Tries each stack, turned each way, in each row so far and in a new one.
pub fn trip_by_brute_force(left: [Drop], rows: [ModelTripRow], width_cm: Int) -> Int {
  if not can_unload(rows) { return Int.max_value() }
  next = left.first() else return rows.sum(row => row.length)
  (long, short) = (next.footprint.long_cm, next.footprint.short_cm)
  var shortest = Int.max_value()
  for at in 0..=rows.size {
    for (length, width) in [(long, short), (short, long)] {
      var tried = copy rows
      if at == rows.size { tried.push(ModelTripRow {}) }
      tried[at].length = max(tried[at].length, length)
      tried[at].width += width
      tried[at].last_sections.push(next.last_section)
      if tried[at].width > width_cm { continue }
      shortest = min(shortest, trip_by_brute_force(left[1..], tried, width_cm))
    }
  }

  shortest
}

// A second model, for trips that are too large for brute force. It fills one row at a time from the
// doors, and remembers the answer for each list that's left. Lists are in the order of unloading.
type FromTheDoors { known: Map<List<Drop>, Int> = Map() }

fn FromTheDoors.shortest(edit self, left: [Drop]) -> Int {
  if left.is_empty() { return 0 }
  if @known.get(left) is some(length) { return length }
  length = @with_more(ModelRow {}, left, 0)
  @known[left] = length
  length
}

// The least length, if the row takes at least one more stack, from position `first` on.
fn FromTheDoors.with_more(edit self, row: ModelRow, left: [Drop], first: Int) -> Int {
  var shortest = Int.max_value()
  for at in first..left.size {
    if left[at].last_section > left[0].last_section { break }
    if at > first and left[at] == left[at - 1] { continue }
    (long, short) = (left[at].footprint.long_cm, left[at].footprint.short_cm)
    for (length, width) in [(long, short), (short, long)] {
      grown = ModelRow { length: max(row.length, length), width: row.width + width }
      if grown.width > 245 { continue }
      rest = left[..at] + left[at + 1..]
      shortest = min(shortest, min(grown.length + @shortest(rest), @with_more(grown, rest, at)))
    }
  }

  shortest
}

pub fn from_the_doors(drops: [Drop]) -> Int {
  var model = FromTheDoors {}
  model.shortest(drops.sorted_by(drop => {
    (drop.last_section, drop.footprint.long_cm, drop.footprint.short_cm)
  }))
}
