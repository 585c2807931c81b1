// Finds which footprints to put side by side, so that the rows take the least floor length. They
// may stand in any order, and each batch of them is searched by itself. It makes every load's first
// rows (see loading.stet), and ordered_search.stet builds on its lots, selections and batches.
import ./cargo { Centimetres, Footprint, sides_of }

// A number of stacks that have the same footprint.
pub data Lot { footprint: Footprint, count: Size }

// What stands in one row, and the floor length that the row takes.
pub data Pattern { lots: List<Lot>, length_cm: Centimetres }

pub fn width_taken(lots: [Lot], length_cm: Centimetres) -> i128 {
  lots.sum(lot => i128(lot.count) * lot.footprint.across(length_cm))
}

// A selection takes some stacks from each lot. Its number has a digit for each lot, which is the
// count that it takes. So taking one selection out of another subtracts their numbers.
pub fn selected_lots(lots: [Lot], number: Int) -> List<Lot> {
  var selected = List<Lot>(), rest = number
  for lot in lots {
    selected.push(Lot { ..lot, count: rest % (lot.count + 1) })
    rest /= lot.count + 1
  }

  selected
}

pub fn lot_selection_count(lots: [Lot]) -> Int {
  var product = 1
  for lot in lots { product *= lot.count + 1 }
  product
}

// The numbers of the selections that can be taken out of one, in rising order.
fn parts_of(lots: [Lot], whole: [Lot]) -> List<Int> {
  var parts = List.filled(lot_selection_count(whole), 0), found = 1, one_stack = 1
  for digit, lot in whole {
    for at in 0..found * lot.count { parts[found + at] = parts[at] + one_stack }
    found *= lot.count + 1
    one_stack *= lots[digit].count + 1
  }

  parts
}

// A selection, and the width that it takes in a row.
pub data Fit { number: Int, taken_cm: Int }

// The selections that fit in a row of this length, in rising order. One that's too wide is never
// added to, so the work goes by how many fit.
pub fn fits_in_row(lots: [Lot], length_cm: Centimetres, width_cm: Int) -> List<Fit> {
  var fits: List<Fit> = [Fit { number: 0, taken_cm: 0 }], one_stack = 1
  for lot in lots {
    across_cm = lot.footprint.across(length_cm)
    var first = 0
    for _ in 0..lot.count {
      end = fits.size
      if first == end or lot.footprint.short_cm > length_cm { break }
      for at in first..end {
        Fit { number, taken_cm } = fits[at]
        if across_cm > width_cm - taken_cm { continue }
        fits.push(Fit { number: number + one_stack, taken_cm: taken_cm + across_cm })
      }

      first = end
    }

    one_stack *= lot.count + 1
  }

  fits
}

// The lengths that are worth trying for a row of these lots.
pub fn sides_of_lots(lots: [Lot]) -> Set<Centimetres> { sides_of(lots.map(lot => lot.footprint)) }

// The shortest row of each selection, by its number, or none if it can't stand side by side.
pub fn shortest_row_of_each(lots: [Lot], width_cm: Centimetres) -> List<Centimetres?> {
  var lengths = List<Centimetres?>.filled(lot_selection_count(lots), none)
  for length_cm in reverse sides_of_lots(lots).keys().sorted() {
    for fit in fits_in_row(lots, length_cm, width_cm) { lengths[fit.number] = length_cm }
  }

  lengths
}

// The floor length of a selection that has no arrangement yet. It's more than any rows add up to.
pub const unarranged: i128 = 1 << 120

// `floors` has the shortest floor length that's known for each selection. This tries a selection as
// a row after each part of what it leaves. Stacks that the row could take for free aren't left, as
// moving one into it never makes an arrangement longer. That gives a row with a higher number, so
// the rows have to be tried in rising order.
pub fn try_last_row(edit floors: [i128], lots: [Lot], lengths: [Centimetres?], row: Int) {
  row_cm = lengths[row] else return
  var left = selected_lots(lots, lot_selection_count(lots) - 1 - row), one_stack = 1
  for digit, lot in lots {
    if left[digit].count > 0 and lengths[row + one_stack] == row_cm { left[digit].count = 0 }
    one_stack *= lot.count + 1
  }

  for rest in parts_of(lots, left) {
    floors[rest + row] = min(floors[rest + row], floors[rest] + row_cm)
  }
}

// The rows that a selection's shortest arrangements can end with, in rising order.
pub fn last_rows(floors: [i128], lots: [Lot], lengths: [Centimetres?], number: Int) -> List<Int> {
  parts_of(lots, selected_lots(lots, number)).filter(row => {
    lengths[row] is some(row_cm) and floors[number - row] + row_cm == floors[number]
  })
}

// Arranges every selection, by trying each row in rising order. So the rows before one can't have a
// later lot than it does.
fn shortest_patterns(lots: [Lot], width_cm: Centimetres) -> List<Pattern> {
  lengths = shortest_row_of_each(lots, width_cm)
  var floors = List.filled(lengths.size, unarranged)
  floors[0] = 0
  for last in 0..lots.size {
    so_far = lots[..last + 1]
    for row in lot_selection_count(lots[..last])..lot_selection_count(so_far) {
      try_last_row(edit floors, so_far, lengths, row)
    }
  }

  // Any of the last rows gives the batch the same length. This takes the highest number, and the
  // ordered search takes the lowest, only because each always has. The choice still has to stay,
  // since it decides which plan is printed, and which row goes back to the next batch, which can
  // change a price.
  var patterns = List<Pattern>(), left = floors.size - 1
  while left > 0 {
    row = last_rows(floors, lots, lengths, left).last()
      else panic("each stack fits in a row of its own")
    length_cm = lengths[row] else panic("each row that was chosen fits")
    patterns.push(Pattern { lots: selected_lots(lots, row), length_cm })
    left -= row
  }

  patterns
}

// Takes footprints off the end of the list, for as long as the batch stays within the limit.
pub fn take_batch(edit waiting: List<Footprint>, max_selections: Int) -> List<Lot> {
  var lots = List<Lot>()
  while waiting.last() is some(footprint) {
    var grown = lots
    match lots.find_where(lot => lot.footprint == footprint) {
      some(at) => grown[at].count += 1
      none => grown.push(Lot { footprint, count: 1 })
    }

    if lot_selection_count(grown) > max_selections { break }
    lots = grown
    _ = waiting.pop()
  }

  lots
}

fn Pattern.empty_area(self, width_cm: Centimetres) -> i128 {
  i128(@length_cm) * width_cm - @lots.sum(lot => lot.footprint.area() * lot.count)
}

// Some stacks, and the position of the row that they go to.
data Move { lot: Lot, row: Int }

// Returns how one row's stacks could all go in the others' spare width, if it finds a way.
fn moves_to_empty(rows: [Pattern], emptied: Int, width_cm: Centimetres) -> List<Move>? {
  var left = rows[emptied].lots.filter(lot => lot.count > 0), moves = List<Move>()
  for at, row in rows {
    if at == emptied { continue }
    var spare_cm = width_cm - Int(width_taken(row.lots, row.length_cm))
    for edit lot in left {
      across_cm = lot.footprint.across(row.length_cm)
      count = min(lot.count, spare_cm / across_cm)
      if count == 0 or lot.footprint.short_cm > row.length_cm { continue }
      moves.push(Move { lot: Lot { ..lot, count }, row: at })
      lot.count -= count
      spare_cm -= count * across_cm
    }
  }

  if left.all(lot => lot.count == 0) { moves } else { none }
}

// A batch knows nothing of the width that others left spare. No row gets longer here, and one pass
// is enough, since those that stay only get fuller.
pub fn drop_needless_rows(edit rows: List<Pattern>, width_cm: Centimetres) {
  var at = 0
  while at < rows.size {
    if moves_to_empty(rows, at, width_cm) is some(moves) {
      for move in moves { rows[move.row].lots.push(move.lot) }
      _ = rows.remove(at)
    } else {
      at += 1
    }
  }
}

// The work grows exponentially with a batch's variety. These are promised to make one batch: a few
// stacks of any footprints, or more of a few footprints.
const max_varied_stacks = 14
const max_alike_stacks = 40
const max_footprints = 4

// The most selections that a batch may have. It's that of stacks that all differ, since those of
// four footprints have at most 11 × 11 × 11 × 11.
pub const batch_limit = 1 << max_varied_stacks

// If so, both searches for rows find the shortest. Others may happen to make one batch too.
pub fn is_surely_one_batch(footprints: [Footprint]) -> Bool {
  footprints.size <= max_varied_stacks
    or (footprints.size <= max_alike_stacks and Set.of(footprints).size <= max_footprints)
}

// Returns rows that have one place for each of the footprints. They're the shortest possible if the
// footprints make one batch.
pub fn find_patterns(
  footprints: [Footprint],
  width_cm: Centimetres,
  max_selections: Int = batch_limit,
) -> List<Pattern> {
  require every footprint in footprints { footprint.short_cm <= width_cm }
  require max_selections >= 2

  var patterns = List<Pattern>()
  var waiting = footprints.sorted_by(footprint => (footprint.long_cm, footprint.short_cm))
  while not waiting.is_empty() {
    var rows = shortest_patterns(take_batch(edit waiting, max_selections), width_cm)

    // The emptiest row goes back, since the next batch may be able to fill it.
    if not waiting.is_empty() and rows.size > 1 {
      emptiest = rows.find_max_by(row => row.empty_area(width_cm)) else never
      for lot in rows.remove(emptiest).lots { waiting.grow_by(lot.count, lot.footprint) }
    }

    patterns.append(rows)
  }

  drop_needless_rows(edit patterns, width_cm)
  patterns
}
