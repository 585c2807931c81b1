// Finds which footprints to put side by side, so that the rows take the least floor length.
import ./cargo { Centimetres, Footprint }

// A number of stacks that have the same footprint.
pub data Lot { footprint: Footprint, count: Size }

// What stands in one row, and the floor length that the row takes.
pub data Pattern { lots: List<Lot>, length_cm: Centimetres }

fn width_taken(lots: [Lot], length_cm: Centimetres) -> i128 {
  lots.sum(lot => i128(lot.count) * lot.footprint.across(length_cm))
}

fn fits_in_row(lots: [Lot], length_cm: Centimetres, width_cm: Centimetres) -> Bool {
  lots.all(lot => lot.footprint.short_cm <= length_cm) and width_taken(lots, length_cm) <= width_cm
}

// Returns none if the lots can't stand side by side, however they're turned.
fn shortest_row(lots: [Lot], width_cm: Centimetres) -> Centimetres? {
  if lots.sum(lot => i128(lot.count) * lot.footprint.short_cm) > width_cm { return none }

  present = lots.filter(lot => lot.count > 0)
  sides = present.map(lot => lot.footprint.short_cm) + present.map(lot => lot.footprint.long_cm)
  sides.filter(side => fits_in_row(present, side, width_cm)).min()
}

// A selection takes some stacks from each lot. Its number has a digit for each lot, which is the
// count that it takes. So taking one selection out of another subtracts their numbers.
pub fn selection(lots: [Lot], number: Int) -> List<Lot> {
  var selected = List<Lot>(), rest = number
  for lot in lots {
    selected.push(Lot { ..lot, count: rest % (lot.count + 1) })
    rest /= lot.count + 1
  }

  selected
}

pub fn selection_count(lots: [Lot]) -> Int {
  var product = 1
  for lot in lots { product *= lot.count + 1 }
  product
}

// Changes a selection to the one with the next number. That's much faster than dividing.
pub fn count_up(edit selected: List<Lot>, lots: [Lot]) {
  for at, lot in lots {
    if selected[at].count < lot.count {
      selected[at].count += 1
      return
    }

    selected[at].count = 0
  }
}

// The shortest row of each selection, by its number.
pub fn row_lengths(lots: [Lot], width_cm: Centimetres) -> List<Centimetres?> {
  var lengths = List<Centimetres?>(), selected = selection(lots, 0)
  for _ in 0..selection_count(lots) {
    lengths.push(shortest_row(selected, width_cm))
    count_up(edit selected, lots)
  }

  lengths
}

// Lists the selections that fit in one row, and are made of `base` and any part of `spare`, in
// rising order. One that's too wide is never added to, so the work goes by how many fit.
pub fn list_rows(
  edit rows: List<Int>,
  lots: [Lot],
  lengths: [Centimetres?],
  base: Int,
  spare: [Lot],
) {
  rows.clear()
  rows.push(base)
  var one_stack = 1
  for digit, lot in lots {
    var first = 0
    for _ in 0..spare[digit].count {
      end = rows.size
      for at in first..end {
        if lengths[rows[at] + one_stack] is not none { rows.push(rows[at] + one_stack) }
      }

      if rows.size == end { break }
      first = end
    }

    one_stack *= lot.count + 1
  }
}

// The shortest arrangement of a selection: its length, and the selection in its first row.
data Best { length_cm: i128, first_row: Int }

// Arranges every selection, as one row plus the best arrangement of the smaller one that's left.
fn shortest_patterns(lots: [Lot], width_cm: Centimetres) -> List<Pattern> {
  lengths = row_lengths(lots, width_cm)
  var best: List<Best> = [Best { length_cm: 0, first_row: 0 }], first_rows = List<Int>()
  for last_lot in lots {
    one_stack = best.size
    var others = selection(lots, 0)
    for number in one_stack..one_stack * (last_lot.count + 1) {
      // Some row has to hold a stack of the selection's last lot, so only those rows are tried.
      list_rows(edit first_rows, lots, lengths, one_stack, others)
      count_up(edit others, lots)

      var shortest: Best? = none
      for first_row in first_rows {
        length_cm = best[number - first_row].length_cm + (lengths[first_row] else continue)
        if shortest is some(known) and known.length_cm < length_cm { continue }
        shortest = Best { length_cm, first_row }
      }

      best.push(shortest else panic("each stack fits in a row of its own"))
    }
  }

  var patterns = List<Pattern>(), left = best.size - 1
  while left > 0 {
    row = best[left].first_row
    length_cm = lengths[row] else panic("each row that was chosen fits")
    patterns.push(Pattern { lots: selection(lots, row), length_cm })
    left -= row
  }

  patterns
}

// Takes footprints off the end of the list, for as long as the batch stays within the limit.
pub fn take_batch(edit waiting: List<Footprint>, max_selections: Int) -> List<Lot> {
  var lots = List<Lot>()
  while waiting.last() is some(footprint) {
    var grown = lots
    match lots.find_where(lot => lot.footprint == footprint) {
      some(at) => grown[at].count += 1
      none => grown.push(Lot { footprint, count: 1 })
    }

    if selection_count(grown) > max_selections { break }
    lots = grown
    _ = waiting.pop()
  }

  lots
}

fn Pattern.empty_area(self, width_cm: Centimetres) -> i128 {
  i128(@length_cm) * width_cm - @lots.sum(lot => lot.footprint.area() * lot.count)
}

// Some stacks, and the position of the row that they go to.
data Move { lot: Lot, row: Int }

// Returns how one row's stacks could all go in the others' spare width, if it finds a way.
fn moves_to_empty(rows: [Pattern], emptied: Int, width_cm: Centimetres) -> List<Move>? {
  var left = rows[emptied].lots.filter(lot => lot.count > 0), moves = List<Move>()
  for at, row in rows {
    if at == emptied { continue }
    var spare_cm = width_cm - Int(width_taken(row.lots, row.length_cm))
    for edit lot in left {
      across_cm = lot.footprint.across(row.length_cm)
      count = min(lot.count, spare_cm / across_cm)
      if count == 0 or lot.footprint.short_cm > row.length_cm { continue }
      moves.push(Move { lot: Lot { ..lot, count }, row: at })
      lot.count -= count
      spare_cm -= count * across_cm
    }
  }

  if left.all(lot => lot.count == 0) { moves } else { none }
}

// A batch knows nothing of the width that others left spare. No row gets longer here, and one pass
// is enough, since those that stay only get fuller.
fn drop_needless_rows(edit rows: List<Pattern>, width_cm: Centimetres) {
  var at = 0
  while at < rows.size {
    if moves_to_empty(rows, at, width_cm) is some(moves) {
      for move in moves { rows[move.row].lots.push(move.lot) }
      _ = rows.remove(at)
    } else {
      at += 1
    }
  }
}

// The work grows exponentially with a batch's variety. This covers 14 different footprints, or 40
// stacks in any mix of four.
pub const batch_limit = 1 << 14

// Returns rows that have one place for each of the footprints. They're the shortest possible if the
// footprints make one batch.
pub fn find_patterns(
  footprints: [Footprint],
  width_cm: Centimetres,
  max_selections: Int = batch_limit,
) -> List<Pattern> {
  require every footprint in footprints { footprint.short_cm <= width_cm }
  require max_selections >= 2

  var patterns = List<Pattern>()
  var waiting = footprints.sorted_by(footprint => (footprint.long_cm, footprint.short_cm))
  while not waiting.is_empty() {
    var rows = shortest_patterns(take_batch(edit waiting, max_selections), width_cm)

    // The emptiest row goes back, since the next batch may be able to fill it.
    if not waiting.is_empty() and rows.size > 1 {
      emptiest = rows.find_max_by(row => row.empty_area(width_cm)) else never
      for lot in rows.remove(emptiest).lots { waiting.grow_by(lot.count, lot.footprint) }
    }

    patterns.append(rows)
  }

  drop_needless_rows(edit patterns, width_cm)
  patterns
}
