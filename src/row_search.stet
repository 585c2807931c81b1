// Finds which footprints to put side by side, so that the rows take the least floor length.
import ./cargo { Centimetres, Footprint }

// A number of stacks that have the same footprint.
pub data Lot { footprint: Footprint, count: Size }

// What stands in one row, and the floor length that the row takes.
pub data Pattern { lots: List<Lot>, length_cm: Centimetres }

fn fits_in_row(lots: [Lot], length_cm: Centimetres, width_cm: Centimetres) -> Bool {
  lots.all(lot => lot.footprint.short_cm <= length_cm)
    and lots.sum(lot => i128(lot.count) * lot.footprint.across(length_cm)) <= width_cm
}

// Returns none if the lots can't stand side by side, however they're turned.
fn shortest_row(lots: [Lot], width_cm: Centimetres) -> Centimetres? {
  present = lots.filter(lot => lot.count > 0)
  sides = present.map(lot => lot.footprint.short_cm) + present.map(lot => lot.footprint.long_cm)
  sides.filter(side => fits_in_row(present, side, width_cm)).min()
}

// A selection takes some stacks from each lot. Its number has a digit for each lot, which is the
// count that it takes. So taking one selection out of another subtracts their numbers.
fn selection(lots: [Lot], number: Int) -> List<Lot> {
  var selected = List<Lot>(), rest = number
  for lot in lots {
    selected.push(Lot { ..lot, count: rest % (lot.count + 1) })
    rest /= lot.count + 1
  }

  selected
}

fn selection_count(lots: [Lot]) -> Int {
  var product = 1
  for lot in lots { product *= lot.count + 1 }
  product
}

// A selection that fits in one row.
data Candidate { number: Int, pattern: Pattern }

// The shortest arrangement of a selection: its length, and its first row's place in the candidates.
data Best { length_cm: i128, first_row: Int }

// Arranges every selection, as one row plus the best arrangement of the smaller one that's left.
fn shortest_patterns(lots: [Lot], width_cm: Centimetres) -> List<Pattern> {
  var candidates = List<Candidate>(), first_with_last_lot = 0
  var best: List<Best> = [Best { length_cm: 0, first_row: 0 }]
  for number in 1..selection_count(lots) {
    selected = selection(lots, number)

    // Some row has to hold a stack of the selection's last lot, so only those rows are tried.
    if selected.sum(lot => lot.count) == 1 { first_with_last_lot = candidates.size }
    if shortest_row(selected, width_cm) is some(length_cm) {
      candidates.push(Candidate { number, pattern: Pattern { lots: selected, length_cm } })
    }

    var shortest: Best? = none
    for first_row in first_with_last_lot..candidates.size {
      row = candidates[first_row]
      if any at in 0..lots.size { row.pattern.lots[at].count > selected[at].count } { continue }
      length_cm = best[number - row.number].length_cm + row.pattern.length_cm
      if shortest is some(known) and known.length_cm < length_cm { continue }
      shortest = Best { length_cm, first_row }
    }

    best.push(shortest else panic("each stack fits in a row of its own"))
  }

  var patterns = List<Pattern>(), left = best.size - 1
  while left > 0 {
    row = candidates[best[left].first_row]
    patterns.push(row.pattern)
    left -= row.number
  }

  patterns
}

// The largest footprints come first.
fn lots_of(footprints: [Footprint]) -> List<Lot> {
  var counts = Map<Footprint, Int>()
  for footprint in footprints { counts.increment(footprint) }
  counts
    .map((footprint, count) => Lot { footprint, count })
    .sorted_by(lot => (-lot.footprint.long_cm, -lot.footprint.short_cm))
}

// Returns rows that have one place for each of the footprints.
pub fn find_patterns(footprints: [Footprint], width_cm: Centimetres) -> List<Pattern> {
  require every footprint in footprints { footprint.short_cm <= width_cm }

  shortest_patterns(lots_of(footprints), width_cm)
}
