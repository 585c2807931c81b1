// Finds the shortest rows for stacks that come off at several stops. It takes the stacks a batch at
// a time, in the order of the stops, and a row may hold the end of one batch and the start of a
// later one, with all that's between them.
import ./cargo { Centimetres, Footprint }
import ./row_search {
  Lot, Pattern, batch_limit, count_up, list_rows, row_lengths, selection, selection_count,
  take_batch,
}

// A stage is a selection of one batch, with all of the earlier batches. Its number is the
// selection's plus `start`, so a batch's last stage is the next one's first.
data Batch { lots: List<Lot>, start: Int, end: Int }

fn batches_of(stops: [List<Footprint>], max_selections: Int) -> List<Batch> {
  var batches = List<Batch>(), start = 0
  for footprints in stops {
    var waiting = footprints.reversed()
    while not waiting.is_empty() {
      lots = take_batch(edit waiting, max_selections)
      end = start + selection_count(lots) - 1
      batches.push(Batch { lots, start, end })
      start = end
    }
  }

  batches
}

// The batch's stacks that a later stage has, and an earlier one doesn't.
fn Batch.between(self, earlier: Int, later: Int) -> List<Lot> {
  number = min(later, @end) - max(earlier, @start)
  if number > 0 { selection(@lots, number) } else { [] }
}

// The width that each selection takes in a row of this length. A stack that's too long for the row
// counts as wider than the trailer.
fn Batch.widths(self, length_cm: Centimetres, width_cm: Centimetres) -> List<i128> {
  var widths: List<i128> = [0]
  for lot in @lots {
    across_cm = if lot.footprint.short_cm <= length_cm {
      i128(lot.footprint.across(length_cm))
    } else {
      i128(width_cm) + 1
    }

    for one_fewer in 0..widths.size * lot.count { widths.push(widths[one_fewer] + across_cm) }
  }

  widths
}

// The shortest arrangement of a stage: its length, and the stage before its last row.
data Best { length_cm: i128, previous: Int }

fn keep_shorter(edit known: Best?, offered: Best) {
  if known is some(best) and best.length_cm <= offered.length_cm { return }
  known = offered
}

// A row that holds all from some stage to the end of the batches so far, and may take more.
data OpenRow { taken_cm: i128, best: Best }

// The open rows of one length, from the narrowest. Each one's arrangement is shorter than the last
// one's, since otherwise it would never be chosen.
data OpenRows { length_cm: Centimetres, rows: List<OpenRow> }

// The shortest arrangement whose last row has taken no more of the width than this.
fn OpenRows.shortest_within(self, room_cm: i128) -> Best? {
  count = @rows.partition_point(row => row.taken_cm <= room_cm)
  @rows[..count].last()?.best
}

fn OpenRows.offer(edit self, row: OpenRow) {
  length_cm = row.best.length_cm
  if @shortest_within(row.taken_cm) is some(known) and known.length_cm <= length_cm { return }
  @rows.retain(other => other.taken_cm < row.taken_cm or other.best.length_cm < length_cm)
  @rows.insert(@rows.partition_point(other => other.taken_cm < row.taken_cm), row)
}

// Moves past a batch. A row that's open takes all of it, and a new one may start at any stage.
fn OpenRows.pass(edit self, batch: Batch, best: [Best], width_cm: Centimetres) {
  widths = batch.widths(@length_cm, width_cm)
  for edit row in @rows { row.taken_cm += widths[widths.size - 1] }
  @rows.retain(row => row.taken_cm <= width_cm)
  for rest, taken_cm in widths {
    if taken_cm > width_cm { continue }
    previous = batch.end - rest
    length_cm = best[previous].length_cm + @length_cm
    @offer(OpenRow { taken_cm, best: Best { length_cm, previous } })
  }
}

// Arranges each of a batch's stages. Its last row was either open already, or is all of this batch.
fn add_stages(edit best: List<Best>, batch: Batch, open: [OpenRows], width_cm: Centimetres) {
  lengths = row_lengths(batch.lots, width_cm)
  var in_open_row = List<Best?>.filled(lengths.size, none)
  for rows in open {
    for number, taken_cm in batch.widths(rows.length_cm, width_cm) {
      keep_shorter(
        edit in_open_row[number],
        rows.shortest_within(width_cm - taken_cm) else continue,
      )
    }
  }

  var selected = selection(batch.lots, 0), last_rows = List<Int>()
  for number in 1..lengths.size {
    count_up(edit selected, batch.lots)
    list_rows(edit last_rows, batch.lots, lengths, 0, selected)

    var shortest = copy in_open_row[number]
    for last_row in last_rows[1..] {
      previous = batch.start + number - last_row
      length_cm = best[previous].length_cm + (lengths[last_row] else continue)
      keep_shorter(edit shortest, Best { length_cm, previous })
    }

    best.push(shortest else panic("each stack fits in a row of its own"))
  }
}

// Returns rows that have one place for each footprint, with none in a row before one of an earlier
// stop. They're the shortest possible if each stop's footprints make one batch. In any case, no
// rows that take the footprints in the order given are shorter.
pub fn find_trip_patterns(
  stops: [List<Footprint>],
  width_cm: Centimetres,
  max_selections: Int = batch_limit,
) -> List<Pattern> {
  require every stop in stops { stop.all(footprint => footprint.short_cm <= width_cm) }
  require max_selections >= 2

  // A row is as long as a side of one of its stacks, or it could be shorter.
  var sides = Set<Centimetres>()
  for stop in stops {
    for footprint in stop { sides.extend([footprint.short_cm, footprint.long_cm]) }
  }

  var open = sides.map(length_cm => OpenRows { length_cm, rows: [] })
  var best: List<Best> = [Best { length_cm: 0, previous: 0 }]
  batches = batches_of(stops, max_selections)
  for batch in batches {
    add_stages(edit best, batch, open, width_cm)
    for edit rows in open { rows.pass(batch, best, width_cm) }
  }

  var patterns = List<Pattern>(), stage = best.size - 1
  while stage > 0 {
    previous = best[stage].previous
    lots = batches.flat_map(batch => batch.between(previous, stage))
    length_cm = Int(best[stage].length_cm - best[previous].length_cm)
    patterns.push(Pattern { lots, length_cm })
    stage = previous
  }

  patterns.reversed()
}
