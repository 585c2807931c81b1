// Finds the shortest rows for groups of stacks that have to stay in order. A trip has a group for
// each stop, and a load that isn't ordinary is searched again as one group (see loading.stet). It
// takes the stacks a batch at a time, in the order given, and a row may hold the end of one batch
// and the start of a later one, with all that's between them.
import ./cargo { Centimetres, Footprint, sides_of }
import ./row_search {
  Lot, Pattern, batch_limit, fits_in_row, last_rows, shortest_row_of_each, selected_lots,
  lot_selection_count, sides_of_lots, take_batch, try_last_row, unarranged, width_taken,
}

// A stage is a selection of one batch, with all of the earlier batches. Its number is the
// selection's plus `start`, so a batch's last stage is the next one's first.
data Batch { lots: List<Lot>, start: Int, end: Int }

fn batches_of(groups: [List<Footprint>], max_selections: Int) -> List<Batch> {
  var batches = List<Batch>(), start = 0
  for footprints in groups {
    var waiting = footprints.reversed()
    while not waiting.is_empty() {
      lots = take_batch(edit waiting, max_selections)
      end = start + lot_selection_count(lots) - 1
      batches.push(Batch { lots, start, end })
      start = end
    }
  }

  batches
}

// The batch's stacks that a later stage has, and an earlier one doesn't.
fn Batch.between(self, earlier: Int, later: Int) -> List<Lot> {
  number = min(later, @end) - max(earlier, @start)
  if number > 0 { selected_lots(@lots, number) } else { [] }
}

// A row that holds all from the stage `from` to the end of the batches so far, and may take more.
// `floor_cm` is the length of the shortest arrangement that ends with it.
data OpenRow { from: Int, taken_cm: Int, floor_cm: i128 }

// The open rows of one length, from the narrowest. Each one's arrangement is shorter than the last
// one's, since otherwise it would never be chosen.
data OpenRows { length_cm: Centimetres, rows: List<OpenRow> }

// The row with the shortest arrangement, of those that have taken no more of the width than this.
fn OpenRows.shortest_within(self, room_cm: Int) -> OpenRow? {
  count = @rows.partition_point(row => row.taken_cm <= room_cm)
  @rows[..count].last()
}

fn OpenRows.offer(edit self, row: OpenRow) {
  if @shortest_within(row.taken_cm) is some(known) and known.floor_cm <= row.floor_cm { return }
  @rows.retain(other => other.taken_cm < row.taken_cm or other.floor_cm < row.floor_cm)
  @rows.insert(@rows.partition_point(other => other.taken_cm < row.taken_cm), row)
}

// The others are made as long as these.
fn OpenRows.offer_all(edit self, others: OpenRows) {
  extra_cm = @length_cm - others.length_cm
  for row in others.rows { @offer(OpenRow { ..row, floor_cm: row.floor_cm + extra_cm }) }
}

// A row only stays open past a batch if it takes all of it.
fn OpenRows.pass(edit self, batch: Batch, width_cm: Centimetres) {
  if batch.lots.any(lot => lot.footprint.short_cm > @length_cm) { @rows.clear() }
  batch_cm = width_taken(batch.lots, @length_cm)
  @rows.retain(row => row.taken_cm + batch_cm <= width_cm)
  for edit row in @rows { row.taken_cm += Int(batch_cm) }
}

// The rows of this length that start at some stage of the batch.
fn Batch.new_rows(self, length_cm: Centimetres, floors: [i128], width_cm: Centimetres) -> OpenRows {
  var rows = OpenRows { length_cm, rows: [] }
  for fit in fits_in_row(@lots, length_cm, width_cm) {
    from = @end - fit.number
    rows.offer(OpenRow { from, taken_cm: fit.taken_cm, floor_cm: floors[from] + length_cm })
  }

  rows
}

// Opens the batch's new rows of these lengths. All that are longer than any of its stacks turn them
// the same way, so those are worked out once.
fn Batch.open_rows(
  self,
  edit open: List<OpenRows>,
  lengths: Set<Centimetres>,
  floors: [i128],
  width_cm: Centimetres,
) {
  longest_cm = @lots.map(lot => lot.footprint.long_cm).max() else panic("a batch has a stack")
  lengthwise = @new_rows(longest_cm, floors, width_cm)
  for edit rows in open {
    if not lengths.has(rows.length_cm) { continue }
    if rows.length_cm < longest_cm {
      rows.offer_all(@new_rows(rows.length_cm, floors, width_cm))
    } else {
      rows.offer_all(lengthwise)
    }
  }
}

// The shortest floor length of each stage so far. If an open row gives it that length, `open_from`
// has the stage at which that row starts.
data Stages { floors: List<i128> = [0], open_from: List<Int?> = [none] }

// Arranges each of a batch's stages. Its last row was either open already, or is all of this batch.
fn Stages.add(edit self, batch: Batch, open: [OpenRows], width_cm: Centimetres) {
  lengths = shortest_row_of_each(batch.lots, width_cm)
  var floors = List.filled(lengths.size, unarranged)
  floors[0] = @floors[batch.start]

  var in_open_row = List<OpenRow?>.filled(lengths.size, none)
  for rows in open {
    least_cm = rows.rows.last()?.floor_cm else continue
    for fit in fits_in_row(batch.lots, rows.length_cm, width_cm) {
      if floors[fit.number] <= least_cm { continue }
      row = rows.shortest_within(width_cm - fit.taken_cm) else continue
      if floors[fit.number] <= row.floor_cm { continue }
      floors[fit.number] = row.floor_cm
      in_open_row[fit.number] = row
    }
  }

  for row in 1..lengths.size { try_last_row(edit floors, batch.lots, lengths, row) }

  @floors.extend(floors[1..])
  for number in 1..lengths.size {
    row = in_open_row[number]
    @open_from.push(if row?.floor_cm == floors[number] { row?.from } else { none })
  }
}

// The stage before the last row of this one's shortest arrangement. Of rows that tie, it takes the
// lowest number. `shortest_patterns` takes the highest, and says why neither choice may change.
fn Stages.previous(self, stage: Int, batches: [Batch], width_cm: Centimetres) -> Int {
  if @open_from[stage] is some(from) { return from }

  batch = batches[batches.partition_point(each => each.end < stage)]
  lengths = shortest_row_of_each(batch.lots, width_cm)
  rows = last_rows(@floors[batch.start..], batch.lots, lengths, stage - batch.start)
  stage - (rows.first() else panic("each stack fits in a row of its own"))
}

// The sides of the stacks that a row could hold, if it starts in the first of these batches.
fn sides_in_reach(batches: [Batch], width_cm: Centimetres) -> Set<Centimetres> {
  var sides = sides_of_lots(batches[0].lots), taken_cm: i128 = 0
  for batch in batches[1..] {
    sides.add_all(sides_of_lots(batch.lots))
    taken_cm += batch.lots.sum(lot => i128(lot.count) * lot.footprint.short_cm)
    if taken_cm >= width_cm { break }
  }

  sides
}

// Returns rows that have one place for each footprint, with none in a row before one of an earlier
// group. They're the shortest possible if each group's footprints make one batch. In any case, no
// rows that take the footprints in the order given are shorter.
pub fn find_ordered_patterns(
  groups: [List<Footprint>],
  width_cm: Centimetres,
  max_selections: Int = batch_limit,
) -> List<Pattern> {
  require every group in groups { group.all(footprint => footprint.short_cm <= width_cm) }
  require max_selections >= 2

  sides = sides_of(groups.flat_map(group => group))
  var open = sides.map(length_cm => OpenRows { length_cm, rows: [] })
  var stages = Stages {}
  batches = batches_of(groups, max_selections)
  for at, batch in batches {
    stages.add(batch, open, width_cm)
    for edit rows in open { rows.pass(batch, width_cm) }
    batch.open_rows(edit open, sides_in_reach(batches[at..], width_cm), stages.floors, width_cm)
  }

  var patterns = List<Pattern>(), stage = stages.floors.size - 1
  while stage > 0 {
    previous = stages.previous(stage, batches, width_cm)
    lots = batches.flat_map(batch => batch.between(previous, stage))
    length_cm = Int(stages.floors[stage] - stages.floors[previous])
    patterns.push(Pattern { lots, length_cm })
    stage = previous
  }

  patterns.reversed()
}
