// Puts several customers' stacks in rows that can be unloaded in order from the rear doors.
import ./cargo { Centimetres, Footprint }
import ./loading { Plan }
import ./rows { free_places }
import ./stacks { Stack }
import ./trip_search { find_trip_patterns }

// A load as its own job arranges it.
pub data OwnPlan { customer: Text, last_section: Int, plan: Plan }

// It comes off after its last section, counted from 1.
pub data TripStack { customer: Text, last_section: Int, stack: Stack }

// Stacks from the left wall, with no gaps. The row's length decides which way each is turned.
pub data TripRow { length_cm: Centimetres, stacks: List<TripStack> }

fn TripRow.fits(self, width_cm: Centimetres) -> Bool {
  @stacks.all(placed => placed.stack.footprint().along(@length_cm) <= @length_cm)
    and @stacks.sum(placed => i128(placed.stack.footprint().across(@length_cm))) <= width_cm
}

// The rows run from the front wall.
fn can_unload(rows: [TripRow]) -> Bool {
  var first_off = Int.max_value()
  for row in rows {
    if row.stacks.any(placed => placed.last_section > first_off) { return false }
    for placed in row.stacks { first_off = min(first_off, placed.last_section) }
  }

  true
}

// The footprints of loads that come off together. Each own row's are kept next to each other, so
// that the search does no worse than those rows. Their order doesn't depend on that of the loads.
fn footprints_of(loads: [OwnPlan]) -> List<Footprint> {
  own_rows = loads.flat_map(load => load.plan.rows.map(row => {
    (row.length_cm, row.stacks.map(stack => stack.footprint()))
  }))

  own_rows
    .sorted_by(((length_cm, row)) => (length_cm, row.map(each => (each.long_cm, each.short_cm))))
    .flat_map(((_, row)) => row)
}

fn stacks_of(loads: [OwnPlan]) -> List<TripStack> {
  var stacks = List<TripStack>()
  for load in loads {
    for row in load.plan.rows {
      for stack in row.stacks {
        stacks.push(TripStack { customer: load.customer, last_section: load.last_section, stack })
      }
    }
  }

  stacks
}

pub fn floor_length(rows: [TripRow]) -> i128 { rows.sum(row => i128(row.length_cm)) }

// Returns rows from the front wall. The search only proposes them, so a bug in it can cause a panic
// here, but never a wrong plan.
pub fn share_rows(loads: [OwnPlan], width_cm: Centimetres) -> List<TripRow> {
  // The patterns run from the doors, so each footprint's first places go to those that leave first.
  in_order = loads.sorted_by(load => load.last_section)
  stops = in_order.chunks_by(load => load.last_section).map(stop => footprints_of(stop))
  patterns = find_trip_patterns(stops, width_cm)
  var places = free_places(patterns)
  var rows =
    patterns.reversed().map(pattern => TripRow { length_cm: pattern.length_cm, stacks: [] })
  for placed in stacks_of(in_order) {
    from_doors =
      places[placed.stack.footprint()].pop() else panic("the search leaves a place for every stack")
    rows[rows.size - 1 - from_doors].stacks.push(placed)
  }

  if not rows.all(row => row.fits(width_cm)) { panic("the search only proposes rows that fit") }
  if not can_unload(rows) { panic("the search keeps the stops in order") }
  if floor_length(rows) > loads.sum(load => i128(load.plan.floor_length_cm)) {
    panic("the search does no worse than the loads' own rows")
  }

  rows
}
