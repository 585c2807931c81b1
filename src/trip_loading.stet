// Puts several customers' stacks in rows that can be unloaded in order from the rear doors.
import ./cargo { Centimetres, Footprint, Pallet }
import ./loading { Plan }
import ./row_search { is_surely_one_batch }
import ./rows {
  AnyRow, check_fit, deal, dealing_keeps_sum, floor_length, footprints_of, times_placed,
}
import ./stacks { Stack, times_stacked }
import ./ordered_search { find_ordered_patterns }

// A load as its own job arranges it.
pub data OwnPlan { customer: Text, last_section: Int, plan: Plan }

// It comes off after its last section, counted from 1.
pub data TripStack { customer: Text, last_section: Int, stack: Stack }

// It's a Row whose stacks are labelled with their loads.
pub data TripRow { length_cm: Centimetres, stacks: List<TripStack> }

pub TripRow is AnyRow {
  fn length(self) -> Centimetres { @length_cm }
  fn footprints(self) -> List<Footprint> { @stacks.map(placed => placed.stack.footprint()) }
}

spec fn TripStack.times_holding(self, customer: Text, pallet: Pallet) -> Int {
  if @customer == customer { @stack.pallets.count_of(pallet) } else { 0 }
}

spec fn times_among(stacks: [TripStack], customer: Text, pallet: Pallet) -> Int {
  stacks.sum(placed => placed.times_holding(customer, pallet))
}

pub spec fn times_carried(rows: [TripRow], customer: Text, pallet: Pallet) -> Int {
  rows.sum(row => times_among(row.stacks, customer, pallet))
}

pub spec fn times_planned(loads: [OwnPlan], customer: Text, pallet: Pallet) -> Int {
  loads.sum(load => if load.customer == customer {
    times_placed(load.plan.rows, pallet)
  } else {
    0
  })
}

// It's one of this load's stacks, and is marked as that.
pub spec fn OwnPlan.has(self, placed: TripStack) -> Bool {
  placed.customer == @customer
    and placed.last_section == @last_section
    and any row in @plan.rows { row.stacks.has(placed.stack) }
}

// This goes by the sizes of the pallets on the floor, as for a single load's row.
pub spec fn TripRow.is_within(self, width_cm: Int) -> Bool {
  @stacks.sum(placed => placed.stack.pallets[0].width_in_row(@length_cm)) <= width_cm
    and every placed in @stacks { placed.stack.pallets[0].goes_into(@length_cm) }
}

// No stack is in a row nearer the doors than one that comes off before it.
pub spec fn has_nothing_blocked(rows: [TripRow]) -> Bool {
  every outer in 0..rows.size {
    every inner in 0..outer {
      every in_front in rows[outer].stacks {
        every behind in rows[inner].stacks { in_front.last_section <= behind.last_section }
      }
    }
  }
}

// The rows run from the front wall.
fn can_unload(rows: [TripRow]) -> Bool {
  claim if result { has_nothing_blocked(rows) }

  var first_off = Int.max_value()
  for at, row in rows {
    invariant every inner in 0..at {
      every placed in rows[inner].stacks { first_off <= placed.last_section }
    }

    if row.stacks.any(placed => placed.last_section > first_off) { return false }
    for placed in row.stacks { first_off = min(first_off, placed.last_section) }
  }

  true
}

// The rows hold each of the loads' stacks once, and no other.
spec fn carry_just(rows: [TripRow], loads: [OwnPlan]) -> Bool {
  (every customer: Text {
    every pallet: Pallet {
      times_carried(rows, customer, pallet) == times_planned(loads, customer, pallet)
    }
  })
    and every row in rows {
      every placed in row.stacks {
        any load in loads { load.has(placed) }
      }
    }
}

fn OwnPlan.labelled(self, stacks: [Stack]) -> List<TripStack> {
  stacks.map(stack => TripStack { customer: @customer, last_section: @last_section, stack })
}

fn OwnPlan.rows(self) -> List<TripRow> {
  claim carry_just(result, [self])
  claim result.sum(row => row.length_cm) == @plan.rows.sum(row => row.length_cm)

  @plan.rows.map(row => TripRow { length_cm: row.length_cm, stacks: @labelled(row.stacks) })
}

fn OwnPlan.stacks(self) -> List<TripStack> {
  claim every placed in result { @has(placed) }
  claim every customer: Text {
    every pallet: Pallet {
      times_among(result, customer, pallet)
        == if @customer == customer { times_placed(@plan.rows, pallet) } else { 0 }
    }
  }

  @plan.rows.flat_map(row => @labelled(row.stacks))
}

fn stacks_of(loads: [OwnPlan]) -> List<TripStack> {
  claim every placed in result {
    any load in loads { load.has(placed) }
  }

  claim every customer: Text {
    every pallet: Pallet {
      times_among(result, customer, pallet) == times_planned(loads, customer, pallet)
    }
  }

  loads.flat_map(load => load.stacks())
}

// Whether the trip is promised the shortest rows for its stacks.
pub fn has_few_stacks(loads: [OwnPlan]) -> Bool {
  is_surely_one_batch(stacks_of(loads).map(placed => placed.stack.footprint()))
}

fn search_rows(loads: [OwnPlan], width_cm: Centimetres) -> List<TripRow> {
  claim carry_just(result, loads)

  // The patterns run from the doors, so each footprint's first places go to those that leave first.
  in_order = loads.sorted_by(load => load.last_section)
  stops = in_order
    .chunks_by(load => load.last_section)
    .map(stop => footprints_of(stop.flat_map(load => load.plan.rows)))
  patterns = find_ordered_patterns(stops, width_cm)
  queue = stacks_of(in_order)
  spec stacks = queue
  dealt = deal(patterns, queue, placed => placed.stack.footprint())
  var rows = dealt.map(row => TripRow { length_cm: row.length_cm, stacks: row.stacks })
  prove every customer: Text {
    every pallet: Pallet {
      times_carried(rows, customer, pallet) == times_among(stacks, customer, pallet)
    }
  } by {
    dealing_keeps_sum(dealt, stacks, placed => placed.times_holding(customer, pallet))
  }

  rows.reverse()
  rows
}

// Returns rows from the front wall. The search only proposes them, so a bug in it can cause a panic
// here, but never a wrong plan.
pub fn share_rows(loads: [OwnPlan], width_cm: Centimetres) -> List<TripRow> {
  claim carry_just(result, loads)
  claim every row in result { row.is_within(width_cm) }
  claim has_nothing_blocked(result)
  claim result.sum(row => row.length_cm) <= loads.sum(load => load.plan.floor_length_cm)
  claim if loads is [only] {
    result.sum(row => row.length_cm) == only.plan.rows.sum(row => row.length_cm)
  }

  // A lone load keeps the rows that it's charged for. Searching them once more could shorten them.
  rows = if loads is [only] { only.rows() } else { search_rows(loads, width_cm) }
  check_fit(rows, width_cm)
  if not can_unload(rows) { panic("the search keeps the stops in order") }
  if floor_length(rows) > loads.sum(load => i128(load.plan.floor_length_cm)) {
    panic("the search does no worse than the loads' own rows")
  }

  rows
}
