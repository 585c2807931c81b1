// Plans how a load goes on the trailer, or refuses it.
import ./cargo { Pallet, Trailer, total_weight }
import ./refusals { Refusal }
import ./rows { Row, form_rows, times_placed }
import ./stacks { stack_up }

// The rows run from the front wall, with no gaps.
pub data Plan { floor_length_cm: Int, rows: List<Row> }

// Every pallet is placed once, and nothing else is.
pub spec fn Plan.places_once(self, pallets: [Pallet]) -> Bool {
  every pallet: Pallet {
    times_placed(@rows, pallet) == if pallets.has(pallet) { 1 } else { 0 }
  }
}

pub spec fn Plan.is_within(self, trailer: Trailer) -> Bool {
  @floor_length_cm == @rows.sum(row => row.length_cm)
    and @floor_length_cm <= trailer.length_cm
    and every row in @rows {
      row.is_within(trailer.width_cm)
        and every stack in row.stacks { stack.height() <= trailer.height_cm }
    }
}

pub spec fn Plan.has_weight_low(self) -> Bool {
  every row in @rows {
    every stack in row.stacks { stack.has_weight_low() }
  }
}

// Finds what no arrangement could mend.
fn obstacle(pallets: [Pallet], trailer: Trailer) -> Refusal? {
  claim if result is none {
    every pallet in pallets { pallets.count_of(pallet) == 1 }
  }

  claim if result is none {
    pallets.sum(pallet => pallet.weight_kg) <= trailer.payload_kg
  }

  if pallets.is_empty() { return :no_pallets }

  var seen = Set<Text>()
  for at, pallet in pallets {
    invariant every earlier in pallets[..at] {
      seen.has(earlier.id) and pallets[..at].count_of(earlier) == 1
    }

    if seen.has(pallet.id) { return :repeated_id(pallet.id) }
    if pallet.height_cm > trailer.height_cm { return :too_tall(pallet.id) }
    if pallet.footprint().short_cm > trailer.width_cm { return :too_wide(pallet.id) }
    seen.add(pallet.id)
  }

  excess_kg = total_weight(pallets) - trailer.payload_kg
  if excess_kg > 0 { :too_heavy(excess_kg) } else { none }
}

fn floor_length(rows: [Row]) -> i128 { rows.sum(row => i128(row.length_cm)) }

fn Plan.put_weight_low(edit self) {
  claim @has_weight_low()
  claim every pallet: Pallet {
    times_placed(@rows, pallet) == times_placed(old @rows, pallet)
  }

  claim every trailer: Trailer {
    if (old self).is_within(trailer) { @is_within(trailer) }
  }

  // Only the order within stacks changes. The floor length is all that a price takes from a plan.
  claim @floor_length_cm == old @floor_length_cm
  claim @rows.size == (old @rows).size
    and every at, row in @rows { row.is_reordering_of((old @rows)[at]) }

  for edit row in @rows { row.put_weight_low() }
}

pub fn arrange(pallets: [Pallet], trailer: Trailer) -> Plan {
  claim if succeeds { result.places_once(pallets) }
  claim if succeeds { result.is_within(trailer) }
  claim if succeeds { result.has_weight_low() }
  claim if succeeds {
    pallets.sum(pallet => pallet.weight_kg) <= trailer.payload_kg
  }

  if obstacle(pallets, trailer) is some(refusal) { fail refusal }

  stacks = stack_up(pallets, trailer.height_cm, :restricted)
  other_stacks = stack_up(pallets, trailer.height_cm, :large)
  var rows = form_rows(stacks, trailer.width_cm)
  if other_stacks != stacks {
    other_rows = form_rows(other_stacks, trailer.width_cm)
    if floor_length(other_rows) < floor_length(rows) { rows = other_rows }
  }

  length_cm = floor_length(rows)
  if length_cm > trailer.length_cm { fail Refusal.too_long(length_cm - trailer.length_cm) }

  // This comes last, so that it can't change which pallets share a stack, or the price.
  var plan = Plan { floor_length_cm: Int(length_cm), rows }
  plan.put_weight_low()
  plan
}
