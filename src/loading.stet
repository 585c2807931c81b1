// Plans how a load goes on the trailer, or refuses it. There are three searches:
//
// - An ordinary load gets its stacks from stack_search.stet, and then its rows from
//   row_search.stet.
// - Any other load is stacked greedily, and gets rows from row_search.stet. Those are regrouped by
//   ordered_search.stet, if that saves floor.
// - On a trip, each load is first planned as above. If there are several, trip_loading.stet then
//   gives all their stacks to ordered_search.stet, in the order of the stops.

must only panic explicitly

part proofs/loading

import ./cargo { Centimetres, Pallet, Trailer, has_no_load_limit, total_weight }
import ./ordinary { counts_as_ordinary, is_ordinary, load_to_search }
import ./refusals { Refusal }
import ./rows {
  Row, can_carry, floor_length, form_rows, needs_at_least, regroup_rows, times_placed,
}
import ./stack_search { tightest_stacking }
import ./stacks { stack_up, times_stacked }

// The rows run from the front wall, with no gaps.
pub data Plan { floor_length_cm: Int, rows: List<Row> }

// Every pallet is placed once, and nothing else is.
spec fn Plan.places_once(self, pallets: [Pallet]) -> Bool {
  every pallet: Pallet {
    times_placed(@rows, pallet) == if pallets.has(pallet) { 1 } else { 0 }
  }
}

spec fn Plan.is_within(self, trailer: Trailer) -> Bool {
  @floor_length_cm == @rows.sum(row => row.length_cm)
    and @floor_length_cm <= trailer.length_cm
    and every row in @rows {
      row.is_within(trailer.width_cm)
        and every stack in row.stacks { stack.height() <= trailer.height_cm }
    }
}

spec fn Plan.has_weight_low(self) -> Bool {
  every row in @rows {
    every stack in row.stacks { stack.has_weight_low() }
  }
}

// A loader counts a stack's pallets by their ids, which are printed with ", " between them.
spec fn reads_as_one_pallet(id: Str) -> Bool { not id.is_blank() and not id.contains(", ") }

// The stacking rules aren't listed here, since every Stack keeps those.
pub spec fn Plan.is_for(self, pallets: [Pallet], trailer: Trailer) -> Bool {
  @places_once(pallets)
    and pallets.all(pallet => reads_as_one_pallet(pallet.id))
    and @is_within(trailer)
    and @has_weight_low()
    and pallets.sum(pallet => pallet.weight_kg) <= trailer.payload_kg
}

// Whether this is true of the load, and is something that no arrangement could mend.
pub spec fn is_obstacle(refusal: Refusal, pallets: [Pallet], trailer: Trailer) -> Bool {
  match refusal {
    :no_pallets => pallets.is_empty()
    :blank_id(number) => 1 <= number <= pallets.size and pallets[number - 1].id.is_blank()
    :id_reads_as_two(id) => id.contains(", ") and pallets.any(pallet => pallet.id == id)
    :repeated_id(id) => pallets.count(pallet => pallet.id == id) > 1
    :too_tall(id) => any pallet in pallets {
      pallet.id == id and pallet.height_cm > trailer.height_cm
    }
    :too_wide(id) => any pallet in pallets {
      pallet.id == id and not pallet.goes_into(trailer.width_cm)
    }
    :too_heavy(excess_kg) =>
      excess_kg > 0 and pallets.sum(pallet => pallet.weight_kg) == trailer.payload_kg + excess_kg
    else => false
  }
}

// The length of the rows that we find for a load, however long the trailer is. There are none if a
// pallet can't get in, and asking for them would panic, which would make any claim true.
pub spec fn floor_needed(pallets: [Pallet], trailer: Trailer) -> Int {
  if any pallet in pallets { pallet.height_cm > trailer.height_cm } { return 0 }
  if any pallet in pallets { not pallet.goes_into(trailer.width_cm) } { return 0 }
  best_rows(pallets, trailer.width_cm, trailer.height_cm).sum(row => row.length_cm)
}

pub spec fn is_least(length_cm: Int, pallets: [Pallet], trailer: Trailer) -> Bool {
  needs_at_least(length_cm, pallets, trailer.width_cm, trailer.height_cm)
}

pub spec fn is_least_if_ordinary(length_cm: Int, pallets: [Pallet], trailer: Trailer) -> Bool {
  not is_ordinary(pallets) or is_least(length_cm, pallets, trailer)
}

pub spec fn is_true_of_load(refusal: Refusal, pallets: [Pallet], trailer: Trailer) -> Bool {
  match refusal {
    :too_long(excess_cm) | :maybe_too_long(excess_cm) => excess_cm > 0
      and floor_needed(pallets, trailer) == trailer.length_cm + excess_cm
      and (refusal is :too_long(_)) == is_ordinary(pallets)
    else => is_obstacle(refusal, pallets, trailer)
  }
}

fn obstacle(pallets: [Pallet], trailer: Trailer) -> Refusal? {
  claim if result is some(refusal) { is_obstacle(refusal, pallets, trailer) }
  claim if result is none {
    every refusal: Refusal { not is_obstacle(refusal, pallets, trailer) }
  }

  claim if result is none {
    every pallet in pallets {
      pallets.count_of(pallet) == 1 and reads_as_one_pallet(pallet.id)
    }
  }

  claim if result is none {
    pallets.sum(pallet => pallet.weight_kg) <= trailer.payload_kg
  }

  if pallets.is_empty() { return :no_pallets }

  var seen = Set<Text>()
  for at, pallet in pallets {
    invariant every earlier in pallets[..at] {
      seen.has(earlier.id) and pallets[..at].count_of(earlier) == 1
    }

    invariant every id: Text {
      pallets[..at].count(earlier => earlier.id == id) == if seen.has(id) { 1 } else { 0 }
    }

    if pallet.id.is_blank() { return :blank_id(at + 1) }
    if pallet.id.contains(", ") { return :id_reads_as_two(pallet.id) }
    if seen.has(pallet.id) { return :repeated_id(pallet.id) }
    if pallet.height_cm > trailer.height_cm { return :too_tall(pallet.id) }
    if pallet.footprint().short_cm > trailer.width_cm { return :too_wide(pallet.id) }
    seen.add(pallet.id)
  }

  excess_kg = total_weight(pallets) - trailer.payload_kg
  if excess_kg > 0 { :too_heavy(excess_kg) } else { none }
}

// Stacks the pallets in two ways, and takes the one whose rows are shorter. Those are then
// regrouped, if that saves floor.
fn greedy_rows(pallets: [Pallet], width_cm: Centimetres, roof_cm: Centimetres) -> List<Row> {
  proved require every pallet in pallets {
    pallet.height_cm <= roof_cm and pallet.goes_into(width_cm)
  }

  var stacks = stack_up(pallets, roof_cm, :restricted)
  var rows = form_rows(stacks, width_cm)
  other_stacks = stack_up(pallets, roof_cm, :large)
  if other_stacks != stacks {
    other_rows = form_rows(other_stacks, width_cm)
    if floor_length(other_rows) < floor_length(rows) { (stacks, rows) = (other_stacks, other_rows) }
  }

  regrouped = regroup_rows(rows, stacks, width_cm)
  if floor_length(regrouped) < floor_length(rows) { regrouped } else { rows }
}

fn tightest_rows(pallets: [Pallet], width_cm: Centimetres, roof_cm: Centimetres) -> List<Row> {
  searched = load_to_search(pallets)
  stacking = tightest_stacking(searched, width_cm, roof_cm)
  proof stricter_needs_as_much(stacking.floor_length_cm, searched, pallets, width_cm, roof_cm)

  // An ordinary load's stacks are within the limits of `is_surely_one_batch`, so they get their
  // shortest rows.
  rows = form_rows(stacking.stack_up(pallets, roof_cm), width_cm)
  if floor_length(rows) != stacking.floor_length_cm { panic("the two searches agree on a length") }
  rows
}

fn best_rows(pallets: [Pallet], width_cm: Centimetres, roof_cm: Centimetres) -> List<Row> {
  proved require every pallet in pallets {
    pallet.height_cm <= roof_cm and pallet.goes_into(width_cm)
  }

  claim every pallet: Pallet { times_placed(result, pallet) == pallets.count_of(pallet) }
  claim every row in result {
    row.is_within(width_cm) and every stack in row.stacks { stack.height() <= roof_cm }
  }

  claim if is_ordinary(pallets) {
    needs_at_least(result.sum(row => row.length_cm), pallets, width_cm, roof_cm)
  }

  if counts_as_ordinary(pallets) {
    tightest_rows(pallets, width_cm, roof_cm)
  } else {
    greedy_rows(pallets, width_cm, roof_cm)
  }
}

fn Plan.put_weight_low(edit self) {
  claim @has_weight_low()
  claim every pallet: Pallet {
    times_placed(@rows, pallet) == times_placed(old @rows, pallet)
  }

  claim every trailer: Trailer {
    if (old self).is_within(trailer) { @is_within(trailer) }
  }

  // Only the order within stacks changes. The floor length is all that a price takes from a plan.
  claim @floor_length_cm == old @floor_length_cm
  claim @rows.size == (old @rows).size
    and every at, row in @rows { row.is_reordering_of((old @rows)[at]) }

  for edit row in @rows { row.put_weight_low() }
}

pub fn arrange(pallets: [Pallet], trailer: Trailer) -> Plan {
  claim if succeeds { result.is_for(pallets, trailer) }
  claim if succeeds { result.floor_length_cm == floor_needed(pallets, trailer) }

  // It's refused just when there's a reason, and the reason that's given is true.
  claim if fails Refusal(refusal) { is_true_of_load(refusal, pallets, trailer) }
  claim if succeeds {
    every refusal: Refusal { not is_true_of_load(refusal, pallets, trailer) }
  }

  // An ordinary load is charged for no more floor than it needs.
  claim if succeeds {
    is_least_if_ordinary(result.floor_length_cm, pallets, trailer)
  }

  // "Too long" means that no permitted plan fits.
  claim if fails :too_long(excess_cm) { is_least(trailer.length_cm + excess_cm, pallets, trailer) }

  if obstacle(pallets, trailer) is some(refusal) { fail refusal }

  rows = best_rows(pallets, trailer.width_cm, trailer.height_cm)
  length_cm = floor_length(rows)
  if length_cm > trailer.length_cm {
    excess_cm = length_cm - trailer.length_cm
    if counts_as_ordinary(pallets) { fail Refusal.too_long(excess_cm) }
    fail Refusal.maybe_too_long(excess_cm)
  }

  // This comes last, so that it can't change which pallets share a stack, or the price.
  var plan = Plan { floor_length_cm: Int(length_cm), rows }
  plan.put_weight_low()
  plan
}
