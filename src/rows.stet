// Stands stacks side by side, in rows across the trailer.

part proofs/rows

import ./cargo { Centimetres, Footprint, Pallet }
import ./row_search { Pattern, drop_needless_rows, find_patterns }
import ./stacks { Stack, times_stacked }
import ./ordered_search { find_ordered_patterns }

// Stacks from the left wall, with no gaps. The row's length decides which way each is turned.
pub data Row { length_cm: Centimetres, stacks: List<Stack> }

pub spec fn times_placed(rows: [Row], pallet: Pallet) -> Int {
  rows.sum(row => times_stacked(row.stacks, pallet))
}

// The pallets on the floor stay within the row's length, and between the walls. This goes by their
// own sizes, and not by footprints, so that it shares nothing with the code that it judges.
pub spec fn Row.is_within(self, width_cm: Int) -> Bool {
  @stacks.sum(stack => stack.pallets[0].width_in_row(@length_cm)) <= width_cm
    and every stack in @stacks { stack.pallets[0].goes_into(@length_cm) }
}

pub spec fn Row.is_inside(self, width_cm: Int, roof_cm: Int) -> Bool {
  @is_within(width_cm) and every stack in @stacks { stack.height() <= roof_cm }
}

// Whether the rules permit these rows for this load. Every Stack keeps the stacking rules.
pub spec fn can_carry(rows: [Row], pallets: [Pallet], width_cm: Int, roof_cm: Int) -> Bool {
  (every pallet: Pallet { times_placed(rows, pallet) == pallets.count_of(pallet) })
    and every row in rows { row.is_inside(width_cm, roof_cm) }
}

// No permitted stacking and rows of the load are shorter than this.
pub spec fn needs_at_least(length_cm: Int, pallets: [Pallet], width_cm: Int, roof_cm: Int) -> Bool {
  every rows: List<Row> {
    if can_carry(rows, pallets, width_cm, roof_cm) { length_cm <= rows.sum(row => row.length_cm) }
  }
}

// A job's row or a trip's. The only difference is that a trip's stacks are labelled.
pub trait AnyRow {
  length(self) -> Centimetres
  footprints(self) -> List<Footprint>
}

pub Row is AnyRow {
  fn length(self) -> Centimetres { @length_cm }
  fn footprints(self) -> List<Footprint> { @stacks.map(stack => stack.footprint()) }
}

pub fn floor_length<R: AnyRow>(rows: [R]) -> i128 { rows.sum(row => i128(row.length())) }

pub fn fits_across<R: AnyRow>(row: R, width_cm: Centimetres) -> Bool {
  (row_cm, footprints) = (row.length(), row.footprints())
  footprints.all(footprint => footprint.along(row_cm) <= row_cm)
    and footprints.sum(footprint => i128(footprint.across(row_cm))) <= width_cm
}

pub fn Row.fits(self, width_cm: Centimetres) -> Bool {
  claim result == @is_within(width_cm)

  fits_across(self, width_cm)
}

// For each footprint, lists the row of each place that the patterns have for it, last row first.
fn free_places(patterns: [Pattern]) -> Map<Footprint, List<Int>> {
  var places = Map<Footprint, List<Int>>()
  for at, pattern in reverse patterns {
    for lot in pattern.lots {
      places.get_or_insert(lot.footprint, []).grow_by(lot.count, at)
    }
  }

  places
}

// A row for each pattern, of a job's stacks or of a trip's.
pub data Dealt<T: Owned> { length_cm: Centimetres, stacks: List<T> }

// Gives each stack in turn the first free place that the patterns have for its footprint.
pub fn deal<T: Owned + Copy + Equal>(
  patterns: [Pattern],
  take stacks: List<T>,
  footprint_of: fn(T) -> Footprint,
) -> List<Dealt<T>> {
  claim every stack: T {
    result.sum(row => row.stacks.count_of(stack)) == (old stacks).count_of(stack)
  }

  claim every row in result {
    every stack in row.stacks { (old stacks).has(stack) }
  }

  var places = free_places(patterns)
  var rows = patterns.map(pattern => Dealt<T> { length_cm: pattern.length_cm, stacks: [] })
  for done, stack in take stacks {
    invariant every other: T {
      rows.sum(row => row.stacks.count_of(other)) == (old stacks)[..done].count_of(other)
    }

    at = places[footprint_of(stack)].pop() else panic("the search leaves a place for every stack")
    rows[at].stacks.push(stack)
  }

  rows
}

// A search only proposes rows. With this check, a bug in it can cause a panic, but never a plan
// that doesn't fit.
pub fn check_fit<R: AnyRow>(rows: [R], width_cm: Centimetres) {
  if not rows.all(row => fits_across(row, width_cm)) {
    panic("the search only proposes rows that fit")
  }
}

fn fill_rows(patterns: [Pattern], stacks: [Stack], width_cm: Centimetres) -> List<Row> {
  claim every pallet: Pallet {
    times_placed(result, pallet) == times_stacked(stacks, pallet)
  }

  claim every row in result {
    every stack in row.stacks { stacks.has(stack) }
  }

  claim every row in result { row.is_within(width_cm) }

  dealt = deal(patterns, stacks, stack => stack.footprint())
  rows = dealt.map(row => Row { length_cm: row.length_cm, stacks: row.stacks })
  prove every pallet: Pallet { times_placed(rows, pallet) == times_stacked(stacks, pallet) } by {
    dealing_keeps_sum(dealt, stacks, stack => stack.pallets.count_of(pallet))
  }

  check_fit(rows, width_cm)
  rows
}

pub fn form_rows(stacks: [Stack], width_cm: Centimetres) -> List<Row> {
  fill_rows(find_patterns(stacks.map(stack => stack.footprint()), width_cm), stacks, width_cm)
}

// Each row's footprints are kept next to each other, so that the ordered search does no worse than
// these rows. Their order doesn't depend on that of the rows.
pub fn footprints_of(rows: [Row]) -> List<Footprint> {
  rows
    .map(row => (row.length_cm, row.footprints()))
    .sorted_by(((length_cm, row)) => (length_cm, row.map(each => (each.long_cm, each.short_cm))))
    .flat_map(((_, row)) => row)
}

// Gives the stacks of these rows to the ordered search. It cuts its batches in other places, and
// its rows may span them, so they can be shorter.
pub fn regroup_rows(rows: [Row], stacks: [Stack], width_cm: Centimetres) -> List<Row> {
  var patterns = find_ordered_patterns([footprints_of(rows)], width_cm)
  drop_needless_rows(edit patterns, width_cm)
  fill_rows(patterns, stacks, width_cm)
}

// It's as long, and each of its stacks has the same pallets and takes the same space.
pub spec fn Row.is_reordering_of(self, other: Row) -> Bool {
  @length_cm == other.length_cm
    and @stacks.size == other.stacks.size
    and every at, stack in @stacks { stack.is_reordering_of(other.stacks[at]) }
}

pub fn Row.put_weight_low(edit self) {
  claim every stack in @stacks { stack.has_weight_low() }
  claim @is_reordering_of(old self)

  for edit stack in @stacks { stack.put_weight_low() }
}
