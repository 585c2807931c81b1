import random
import ./cargo { Kilograms }
import ./models { has_a_permitted_order, stack_by_stack }
import ./samples { Sketch, alike_pallets_from, copies, endless, euro, pallets_from, unstackable }

fn on_the_floor(pallets: [Pallet]) -> List<Pallet> { pallets.map(pallet => unstackable(pallet)) }

test "a standard trailer takes 34 euro pallets, or 68 in two tiers" {
  expect arrange(on_the_floor(copies(34, euro("P"))), Trailer {}).floor_length_cm == 1360
  expect arrange(on_the_floor(copies(35, euro("P"))), Trailer {}) fails :too_long(40)
  expect arrange(copies(68, euro("P")), Trailer {}).floor_length_cm == 1360
  expect arrange(copies(69, euro("P")), Trailer {}) fails :maybe_too_long(40)
}

test "a pallet may fill the trailer exactly, and is refused if it's any larger" {
  full = Pallet { ..euro("a", 270, 24_000), length_cm: 245, width_cm: 1360 }
  expect arrange([full], Trailer {}).floor_length_cm == 1360
  expect arrange([Pallet { ..full, height_cm: 271 }], Trailer {}) fails :too_tall("a")
  expect arrange([Pallet { ..full, length_cm: 246 }], Trailer {}) fails :too_wide("a")
  expect arrange([Pallet { ..full, width_cm: 1361 }], Trailer {}) fails :too_long(1)
  expect arrange([Pallet { ..full, weight_kg: 24_001 }], Trailer {}) fails :too_heavy(1)
}

test "an empty load and a repeated id are refused" {
  expect arrange([], Trailer {}) fails :no_pallets
  expect arrange([euro("a"), euro("b"), euro("a", 50)], Trailer {}) fails :repeated_id("a")
}

test "a blank id is refused, by its place in the job" {
  blank = euro(each("", " ", "\t\r\n", "\u{a0}", "\u{2003}\u{200b}"))
  expect arrange([blank, euro("a")], Trailer {}) fails :blank_id(1)
  expect arrange([euro("z"), euro("a"), blank], Trailer {}) fails :blank_id(3)
}

test "an id is refused if it has a comma and then a space, anywhere" {
  id = each("b, c", ", b", "b, ", ", ", "2,5 m,  b")
  expect arrange([euro("a"), euro(id)], Trailer {}) fails :id_reads_as_two(named) and named == id
}

test "an id may have other commas and spaces" {
  id = each("rura 2,5 m", ",", "b,", "b ,c", " b ")
  expect arrange([euro("a"), euro(id)], Trailer {}).floor_length_cm == 80
}

// The plan that a small load would get if it were stacked as a large one is.
fn greedy_plan(pallets: [Pallet]) -> Plan {
  require every pallet in pallets {
    pallet.height_cm <= 270 and pallet.footprint().short_cm <= 245
  }

  rows = greedy_rows(pallets, 245, 270)
  Plan { floor_length_cm: Int(floor_length(rows)), rows }
}

fn floor_both_ways(pallets: [Pallet]) -> (Int, Int) {
  (arrange(pallets, Trailer {}).floor_length_cm, greedy_plan(pallets).floor_length_cm)
}

test "the stacking that gives the shorter rows is chosen" {
  tops = on_the_floor([euro("x"), euro("y")])
  expect floor_both_ways(copies(2, euro("P")) + tops) == (80, 80)

  // With a top on each crate, this would take 240 cm.
  crates = copies(2, euro("P")).map(pallet => Pallet { ..pallet, width_cm: 240 })
  expect floor_both_ways(crates + tops) == (200, 200)
}

test "two pallets that differ only in their load limits take the same floor under either name" {
  (one, other) = each(("a", "b"), ("b", "a"))
  pallets = [
    Pallet { ..euro(one, 160, 200), max_load_kg: 600 },
    Pallet { ..euro(other, 160, 200), max_load_kg: 200 },
    euro("light", 80, 200),
    Pallet { ..euro("half", 80, 500), length_cm: 60 },
  ]

  expect floor_both_ways(pallets) == (80, 80)
}

test "a crate isn't left on the floor when the stack beside it can bear it" {
  crates = [("a", 60, 300, 400), ("b", 50, 300, 1000), ("c", 40, 200, 1200), ("d", 30, 200, 300)]
  pallets = crates.map(((id, height_cm, weight_kg, max_load_kg)) => {
    Pallet { id, length_cm: 200, width_cm: 130, height_cm, weight_kg, stackable: true, max_load_kg }
  })

  expect floor_both_ways(pallets) == (130, 130)
}

// Unstackable beams of one width, each a centimetre shorter than the last.
fn beams(count: u8, length_cm: Centimetres, width_cm: Centimetres) -> List<Pallet> {
  List.filled_by(count, at => {
    Pallet { ..unstackable(euro("P{at}")), length_cm: length_cm - at, width_cm }
  })
}

test "beams of many lengths lie side by side, as far as the wall" {
  set_time_limit(120s)
  expect arrange(beams(15, 600, 15), Trailer {}).floor_length_cm == 600
  expect arrange(beams(15, 700, 15), Trailer {}).floor_length_cm == 700
  expect arrange(beams(48, 600, 10), Trailer {}).rows.size == 2
}

fn floor_of(pallets: [Pallet]) -> Int { arrange(pallets, endless).floor_length_cm }

test "a load is refused just when its rows are too long" (first: Sketch, rest: List<Sketch>) {
  pallets = pallets_from([first] + rest)
  plan = arrange(pallets, endless)
  expect arrange(pallets.reversed(), Trailer { ..endless, length_cm: plan.floor_length_cm }) == plan

  short = Trailer { ..endless, length_cm: plan.floor_length_cm - 1 }
  reason: Refusal = if counts_as_ordinary(pallets) { :too_long(1) } else { :maybe_too_long(1) }
  expect arrange(pallets, short) fails refusal and refusal == reason
}

test "only an ordinary load is surely too long, however short the trailer" {
  stub = Trailer { length_cm: 1 }
  varied = List.filled_by(13, at => euro("P{at}", 100 + at))
  expect arrange(varied[..12], stub) fails :too_long(_)
  expect arrange(varied, stub) fails :maybe_too_long(_)

  three_kinds = List.filled_by(39, at => euro("P{at}", 100 + at % 3, 200 + at))
  expect arrange(three_kinds + [euro("x", 102)], stub) fails :too_long(_)
  expect arrange(three_kinds + [euro("x", 103)], stub) fails :maybe_too_long(_)

  // With a load limit on any pallet, weight tells the others' kinds apart too.
  limited = [Pallet { ..euro("x"), max_load_kg: 9000, stackable: each(true, false) }]
  two_weights = copies(20, euro("P")) + [euro("y", 100, 301)]
  expect arrange(limited + two_weights, stub) fails :too_long(_)
  expect arrange(limited + two_weights + [euro("z", 100, 302)], stub) fails :maybe_too_long(_)
}

test "the order within stacks doesn't depend on the job's" (first: Sketch, rest: List<Sketch>) {
  pallets = alike_pallets_from([first] + rest)
  expect arrange(pallets.reversed(), endless) == arrange(pallets, endless)
}

// Pallets that often have the same area, height and weight, and yet differ in how they stack.
fn near_twins(sketches: [Sketch]) -> List<Pallet> {
  pallets_from(sketches).map(pallet => {
    length_cm = if pallet.length_cm > 120 { 160 } else { 120 }
    width_cm = if pallet.width_cm > 100 { 9600 / length_cm } else { 60 }
    height_cm = if pallet.height_cm > 90 { 160 } else { 80 }
    Pallet { ..pallet, length_cm, width_cm, height_cm, weight_kg: 300 }
  })
}

// All that a plan says, apart from which pallet is called what, and which side is its length.
fn Plan.without_labels(self) -> List<List<List<Pallet>>> {
  @rows.map(row => row.stacks.map(stack => stack.pallets.map(pallet => {
    footprint = pallet.footprint()
    Pallet { ..pallet, id: "", length_cm: footprint.long_cm, width_cm: footprint.short_cm }
  })))
}

test "a load is planned alike however it's labelled" (first: Sketch, rest: List<Sketch>) {
  pallets = near_twins([first] + rest)
  relabelled = List.filled_by(pallets.size, at => {
    pallet = pallets[at]
    id = pallets[pallets.size - 1 - at].id
    Pallet { ..pallet, id, length_cm: pallet.width_cm, width_cm: pallet.length_cm }
  })

  (plan, other) = (arrange(pallets, endless), arrange(relabelled, endless))
  expect plan.floor_length_cm == other.floor_length_cm
  expect plan.without_labels() == other.without_labels()
  expect greedy_plan(pallets).without_labels() == greedy_plan(relabelled).without_labels()
}

type OneBatch = List<Sketch> where 1 <= it.size <= 14

test "a load never takes more floor than it would unstacked" (sketches: OneBatch) {
  pallets = pallets_from(sketches)
  expect arrange(pallets, endless).floor_length_cm
    <= arrange(on_the_floor(pallets), endless).floor_length_cm
}

type Few = List<Sketch> where 1 <= it.size <= 8

test "no stacking and rows of a few pallets are shorter" (sketches: Few) {
  for pallets in [pallets_from(sketches), near_twins(sketches)] {
    expect floor_of(pallets) == stack_by_stack(pallets)
  }
}

const standard_sizes = [(120, 80), (120, 100), (120, 120), (80, 60)]

// Pallets of standard sizes, with any heights, weights and marks, and so many of each kind.
fn standard_load(seed: u64, counts: [u8]) -> List<Pallet> {
  var rng = random.new(seed), pallets = List<Pallet>()
  for count in counts {
    (long_cm, short_cm) = standard_sizes[rng.below(standard_sizes.size)]
    kind = Pallet {
      ..euro("", 60 + rng.below(101), 100 + rng.below(500)),
      stackable: rng.below(5) > 0,
      max_load_kg: if rng.below(3) == 0 { Kilograms(100 + rng.below(800)) } else { none },
      floor_only: rng.below(8) == 0,
    }

    for _ in 0..count {
      (length_cm, width_cm) = if rng.below(2) == 0 {
        (long_cm, short_cm)
      } else {
        (short_cm, long_cm)
      }

      pallets.push(Pallet { ..kind, id: "P{pallets.size}", length_cm, width_cm })
    }
  }

  pallets
}

test "no stacking and rows of 12 different pallets are shorter" {
  pallets = standard_load(u64(each(0..10)), [1; 12])
  expect floor_of(pallets) == stack_by_stack(pallets)
}

test "no stacking and rows of 40 pallets of three kinds are shorter" {
  pallets = standard_load(u64(each(0..10)), each([13, 13, 14], [5, 27, 8]))
  expect floor_of(pallets) == stack_by_stack(pallets)
}

// These are stacked greedily. Their customers pay for any excess, so it mustn't grow unseen.
test "loads just past the limits take no more floor than they used to" {
  seeds: List<u64> = [0, 1, 2, 3, 4, 5, 6, 7]
  expect seeds.map(seed => floor_of(standard_load(seed, [1; 13])))
    == [420, 360, 300, 280, 360, 280, 260, 420]
  expect seeds.map(seed => floor_of(standard_load(seed, [10; 4])))
    == [1600, 1100, 1000, 1080, 1220, 900, 1000, 1020]
  expect seeds.map(seed => floor_of(standard_load(seed, [13, 14, 14])))
    == [1120, 920, 1540, 1240, 860, 1240, 1240, 840]
}

test "a load of many batches has no needless row, and none that's longer than it needs to be" {
  var rng = random.new(u64(each(0..12)))
  pallets = on_the_floor(copies(45, euro("P"))).map(pallet => {
    Pallet { ..pallet, length_cm: 20 + 20 * rng.below(20), width_cm: 10 + 10 * rng.below(16) }
  })

  rows = arrange(pallets, endless).rows
  for at, row in rows {
    expect not Row { ..row, length_cm: row.length_cm - 1 }.fits(245)
    for other in rows[..at] + rows[at + 1..] {
      expect not Row { ..row, stacks: row.stacks + other.stacks }.fits(245)
    }
  }
}

type Dozen = List<Sketch> where 2 <= it.size <= 12
type Copies = Int where 1 <= it <= 13
type OrdinaryLoad = varied(Dozen) | three_kinds([(Sketch, Copies); 3])

fn OrdinaryLoad.sketches(self) -> List<Sketch> {
  match self {
    :varied(sketches) => sketches
    :three_kinds(kinds) => kinds.flat_map(((sketch, count)) => List.filled(count, sketch))
  }
}

test "one more pallet never shortens an ordinary load" (load: OrdinaryLoad, choice: u8) {
  pallets = pallets_from(load.sketches())
  at = Int(choice) % pallets.size
  expect floor_of(pallets) >= floor_of(pallets[..at] + pallets[at + 1..])
}

// The same pallets with no load limits, and each with a weight of its own.
fn weighed(pallets: [Pallet], seed: u64) -> List<Pallet> {
  var rng = random.new(seed)
  pallets.map(pallet => Pallet { ..pallet, weight_kg: 1 + rng.below(900), max_load_kg: none })
}

test "with no load limit, weights never change an ordinary load's floor" {
  seed = u64(each(0..20))
  pallets = weighed(standard_load(seed, each([4, 4, 4], [4, 4, 5], [5, 27, 8], [13, 13, 14])), seed)
  alike = pallets.map(pallet => Pallet { ..pallet, weight_kg: 200 })
  expect floor_of(pallets) == floor_of(alike)
  expect arrange(pallets.reversed(), endless) == arrange(pallets, endless)
}

test "an ordinary load has no two stacks that could make one" (load: OrdinaryLoad) {
  plan = arrange(pallets_from(load.sketches()), endless)
  groups = plan.rows.flat_map(row => row.stacks.map(stack => stack.pallets))
  for at, group in groups {
    expect groups[..at].all(earlier => not has_a_permitted_order(earlier + group, []))
  }
}

type Mark = unstackable | floor_only | lower_limit

fn Pallet.marked(self, mark: Mark) -> Pallet {
  match mark {
    :unstackable => unstackable(self)
    :floor_only => Pallet { ..self, floor_only: true }
    :lower_limit => Pallet { ..self, max_load_kg: Kilograms((@max_load_kg else 900).ceil_div(2)) }
  }
}

test "a stricter mark never shortens an ordinary load" (
  load: OrdinaryLoad,
  choice: u8,
  mark: Mark,
) {
  sketches = load.sketches()
  pallets = pallets_from(sketches)

  // A whole kind is marked, so that there's never a fourth.
  chosen = sketches[Int(choice) % sketches.size]
  stricter = List.filled_by(pallets.size, at => {
    if sketches[at] == chosen { pallets[at].marked(mark) } else { pallets[at] }
  })

  expect floor_of(stricter) >= floor_of(pallets)
}

type AnyPallets = List<Pallet> where 1 <= it.size <= 9

// The claims say nothing about a call that panics, as one would if the row search went wrong.
test "pallets of any size are arranged, and no row is longer than it needs to be" (
  drawn: AnyPallets,
  least: Trailer,
) {
  var trailer = Trailer { ..endless, width_cm: least.width_cm, height_cm: least.height_cm }
  var pallets = List<Pallet>()
  for at, pallet in drawn {
    pallets.push(Pallet { ..pallet, id: "P{at}" })
    trailer.width_cm = max(trailer.width_cm, min(pallet.length_cm, pallet.width_cm))
    trailer.height_cm = max(trailer.height_cm, pallet.height_cm)
  }

  plan = arrange(pallets, trailer) catch refusal {
    expect refusal is :too_heavy(_) | :too_long(_)
    return
  }

  for row in plan.rows {
    expect row.length_cm == 1
      or not Row { ..row, length_cm: row.length_cm - 1 }.fits(trailer.width_cm)
  }
}

test "the largest numbers don't overflow" {
  most = Int.max_value()
  trailer = Trailer { length_cm: most, width_cm: most, height_cm: most, payload_kg: most }
  pallets = List.filled_by(20, at => {
    Pallet { ..euro("P{at}", most), length_cm: most, width_cm: most - at }
  })

  expect arrange(pallets, trailer) fails :maybe_too_long(_)
}
