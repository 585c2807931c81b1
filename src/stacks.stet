// Puts pallets on top of each other, where that's permitted.

must not panic

part proofs/stacks

import ./cargo { Centimetres, Footprint, Pallet, total_height, total_weight }

// Pallets from the floor upward, with their long sides parallel. A lone pallet is a stack too.
pub type Stack { pub readonly pallets: List<Pallet> } where pallets.size >= 1
  claim keeps_stacking_rules(@pallets)

pub spec fn keeps_stacking_rules(pallets: [Pallet]) -> Bool {
  keeps_marks(pallets) and has_no_overhang(pallets) and keeps_load_limits(pallets)
}

// Nothing stands on an unstackable pallet, and a floor-only pallet stands on nothing.
spec fn keeps_marks(pallets: [Pallet]) -> Bool {
  every level in 1..pallets.size {
    pallets[level - 1].stackable and not pallets[level].floor_only
  }
}

spec fn has_no_overhang(pallets: [Pallet]) -> Bool {
  every level in 1..pallets.size { lies_within(pallets[level], pallets[level - 1]) }
}

spec fn keeps_load_limits(pallets: [Pallet]) -> Bool {
  every level in 0..pallets.size {
    if pallets[level].max_load_kg is some(limit) {
      pallets[level + 1..].sum(above => above.weight_kg) <= limit
    }
  }
}

spec fn lies_within(upper: Pallet, lower: Pallet) -> Bool {
  (upper.length_cm <= lower.length_cm and upper.width_cm <= lower.width_cm)
    or (upper.length_cm <= lower.width_cm and upper.width_cm <= lower.length_cm)
}

pub spec fn Stack.height(self) -> Int { @pallets.sum(pallet => pallet.height_cm) }

// No pallet is above a lighter one with which it could change places.
pub spec fn Stack.has_weight_low(self) -> Bool {
  every lower in 0..@pallets.size {
    every upper in lower + 1..@pallets.size {
      if @pallets[upper].weight_kg > @pallets[lower].weight_kg {
        not keeps_stacking_rules(@pallets.swapped(lower, upper))
      }
    }
  }
}

// It has the same pallets, and takes the same space.
pub spec fn Stack.is_reordering_of(self, other: Stack) -> Bool {
  @pallets.size == other.pallets.size
    and is_permutation(@pallets, other.pallets)
    and @pallets[0].has_sides(other.pallets[0].length_cm, other.pallets[0].width_cm)
    and @height() == other.height()
}

pub spec fn times_stacked(stacks: [Stack], pallet: Pallet) -> Int {
  stacks.sum(stack => stack.pallets.count_of(pallet))
}

pub fn Stack.new(take pallet: Pallet) -> Stack { Stack { pallets: [pallet] } }

pub fn Stack.footprint(self) -> Footprint {
  claim @pallets[0].has_sides(result.long_cm, result.short_cm)

  @pallets[0].footprint()
}

fn Stack.top(self) -> read Pallet { @pallets[@pallets.size - 1] }

fn may_stand_on(upper: Pallet, lower: Pallet) -> Bool {
  lower.stackable
    and not upper.floor_only
    and upper.footprint().long_cm <= lower.footprint().long_cm
    and upper.footprint().short_cm <= lower.footprint().short_cm
}

fn can_bear(pallet: Pallet, above: [Pallet], extra_kg: Int = 0) -> Bool {
  limit = pallet.max_load_kg else return true
  total_weight(above) + extra_kg <= limit
}

// Whether the pallet may go in at this level, lifting those that are there and above.
fn Stack.admits_at(self, level: Size, pallet: Pallet) -> Bool {
  require level <= @pallets.size

  (level == 0 or may_stand_on(pallet, @pallets[level - 1]))
    and (level == @pallets.size or may_stand_on(@pallets[level], pallet))
    and can_bear(pallet, @pallets[level..])
    and every below in 0..level {
      can_bear(@pallets[below], @pallets[below + 1..], pallet.weight_kg)
    }
}

// Returns the lowest permitted level that has only lighter pallets above it, or failing that the
// highest permitted one. This affects which later pallets fit, and so the price. It can leave a
// light pallet under a heavy one, which `put_weight_low` mends once the stack is complete.
fn Stack.level_for(self, pallet: Pallet) -> Size? {
  claim if result is some(level) { level <= @pallets.size and @admits_at(level, pallet) }

  var found: Size? = none
  for level in 0..=@pallets.size {
    if not @admits_at(level, pallet) { continue }
    found = level
    if @pallets[level..].all(above => above.weight_kg < pallet.weight_kg) { break }
  }

  found
}

// Returns false if the stack has no place for the pallet.
fn Stack.add(edit self, pallet: Pallet, roof_cm: Centimetres) -> Bool {
  claim if result { @height() <= roof_cm } else { self == old self }
  claim if result {
    every other: Pallet {
      @pallets.count_of(other) == (old @pallets).count_of(other) + [pallet].count_of(other)
    }
  }

  if total_height(@pallets) + pallet.height_cm > roof_cm { return false }
  level = @level_for(pallet) else return false
  @pallets.insert(level, pallet)
  true
}

fn add_to_first_with_room(edit stacks: List<Stack>, pallet: Pallet, roof_cm: Centimetres) {
  proved require pallet.height_cm <= roof_cm, every stack in stacks { stack.height() <= roof_cm }
  claim every stack in stacks { stack.height() <= roof_cm }
  claim every other: Pallet {
    times_stacked(stacks, other) == times_stacked(old stacks, other) + [pallet].count_of(other)
  }

  for at in 0..stacks.size {
    if stacks[at].add(pallet, roof_cm) { return }
  }

  stacks.push(Stack(pallet))
}

// How high a pallet has to go. Sizes and marks leave no choice. Where they tie, the one that can go
// lower is the one with no load limit, or else the one whose own weight and limit add up to more.
fn rank(pallet: Pallet) -> (Int, Int, Bool, Bool, Bool, i128) {
  footprint = pallet.footprint()
  strength = i128(pallet.weight_kg) + (pallet.max_load_kg else 0)
  (
    -footprint.long_cm,
    -footprint.short_cm,
    not pallet.floor_only,
    not pallet.stackable,
    pallet.max_load_kg is not none,
    -strength,
  )
}

spec fn is_strongest_first(pallets: [Pallet]) -> Bool {
  every lower in 0..pallets.size {
    every upper in lower..pallets.size { rank(pallets[lower]) <= rank(pallets[upper]) }
  }
}

// If any order keeps the stacking rules, this one does.
fn strongest_first(pallets: [Pallet]) -> List<Pallet> {
  claim is_permutation(result, pallets) and is_strongest_first(result)

  pallets.sorted_by(pallet => rank(pallet))
}

pub spec fn is_permitted_order(order: [Pallet], group: [Pallet], roof_cm: Int) -> Bool {
  order.size >= 1
    and is_permutation(order, group)
    and keeps_stacking_rules(order)
    and order.sum(pallet => pallet.height_cm) <= roof_cm
}

// Returns none if no order lets the pallets make one stack under the roof.
pub fn Stack.of_all(group: [Pallet], roof_cm: Centimetres) -> Stack? {
  claim if result is some(stack) {
    stack.height() <= roof_cm and is_permutation(stack.pallets, group)
  }

  claim every order: List<Pallet> {
    if is_permitted_order(order, group, roof_cm) {
      result is some(stack) and stack.footprint() == order[0].footprint()
    }
  }

  if group.is_empty() or total_height(group) > roof_cm { return none }

  pallets = strongest_first(group)
  prove every order: List<Pallet> {
    if is_permitted_order(order, group, roof_cm) {
      keeps_stacking_rules(pallets) and pallets[0].footprint() == order[0].footprint()
    }
  } by {
    strongest_order_keeps_rules(pallets, order)
  }

  is_sound = every level in 1..pallets.size {
    may_stand_on(pallets[level], pallets[level - 1])
      and can_bear(pallets[level - 1], pallets[level..])
  }

  if is_sound { Stack { pallets } } else { none }
}

// Returns none if no order lets all the pallets of the two make one stack.
fn Stack.joined_with(self, other: Stack, roof_cm: Centimetres) -> Stack? {
  claim if result is some(joined) {
    joined.height() <= roof_cm and is_permutation(joined.pallets, @pallets + other.pallets)
  }

  // Most pairs are ruled out here, without the cost of a sort.
  if @pallets[0].floor_only and other.pallets[0].floor_only { return none }
  if not @top().stackable and not other.top().stackable { return none }
  if total_height(@pallets) + total_height(other.pallets) > roof_cm { return none }

  Stack.of_all(@pallets + other.pallets, roof_cm)
}

pub fn join_first_with_room(edit stacks: List<Stack>, stack: Stack, roof_cm: Centimetres) {
  proved require stack.height() <= roof_cm, every each in stacks { each.height() <= roof_cm }
  claim every each in stacks { each.height() <= roof_cm }
  claim every pallet: Pallet {
    times_stacked(stacks, pallet)
      == times_stacked(old stacks, pallet) + stack.pallets.count_of(pallet)
  }

  for at in 0..stacks.size {
    if stacks[at].joined_with(stack, roof_cm) is some(joined) {
      stacks[at] = joined
      return
    }
  }

  stacks.push(stack)
}

// Which pallets get their places first. Neither choice is best for every load.
pub type Priority =
  | restricted  // Those that must be a top or a bottom, before the rest pair off with each other.
  | large       // Those that save the most floor by going on top.

// All that affects stacking has to come before the id, or a pallet's name could change the price.
// The id only makes the plan independent of the input's order.
pub fn in_order(pallets: [Pallet], priority: Priority) -> List<Pallet> {
  claim is_permutation(result, pallets)

  pallets.sorted_by(pallet => {
    can_wait = priority is :restricted and pallet.stackable and not pallet.floor_only
    footprint = pallet.footprint()
    bulk = (-footprint.area(), -pallet.height_cm, -pallet.weight_kg, -footprint.long_cm)
    freedom = (pallet.stackable, not pallet.floor_only, pallet.max_load_kg else Int.max_value())
    (can_wait, bulk, freedom, pallet.id[..])
  })
}

pub fn stack_up(pallets: [Pallet], roof_cm: Centimetres, priority: Priority) -> List<Stack> {
  proved require every pallet in pallets { pallet.height_cm <= roof_cm }
  claim every pallet: Pallet { times_stacked(result, pallet) == pallets.count_of(pallet) }
  claim every stack in result { stack.height() <= roof_cm }

  var stacks = List<Stack>()
  queue = in_order(pallets, priority)
  for at, pallet in queue {
    invariant every other: Pallet { times_stacked(stacks, other) == queue[..at].count_of(other) }

    add_to_first_with_room(edit stacks, pallet, roof_cm)
  }

  // Adding a pallet keeps a stack's order, and another order may bear more. Joining stacks only
  // once they're complete means that it can only free floor.
  var joined = List<Stack>()
  for at, stack in stacks {
    invariant every pallet: Pallet {
      times_stacked(joined, pallet) == times_stacked(stacks[..at], pallet)
    }

    join_first_with_room(edit joined, stack, roof_cm)
  }

  joined
}

spec fn weight_from(pallets: [Pallet], level: Int) -> Int {
  require 0 <= level <= pallets.size

  pallets[level..].sum(pallet => pallet.weight_kg)
}

// Whether `upper` is the heavier of two pallets in a stack, and they may change places. `total_kg`
// is the weight of `lower` and all above it. Only the one that goes down would bear more than now.
fn should_swap(lower: Pallet, upper: Pallet, total_kg: i128) -> Bool {
  if upper.max_load_kg is some(limit) and total_kg > i128(limit) + upper.weight_kg { return false }

  upper.weight_kg > lower.weight_kg
    and upper.stackable
    and not lower.floor_only
    and upper.footprint() == lower.footprint()
}

spec fn Stack.is_settled_at(self, level: Int) -> Bool {
  require 0 <= level < @pallets.size

  every pallet in @pallets[level..] {
    not should_swap(@pallets[level], pallet, total_weight(@pallets[level..]))
  }
}

// Brings down the heaviest pallet that may change places with the one at this level.
fn Stack.settle(edit self, level: Size) {
  require level < @pallets.size
  claim @is_settled_at(level) and @is_reordering_of(old self)
  claim every below in 0..level { @pallets[below] == (old @pallets)[below] }
  claim every below in 0..=level { is_permutation(@pallets[below..], (old @pallets)[below..]) }

  total_kg = total_weight(@pallets[level..])
  for upper in level + 1..@pallets.size {
    invariant keeps_stacking_rules(@pallets) and @is_reordering_of(old self)
    invariant every below in 0..level { @pallets[below] == (old @pallets)[below] }
    invariant every below in 0..=level {
      is_permutation(@pallets[below..], (old @pallets)[below..])
    }

    invariant total_kg == weight_from(@pallets, level)

    // A pallet that was passed over can't displace the heavier one that has since come down.
    invariant every tried in level..upper {
      not should_swap(@pallets[level], @pallets[tried], total_kg)
    }

    if should_swap(@pallets[level], @pallets[upper], total_kg) {
      proof when_swap_is_permitted(@pallets, level, upper, total_kg)
      @pallets.swap(level, upper)
    }
  }
}

// One pass from the floor is enough, since reordering the pallets above a level doesn't change
// which of them may stand there.
pub fn Stack.put_weight_low(edit self) {
  claim @has_weight_low()
  claim @is_reordering_of(old self)

  for level in 0..@pallets.size {
    invariant @is_reordering_of(old self)

    // Settling a level never unsettles one below it.
    invariant every below in 0..level { @is_settled_at(below) }

    spec before = @pallets
    @settle(level)
    prove every below in 0..level { @is_settled_at(below) } by {
      prove is_permutation(@pallets[below..], before[below..])
    }
  }

  proof settled_has_weight_low(self)
}
