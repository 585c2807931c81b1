// Why `strongest_first` is the only order that has to be tried, which changes keep a stack sound,
// and why `put_weight_low` leaves no swap to make.
part of stacks

proof fn rules_survive_removal(pallets: [Pallet], at: Int) {
  require 0 <= at < pallets.size, keeps_stacking_rules(pallets)
  claim keeps_stacking_rules(pallets.without(at))

  rest = pallets.without(at)
  prove every level in 0..rest.size {
    if rest[level].max_load_kg is some(limit) { weight_from(rest, level + 1) <= limit }
  } by {
    weight_after_removal(pallets, at, level + 1)
  }
}

proof fn weight_after_removal(pallets: [Pallet], at: Int, level: Int) {
  require 0 <= at < pallets.size, 0 <= level < pallets.size
  claim weight_from(pallets.without(at), level)
    == weight_from(pallets, level) - pallets[max(at, level)].weight_kg
  decreases pallets.size - level

  if level < pallets.size - 1 { weight_after_removal(pallets, at, level + 1) }
}

// The strongest pallet can do whatever the base of a permitted order does. Without it, that order
// is still permitted, so the same goes for each level above.
proof fn strongest_order_keeps_rules(sorted: [Pallet], order: [Pallet]) {
  require is_permutation(sorted, order), is_strongest_first(sorted)
  require order.size >= 1, keeps_stacking_rules(order)
  claim sorted.size == order.size and sorted[0].footprint() == order[0].footprint()
  claim keeps_stacking_rules(sorted)
  decreases order.size

  at = order.find(sorted[0]) else never
  prove rank(sorted[0]) <= rank(order[0])
  prove every level in 0..order.size { lies_within(order[level], order[0]) }
  if order.size > 1 {
    rest = order.without(at)
    rules_survive_removal(order, at)
    strongest_order_keeps_rules(sorted[1..], rest)

    // Any of the others may stand on the strongest.
    prove every pallet in rest { may_stand_on(pallet, sorted[0]) }
    prove rest.has(sorted[1..][0])

    // Either base weighs the same together with its load, so the stronger one can bear its own.
    permutation_sum(sorted, order, pallet => pallet.weight_kg)
  }
}

// Taking a pallet out leaves a stack that's permitted, and no larger.
pub spec fn Stack.without(self, level: Int) -> Stack {
  require @pallets.size >= 2, 0 <= level < @pallets.size
  claim result.pallets == @pallets.without(level) and lies_within(result.pallets[0], @pallets[0])

  proof rules_survive_removal(@pallets, level)

  Stack { pallets: @pallets.without(level) }
}

// So does easing a pallet's marks, or making it lighter.
pub spec fn Stack.loosened(self, level: Int, pallet: Pallet) -> Stack {
  require 0 <= level < @pallets.size, pallet.is_no_stricter_than(@pallets[level])
  claim result.pallets == @pallets.with_item_at(level, pallet)

  pallets = @pallets.with_item_at(level, pallet)
  prove every from in 0..=pallets.size { weight_from(pallets, from) <= weight_from(@pallets, from) }
  Stack { pallets }
}

proof fn settled_has_weight_low(stack: Stack) {
  require every level in 0..stack.pallets.size { stack.is_settled_at(level) }
  claim stack.has_weight_low()

  pallets = stack.pallets
  prove every lower in 0..pallets.size {
    every upper in lower + 1..pallets.size {
      if pallets[upper].weight_kg > pallets[lower].weight_kg {
        not keeps_stacking_rules(pallets.swapped(lower, upper))
      }
    }
  } by {
    when_swap_is_permitted(pallets, lower, upper, total_weight(pallets[lower..]))
  }
}

proof fn footprints_shrink(pallets: [Pallet], lower: Int, upper: Int) {
  require 0 <= lower <= upper < pallets.size
  claim if has_no_overhang(pallets) { lies_within(pallets[upper], pallets[lower]) }
  decreases upper

  if lower < upper { footprints_shrink(pallets, lower, upper - 1) }
}

proof fn weight_after_swap(pallets: [Pallet], lower: Int, upper: Int, level: Int) {
  require 0 <= lower < upper < pallets.size, 0 <= level <= pallets.size
  claim weight_from(pallets.swapped(lower, upper), level)
    == weight_from(pallets, level)
      + if lower < level <= upper { pallets[lower].weight_kg - pallets[upper].weight_kg } else { 0 }
  decreases pallets.size - level

  if level < pallets.size { weight_after_swap(pallets, lower, upper, level + 1) }
}

// `should_swap` looks at just two pallets, and still agrees with the rules for the whole stack.
proof fn when_swap_is_permitted(pallets: [Pallet], lower: Int, upper: Int, total_kg: i128) {
  require 0 <= lower < upper < pallets.size, keeps_stacking_rules(pallets)
  require total_kg == weight_from(pallets, lower)
  require pallets[upper].weight_kg > pallets[lower].weight_kg
  claim keeps_stacking_rules(pallets.swapped(lower, upper))
    == should_swap(pallets[lower], pallets[upper], total_kg)

  (light, heavy) = (pallets[lower], pallets[upper])
  swapped = pallets.swapped(lower, upper)

  // Only these two marks can be broken by the swap.
  prove keeps_marks(swapped) == (heavy.stackable and not light.floor_only)
  prove has_no_overhang(swapped) == (heavy.footprint() == light.footprint()) by {
    footprints_shrink(swapped, lower, upper)
  }

  if should_swap(light, heavy, total_kg) {
    prove every level in 0..swapped.size {
      if swapped[level].max_load_kg is some(limit) { weight_from(swapped, level + 1) <= limit }
    } by {
      weight_after_swap(pallets, lower, upper, level + 1)
    }
  }
}
