// Why `strongest_first` is the only order that has to be tried, and which changes keep a stack
// sound.
part of stacks

proof fn rules_survive_removal(pallets: [Pallet], at: Int) {
  require 0 <= at < pallets.size, keeps_stacking_rules(pallets)
  claim keeps_stacking_rules(pallets.without(at))

  rest = pallets.without(at)
  prove every level in 0..rest.size {
    if rest[level].max_load_kg is some(limit) { weight_from(rest, level + 1) <= limit }
  } by {
    weight_after_removal(pallets, at, level + 1)
  }
}

proof fn weight_after_removal(pallets: [Pallet], at: Int, level: Int) {
  require 0 <= at < pallets.size, 0 <= level < pallets.size
  claim weight_from(pallets.without(at), level)
    == weight_from(pallets, level) - pallets[max(at, level)].weight_kg
  decreases pallets.size - level

  if level < pallets.size - 1 { weight_after_removal(pallets, at, level + 1) }
}

// The strongest pallet can do whatever the base of a permitted order does. Without it, that order
// is still permitted, so the same goes for each level above.
proof fn strongest_order_keeps_rules(sorted: [Pallet], order: [Pallet]) {
  require is_permutation(sorted, order), is_strongest_first(sorted)
  require order.size >= 1, keeps_stacking_rules(order)
  claim sorted.size == order.size and sorted[0].footprint() == order[0].footprint()
  claim keeps_stacking_rules(sorted)
  decreases order.size

  at = order.find(sorted[0]) else never
  prove rank(sorted[0]) <= rank(order[0])
  prove every level in 0..order.size { lies_within(order[level], order[0]) }
  prove sorted[0].footprint() == order[0].footprint()
  if order.size > 1 {
    rest = order.without(at)
    rules_survive_removal(order, at)
    strongest_order_keeps_rules(sorted[1..], rest)

    // Any of the others may stand on the strongest.
    prove every pallet in rest { may_stand_on(pallet, sorted[0]) }
    prove rest.has(sorted[1..][0])

    // Either base weighs the same together with its load, so the stronger one can bear its own.
    permutation_sum(sorted, order, pallet => pallet.weight_kg)
  }
}

// Taking a pallet out leaves a stack that's permitted, and no larger.
pub spec fn Stack.without(self, level: Int) -> Stack {
  require @pallets.size >= 2, 0 <= level < @pallets.size
  claim result.pallets == @pallets.without(level) and lies_within(result.pallets[0], @pallets[0])

  proof rules_survive_removal(@pallets, level)

  Stack { pallets: @pallets.without(level) }
}

// So does easing a pallet's marks, or making it lighter.
pub spec fn Stack.loosened(self, level: Int, pallet: Pallet) -> Stack {
  require 0 <= level < @pallets.size, pallet.is_no_stricter_than(@pallets[level])
  claim result.pallets == @pallets.with_item_at(level, pallet)

  pallets = @pallets.with_item_at(level, pallet)
  prove every from in 0..=pallets.size { weight_from(pallets, from) <= weight_from(@pallets, from) }
  Stack { pallets }
}
