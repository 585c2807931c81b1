// Why `strongest_first` is the only order that has to be tried, and which changes keep a stack
// sound.
part of stacks

proof fn rules_survive_removal(pallets: [Pallet], at: Int) {
  require 0 <= at < pallets.size, keeps_stacking_rules(pallets)
  claim keeps_stacking_rules(pallets.without(at))

  rest = pallets.without(at)
  prove keeps_marks(rest)
  prove has_no_overhang(rest)
  prove every level in 0..rest.size {
    if rest[level].max_load_kg is some(limit) { weight_from(rest, level + 1) <= limit }
  } by {
    weight_after_removal(pallets, at, level + 1)
  }
}

proof fn weight_after_removal(pallets: [Pallet], at: Int, level: Int) {
  require 0 <= at < pallets.size, 0 <= level < pallets.size
  claim weight_from(pallets.without(at), level)
    == weight_from(pallets, level) - pallets[max(at, level)].weight_kg
  decreases pallets.size - level

  if level < pallets.size - 1 { weight_after_removal(pallets, at, level + 1) }
}

proof fn rules_survive_new_base(pallets: [Pallet]) {
  require pallets.size >= 2, keeps_stacking_rules(pallets[1..])
  require may_stand_on(pallets[1], pallets[0])
  require if pallets[0].max_load_kg is some(limit) { weight_from(pallets, 1) <= limit }
  claim keeps_stacking_rules(pallets)

  prove every level in 1..pallets.size {
    if pallets[level].max_load_kg is some(limit) { weight_from(pallets, level + 1) <= limit }
  } by {
    prove pallets[1..][level - 1] == pallets[level]
    prove pallets[1..][level..] == pallets[level + 1..]
  }
}

// The strongest pallet can do whatever the base of a permitted order does. Without it, that order
// is still permitted, so the same goes for each level above.
proof fn strongest_order_keeps_rules(sorted: [Pallet], order: [Pallet]) {
  require is_permutation(sorted, order), is_strongest_first(sorted)
  require order.size >= 1, keeps_stacking_rules(order)
  claim sorted.size == order.size and sorted[0].footprint() == order[0].footprint()
  claim keeps_stacking_rules(sorted)
  decreases order.size

  permutation_size(sorted, order)
  prove order.has(sorted[0]) and sorted.has(order[0])
  at = order.find(sorted[0]) else never
  prove rank(sorted[0]) <= rank(order[0])
  prove every level in 0..order.size { lies_within(order[level], order[0]) } by {
    footprints_shrink(order, 0, level)
  }

  prove sorted[0].footprint() == order[0].footprint()
  if order.size > 1 {
    rest = order.without(at)
    rules_survive_removal(order, at)
    prove is_permutation(sorted[1..], rest)
    strongest_order_keeps_rules(sorted[1..], rest)
    prove every pallet in rest { may_stand_on(pallet, sorted[0]) }
    prove rest.has(sorted[1..][0])
    permutation_sum(sorted, order, pallet => pallet.weight_kg)
    prove sorted[0].weight_kg + weight_from(sorted, 1) == order[0].weight_kg + weight_from(order, 1)
    rules_survive_new_base(sorted)
  }
}

// Taking a pallet out leaves a stack that's permitted, and no larger.
pub spec fn Stack.without(self, level: Int) -> Stack {
  require @pallets.size >= 2, 0 <= level < @pallets.size
  claim result.pallets == @pallets.without(level) and lies_within(result.pallets[0], @pallets[0])

  proof rules_survive_removal(@pallets, level)

  Stack { pallets: @pallets.without(level) }
}

// So does easing a pallet's marks.
pub spec fn Stack.loosened(self, level: Int, pallet: Pallet) -> Stack {
  require 0 <= level < @pallets.size, pallet.is_no_stricter_than(@pallets[level])
  claim result.pallets == @pallets.with_item_at(level, pallet)

  pallets = @pallets.with_item_at(level, pallet)
  prove every from in 0..=pallets.size { weight_from(pallets, from) == weight_from(@pallets, from) }
  Stack { pallets }
}
