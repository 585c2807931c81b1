import ./models { has_a_permitted_order, is_permitted }
import ./samples { Sketch, alike_pallets_from, euro, pallets_from, unstackable }

// Shows each stack from the floor upward, as in "a/b c".
fn stacked(pallets: [Pallet]) -> Text {
  stack_up(pallets, 270, :restricted)
    .map(stack => stack.pallets.map(pallet => pallet.id).join("/"))
    .join(" ")
}

test "a stack may reach the roof, but not pass it" {
  expect stacked([euro("a", 90), euro("b", 90), euro("c", 90)]) == "a/b/c"
  expect stacked([euro("a", 91), euro("b", 90), euro("c", 90)]) == "a/b c"
}

test "nothing goes on an unstackable pallet, but it may ride on top" {
  expect stacked([unstackable(euro("a")), unstackable(euro("b"))]) == "a b"
  expect stacked([unstackable(euro("a")), euro("b")]) == "b/a"
}

test "pallets that can go anywhere are paired with those that can't" {
  free = [euro("a"), euro("b")]
  others = [euro("x"), euro("y")]
  expect stacked(others.map(pallet => unstackable(pallet)) + free) == "a/x b/y"
  expect stacked(others.map(pallet => Pallet { ..pallet, floor_only: true }) + free) == "x/a y/b"
}

test "tall pallets are paired with short ones" {
  expect stacked([euro("a"), euro("b"), euro("x", 170), euro("y", 170)]) == "x/a y/b"
}

test "the heavier pallet goes lower" {
  expect stacked([euro("a", 90, 100), euro("b", 80, 500), euro("c", 70, 300)]) == "b/c/a"
}

test "a pallet is turned to match the one below, and never overhangs it" {
  expect stacked([euro("a"), Pallet { ..euro("b"), length_cm: 80, width_cm: 120 }]) == "a/b"
  expect stacked([euro("a"), Pallet { ..euro("b"), length_cm: 90, width_cm: 90 }]) == "a b"
}

test "a load limit counts everything above the pallet" {
  base = Pallet { ..euro("a", 50), floor_only: true }
  rest = [euro("b", 50), euro("c", 50)]
  expect stacked([Pallet { ..base, max_load_kg: 600 }, rest[0], rest[1]]) == "a/b/c"
  expect stacked([Pallet { ..base, max_load_kg: 599 }, rest[0], rest[1]]) == "a/b c"
}

test "the order of the pallets makes no difference" (sketches: List<Sketch>) {
  pallets = pallets_from(sketches)
  expect stacked(pallets) == stacked(pallets.reversed())
}

test "each stack is permitted, and none could go on another" (
  sketches: List<Sketch>,
  priority: Priority,
) {
  stacks = stack_up(pallets_from(sketches), 270, priority)
  for lower in stacks {
    expect is_permitted(lower.pallets)
    expect stacks.all(upper => upper == lower or not is_permitted(lower.pallets + upper.pallets))
  }
}

type Few = List<Sketch> where 3 <= it.size <= 8

test "no two stacks could be made into one, in any order" (sketches: Few, priority: Priority) {
  // A stack's order matters most when every pallet has a load limit.
  pallets = alike_pallets_from(sketches.map(sketch => {
    Sketch { ..sketch, max_load: sketch.max_load else sketch.length }
  }))

  stacks = stack_up(pallets, 270, priority)
  for at, stack in stacks {
    for earlier in stacks[..at] {
      expect not has_a_permitted_order(earlier.pallets + stack.pallets, [])
    }
  }
}

// Tries every swap that would take a heavier pallet down.
fn could_be_lowered(pallets: [Pallet]) -> Bool {
  for lower in 0..pallets.size {
    for upper in lower + 1..pallets.size {
      var swapped = copy pallets
      swapped.swap(lower, upper)
      if swapped[lower].weight_kg > swapped[upper].weight_kg and is_permitted(swapped) {
        return true
      }
    }
  }

  false
}

test "a stack is reordered just when its weight could be lower" (
  sketches: List<Sketch>,
  priority: Priority,
) {
  for stack in stack_up(alike_pallets_from(sketches), 270, priority) {
    var lowered = copy stack
    lowered.put_weight_low()
    expect is_permitted(lowered.pallets) and not could_be_lowered(lowered.pallets)
    expect (lowered != stack) == could_be_lowered(stack.pallets)
  }
}
