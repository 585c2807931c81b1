import ./samples { Sketch, euro, pallets_from }

test "the check rejects a row that's too wide or too short" {
  stacks = [Stack(euro("a")), Stack(euro("b")), Stack(euro("c"))]
  expect Row { length_cm: 120, stacks }.fits(240)
  expect not Row { length_cm: 120, stacks }.fits(239)
  expect not Row { length_cm: 119, stacks }.fits(240)
  expect Row { length_cm: 80, stacks }.fits(360)
  expect not Row { length_cm: 79, stacks }.fits(360)
}

test "a row is as long as its longest pallet, and fits between the walls" (sketches: List<Sketch>) {
  for row in form_rows(pallets_from(sketches).map(pallet => Stack(pallet)), 245) {
    var length_cm = 0, width_cm = 0
    for stack in row.stacks {
      base = stack.pallets[0]
      along = stack.footprint().along(row.length_cm)
      across = stack.footprint().across(row.length_cm)
      expect [(along, across), (across, along)].has((base.length_cm, base.width_cm))
      length_cm = max(length_cm, along)
      width_cm += across
    }

    expect length_cm == row.length_cm and width_cm <= 245
  }
}
