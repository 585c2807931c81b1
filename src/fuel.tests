fn at_price(current_price: DieselPrice) -> Diesel {
  Diesel { base_price: 5, current_price, percent_of_freight: 30 }
}

test "diesel that moves by 10% moves the freight by 3%" {
  expect at_price(5.5).adjustment(1000) == 30
  expect at_price(5).adjustment(1000) == 0
  expect at_price(4.5).adjustment(1000) == -30
}

test "a rise and a fall round alike" {
  expect at_price(5.5).adjustment(0.5) == 0.02
  expect at_price(4.5).adjustment(0.5) == -0.02
}

test "an adjustment that's too large to hold is refused" {
  expect at_price(500).adjustment(Amount.units(Int.max_value())) fails :number_too_large
}
