const to_pln = Exchange { target: :pln, pln_per_eur: 4.3 }
const to_eur = Exchange { target: :eur, pln_per_eur: 4.3 }

fn grosze(numerator: Size, denominator: Size = 1) -> Unrounded {
  Unrounded { numerator, denominator, currency: :pln }
}

fn cents(numerator: Size, denominator: Size = 1) -> Unrounded {
  Unrounded { numerator, denominator, currency: :eur }
}

test "sums are converted both ways" {
  expect to_pln.convert(cents(10_000)) == 430
  expect to_eur.convert(grosze(10_000)) == 23.26
}

test "a sum is rounded once, after it's converted, and a half goes up" {
  expect to_pln.convert(grosze(5, 2)) == 0.03
  expect to_pln.convert(grosze(249, 100)) == 0.02
  expect to_pln.convert(cents(1, 2)) == 0.02
}

test "an exchange rate is needed only to convert" {
  no_rate = Exchange { target: :eur, pln_per_eur: none }
  expect no_rate.convert(cents(150)) == 1.5
  expect no_rate.convert(grosze(150)) fails :no_exchange_rate
}

test "a sum that's too large to hold is refused" {
  numerator = each(i128(Int.max_value()), i128.max_value())
  expect to_pln.convert(Unrounded { ..cents(0), numerator }) fails :number_too_large
}

test "payments whose worth overflows are more than any sum" {
  most = Money { amount: Amount.units(Int.max_value()), currency: :eur }
  rate = ExchangeRate.units(Int.max_value())
  expect not is_overpaid(most, 0, Int.max_value(), rate)
  expect is_overpaid(most, 1, Int.max_value(), rate)
  expect is_overpaid(most, i128.max_value(), 0, rate)
    and is_overpaid(most, 0, i128.max_value(), rate)
}
