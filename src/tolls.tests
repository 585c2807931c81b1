import ./money { Currency, ExchangeRate, Price }

const to_pln = Exchange { target: :pln, pln_per_eur: 4.3 }

fn pln(amount: Price) -> Money { Money { amount, currency: :pln } }

type Counts = List<u16>

fn shares(cost: Money, drawn: Counts, payload_kg: Kilograms) -> List<Amount> {
  counts = drawn.map(kg => Count(kg))
  sharing = sharing_of(cost, counts, payload_kg, to_pln)
  counts.map(kg => sharing.share_of(cost, kg))
}

test "loads that count as less than the payload pay their parts of it" {
  expect shares(pln(120), [1400, 2800], 24_000) == [7, 14]
}

test "loads that count as more than the payload share the whole" {
  expect shares(pln(120), [16_000, 11_200, 4200], 24_000) == [61.15, 42.8, 16.05]
  expect shares(Money { amount: 500, currency: :eur }, [16_000, 11_200], 24_000)
    == [1264.71, 885.29]
}

test "all the shares are rounded down, just if they'd pass the whole" {
  expect shares(pln(200), [7000, 7000, 7000], 21_000) == [66.66, 66.66, 66.66]
  expect shares(pln(200), [7000, 14_000], 21_000) == [66.67, 133.33]
  expect shares(pln(0.05), [3, 3, 3], 10) == [0.01, 0.01, 0.01]
}

test "the whole is rounded to the nearest too, before it's compared" {
  // It's 8.6 grosze, which the whole truck pays as 9.
  expect shares(Money { amount: 0.02, currency: :eur }, [1, 1, 1], 3) == [0.03, 0.03, 0.03]
}

test "a whole that's too large to hold may still be shared" {
  fare = Money { amount: Amount.units(Int.max_value()), currency: :eur }
  expect shares(fare, [1, 1], 43) == [Amount.units(922_337_203_685_477_581); 2]
}

test "a section with nobody aboard needs no exchange rate" {
  no_rate = Exchange { target: :eur, pln_per_eur: none }
  expect sharing_of(pln(120), [0, 0], 24_000, no_rate).of_kg == 24_000
}
