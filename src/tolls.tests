import ./samples { eur, pln }

type Counts = List<u16>

// The shares of loads that pay in złoty, and then of those that pay in euros.
fn shares(cost: Money, in_pln: Counts, payload_kg: Kilograms, in_eur: Counts = []) -> List<Amount> {
  payers =
    in_pln.map(kg => Payer { kg, currency: :pln }) + in_eur.map(kg => Payer { kg, currency: :eur })
  sharing = sharing_of(cost, payers, payload_kg, 4.3)
  payers.map(payer => sharing.share_of(cost, payer))
}

test "loads that count as less than the payload pay their parts of it" {
  expect shares(pln(120), [1400, 2800], 24_000) == [7, 14]
}

test "loads that count as more than the payload share the whole" {
  expect shares(pln(120), [16_000, 11_200, 4200], 24_000) == [61.15, 42.8, 16.05]
  expect shares(eur(500), [16_000, 11_200], 24_000) == [1264.71, 885.29]
}

test "all the shares are rounded down, just if they'd pass the whole" {
  expect shares(pln(200), [7000, 7000, 7000], 21_000) == [66.66, 66.66, 66.66]
  expect shares(pln(200), [7000, 14_000], 21_000) == [66.67, 133.33]
  expect shares(pln(0.05), [3, 3, 3], 10) == [0.01, 0.01, 0.01]
}

test "the whole is rounded to the nearest too, before it's compared" {
  // It's 8.6 grosze, which the whole truck pays as 9.
  expect shares(eur(0.02), [1, 1, 1], 3) == [0.03, 0.03, 0.03]
}

test "a whole that's too large to hold may still be shared" {
  fare = Money { amount: Amount.units(Int.max_value()), currency: :eur }
  expect shares(fare, [1, 1], 43) == [Amount.units(922_337_203_685_477_581); 2]
}

test "a section with nobody aboard needs no exchange rate" {
  off = [Payer { kg: 0, currency: :eur }; 2]
  expect sharing_of(pln(120), off, 24_000, none).of_kg == 24_000
}

test "a share is converted straight into its load's currency" {
  // It's 6.47 grosze, or 1.505 cents. By way of 0.06 PLN it would be 0.01 EUR.
  expect shares(pln(6.47), [1], 100, in_eur: [1]) == [0.06, 0.02]

  // By way of 29.17 EUR, it would be 125.43 PLN.
  expect shares(eur(500), [1400], 24_000, in_eur: [1400]) == [125.42, 29.17]
}

test "shares in both currencies are all rounded down, just if they'd be worth more than the whole" {
  // Alone in either currency, the halves would be 50.00 PLN and 11.63 EUR, which is 50.009 PLN.
  expect shares(pln(100), [1], 2, in_eur: [1]) == [50, 11.62]

  // These are worth 199.99 PLN, though all in złoty they'd be rounded down.
  expect shares(pln(200), [1, 1], 3, in_eur: [1]) == [66.67, 66.67, 15.5]

  // They may be worth exactly the whole.
  expect shares(pln(0.86), [499], 1000, in_eur: [501]) == [0.43, 0.1]
}

test "a load that's off doesn't change how the others' shares are rounded" {
  // The whole truck pays 27.91 EUR, which is worth a little more than the toll.
  expect shares(pln(120), [0], 10, in_eur: [10]) == [0, 27.91]
}
