import ./samples { usual_rates }

// What a quarter of the truck pays, in złoty.
fn priced(section: Section, chargeable_kg: Int = 6000) -> Leg {
  rates = usual_rates()
  exchange = Exchange { target: :pln, pln_per_eur: 4.3 }
  Tariff { rates, chargeable_kg, share: Share { kg: 6000, of_kg: 24_000 }, exchange }.price(section)
}

test "a weight on a band's limit pays that band's rate" {
  road = Road { country: "PL", km: 100.5 }
  expect priced(:road(road), 1500)
    == :road(RoadLeg { road, per_km: 1.1, freight: 110.55, toll_share: 0 })
  expect priced(:road(road), 1501)
    == :road(RoadLeg { road, per_km: 2.2, freight: 221.1, toll_share: 0 })
}

test "a road with no rate is refused" {
  expect priced(:road(Road { country: "CZ", km: 1 })) fails :unknown_country("CZ")
  expect priced(:road(Road { country: "SE", km: 1 }), 6001) fails :above_rate_table("SE", 6001)
}

test "tolls and fares are shared, from their own currencies" {
  road = Road { country: "SE", km: 10, toll: Money { amount: 100, currency: :eur } }
  expect priced(:road(road)) == :road(RoadLeg { road, per_km: 3, freight: 30, toll_share: 107.5 })

  ferry = Ferry { name: "Ystad", fare: Money { amount: 2000.02, currency: :pln } }
  expect priced(:ferry(ferry)) == :ferry(FerryLeg { ferry, fare_share: 500.01 })
}
