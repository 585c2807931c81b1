// Why the shares of a toll or a fare never add up to more than all of it.
part of tolls

// Together, the loads never pay more than the whole truck does.
pub proof fn shares_stay_within_whole(
  sharing: Sharing,
  cost: Money,
  payers: [Payer],
  payload_kg: Int,
) {
  require sharing.is_for(cost, payers, payload_kg)
  claim cost.covers(
    sharing.due_in(:pln, cost, payers),
    sharing.due_in(:eur, cost, payers),
    sharing.pln_per_eur,
  )

  (grosze, cents) = (sharing.due_in(:pln, cost, payers), sharing.due_in(:eur, cost, payers))
  prove grosze >= 0 and cents >= 0
  if sharing.rounding is :down {
    // Each currency's loads pay no more than they would as one load.
    shares_round_down(sharing, :pln, cost, payers)
    shares_round_down(sharing, :eur, cost, payers)  // The same goes for the euros.
    (in_pln, in_eur) = (count_in(:pln, payers), count_in(:eur, payers))
    covers_parts_rounded_down(
      cost, grosze, cents, in_pln, in_eur, sharing.of_kg, sharing.pln_per_eur,
    )
  } else {
    prove if sharing.due_aboard(:pln, cost, payers) is none { grosze == 0 }
    prove if sharing.due_aboard(:eur, cost, payers) is none { cents == 0 }
    if sharing.pln_per_eur is some(rate)
        and sharing.due_aboard(:pln, cost, payers) is not none
        and sharing.due_aboard(:eur, cost, payers) is not none {
      covers_its_worth(cost, grosze, cents, rate)
    }
  }
}

spec fn count_in(currency: Currency, payers: [Payer]) -> Int {
  payers.sum(payer => if payer.currency == currency { payer.kg } else { 0 })
}

proof fn shares_round_down(sharing: Sharing, currency: Currency, cost: Money, payers: [Payer]) {
  require sharing.rounding is :down
  claim sharing.due_in(currency, cost, payers)
    <= sharing.due(cost, count_in(currency, payers), currency)
  decreases payers.size

  if payers.size > 0 {
    exchange = Exchange { target: currency, pln_per_eur: sharing.pln_per_eur }
    shares_round_down(sharing, currency, cost, payers[1..])
    parts_round_down(exchange, cost, payers[0].kg, count_in(currency, payers[1..]), sharing.of_kg)
  }
}
