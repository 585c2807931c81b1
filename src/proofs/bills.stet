// Carries what's known of each section's sharing over to the customers' bills.
part of bills

proof fn bill_is_no_dearer(
  bill: Bill,
  own: OwnQuote,
  sharings: [Sharing],
  route: [Section],
  payload_kg: Kilograms,
  pln_per_eur: ExchangeRate?,
) {
  require own.is_on(route, payload_kg, pln_per_eur)
  require bill.follows(own.quote), bill.is_shared_by(own.quote, sharings)
  require every sharing in sharings {
    sharing.pln_per_eur == pln_per_eur and sharing.of_kg >= payload_kg
  }

  claim 0 <= bill.total <= own.quote.total

  (legs, kg) = (own.quote.legs, own.quote.share.kg)
  exchange = Exchange { target: own.quote.currency, pln_per_eur }
  prove every at, each in bill.legs { each.leg.shared_line() <= legs[at].shared_line() } by {
    if legs[at].whole_cost() is some(cost) {
      sharing = sharings[at]
      smaller_part_is_due_no_more(exchange, cost, kg, payload_kg, sharing.of_kg, sharing.rounding)
    }
  }

  // Each share is no more than the own job's, and all the other lines are the same.
  prove every at, each in bill.legs { each.leg.freight_line() == legs[at].freight_line() }
}

proof fn section_is_shared(
  bills: [Bill],
  loads: [OwnQuote],
  sharings: [Sharing],
  route: [Section],
  at: Size,
  payload_kg: Kilograms,
  pln_per_eur: ExchangeRate?,
) {
  require at < route.size, sharings.size == route.size, bills.size == loads.size
  require every own in loads { own.is_on(route, payload_kg, pln_per_eur) }
  require every load, bill in bills {
    bill.follows(loads[load].quote) and bill.is_shared_by(loads[load].quote, sharings)
  }

  require is_sharing(sharings[at], loads, at, route[at].cost(), payload_kg, pln_per_eur)
  claim is_shared_right(bills, at, route[at].cost(), payload_kg, pln_per_eur)
  claim if route[at].cost() is some(cost) { is_within_whole(bills, at, cost, pln_per_eur) }

  sharing = sharings[at]
  payers = loads.map(own => own.payer_on(at))
  prove every load, bill in bills {
    bill.paid_on(at) == sharing.due_of(route[at].cost(), payers[load].kg, bill.currency)
  }

  if route[at].cost() is some(cost) {
    currency_is_shared(:pln, bills, payers, sharing, at, cost, payload_kg)
    currency_is_shared(:eur, bills, payers, sharing, at, cost, payload_kg)
    shares_stay_within_whole(sharing, cost, payers, payload_kg)
  }
}

// One currency's sums are the same by the bills as by the section's payers.
proof fn currency_is_shared(
  currency: Currency,
  bills: [Bill],
  payers: [Payer],
  sharing: Sharing,
  at: Size,
  cost: Money,
  payload_kg: Kilograms,
) {
  require bills.size == payers.size
  require every load, bill in bills {
    bill.count_on(at, payload_kg) == payers[load].kg
      and bill.currency == payers[load].currency
      and bill.paid_on(at) == sharing.due(cost, payers[load].kg, bill.currency)
  }

  spec exchange = Exchange { target: currency, pln_per_eur: sharing.pln_per_eur }
  spec usual = Sharing { ..sharing, rounding: :to_nearest }
  claim paid_in(currency, bills, at) == sharing.due_in(currency, cost, payers)
  claim rounded_shares(bills, at, cost, payload_kg, sharing.of_kg, exchange)
    == usual.due_aboard(currency, cost, payers)
}
