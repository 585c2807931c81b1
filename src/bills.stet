// What each customer pays on a trip. It's their own job's quote, with its tolls and fares shared.

must only panic explicitly

part proofs/bills

import ./cargo { Kilograms }
import ./money {
  Amount, Currency, Exchange, ExchangeRate, Money, Rounding, smaller_part_is_due_no_more,
}
import ./quotes { Quote }
import ./route { FerryLeg, Leg, RoadLeg, Section, Share }
import ./tolls { Payer, Sharing, shares_stay_within_whole, sharing_of }
import ./weights { Weights }

// A load's own job, as it's quoted alone. It has a leg for each section up to the load's last.
pub data OwnQuote { customer: Text, quote: Quote }

// A section's charges, and the part of its toll or fare that they include.
pub data TripLeg { leg: Leg, share: Share }

pub data Bill {
  customer: Text,
  currency: Currency,    // That of their own job, and of all their charges.
  floor_length_cm: Int,  // That of their own job's rows, which is what they're charged for.
  weights: Weights,
  legs: List<TripLeg>,  // From the start to their last section.
  fuel_adjustment: Amount,
  total: Amount,
}

// Only its shares differ from the own job's quote, and its total is the sum of its lines.
pub spec fn Bill.follows(self, own: Quote) -> Bool {
  @currency == own.currency
    and @floor_length_cm == own.plan.floor_length_cm
    and @weights == own.weights
    and @fuel_adjustment == own.fuel_adjustment
    and @legs.size == own.legs.size
    and (every at, each in @legs { each.leg.differs_only_in_share(own.legs[at]) })
    and @total.units
      == @legs.sum(each => each.leg.freight_line())
        + @legs.sum(each => each.leg.shared_line())
        + @fuel_adjustment.units
}

// What it counts as on the section at this position, and what it pays of that toll or fare.
spec fn Bill.count_on(self, at: Int, payload_kg: Int) -> Int {
  if 0 <= at < @legs.size { min(@weights.chargeable_kg, payload_kg) } else { 0 }
}

spec fn Bill.paid_on(self, at: Int) -> Int {
  if 0 <= at < @legs.size { @legs[at].leg.shared_line() } else { 0 }
}

// What the customers in one currency pay together of the toll or fare at this position.
spec fn paid_in(currency: Currency, bills: [Bill], at: Int) -> Int {
  bills.sum(bill => if bill.currency == currency { bill.paid_on(at) } else { 0 })
}

// Together, the customers pay no more of it than the whole truck does.
pub spec fn is_within_whole(bills: [Bill], at: Int, cost: Money, rate: ExchangeRate?) -> Bool {
  cost.covers(paid_in(:pln, bills, at), paid_in(:eur, bills, at), rate)
}

// What those aboard would pay together in the exchange's currency, with each share rounded to the
// nearest. It's none if none of them pays in that currency.
spec fn rounded_shares(
  bills: [Bill],
  at: Int,
  cost: Money,
  payload_kg: Int,
  of_kg: Int,
  exchange: Exchange,
) -> Int? {
  currency = exchange.target
  if not bills.any(bill => bill.currency == currency and bill.count_on(at, payload_kg) > 0) {
    return none
  }

  bills.sum(bill => if bill.currency == currency {
    exchange.part_due(cost, bill.count_on(at, payload_kg), of_kg, :to_nearest)
  } else {
    0
  })
}

// The rule for sharing one section's toll or fare.
pub spec fn is_shared_right(
  bills: [Bill],
  at: Int,
  cost: Money?,
  payload_kg: Int,
  pln_per_eur: ExchangeRate?,
) -> Bool {
  of_kg = max(payload_kg, bills.sum(bill => bill.count_on(at, payload_kg)))
  shows_fractions = every bill in bills {
    if 0 <= at < bill.legs.size {
      bill.legs[at].share.kg == bill.count_on(at, payload_kg) and bill.legs[at].share.of_kg == of_kg
    }
  }

  whole = cost else return shows_fractions and every bill in bills { bill.paid_on(at) == 0 }
  grosze =
    rounded_shares(bills, at, whole, payload_kg, of_kg, Exchange { target: :pln, pln_per_eur })
  cents =
    rounded_shares(bills, at, whole, payload_kg, of_kg, Exchange { target: :eur, pln_per_eur })
  rounding: Rounding = if whole.is_passed_by(grosze, cents, pln_per_eur) {
    :down
  } else {
    :to_nearest
  }

  shows_fractions and every bill in bills {
    exchange = Exchange { target: bill.currency, pln_per_eur }
    bill.paid_on(at) == exchange.part_due(whole, bill.count_on(at, payload_kg), of_kg, rounding)
  }
}

// It's priced as a job on the route's first sections is.
pub spec fn OwnQuote.is_on(
  self,
  route: [Section],
  payload_kg: Int,
  pln_per_eur: ExchangeRate?,
) -> Bool {
  quote = @quote
  exchange = Exchange { target: quote.currency, pln_per_eur }
  quote.share.kg == min(quote.weights.chargeable_kg, payload_kg)
    and quote.total.units
      == quote.legs.sum(leg => leg.freight_line())
        + quote.legs.sum(leg => leg.shared_line())
        + quote.fuel_adjustment.units
    and quote.legs.sum(leg => leg.freight_line()) + quote.fuel_adjustment.units >= 0
    and quote.legs.size <= route.size
    and every at, leg in quote.legs {
      leg.whole_cost() == route[at].cost()
        and leg.shared_line()
          == if leg.whole_cost() is some(cost) {
            exchange.part_due(cost, quote.share.kg, payload_kg, :to_nearest)
          } else {
            0
          }
    }
}

fn shared_leg(own: Leg, payer: Payer, sharing: Sharing) -> TripLeg {
  require payer.kg <= sharing.of_kg
  claim result.leg.differs_only_in_share(own)
  claim result.leg.shared_line() == sharing.due_of(own.whole_cost(), payer.kg, payer.currency)
    and result.leg.shared_line() >= 0
  claim result.share.kg == payer.kg and result.share.of_kg == sharing.of_kg

  leg: Leg = match own {
    :road(charged) => {
      toll_share = if charged.road.toll is some(toll) {
        sharing.share_of(toll, payer)
      } else {
        Amount(0)
      }

      :road(RoadLeg { ..charged, toll_share })
    }
    :ferry(charged) =>
      :ferry(FerryLeg { ..charged, fare_share: sharing.share_of(charged.ferry.fare, payer) })
  }

  TripLeg { leg, share: Share { kg: payer.kg, of_kg: sharing.of_kg } }
}

spec fn Bill.is_shared_by(self, own: Quote, sharings: [Sharing]) -> Bool {
  @legs.size <= sharings.size and @legs.size == own.legs.size and every at, each in @legs {
    each.leg.shared_line()
        == sharings[at].due_of(own.legs[at].whole_cost(), own.share.kg, own.currency)
      and each.leg.shared_line() >= 0
      and each.share.kg == own.share.kg
      and each.share.of_kg == sharings[at].of_kg
  }
}

fn bill_for(own: OwnQuote, sharings: [Sharing]) -> Bill {
  proved require own.quote.legs.size <= sharings.size
  proved require every sharing in sharings { own.quote.share.kg <= sharing.of_kg }
  claim result.customer == own.customer and result.follows(own.quote)
  claim result.is_shared_by(own.quote, sharings)

  quote = own.quote
  payer = Payer { kg: quote.share.kg, currency: quote.currency }
  legs = List.filled_by(quote.legs.size, at => shared_leg(quote.legs[at], payer, sharings[at]))
  freight = legs.sum(each => i128(each.leg.freight().units))
  shared_costs = legs.sum(each => i128(each.leg.shared_cost().units))
  units = Int.of(freight + shared_costs + quote.fuel_adjustment.units)
    else panic("it's no more than their own job's total")
  Bill {
    customer: own.customer,
    currency: quote.currency,
    floor_length_cm: quote.plan.floor_length_cm,
    weights: quote.weights,
    legs,
    fuel_adjustment: quote.fuel_adjustment,
    total: Amount.units(units),
  }
}

fn OwnQuote.payer_on(self, at: Size) -> Payer {
  Payer { kg: if at < @quote.legs.size { @quote.share.kg } else { 0 }, currency: @quote.currency }
}

spec fn is_sharing(
  sharing: Sharing,
  loads: [OwnQuote],
  at: Size,
  cost: Money?,
  payload_kg: Int,
  pln_per_eur: ExchangeRate?,
) -> Bool {
  sharing.pln_per_eur == pln_per_eur
    and sharing.is_for(cost, loads.map(own => own.payer_on(at)), payload_kg)
}

fn sharing_on(
  loads: [OwnQuote],
  at: Size,
  cost: Money?,
  payload_kg: Kilograms,
  pln_per_eur: ExchangeRate?,
) -> Sharing {
  proved require loads.sum(own => own.quote.share.kg) <= Int.max_value()
  claim is_sharing(result, loads, at, cost, payload_kg, pln_per_eur)
  claim result.pln_per_eur == pln_per_eur and result.of_kg >= payload_kg

  sharing_of(cost, loads.map(own => own.payer_on(at)), payload_kg, pln_per_eur)
}

pub fn bills_for(
  loads: [OwnQuote],
  route: [Section],
  payload_kg: Kilograms,
  pln_per_eur: ExchangeRate?,
) -> List<Bill> {
  proved require loads.sum(own => own.quote.share.kg) <= Int.max_value()
  proved require every own in loads { own.is_on(route, payload_kg, pln_per_eur) }
  claim result.size == loads.size and every at, bill in result {
    bill.customer == loads[at].customer and bill.follows(loads[at].quote)
  }

  claim every at, section in route {
    is_shared_right(result, at, section.cost(), payload_kg, pln_per_eur)
  }

  // Nobody pays more than for their own job, and together they never pay more than the truck does.
  claim every at, bill in result { 0 <= bill.total <= loads[at].quote.total }
  claim every at, section in route {
    if section.cost() is some(cost) { is_within_whole(result, at, cost, pln_per_eur) }
  }

  sharings = List.filled_by(route.size, at => {
    sharing_on(loads, at, route[at].cost(), payload_kg, pln_per_eur)
  })

  bills = loads.map(own => bill_for(own, sharings))
  prove every at, bill in bills { 0 <= bill.total <= loads[at].quote.total } by {
    bill_is_no_dearer(bill, loads[at], sharings, route, payload_kg, pln_per_eur)
  }

  prove every at, section in route {
    is_shared_right(bills, at, section.cost(), payload_kg, pln_per_eur)
      and if section.cost() is some(cost) { is_within_whole(bills, at, cost, pln_per_eur) }
  } by {
    section_is_shared(bills, loads, sharings, route, at, payload_kg, pln_per_eur)
  }

  bills
}
