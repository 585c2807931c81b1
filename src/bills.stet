// What each customer pays on a trip. It's their own job's quote, with its tolls and fares shared.

must only panic explicitly

import ./cargo { Kilograms }
import ./money { Amount, Exchange }
import ./quotes { Quote }
import ./route { FerryLeg, Leg, RoadLeg, Section, Share }
import ./tolls { Count, Sharing, sharing_of }
import ./weights { Weights }

// A load's own job, as it's quoted alone. It has a leg for each section up to the load's last.
pub data OwnQuote { customer: Text, quote: Quote }

// A section's charges, and the part of its toll or fare that they include.
pub data TripLeg { leg: Leg, share: Share }

pub data Bill {
  customer: Text,
  floor_length_cm: Int,  // That of their own job's rows, which is what they're charged for.
  weights: Weights,
  legs: List<TripLeg>,  // From the start to their last section.
  fuel_adjustment: Amount,
  total: Amount,
}

fn shared_leg(own: Leg, kg: Count, sharing: Sharing) -> TripLeg {
  if kg > sharing.of_kg { panic("no load counts as more than the payload") }

  leg: Leg = match own {
    :road(charged) => {
      toll_share = if charged.road.toll is some(toll) {
        sharing.share_of(toll, kg)
      } else {
        Amount(0)
      }

      :road(RoadLeg { ..charged, toll_share })
    }
    :ferry(charged) =>
      :ferry(FerryLeg { ..charged, fare_share: sharing.share_of(charged.ferry.fare, kg) })
  }

  TripLeg { leg, share: Share { kg, of_kg: sharing.of_kg } }
}

fn bill_for(own: OwnQuote, sharings: [Sharing]) -> Bill {
  require own.quote.legs.size <= sharings.size

  quote = own.quote
  legs =
    List.filled_by(quote.legs.size, at => shared_leg(quote.legs[at], quote.share.kg, sharings[at]))
  freight = legs.sum(each => i128(each.leg.freight().units))
  shared_costs = legs.sum(each => i128(each.leg.shared_cost().units))
  units = Int.of(freight + shared_costs + quote.fuel_adjustment.units)
    else panic("it's no more than their own job's total")
  Bill {
    customer: own.customer,
    floor_length_cm: quote.plan.floor_length_cm,
    weights: quote.weights,
    legs,
    fuel_adjustment: quote.fuel_adjustment,
    total: Amount.units(units),
  }
}

// What each load counts as on a section, if it's still aboard.
fn counts_aboard(loads: [OwnQuote], section: Int) -> List<Count> {
  loads.filter_map(own => if section < own.quote.legs.size {
    Count(own.quote.share.kg)
  } else {
    none
  })
}

pub fn bills_for(
  loads: [OwnQuote],
  route: [Section],
  payload_kg: Kilograms,
  exchange: Exchange,
) -> List<Bill> {
  require loads.sum(own => i128(own.quote.share.kg)) <= Int.max_value()
  require every own in loads { own.quote.legs.size <= route.size }

  sharings = List.filled_by(route.size, at => {
    sharing_of(route[at].cost(), counts_aboard(loads, at), payload_kg, exchange)
  })

  loads.map(own => bill_for(own, sharings))
}
