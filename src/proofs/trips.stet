// Ties each load's own quote and plan to the trip that it came from, and compares two trips.
part of trips

spec fn is_quote_of(own: OwnQuote, load: Load, trip: Trip, rates: Rates) -> Bool {
  own.customer == load.customer
    and own.quote.currency == trip.currency_of(load)
    and own.quote.legs.size == trip.last_section_of(load)
    and own.quote.plan.is_for(load.pallets, trip.trailer)
    and own.quote.weights.actual_kg == load.pallets.sum(pallet => pallet.weight_kg)
    and own.is_on(trip.route, trip.trailer.payload_kg, rates.pln_per_eur)
}

spec fn have_distinct_customers(loads: [OwnPlan]) -> Bool {
  every one in 0..loads.size {
    every other in 0..one { loads[one].customer != loads[other].customer }
  }
}

spec fn Trip.has_own_plans(self, plans: [OwnPlan]) -> Bool {
  plans.size == @loads.size and have_distinct_customers(plans) and every at, own in plans {
    own.customer == @loads[at].customer
      and own.last_section == @last_section_of(@loads[at])
      and own.plan.is_for(@loads[at].pallets, @trailer)
  }
}

proof fn only_their_own_counts(loads: [OwnPlan], at: Int, pallet: Pallet) {
  require 0 <= at < loads.size, have_distinct_customers(loads)
  claim times_planned(loads, loads[at].customer, pallet)
    == times_placed(loads[at].plan.rows, pallet)
}

proof fn billed_no_more_than_quoted(currency: Currency, bills: [Bill], loads: [OwnQuote]) {
  require bills.size == loads.size
  require every at, bill in bills {
    bill.currency == loads[at].quote.currency and bill.total <= loads[at].quote.total
  }

  claim billed_in(currency, bills) <= quoted_in(currency, loads)
}

spec fn differ_only_in_currencies(one: Trip, other: Trip) -> Bool {
  one.route == other.route
    and one.trailer == other.trailer
    and one.loads.size == other.loads.size
    and every at, load in one.loads {
      other.loads[at] == Load { ..load, currency: other.loads[at].currency }
    }
}

// A customer's currency changes nobody's weights, and nothing in the plan.
pub proof fn currencies_change_no_plan_or_weight(one: Trip, other: Trip, rates: Rates) {
  require differ_only_in_currencies(one, other)
  claim if quote_trip(one, rates) returns first {
    if quote_trip(other, rates) returns second {
      first.plan == second.plan
        and every at, bill in first.bills { bill.weights == second.bills[at].weights }
    }
  }

  if one.own_quotes(rates) returns first and other.own_quotes(rates) returns second {
    prove every at, own in first {
      own.quote.plan == second[at].quote.plan and own.quote.weights == second[at].quote.weights
    }

    prove plans_of(first) == plans_of(second)
    bills_keep_own_weights(one, rates)
    bills_keep_own_weights(other, rates)
  }
}

proof fn bills_keep_own_weights(trip: Trip, rates: Rates) {
  claim if quote_trip(trip, rates) returns quoted and trip.own_quotes(rates) returns loads {
    quoted.bills.size == loads.size
      and every at, bill in quoted.bills { bill.weights == loads[at].quote.weights }
  }
}
