// A customer's currency changes nobody's weights, and nothing in the plan.
part of trips

spec fn differ_only_in_currencies(one: Trip, other: Trip) -> Bool {
  one.route == other.route
    and one.trailer == other.trailer
    and one.loads.size == other.loads.size
    and every at, load in one.loads {
      other.loads[at] == Load { ..load, currency: other.loads[at].currency }
    }
}

pub proof fn currencies_change_no_plan_or_weight(one: Trip, other: Trip, rates: Rates) {
  require differ_only_in_currencies(one, other)
  claim if quote_trip(one, rates) returns first {
    if quote_trip(other, rates) returns second {
      first.plan == second.plan
        and every at, bill in first.bills { bill.weights == second.bills[at].weights }
    }
  }

  if one.own_quotes(rates) returns first and other.own_quotes(rates) returns second {
    prove every at, own in first {
      own.quote.plan == second[at].quote.plan and own.quote.weights == second[at].quote.weights
    }

    prove plans_of(first) == plans_of(second)
  }
}
