import ./cargo { Trailer }
import ./money { Money }
import ./quotes { Job }
import ./route { Ferry, Road }
import ./samples { Step, euro, usual_rates }

// A load of one low pallet, so that it's charged for 1,400 kg or for its weight.
data DrawnPayer { weight: Step, last_section: Step, currency: Currency }
data DrawnCost { units: u8, currency: Currency, is_fare: Bool }

type Loads = List<DrawnPayer> where it.size <= 8
type Payload = Int where 4200 <= it <= 12_000

fn DrawnCost.section(self) -> Section {
  cost = Money { amount: Amount.units(@units), currency: @currency }
  if @is_fare { return :ferry(Ferry { name: "Ystad", fare: cost }) }
  :road(Road { country: "PL", km: 10, toll: if @units % 5 == 0 { none } else { cost } })
}

// At 4.30 złoty to the euro, in tenths of a grosz.
fn unit_of(currency: Currency) -> Int {
  if currency is :eur { 43 } else { 10 }
}

// The rule in README.md and NOTES.md. Returns the denominator, and the share of each load aboard.
fn model_shares(cost: Money, aboard: [(Int, Currency)], payload_kg: Int) -> (Int, List<Int>) {
  of_kg = max(payload_kg, aboard.sum(load => load.0))
  whole = cost.amount.units * unit_of(cost.currency)
  var rounded = List<Int>(), rounded_down = List<Int>(), worth = 0, limit = whole
  for (kg, currency) in aboard {
    unit = unit_of(currency)
    share = (2 * whole * kg + of_kg * unit) / (2 * of_kg * unit)
    rounded.push(share)
    rounded_down.push(whole * kg / (of_kg * unit))
    worth += share * unit
    if aboard.all(load => load.1 == currency) { limit = (2 * whole + unit) / (2 * unit) * unit }
  }

  (of_kg, if worth > limit { rounded_down } else { rounded })
}

test "each section is shared as a plain model says, and the rest is as for the own job" (
  drawn: Loads,
  costs: [DrawnCost; 6],
  payload_kg: Payload,
  shared_currency: Currency?,
) {
  sections = costs.map(cost => cost.section())
  loads = drawn.map(load => {
    pallets = [euro("p1", 100, 700 * load.weight)]
    job = Job {
      currency: shared_currency else load.currency,
      pallets,
      route: sections[..load.last_section],
      trailer: Trailer { payload_kg },
    }

    OwnQuote { customer: "A", quote: quotes.quote(job, usual_rates()) }
  })

  bills = bills_for(loads, sections, payload_kg, 4.3)
  for at, section in sections {
    aboard = bills.filter(bill => at < bill.legs.size)
    counts = aboard.map(bill => min(bill.weights.chargeable_kg, payload_kg))
    cost = section.cost() else Money { amount: 0, currency: :pln }
    payers = List.filled_by(aboard.size, load => (counts[load], aboard[load].currency))
    (of_kg, due) = model_shares(cost, payers, payload_kg)
    expect aboard.map(bill => bill.legs[at].leg.shared_cost().units) == due
    expect aboard.map(bill => bill.legs[at].share) == counts.map(kg => Share { kg, of_kg })
  }

  for at, bill in bills {
    own = loads[at].quote
    expect bill.currency == (shared_currency else drawn[at].currency)
    expect bill.legs.size == drawn[at].last_section
    expect bill.legs.map(each => each.leg.freight()) == own.legs.map(leg => leg.freight())
    expect bill.weights == own.weights and bill.fuel_adjustment == own.fuel_adjustment
    expect bill.total
      == bill.legs.sum(each => each.leg.freight() + each.leg.shared_cost()) + bill.fuel_adjustment
    expect bill.total <= own.total
  }
}
