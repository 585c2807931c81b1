import ./cargo { Trailer }
import ./money { Currency, Money }
import ./quotes { Job }
import ./route { Ferry, Road }
import ./samples { Step, euro, usual_rates }

// One low pallet, so that it's charged for 1,400 kg or for its weight.
data DrawnLoad { weight: Step, last_section: Step }
data DrawnCost { units: u8, currency: Currency, is_fare: Bool }

type Loads = List<DrawnLoad> where it.size <= 8
type Payload = Int where 4200 <= it <= 12_000

fn DrawnCost.section(self) -> Section {
  cost = Money { amount: Amount.units(@units), currency: @currency }
  if @is_fare { return :ferry(Ferry { name: "Ystad", fare: cost }) }
  :road(Road { country: "PL", km: 10, toll: if @units % 5 == 0 { none } else { cost } })
}

// The ticket's rule, at 4.30 złoty to the euro. Returns the denominator, and each load's share.
fn model_shares(cost: Money, counts: [Int], payload_kg: Int, target: Currency) -> (Int, List<Int>) {
  of_kg = max(payload_kg, counts.sum())
  (times, over) = match (cost.currency, target) {
    (:eur, :pln) => (43, 10)
    (:pln, :eur) => (10, 43)
    else => (1, 1)
  }

  (top, bottom) = (cost.amount.units * times, of_kg * over)
  rounded = counts.map(kg => (2 * top * kg + bottom) / (2 * bottom))
  is_over = rounded.sum() > (2 * top + over) / (2 * over)
  (of_kg, if is_over { counts.map(kg => top * kg / bottom) } else { rounded })
}

test "each section is shared as a plain model says, and the rest is as for the own job" (
  drawn: Loads,
  costs: [DrawnCost; 6],
  payload_kg: Payload,
  currency: Currency,
) {
  sections = costs.map(cost => cost.section())
  loads = drawn.map(load => {
    pallets = [euro("p1", 100, 700 * load.weight)]
    job = Job {
      currency,
      pallets,
      route: sections[..load.last_section],
      trailer: Trailer { payload_kg },
    }

    OwnQuote { customer: "A", quote: quotes.quote(job, usual_rates()) }
  })

  bills = bills_for(loads, sections, payload_kg, Exchange { target: currency, pln_per_eur: 4.3 })
  for at, section in sections {
    aboard = bills.filter(bill => at < bill.legs.size)
    counts = aboard.map(bill => min(bill.weights.chargeable_kg, payload_kg))
    cost = section.cost() else Money { amount: 0, currency }
    (of_kg, due) = model_shares(cost, counts, payload_kg, currency)
    expect aboard.map(bill => bill.legs[at].leg.shared_cost().units) == due
    expect aboard.map(bill => bill.legs[at].share) == counts.map(kg => Share { kg, of_kg })
  }

  for at, bill in bills {
    own = loads[at].quote
    expect bill.legs.size == drawn[at].last_section
    expect bill.legs.map(each => each.leg.freight()) == own.legs.map(leg => leg.freight())
    expect bill.weights == own.weights and bill.fuel_adjustment == own.fuel_adjustment
    expect bill.total
      == bill.legs.sum(each => each.leg.freight() + each.leg.shared_cost()) + bill.fuel_adjustment
    expect bill.total <= own.total
  }
}
