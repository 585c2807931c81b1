// Writes a quote for a dispatcher to read.
import unicode
import ./loading { Plan }
import ./money { Currency, Money }
import ./quotes { Quote }
import ./route { Share }

type Metres = Decimal(2)

fn plan_table(plan: Plan) -> Text {
  var lines: List<List<Text>> = [["Row", "Along × across", "Pallets, from the floor up"]]
  for at, row in plan.rows {
    for stack in row.stacks {
      footprint = stack.footprint()
      size = "{footprint.along(row.length_cm)} × {footprint.across(row.length_cm)} cm"
      lines.push(["{at + 1}", size, stack.pallets.map(pallet => pallet.id).join(", ")])
    }
  }

  unicode.format_table(lines, [])
}

fn weight_table(quote: Quote) -> Text {
  weights = quote.weights
  lines: List<List<Text>> = [
    ["Actual weight", "{weights.actual_kg} kg"],
    ["By volume", "{weights.volume_kg} kg"],
    ["By floor length, {Metres.units(quote.plan.floor_length_cm)} m", "{weights.floor_kg} kg"],
    ["Chargeable weight", "{weights.chargeable_kg} kg"],
  ]

  unicode.format_table(lines, [:left, :right])
}

fn describe_share(share: Share, cost: Money) -> Text {
  "{share.kg}/{share.of_kg} of {cost.amount} {cost.currency.code}"
}

fn price_table(quote: Quote, rates_currency: Currency) -> Text {
  var lines: List<List<Text>> = [["Charge", "Basis", quote.currency.code]]
  for leg in quote.legs {
    match leg {
      :road(charged) => {
        road = charged.road
        km = road.km.text().without_trailing_zeros()
        basis = "{km} km at {charged.per_km} {rates_currency.code}"
        lines.push(["Road {road.country}", basis, "{charged.freight}"])
        if road.toll is some(toll) {
          lines.push([
            "Toll {road.country}",
            describe_share(quote.share, toll),
            "{charged.toll_share}",
          ])
        }
      }
      :ferry(charged) => {
        basis = describe_share(quote.share, charged.ferry.fare)
        lines.push(["Ferry {charged.ferry.name}", basis, "{charged.fare_share}"])
      }
    }
  }

  lines.push(["Fuel adjustment", "", "{quote.fuel_adjustment}"])
  lines.push(["Total", "", "{quote.total}"])
  unicode.format_table(lines, [:left, :left, :right])
}

pub fn render(quote: Quote, rates_currency: Currency) -> Text {
  "{plan_table(quote.plan)}\n{weight_table(quote)}\n{price_table(quote, rates_currency)}"
}
