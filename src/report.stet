// Writes a quote for a dispatcher to read.
import unicode
import ./bills { Bill, TripLeg }
import ./cargo { Centimetres }
import ./loading { Plan }
import ./money { Amount, Currency, Money }
import ./quotes { Quote }
import ./route { Share }
import ./stacks { Stack }
import ./trips { TripPlan, TripQuote }
import ./weights { Weights }

type Metres = Decimal(2)

fn describe_size(stack: Stack, row_cm: Centimetres) -> Text {
  footprint = stack.footprint()
  "{footprint.along(row_cm)} × {footprint.across(row_cm)} cm"
}

fn describe_pallets(stack: Stack) -> Text { stack.pallets.map(pallet => pallet.id).join(", ") }

fn plan_table(plan: Plan) -> Text {
  var lines: List<List<Text>> = [["Row", "Along × across", "Pallets, from the floor up"]]
  for at, row in plan.rows {
    for stack in row.stacks {
      lines.push(["{at + 1}", describe_size(stack, row.length_cm), describe_pallets(stack)])
    }
  }

  unicode.format_table(lines, [])
}

fn weight_table(weights: Weights, floor_length_cm: Int) -> Text {
  lines: List<List<Text>> = [
    ["Actual weight", "{weights.actual_kg} kg"],
    ["By volume", "{weights.volume_kg} kg"],
    ["By floor length, {Metres.units(floor_length_cm)} m", "{weights.floor_kg} kg"],
    ["Chargeable weight", "{weights.chargeable_kg} kg"],
  ]

  unicode.format_table(lines, [:left, :right])
}

fn describe_share(share: Share, cost: Money) -> Text {
  "{share.kg}/{share.of_kg} of {cost.amount} {cost.currency.code}"
}

fn price_table(
  legs: [TripLeg],
  fuel_adjustment: Amount,
  total: Amount,
  currency: Currency,
  rates_currency: Currency,
) -> Text {
  var lines: List<List<Text>> = [["Charge", "Basis", currency.code]]
  for each in legs {
    match each.leg {
      :road(charged) => {
        road = charged.road
        km = road.km.text().without_trailing_zeros()
        basis = "{km} km at {charged.per_km} {rates_currency.code}"
        lines.push(["Road {road.country}", basis, "{charged.freight}"])
        if road.toll is some(toll) {
          lines.push([
            "Toll {road.country}",
            describe_share(each.share, toll),
            "{charged.toll_share}",
          ])
        }
      }
      :ferry(charged) => {
        basis = describe_share(each.share, charged.ferry.fare)
        lines.push(["Ferry {charged.ferry.name}", basis, "{charged.fare_share}"])
      }
    }
  }

  lines.push(["Fuel adjustment", "", "{fuel_adjustment}"])
  lines.push(["Total", "", "{total}"])
  unicode.format_table(lines, [:left, :left, :right])
}

pub fn render(quote: Quote, rates_currency: Currency) -> Text {
  weights = weight_table(quote.weights, quote.plan.floor_length_cm)
  legs = quote.legs.map(leg => TripLeg { leg, share: quote.share })
  prices = price_table(legs, quote.fuel_adjustment, quote.total, quote.currency, rates_currency)
  "{plan_table(quote.plan)}\n{weights}\n{prices}"
}

fn trip_plan_table(plan: TripPlan) -> Text {
  var lines: List<List<Text>> = [
    ["Row", "Along × across", "Off after", "Customer", "Pallets, from the floor up"],
  ]

  for at, row in plan.rows {
    for placed in row.stacks {
      size = describe_size(placed.stack, row.length_cm)
      pallets = describe_pallets(placed.stack)
      lines.push(["{at + 1}", size, "{placed.last_section}", placed.customer, pallets])
    }
  }

  unicode.format_table(lines, [])
}

fn usage_table(quote: TripQuote) -> Text {
  (used, length) = (Metres.units(quote.plan.floor_length_cm), Metres.units(quote.trailer.length_cm))
  lines: List<List<Text>> = [
    ["Floor length", "{used} m of {length} m"],
    ["Weight", "{quote.plan.weight_kg} kg of {quote.trailer.payload_kg} kg"],
  ]

  unicode.format_table(lines, [])
}

fn bill_tables(bill: Bill, rates_currency: Currency) -> Text {
  // The heading is a table too, so that a name can't add a line.
  heading = unicode.format_table([["Customer {bill.customer}"]], [])
  weights = weight_table(bill.weights, bill.floor_length_cm)
  prices = price_table(bill.legs, bill.fuel_adjustment, bill.total, bill.currency, rates_currency)
  "{heading}{weights}\n{prices}"
}

pub fn render_trip(quote: TripQuote, rates_currency: Currency) -> Text {
  customers = quote.bills.map(bill => bill_tables(bill, rates_currency)).join("\n")
  totals = quote.totals.map(total => "Trip total  {total.amount} {total.currency.code}\n").join("")
  "{trip_plan_table(quote.plan)}\n{usage_table(quote)}\n{customers}\n{totals}"
}
