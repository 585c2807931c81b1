// These tests read a printed quote back, and check it as a loader or a customer would.
import ./cargo { Pallet, Trailer }
import ./fuel { DieselPrice }
import ./money { Amount }
import ./quotes { Job }
import ./rates { Band }
import ./route { Ferry, Kilometres, Road, Section }
import ./samples { Sketch, euro, pallets_from, usual_rates }

// The lines of one of the three tables, each as its words.
fn table_words(printed: Str, at: Size) -> List<List<Text>> {
  lines = printed.split_text("\n\n").list()[at].lines()
  lines.map(line => line.words().map(word => Text(word.trim_suffix(","))))
}

fn number(word: Str) -> Int { word.replace(".", "").to_int() else panic("it's a number") }

fn print_quote(
  pallets: [Pallet],
  sections: [Section],
  currency: Currency,
  diesel_price: DieselPrice = 5,
) -> Text {
  var prices = usual_rates()
  prices.countries["PL"] = [Band { up_to_kg: Int.max_value(), per_km: 2.3456 }]
  prices.diesel.current_price = diesel_price
  trailer = Trailer { length_cm: 1_000_000, payload_kg: 1_000_000 }
  render(quotes.quote(Job { currency, pallets, route: sections, trailer }, prices), prices.currency)
}

const short_drive = Section.road(Road { country: "PL", km: 1 })

test "the printed plan has each pallet once, in rows that fit" (first: Sketch, rest: List<Sketch>) {
  pallets = pallets_from([first] + rest)
  printed = print_quote(pallets, [short_drive], :pln)
  var unplaced = Map.of(pallets, pallet => (pallet.id, pallet))
  var lengths = List<Int>(), widths = List<Int>()
  for words in table_words(printed, 0)[1..] {
    (row, along, across) = (number(words[0]), number(words[1]), number(words[3]))
    var stack = List<Pallet>()
    for id in words[5..] {
      stack.push(unplaced.swap_remove(id) else panic("it's placed once"))
    }

    expect [(along, across), (across, along)].has((stack[0].length_cm, stack[0].width_cm))
    expect stack[..stack.size - 1].all(lower => lower.stackable)

    lengths.grow_to(row, 0)
    widths.grow_to(row, 0)
    lengths[row - 1] = max(lengths[row - 1], along)
    widths[row - 1] += across
  }

  expect unplaced.is_empty()
  expect widths.all(width => 0 < width <= 245)

  // No floor is charged for beyond the longest pallet of each row.
  expect number(table_words(printed, 1)[2][3]) == lengths.sum()
}

data Cost { units: u32, currency: Currency }
type Stage = drive(metres: u32, toll: Cost?) | sail(fare: Cost)

fn Cost.money(self) -> Money { Money { amount: Amount.units(@units), currency: @currency } }

fn Stage.section(self) -> Section {
  match self {
    :drive(metres, toll) =>
      :road(Road { country: "PL", km: Kilometres.units(metres), toll: toll?.money() })
    :sail(fare) => :ferry(Ferry { name: "Ystad", fare: fare.money() })
  }
}

fn Stage.charges(self) -> List<Text> {
  match self {
    :drive(_, none) => ["Road"]
    :drive(_, some(_)) => ["Road", "Toll"]
    :sail(_) => ["Ferry"]
  }
}

test "each charge is printed once, and they add up to the printed total" (
  first: Stage,
  rest: List<Stage>,
  currency: Currency,
  diesel: u16,
) {
  stages = [first] + rest
  sections = stages.map(stage => stage.section())
  printed = print_quote([euro("a")], sections, currency, DieselPrice.units(Int(diesel) + 1))
  lines = table_words(printed, 2)
  expect lines.map(words => words[0])
    == ["Charge"] + stages.flat_map(stage => stage.charges()) + ["Fuel", "Total"]

  amounts = lines[1..].map(words => number(words[words.size - 1]))
  expect amounts[..amounts.size - 1].sum() == amounts.last()
}

test "a name can't add a line to the quote" {
  ferry = Ferry { name: "x\nTotal 0.00", fare: Money { amount: 1, currency: :pln } }
  printed = print_quote([euro("a\nTotal 0.00")], [:ferry(ferry)], :pln)
  expect printed.lines().count(line => line.starts_with("Total")) == 1
}
