// Quotes for one pallet, by calling the library.
import partload { Band, Diesel, Equivalents, Job, Pallet, RateTable, Rates, Road }

fn price() -> partload.Amount {
  var countries = Map<Text, RateTable>()
  countries["PL"] = [Band { up_to_kg: 1500, per_km: 1.1 }]
  rates = Rates {
    currency: :pln,
    countries,
    equivalents: Equivalents { kg_per_cubic_metre: 333, kg_per_loading_metre: 1750 },
    diesel: Diesel { base_price: 5, current_price: 5.5, percent_of_freight: 30 },
  }

  tiles = Pallet {
    id: "tiles",
    length_cm: 120,
    width_cm: 80,
    height_cm: 90,
    weight_kg: 800,
    stackable: true,
  }

  job = Job { currency: :pln, pallets: [tiles], route: [:road(Road { country: "PL", km: 300 })] }
  partload.quote(job, rates).total
}

expect price() == 339.9

fn main() { Console.print("{price()} PLN") }
