// These tests run the real main on a simulated machine. Those of jobs are here, after the helpers
// that main_trips.tests and main_input.tests use too.
import server/scenarios { CommandResult, run_command, write_file }
import ./cargo { Pallet }
import ./money { Currency }
import ./route { Ferry, Road, Section }
import ./samples {
  copies, demo_job_json, demo_rates_json, eur, euro, load, low, plain, road, tall, unstackable,
}
import ./trips { Load }

pub const demo_quote: Str = embed "../demo/quote.txt"
pub const demo_trip_quote: Str = embed "../demo/trip_quote.txt"

pub fn with_tool(scene: fn()) {
  scenarios.run(
    main,
    autostart: false,
    files: [("rates", demo_rates_json), ("job", demo_job_json)],
    scene,
  )
}

pub fn run_job(
  pallets: [Pallet],
  sections: [Section] = [road(500)],
  currency: Currency = :pln,
) -> CommandResult {
  run_command("rates", input: json.encode(Job { currency, pallets, route: sections }))
}

pub fn run_trip(
  loads: [Load],
  currency: Currency = :pln,
  sections: [Section] = [road(300, 120), road(200)],
) -> CommandResult {
  trip = Trip { currency, loads, route: sections }
  run_command("--trip rates", input: json.encode(trip))
}

// Quotes for the demo, with some text replaced in whichever of its files has it.
pub fn run_edited(given: Str, edited: Str) -> CommandResult {
  write_file("rates", demo_rates_json.replace(given, edited))
  write_file("job", demo_job_json.replace(given, edited))
  run_command("rates job")
}

pub fn stopped(exit_code: u8, message: Str) -> CommandResult {
  CommandResult { exit_code, stderr: "partload: {message}\n" }
}

// Expects a quote that has these lines in this order, among others, however its columns are spaced.
pub fn expect_lines(outcome: CommandResult, lines: [Str]) {
  expect outcome.exit_code == 0 and outcome.stderr == ""
  printed = outcome.stdout.lines().map(line => line.words().list().join(" "))
  expect printed.filter(line => lines.has(line)) == lines.map(line => Text(line))
}

pub const not_all_tried = ", but not every plan was tried"

// Printed quotes

test "the demo is quoted, from a file or from standard input" with scenarios {
  with_tool(() => {
    expect run_command("rates job") == CommandResult { stdout: demo_quote }
    expect run_command("rates", input: demo_job_json) == CommandResult { stdout: demo_quote }
  })
}

test "a quote in euros from rates in złoty, with cheap diesel, worked by hand" with scenarios {
  with_tool(() => {
    write_file("rates", demo_rates_json.replace("5.50", "4.50"))
    write_file("job", demo_job_json.replace(`"PLN",`, `"EUR",`))
    stdout = """
      Row  Along × across  Pallets, from the floor up
      1    80 × 120 cm     tiles, lamps
      1    100 × 120 cm    paper, glass
      2    90 × 200 cm     lathe

      Actual weight            2520 kg
      By volume                2626 kg
      By floor length, 1.90 m  3325 kg
      Chargeable weight        3325 kg

      Charge                   Basis                        EUR
      Road PL                  342.5 km at 2.2000 PLN    175.23
      Toll PL                  3325/24000 of 140.00 PLN    4.51
      Ferry Świnoujście–Ystad  3325/24000 of 520.00 EUR   72.04
      Road SE                  60 km at 3.0000 PLN        41.86
      Fuel adjustment                                     -6.51
      Total                                              287.13

      """
    expect run_command("rates job") == CommandResult { stdout }
  })
}

test "a quote in złoty from rates in euros, for a bulky load, worked by hand" with scenarios {
  with_tool(() => {
    write_file("rates", demo_rates_json.replace("PLN", "EUR").replace("333", "500"))
    write_file("job", demo_job_json.replace("24000", "3000"))
    stdout = """
      Row  Along × across  Pallets, from the floor up
      1    80 × 120 cm     tiles, lamps
      1    100 × 120 cm    paper, glass
      2    90 × 200 cm     lathe

      Actual weight            2520 kg
      By volume                3942 kg
      By floor length, 1.90 m  3325 kg
      Chargeable weight        3942 kg

      Charge                   Basis                        PLN
      Road PL                  342.5 km at 2.2000 EUR   3240.05
      Toll PL                  3000/3000 of 140.00 PLN   140.00
      Ferry Świnoujście–Ystad  3000/3000 of 520.00 EUR  2236.00
      Road SE                  60 km at 3.0000 EUR       774.00
      Fuel adjustment                                    120.42
      Total                                             6510.47

      """
    expect run_command("rates job") == CommandResult { stdout }
  })
}

// Plans, and loads that are refused

test "a heavy pallet may go on a light one that has no load limit" with scenarios {
  foam = Pallet { ..euro("foam", 100, 20), width_cm: 100 }
  press = unstackable(euro("press", 100, 1500))
  with_tool(() => {
    expect_lines(run_job([foam, press]), [
      "1 100 × 120 cm foam, press",
      "By floor length, 1.00 m 1750 kg",
      "Chargeable weight 1750 kg",
      "Total 824.00",
    ])
  })
}

test "pallets never stand one behind another, even beside a long pipe" with scenarios {
  pipe = Pallet { ..plain, id: "pipe", length_cm: 1200, width_cm: 40 }
  with_tool(() => {
    expect_lines(run_job([pipe] + copies(2, plain)), [
      "By floor length, 12.00 m 21000 kg",
      "Chargeable weight 21000 kg",
      "Total 2266.00",
    ])
    expect_lines(run_job([pipe] + copies(3, plain)), [
      "By floor length, 12.80 m 22400 kg",
      "Chargeable weight 22400 kg",
      "Total 2266.00",
    ])
    expect run_job([pipe] + copies(7, plain))
      == stopped(1, "refused: the load's rows are 40 cm longer than the trailer")
  })
}

test "a refused load exits with 1, and gets no price" with scenarios {
  with_tool(() => {
    expect run_command("rates", input: demo_job_json.replace("1360", "180"))
      == stopped(1, "refused: the load's rows are 10 cm longer than the trailer")
    expect run_command("rates", input: demo_job_json.replace("270", "155"))
      == stopped(1, "refused: pallet lamps is taller than the trailer")
    expect run_command("rates", input: demo_job_json.replace("SE", "NO"))
      == stopped(1, "refused: the rates have no table for NO")
  })
}

test "a load that's too long says so if not every plan was tried" with scenarios {
  with_tool(() => {
    certain = "the load's rows are 240 cm longer than the trailer"
    expect run_job(copies(40, plain)) == stopped(1, "refused: {certain}")
    expect run_trip([load("A", 40)]) == stopped(1, "refused: customer A: {certain}")

    uncertain = "the load's rows are 280 cm longer than the trailer{not_all_tried}"
    expect run_job(copies(41, plain)) == stopped(1, "refused: {uncertain}")
    expect run_trip([load("A", 41)]) == stopped(1, "refused: customer A: {uncertain}")

    // These would fit in 13.00 m, with each tall pallet on a low one.
    expect run_job(copies(26, low) + copies(26, tall))
      == stopped(1, "refused: the load's rows are 140 cm longer than the trailer{not_all_tried}")
  })
}

// Ids

// Quotes for 500 km in Poland, for two pallets, of which the first is called "a".
fn run_with_second_id(second_id: Str) -> CommandResult {
  run_job([euro("a", 100, 200), euro(second_id, 100, 200)])
}

test "an id that's blank, or reads as two, exits with 1" with scenarios {
  with_tool(() => {
    expect run_with_second_id("") == stopped(1, "refused: pallet number 2 has no id")
    expect run_with_second_id("  ") == stopped(1, "refused: pallet number 2 has no id")
    expect run_with_second_id("b, c") == stopped(1, `refused: the id "b, c" reads as two pallets`)
  })
}

test "an id may have a decimal comma" with scenarios {
  with_tool(() => {
    stdout = """
      Row  Along × across  Pallets, from the floor up
      1    80 × 120 cm     a, rura 2,5 m

      Actual weight             400 kg
      By volume                 640 kg
      By floor length, 0.80 m  1400 kg
      Chargeable weight        1400 kg

      Charge           Basis                    PLN
      Road PL          500 km at 1.1000 PLN  550.00
      Fuel adjustment                         16.50
      Total                                  566.50

      """
    expect run_with_second_id("rura 2,5 m") == CommandResult { stdout }
  })
}

test "an id may look like two, or look blank" with scenarios {
  with_tool(() => {
    pallet = Pallet { ..plain, id: each("a,\u{a0}b", "\u{200e}") }
    expect_lines(run_job([pallet]), ["Total 566.50"])
  })
}

// Rate tables

test "a country's name has to match exactly" with scenarios {
  with_tool(() => {
    expect run_command("rates", input: demo_job_json.replace("SE", "se"))
      == stopped(1, "refused: the rates have no table for se")
  })
}

// Gives the demo's rates this JSON as their table for Poland.
fn write_polish_table(bands: Str) {
  var rates = json.parse(demo_rates_json).tree()
  expect rates.put_at(["countries", "PL"], json.parse(bands).tree())
  write_file("rates", rates.json())
}

test "a heavier band's rate is taken as given, even if it's cheaper" with scenarios {
  with_tool(() => {
    write_polish_table(`[{ "up_to_kg": 1500, "per_km": 2 }, { "up_to_kg": 3000, "per_km": 1 }]`)
    expect_lines(run_job(copies(2, plain)), ["Chargeable weight 1400 kg", "Total 1030.00"])
    expect_lines(run_job(copies(3, plain)), ["Chargeable weight 2100 kg", "Total 515.00"])
  })
}

test "an empty rate table refuses the load, and a null one is wrong input" with scenarios {
  with_tool(() => {
    write_polish_table("[]")
    expect run_job(copies(1, plain))
      == stopped(1, "refused: the table for PL has no rate for 1400 kg")

    write_polish_table("null")
    outcome = run_job(copies(1, plain))
    expect outcome.exit_code == 2 and outcome.stdout == ""
  })
}

// Exchange rates

test "an exchange rate that's left out isn't guessed" with scenarios {
  with_tool(() => {
    expect run_edited(`"pln_per_eur": 4.30,`, "")
      == stopped(1, "refused: an amount has to be converted, and the rates have no pln_per_eur")
  })
}

test "a toll of nothing in the other currency still needs an exchange rate" with scenarios {
  free = Road { country: "PL", km: 500, toll: eur(0) }
  with_tool(() => {
    expect_lines(run_job(copies(1, plain), [:road(free)]), [
      "Toll PL 1400/24000 of 0.00 EUR 0.00",
      "Total 566.50",
    ])

    write_file("rates", demo_rates_json.replace(`"pln_per_eur": 4.30,`, ""))
    expect run_job(copies(1, plain), [:road(free)])
      == stopped(1, "refused: an amount has to be converted, and the rates have no pln_per_eur")
  })
}

test "a route of ferries alone needs no exchange rate for the rate tables" with scenarios {
  ferry = Ferry { name: "Ystad", fare: eur(480) }
  with_tool(() => {
    write_file("rates", demo_rates_json.replace(`"pln_per_eur": 4.30,`, ""))
    expect_lines(run_job(copies(1, plain), [:ferry(ferry)], :eur), [
      "Charge Basis EUR",
      "Ferry Ystad 1400/24000 of 480.00 EUR 28.00",
      "Fuel adjustment 0.00",
      "Total 28.00",
    ])
  })
}
