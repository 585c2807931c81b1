// These tests run the real main on a simulated machine.
import server/scenarios { CommandResult, run_command, write_file }
import ./cargo { Pallet }
import ./money { Currency }
import ./route { Ferry, Road, Section }
import ./samples {
  copies, demo_job_json, demo_rates_json, demo_trip_json, eur, euro, load, low, plain, road, tall,
  unstackable,
}
import ./trips { Load }

const demo_quote: Str = embed "../demo/quote.txt"
const demo_trip_quote: Str = embed "../demo/trip_quote.txt"

fn with_tool(scene: fn()) {
  scenarios.run(
    main,
    autostart: false,
    files: [("rates", demo_rates_json), ("job", demo_job_json)],
    scene,
  )
}

// Quotes for the demo, with some text replaced in whichever of its files has it.
fn run_edited(given: Str, edited: Str) -> CommandResult {
  write_file("rates", demo_rates_json.replace(given, edited))
  write_file("job", demo_job_json.replace(given, edited))
  run_command("rates job")
}

fn stopped(exit_code: u8, message: Str) -> CommandResult {
  CommandResult { exit_code, stderr: "partload: {message}\n" }
}

test "the demo is quoted, from a file or from standard input" with scenarios {
  with_tool(() => {
    expect run_command("rates job") == CommandResult { stdout: demo_quote }
    expect run_command("rates", input: demo_job_json) == CommandResult { stdout: demo_quote }
  })
}

test "a quote in euros from rates in złoty, with cheap diesel, worked by hand" with scenarios {
  with_tool(() => {
    write_file("rates", demo_rates_json.replace("5.50", "4.50"))
    write_file("job", demo_job_json.replace(`"PLN",`, `"EUR",`))
    stdout = """
      Row  Along × across  Pallets, from the floor up
      1    80 × 120 cm     tiles, lamps
      1    100 × 120 cm    paper, glass
      2    90 × 200 cm     lathe

      Actual weight            2520 kg
      By volume                2626 kg
      By floor length, 1.90 m  3325 kg
      Chargeable weight        3325 kg

      Charge                   Basis                        EUR
      Road PL                  342.5 km at 2.2000 PLN    175.23
      Toll PL                  3325/24000 of 140.00 PLN    4.51
      Ferry Świnoujście–Ystad  3325/24000 of 520.00 EUR   72.04
      Road SE                  60 km at 3.0000 PLN        41.86
      Fuel adjustment                                     -6.51
      Total                                              287.13

      """
    expect run_command("rates job") == CommandResult { stdout }
  })
}

test "a quote in złoty from rates in euros, for a bulky load, worked by hand" with scenarios {
  with_tool(() => {
    write_file("rates", demo_rates_json.replace("PLN", "EUR").replace("333", "500"))
    write_file("job", demo_job_json.replace("24000", "3000"))
    stdout = """
      Row  Along × across  Pallets, from the floor up
      1    80 × 120 cm     tiles, lamps
      1    100 × 120 cm    paper, glass
      2    90 × 200 cm     lathe

      Actual weight            2520 kg
      By volume                3942 kg
      By floor length, 1.90 m  3325 kg
      Chargeable weight        3942 kg

      Charge                   Basis                        PLN
      Road PL                  342.5 km at 2.2000 EUR   3240.05
      Toll PL                  3000/3000 of 140.00 PLN   140.00
      Ferry Świnoujście–Ystad  3000/3000 of 520.00 EUR  2236.00
      Road SE                  60 km at 3.0000 EUR       774.00
      Fuel adjustment                                    120.42
      Total                                             6510.47

      """
    expect run_command("rates job") == CommandResult { stdout }
  })
}

test "a refused load exits with 1, and gets no price" with scenarios {
  with_tool(() => {
    expect run_command("rates", input: demo_job_json.replace("1360", "180"))
      == stopped(1, "refused: the load's rows are 10 cm longer than the trailer")
    expect run_command("rates", input: demo_job_json.replace("270", "155"))
      == stopped(1, "refused: pallet lamps is taller than the trailer")
    expect run_command("rates", input: demo_job_json.replace("SE", "NO"))
      == stopped(1, "refused: the rates have no table for NO")
  })
}

test "a mistake in the job exits with 2, and says where it is" with scenarios {
  with_tool(() => {
    expect run_command("rates x") == stopped(2, `"x": no such file or folder`)
    expect run_command("rates", input: demo_job_json.replace("800", "0"))
      == stopped(2, `in the job: "pallets[0].weight_kg": must be at least 1`)
    expect run_command("rates", input: demo_job_json.replace("520", "-1"))
      == stopped(2, `in the job: "route[1].fare.amount": must be at least 0`)
    expect run_command("rates", input: demo_job_json.replace(`"stackable": true,`, ""))
      == stopped(2, `in the job: "pallets[0].stackable": is needed`)

    // A misspelled mark mustn't be skipped, or its pallet could be stacked.
    misspelled = run_command("rates", input: demo_job_json.replace("floor_only", "flooronly"))
    expect misspelled.exit_code == 2 and misspelled.stderr.contains("flooronly isn't allowed")
  })
}

test "a rate table with tied or unsorted bands exits with 2" with scenarios {
  with_tool(() => {
    write_file("rates", demo_rates_json.replace("3000,", each("1500,", "1000,")))
    outcome = run_command("rates job")
    expect outcome.exit_code == 2 and outcome.stderr.contains("must be in rising order of up_to_kg")
  })
}

test "a number with too many places exits with 2, and isn't rounded" with scenarios {
  // A number in the demo's files, and the same with as many places as it may have.
  (given, longest, places) = each(
    ("342.5", "342.501", 3),
    ("520", "520.01", 2),
    (`freight": 30`, `freight": 30.01`, 2),
    ("2.20", "2.2001", 4),
    ("4.30", "4.3001", 4),
    ("5.50", "5.5001", 4),
  )

  with_tool(() => {
    expect run_edited(given, longest).exit_code == 0
    outcome = run_edited(given, "{longest}1")
    expect outcome.exit_code == 2 and outcome.stderr.contains("at most {places} digits after")
  })
}

test "a mistake in the rates exits with 2" with scenarios {
  with_tool(() => {
    expect run_edited("4.30", "0") == stopped(2, `in the rates: "pln_per_eur": must be more than 0`)
    expect run_edited(`freight": 30`, `freight": 100.01`)
      == stopped(2, `in the rates: "diesel.percent_of_freight": must be 0 to 100`)

    unknown = run_edited(`"diesel"`, `"minimum": 100, "diesel"`)
    expect unknown.exit_code == 2 and unknown.stderr.contains("isn't allowed")
  })
}

test "a country's name has to match exactly" with scenarios {
  with_tool(() => {
    expect run_command("rates", input: demo_job_json.replace("SE", "se"))
      == stopped(1, "refused: the rates have no table for se")
  })
}

test "an exchange rate that's left out isn't guessed" with scenarios {
  with_tool(() => {
    expect run_edited(`"pln_per_eur": 4.30,`, "")
      == stopped(1, "refused: an amount has to be converted, and the rates have no pln_per_eur")
  })
}

// Quotes for 500 km in Poland, for two pallets, of which the first is called "a".
fn run_with_second_id(second_id: Str) -> CommandResult {
  run_job([euro("a", 100, 200), euro(second_id, 100, 200)])
}

test "an id that's blank, or reads as two, exits with 1" with scenarios {
  with_tool(() => {
    expect run_with_second_id("") == stopped(1, "refused: pallet number 2 has no id")
    expect run_with_second_id("  ") == stopped(1, "refused: pallet number 2 has no id")
    expect run_with_second_id("b, c") == stopped(1, `refused: the id "b, c" reads as two pallets`)
  })
}

test "an id may have a decimal comma" with scenarios {
  with_tool(() => {
    stdout = """
      Row  Along × across  Pallets, from the floor up
      1    80 × 120 cm     a, rura 2,5 m

      Actual weight             400 kg
      By volume                 640 kg
      By floor length, 0.80 m  1400 kg
      Chargeable weight        1400 kg

      Charge           Basis                    PLN
      Road PL          500 km at 1.1000 PLN  550.00
      Fuel adjustment                         16.50
      Total                                  566.50

      """
    expect run_with_second_id("rura 2,5 m") == CommandResult { stdout }
  })
}

test "the demo's trip is quoted, from a file or from standard input" with scenarios {
  with_tool(() => {
    write_file("trip", demo_trip_json)
    expect run_command("--trip rates trip") == CommandResult { stdout: demo_trip_quote }
    expect run_command("--trip rates", input: demo_trip_json)
      == CommandResult { stdout: demo_trip_quote }
  })
}

fn run_trip(
  loads: [Load],
  currency: Currency = :pln,
  sections: [Section] = [road(300, 120), road(200)],
) -> CommandResult {
  trip = Trip { currency, loads, route: sections }
  run_command("--trip rates", input: json.encode(trip))
}

test "a trip is printed as its plan, and then each customer's charges" with scenarios {
  with_tool(() => {
    stdout = """
      Row  Along × across  Off after  Customer  Pallets, from the floor up
      1    120 × 80 cm     1          A         p1
      1    120 × 80 cm     2          B         p1
      1    120 × 80 cm     2          B         p2

      Floor length  1.20 m of 13.60 m
      Weight        600 kg of 24000 kg

      Customer A
      Actual weight             200 kg
      By volume                 320 kg
      By floor length, 0.80 m  1400 kg
      Chargeable weight        1400 kg

      Charge           Basis                        PLN
      Road PL          300 km at 1.1000 PLN      330.00
      Toll PL          1400/24000 of 120.00 PLN    7.00
      Fuel adjustment                              9.90
      Total                                      346.90

      Customer B
      Actual weight             400 kg
      By volume                 640 kg
      By floor length, 0.80 m  1400 kg
      Chargeable weight        1400 kg

      Charge           Basis                        PLN
      Road PL          300 km at 1.1000 PLN      330.00
      Toll PL          1400/24000 of 120.00 PLN    7.00
      Road PL          200 km at 1.1000 PLN      220.00
      Fuel adjustment                             16.50
      Total                                      573.50

      Trip total  920.40 PLN

      """
    expect run_trip([load("A", 1, 1), load("B", 2)]) == CommandResult { stdout }
  })
}

test "each customer's table is in their currency, and each currency has a total" with scenarios {
  with_tool(() => {
    stdout = """
      Row  Along × across  Off after  Customer  Pallets, from the floor up
      1    120 × 80 cm     1          A         p1
      1    120 × 80 cm     2          B         p1
      1    120 × 80 cm     2          B         p2

      Floor length  1.20 m of 13.60 m
      Weight        600 kg of 24000 kg

      Customer A
      Actual weight             200 kg
      By volume                 320 kg
      By floor length, 0.80 m  1400 kg
      Chargeable weight        1400 kg

      Charge           Basis                       EUR
      Road PL          300 km at 1.1000 PLN      76.74
      Toll PL          1400/24000 of 120.00 PLN   1.63
      Fuel adjustment                             2.30
      Total                                      80.67

      Customer B
      Actual weight             400 kg
      By volume                 640 kg
      By floor length, 0.80 m  1400 kg
      Chargeable weight        1400 kg

      Charge           Basis                        PLN
      Road PL          300 km at 1.1000 PLN      330.00
      Toll PL          1400/24000 of 120.00 PLN    7.00
      Road PL          200 km at 1.1000 PLN      220.00
      Fuel adjustment                             16.50
      Total                                      573.50

      Trip total  573.50 PLN
      Trip total  80.67 EUR

      """
    expect run_trip([load("A", 1, 1, currency: :eur), load("B", 2)]) == CommandResult { stdout }
    expect run_trip([load("A", 1, 1), load("B", 2, currency: :pln)], :eur)
      == CommandResult { stdout }
  })
}

test "a currency that no load is in has no total" with scenarios {
  with_tool(() => {
    printed = run_trip([load("A", 1, 1, currency: :eur), load("B", 2, currency: :eur)]).stdout
    expect printed.ends_with(" 133.37\n\nTrip total  214.04 EUR\n")
  })
}

test "without an exchange rate, a trip is refused in the name of a load that needs one"
    with scenarios {
  with_tool(() => {
    write_file("rates", demo_rates_json.replace(`"pln_per_eur": 4.30,`, ""))
    reason = "an amount has to be converted, and the rates have no pln_per_eur"
    expect run_trip([load("A", 1, 1, currency: :eur), load("B", 2)])
      == stopped(1, "refused: customer A: {reason}")

    printed = run_trip([load("A", 1, 1, currency: :pln), load("B", 2, currency: :pln)], :eur).stdout
    expect printed.ends_with(" 573.50\n\nTrip total  920.40 PLN\n")
  })
}

// Quotes the demo's trip, with this JSON as the second load's currency.
fn run_with_currency(currency: Str) -> CommandResult {
  edited = demo_trip_json.replace(`"Drukpol",`, `"Drukpol", "currency": ` + currency + ",")
  run_command("--trip rates", input: edited)
}

test "a load's currency has to be PLN or EUR, or left out" with scenarios {
  with_tool(() => {
    expect run_with_currency(each(`"SEK"`, `"eur"`, `""`))
      == stopped(2, `in the trip: "loads[1].currency": must be PLN or EUR`)
    expect run_with_currency("null") == CommandResult { stdout: demo_trip_quote }
  })
}

const demo_trailer = `{ "length_cm": 1360, "width_cm": 245, "height_cm": 270, "payload_kg": 24000 }`

test "null counts as left out for the trailer, its fields and floor_only" with scenarios {
  with_tool(() => {
    as_demo = CommandResult { stdout: demo_quote }
    for given in [demo_trailer, "1360", "245", "270", "24000"] {
      expect run_edited(given, "null") == as_demo
    }

    all_null = `{ "length_cm": null, "width_cm": null, "height_cm": null, "payload_kg": null }`
    expect run_edited(demo_trailer, all_null) == as_demo
    expect run_edited(`"tiles",`, `"tiles", "floor_only": null,`) == as_demo

    trip = demo_trip_json.replace(`"loads"`, `"trailer": null, "loads"`)
    expect run_command("--trip rates", input: trip) == CommandResult { stdout: demo_trip_quote }
  })
}

test "null is wrong input in a required field, or an unknown one" with scenarios {
  with_tool(() => {
    expect run_edited(`"stackable": true`, `"stackable": null`)
      == stopped(2, `in the job: "pallets[0].stackable": is null`)
    expect run_edited("800", "null") == stopped(2, `in the job: "pallets[0].weight_kg": is null`)
    expect run_command("rates", input: demo_job_json.cut_text(`"route"`).0 + `"route": null }`)
      == stopped(2, `in the job: "route": is null`)

    unknown = run_edited(`"tiles",`, `"tiles", "flooronly": null,`)
    expect unknown.exit_code == 2 and unknown.stderr.contains("flooronly isn't allowed")
  })
}

// The path of each field in some JSON, at any depth.
fn field_paths(tree: json.Tree, path: List<Text>) -> List<List<Text>> {
  var paths = List<List<Text>>()
  match tree {
    :list(items) => for at, item in items { paths.append(field_paths(item, path + ["{at}"])) }
    :object(fields) => for at, name in fields.names {
      paths.push(path + [name])
      paths.append(field_paths(fields.values[at], path + [name]))
    }
    else => {}
  }

  paths
}

test "null in any field of the demo's files does what leaving it out does" with scenarios {
  set_time_limit(120s)
  trip = demo_trip_json
    .replace(`"loads"`, `"trailer": ` + demo_trailer + `, "loads"`)
    .replace(`"Drukpol",`, `"Drukpol", "currency": "EUR",`)
  (file, text, command) = each(
    ("job", demo_job_json, "rates job"),
    ("job", trip[..], "--trip rates job"),
    ("rates", demo_rates_json, "rates job"),
  )

  whole = json.parse(text).tree()
  with_tool(() => {
    for path in field_paths(whole, []) {
      // A country's name isn't a field.
      if path.size == 2 and path[0] == "countries" { continue }

      var edited = copy whole
      steps = path.map(step => step[..])
      expect edited.put_at(steps, :null)
      write_file(file, edited.json())
      with_null = run_command(command)

      expect edited.remove_at(steps) is not none
      write_file(file, edited.json())
      left_out = run_command(command)
      expect (path, with_null.exit_code, with_null.stdout)
        == (path, left_out.exit_code, left_out.stdout)
    }
  })
}

test "a refused trip exits with 1, and gets no price" with scenarios {
  with_tool(() => {
    expect run_trip(List.filled_by(35, at => load("C{at}", 1)))
      == stopped(1, "refused: the trip's rows are 40 cm longer than the trailer")
    expect run_trip([]) == stopped(1, "refused: the trip has no loads")
    expect run_trip([load("A", 1), load(" ", 1)])
      == stopped(1, "refused: load number 2 has no customer")
    expect run_trip([load("A", 1, -1)])
      == stopped(1, "refused: customer A: the route has no section -1")
    expect run_trip([load("A", 0)]) == stopped(1, "refused: customer A: the load has no pallets")
  })
}

fn run_job(
  pallets: [Pallet],
  sections: [Section] = [road(500)],
  currency: Currency = :pln,
) -> CommandResult {
  run_command("rates", input: json.encode(Job { currency, pallets, route: sections }))
}

const not_all_tried = ", but not every plan was tried"

test "a load that's too long says so if not every plan was tried" with scenarios {
  with_tool(() => {
    certain = "the load's rows are 240 cm longer than the trailer"
    expect run_job(copies(40, plain)) == stopped(1, "refused: {certain}")
    expect run_trip([load("A", 40)]) == stopped(1, "refused: customer A: {certain}")

    uncertain = "the load's rows are 280 cm longer than the trailer{not_all_tried}"
    expect run_job(copies(41, plain)) == stopped(1, "refused: {uncertain}")
    expect run_trip([load("A", 41)]) == stopped(1, "refused: customer A: {uncertain}")

    // These would fit in 13.00 m, with each tall pallet on a low one.
    expect run_job(copies(26, low) + copies(26, tall))
      == stopped(1, "refused: the load's rows are 140 cm longer than the trailer{not_all_tried}")
  })
}

test "a trip that's too long says so if not every plan was tried" with scenarios {
  with_tool(() => {
    expect run_trip([load("A", 20), load("B", 20)])
      == stopped(1, "refused: the trip's rows are 240 cm longer than the trailer")
    expect run_trip([load("A", 20), load("B", 21)])
      == stopped(1, "refused: the trip's rows are 280 cm longer than the trailer{not_all_tried}")
  })
}

test "a mistake in the trip exits with 2, as does a trip in place of a job" with scenarios {
  with_tool(() => {
    expect run_command("--trip rates", input: demo_trip_json.replace("900", "0"))
      == stopped(2, `in the trip: "loads[0].pallets[0].weight_kg": must be at least 1`)

    // A misspelled stop mustn't be skipped, or its load would be carried to the end.
    misspelled = run_command("--trip rates", input: demo_trip_json.replace("last_section", "last"))
    expect misspelled.exit_code == 2 and misspelled.stderr.contains("Did you mean last_section?")

    expect run_command("rates", input: demo_trip_json).exit_code == 2
    expect run_command("--trip rates job").exit_code == 2
  })
}

test "a customer's name can't add a line to a trip's quote" with scenarios {
  with_tool(() => {
    printed = run_trip([load("A\nTrip total  0.00 PLN", 1)]).stdout
    expect printed.lines().count(line => line.starts_with("Trip total")) == 1
  })
}

// Expects a quote that has these lines in this order, among others, however its columns are spaced.
fn expect_lines(outcome: CommandResult, lines: [Str]) {
  expect outcome.exit_code == 0 and outcome.stderr == ""
  printed = outcome.stdout.lines().map(line => line.words().list().join(" "))
  expect printed.filter(line => lines.has(line)) == lines.map(line => Text(line))
}

test "pallets never stand one behind another, even beside a long pipe" with scenarios {
  pipe = Pallet { ..plain, id: "pipe", length_cm: 1200, width_cm: 40 }
  with_tool(() => {
    expect_lines(run_job([pipe] + copies(2, plain)), [
      "By floor length, 12.00 m 21000 kg",
      "Chargeable weight 21000 kg",
      "Total 2266.00",
    ])
    expect_lines(run_job([pipe] + copies(3, plain)), [
      "By floor length, 12.80 m 22400 kg",
      "Chargeable weight 22400 kg",
      "Total 2266.00",
    ])
    expect run_job([pipe] + copies(7, plain))
      == stopped(1, "refused: the load's rows are 40 cm longer than the trailer")
  })
}

test "a heavy pallet may go on a light one that has no load limit" with scenarios {
  foam = Pallet { ..euro("foam", 100, 20), width_cm: 100 }
  press = unstackable(euro("press", 100, 1500))
  with_tool(() => {
    expect_lines(run_job([foam, press]), [
      "1 100 × 120 cm foam, press",
      "By floor length, 1.00 m 1750 kg",
      "Chargeable weight 1750 kg",
      "Total 824.00",
    ])
  })
}

test "an id may look like two, or look blank" with scenarios {
  with_tool(() => {
    pallet = Pallet { ..plain, id: each("a,\u{a0}b", "\u{200e}") }
    expect_lines(run_job([pallet]), ["Total 566.50"])
  })
}

test "a route of ferries alone needs no exchange rate for the rate tables" with scenarios {
  ferry = Ferry { name: "Ystad", fare: eur(480) }
  with_tool(() => {
    write_file("rates", demo_rates_json.replace(`"pln_per_eur": 4.30,`, ""))
    expect_lines(run_job(copies(1, plain), [:ferry(ferry)], :eur), [
      "Charge Basis EUR",
      "Ferry Ystad 1400/24000 of 480.00 EUR 28.00",
      "Fuel adjustment 0.00",
      "Total 28.00",
    ])
  })
}

test "a toll of nothing in the other currency still needs an exchange rate" with scenarios {
  free = Road { country: "PL", km: 500, toll: eur(0) }
  with_tool(() => {
    expect_lines(run_job(copies(1, plain), [:road(free)]), [
      "Toll PL 1400/24000 of 0.00 EUR 0.00",
      "Total 566.50",
    ])

    write_file("rates", demo_rates_json.replace(`"pln_per_eur": 4.30,`, ""))
    expect run_job(copies(1, plain), [:road(free)])
      == stopped(1, "refused: an amount has to be converted, and the rates have no pln_per_eur")
  })
}

// Gives the demo's rates this JSON as their table for Poland.
fn write_polish_table(bands: Str) {
  var rates = json.parse(demo_rates_json).tree()
  expect rates.put_at(["countries", "PL"], json.parse(bands).tree())
  write_file("rates", rates.json())
}

test "a heavier band's rate is taken as given, even if it's cheaper" with scenarios {
  with_tool(() => {
    write_polish_table(`[{ "up_to_kg": 1500, "per_km": 2 }, { "up_to_kg": 3000, "per_km": 1 }]`)
    expect_lines(run_job(copies(2, plain)), ["Chargeable weight 1400 kg", "Total 1030.00"])
    expect_lines(run_job(copies(3, plain)), ["Chargeable weight 2100 kg", "Total 515.00"])
  })
}

test "an empty rate table refuses the load, and a null one is wrong input" with scenarios {
  with_tool(() => {
    write_polish_table("[]")
    expect run_job(copies(1, plain))
      == stopped(1, "refused: the table for PL has no rate for 1400 kg")

    write_polish_table("null")
    outcome = run_job(copies(1, plain))
    expect outcome.exit_code == 2 and outcome.stdout == ""
  })
}

test "one customer's load limit doesn't change another's kinds" with scenarios {
  var pallets = copies(13, low) + copies(13, tall)
  pallets[0].weight_kg = 201
  pallets[13].weight_kg = 201
  limited = Pallet { ..euro("p1", 100, 200), max_load_kg: 500 }
  loads = [Load { customer: "A", pallets }, Load { customer: "B", pallets: [limited] }]
  with_tool(() => {
    outcome = run_trip(loads, sections: [road(500)])
    expect_lines(outcome, [
      "Floor length 7.20 m of 13.60 m",
      "Customer A",
      "By floor length, 6.80 m 11900 kg",
      "Total 1648.00",
      "Customer B",
      "By floor length, 0.80 m 1400 kg",
      "Total 566.50",
    ])
    expect outcome.stdout.ends_with("\nTrip total  2214.50 PLN\n")
  })
}
