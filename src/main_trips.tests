// These tests run the real main on trips.
import server/scenarios { CommandResult, run_command, write_file }
import ./cargo { Pallet }
import ./main { demo_trip_quote, expect_lines, not_all_tried, run_trip, stopped, with_tool }
import ./samples { copies, demo_rates_json, demo_trip_json, euro, load, low, road, tall }
import ./trips { Load }

// Printed quotes

test "the demo's trip is quoted, from a file or from standard input" with scenarios {
  with_tool(() => {
    write_file("trip", demo_trip_json)
    expect run_command("--trip rates trip") == CommandResult { stdout: demo_trip_quote }
    expect run_command("--trip rates", input: demo_trip_json)
      == CommandResult { stdout: demo_trip_quote }
  })
}

test "a trip is printed as its plan, and then each customer's charges" with scenarios {
  with_tool(() => {
    stdout = """
      Row  Along × across  Off after  Customer  Pallets, from the floor up
      1    120 × 80 cm     1          A         p1
      1    120 × 80 cm     2          B         p1
      1    120 × 80 cm     2          B         p2

      Floor length  1.20 m of 13.60 m
      Weight        600 kg of 24000 kg

      Customer A
      Actual weight             200 kg
      By volume                 320 kg
      By floor length, 0.80 m  1400 kg
      Chargeable weight        1400 kg

      Charge           Basis                        PLN
      Road PL          300 km at 1.1000 PLN      330.00
      Toll PL          1400/24000 of 120.00 PLN    7.00
      Fuel adjustment                              9.90
      Total                                      346.90

      Customer B
      Actual weight             400 kg
      By volume                 640 kg
      By floor length, 0.80 m  1400 kg
      Chargeable weight        1400 kg

      Charge           Basis                        PLN
      Road PL          300 km at 1.1000 PLN      330.00
      Toll PL          1400/24000 of 120.00 PLN    7.00
      Road PL          200 km at 1.1000 PLN      220.00
      Fuel adjustment                             16.50
      Total                                      573.50

      Trip total  920.40 PLN

      """
    expect run_trip([load("A", 1, 1), load("B", 2)]) == CommandResult { stdout }
  })
}

test "a customer's name can't add a line to a trip's quote" with scenarios {
  with_tool(() => {
    printed = run_trip([load("A\nTrip total  0.00 PLN", 1)]).stdout
    expect printed.lines().count(line => line.starts_with("Trip total")) == 1
  })
}

test "one customer's load limit doesn't change another's kinds" with scenarios {
  var pallets = copies(13, low) + copies(13, tall)
  pallets[0].weight_kg = 201
  pallets[13].weight_kg = 201
  limited = Pallet { ..euro("p1", 100, 200), max_load_kg: 500 }
  loads = [Load { customer: "A", pallets }, Load { customer: "B", pallets: [limited] }]
  with_tool(() => {
    outcome = run_trip(loads, sections: [road(500)])
    expect_lines(outcome, [
      "Floor length 7.20 m of 13.60 m",
      "Customer A",
      "By floor length, 6.80 m 11900 kg",
      "Total 1648.00",
      "Customer B",
      "By floor length, 0.80 m 1400 kg",
      "Total 566.50",
    ])
    expect outcome.stdout.ends_with("\nTrip total  2214.50 PLN\n")
  })
}

// Currencies

test "each customer's table is in their currency, and each currency has a total" with scenarios {
  with_tool(() => {
    stdout = """
      Row  Along × across  Off after  Customer  Pallets, from the floor up
      1    120 × 80 cm     1          A         p1
      1    120 × 80 cm     2          B         p1
      1    120 × 80 cm     2          B         p2

      Floor length  1.20 m of 13.60 m
      Weight        600 kg of 24000 kg

      Customer A
      Actual weight             200 kg
      By volume                 320 kg
      By floor length, 0.80 m  1400 kg
      Chargeable weight        1400 kg

      Charge           Basis                       EUR
      Road PL          300 km at 1.1000 PLN      76.74
      Toll PL          1400/24000 of 120.00 PLN   1.63
      Fuel adjustment                             2.30
      Total                                      80.67

      Customer B
      Actual weight             400 kg
      By volume                 640 kg
      By floor length, 0.80 m  1400 kg
      Chargeable weight        1400 kg

      Charge           Basis                        PLN
      Road PL          300 km at 1.1000 PLN      330.00
      Toll PL          1400/24000 of 120.00 PLN    7.00
      Road PL          200 km at 1.1000 PLN      220.00
      Fuel adjustment                             16.50
      Total                                      573.50

      Trip total  573.50 PLN
      Trip total  80.67 EUR

      """
    expect run_trip([load("A", 1, 1, currency: :eur), load("B", 2)]) == CommandResult { stdout }
    expect run_trip([load("A", 1, 1), load("B", 2, currency: :pln)], :eur)
      == CommandResult { stdout }
  })
}

test "a currency that no load is in has no total" with scenarios {
  with_tool(() => {
    printed = run_trip([load("A", 1, 1, currency: :eur), load("B", 2, currency: :eur)]).stdout
    expect printed.ends_with(" 133.37\n\nTrip total  214.04 EUR\n")
  })
}

test "without an exchange rate, a trip is refused in the name of a load that needs one"
    with scenarios {
  with_tool(() => {
    write_file("rates", demo_rates_json.replace(`"pln_per_eur": 4.30,`, ""))
    reason = "an amount has to be converted, and the rates have no pln_per_eur"
    expect run_trip([load("A", 1, 1, currency: :eur), load("B", 2)])
      == stopped(1, "refused: customer A: {reason}")

    printed = run_trip([load("A", 1, 1, currency: :pln), load("B", 2, currency: :pln)], :eur).stdout
    expect printed.ends_with(" 573.50\n\nTrip total  920.40 PLN\n")
  })
}

// Refusals

test "a refused trip exits with 1, and gets no price" with scenarios {
  with_tool(() => {
    expect run_trip(List.filled_by(35, at => load("C{at}", 1)))
      == stopped(1, "refused: the trip's rows are 40 cm longer than the trailer")
    expect run_trip([]) == stopped(1, "refused: the trip has no loads")
    expect run_trip([load("A", 1), load(" ", 1)])
      == stopped(1, "refused: load number 2 has no customer")
    expect run_trip([load("A", 1, -1)])
      == stopped(1, "refused: customer A: the route has no section -1")
    expect run_trip([load("A", 0)]) == stopped(1, "refused: customer A: the load has no pallets")
  })
}

test "a trip that's too long says so if not every plan was tried" with scenarios {
  with_tool(() => {
    expect run_trip([load("A", 20), load("B", 20)])
      == stopped(1, "refused: the trip's rows are 240 cm longer than the trailer")
    expect run_trip([load("A", 20), load("B", 21)])
      == stopped(1, "refused: the trip's rows are 280 cm longer than the trailer{not_all_tried}")
  })
}
