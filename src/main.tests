// These tests run the real main on a simulated machine.
import server/scenarios { CommandResult, run_command, write_file }

const demo_rates: Str = embed "../demo/rates.json"
const demo_job: Str = embed "../demo/job.json"
const demo_quote: Str = embed "../demo/quote.txt"

fn with_tool(scene: fn()) {
  scenarios.run(main, autostart: false, files: [("rates", demo_rates), ("job", demo_job)], scene)
}

fn stopped(exit_code: u8, message: Str) -> CommandResult {
  CommandResult { exit_code, stderr: "partload: {message}\n" }
}

test "the demo is quoted, from a file or from standard input" with scenarios {
  with_tool(() => {
    expect run_command("rates job") == CommandResult { stdout: demo_quote }
    expect run_command("rates", input: demo_job) == CommandResult { stdout: demo_quote }
  })
}

test "a quote in euros from rates in złoty, with cheap diesel, worked by hand" with scenarios {
  with_tool(() => {
    write_file("rates", demo_rates.replace("5.50", "4.50"))
    write_file("job", demo_job.replace(`"PLN",`, `"EUR",`))
    stdout = """
      Row  Along × across  Pallets, from the floor up
      1    80 × 120 cm     tiles, lamps
      1    100 × 120 cm    paper, glass
      2    90 × 200 cm     lathe

      Actual weight            2520 kg
      By volume                2626 kg
      By floor length, 1.90 m  3325 kg
      Chargeable weight        3325 kg

      Charge                   Basis                        EUR
      Road PL                  342.5 km at 2.2000 PLN    175.23
      Toll PL                  3325/24000 of 140.00 PLN    4.51
      Ferry Świnoujście–Ystad  3325/24000 of 520.00 EUR   72.04
      Road SE                  60 km at 3.0000 PLN        41.86
      Fuel adjustment                                     -6.51
      Total                                              287.13

      """
    expect run_command("rates job") == CommandResult { stdout }
  })
}

test "a quote in złoty from rates in euros, for a bulky load, worked by hand" with scenarios {
  with_tool(() => {
    write_file("rates", demo_rates.replace("PLN", "EUR").replace("333", "500"))
    write_file("job", demo_job.replace("24000", "3000"))
    stdout = """
      Row  Along × across  Pallets, from the floor up
      1    80 × 120 cm     tiles, lamps
      1    100 × 120 cm    paper, glass
      2    90 × 200 cm     lathe

      Actual weight            2520 kg
      By volume                3942 kg
      By floor length, 1.90 m  3325 kg
      Chargeable weight        3942 kg

      Charge                   Basis                        PLN
      Road PL                  342.5 km at 2.2000 EUR   3240.05
      Toll PL                  3000/3000 of 140.00 PLN   140.00
      Ferry Świnoujście–Ystad  3000/3000 of 520.00 EUR  2236.00
      Road SE                  60 km at 3.0000 EUR       774.00
      Fuel adjustment                                    120.42
      Total                                             6510.47

      """
    expect run_command("rates job") == CommandResult { stdout }
  })
}

test "a refused load exits with 1, and gets no price" with scenarios {
  with_tool(() => {
    expect run_command("rates", input: demo_job.replace("1360", "180"))
      == stopped(1, "refused: the load's rows are 10 cm longer than the trailer")
    expect run_command("rates", input: demo_job.replace("270", "155"))
      == stopped(1, "refused: pallet lamps is taller than the trailer")
    expect run_command("rates", input: demo_job.replace("SE", "NO"))
      == stopped(1, "refused: the rates have no table for NO")
  })
}

test "a mistake in the job exits with 2, and says where it is" with scenarios {
  with_tool(() => {
    expect run_command("rates x") == stopped(2, `"x": no such file or folder`)
    expect run_command("rates", input: demo_job.replace("800", "0"))
      == stopped(2, `in the job: "pallets[0].weight_kg": must be at least 1`)
    expect run_command("rates", input: demo_job.replace("520", "-1"))
      == stopped(2, `in the job: "route[1].fare.amount": must be at least 0`)
    expect run_command("rates", input: demo_job.replace(`"stackable": true,`, ""))
      == stopped(2, `in the job: "pallets[0].stackable": is needed`)

    // A misspelled mark mustn't be skipped, or its pallet could be stacked.
    misspelled = run_command("rates", input: demo_job.replace("floor_only", "flooronly"))
    expect misspelled.exit_code == 2 and misspelled.stderr.contains("flooronly isn't allowed")
  })
}

test "a rate table with tied or unsorted bands exits with 2" with scenarios {
  with_tool(() => {
    write_file("rates", demo_rates.replace("3000,", each("1500,", "1000,")))
    outcome = run_command("rates job")
    expect outcome.exit_code == 2 and outcome.stderr.contains("must be in rising order of up_to_kg")
  })
}
