// These tests give the real main files with mistakes, and with nulls.
import json
import server/scenarios { CommandResult, run_command, write_file }
import ./main { demo_quote, demo_trip_quote, run_edited, stopped, with_tool }
import ./samples { demo_job_json, demo_rates_json, demo_trip_json }

// Mistakes

test "a mistake in the job exits with 2, and says where it is" with scenarios {
  with_tool(() => {
    expect run_command("rates x") == stopped(2, `"x": no such file or folder`)
    expect run_command("rates", input: demo_job_json.replace("800", "0"))
      == stopped(2, `in the job: "pallets[0].weight_kg": must be at least 1`)
    expect run_command("rates", input: demo_job_json.replace("520", "-1"))
      == stopped(2, `in the job: "route[1].fare.amount": must be at least 0`)
    expect run_command("rates", input: demo_job_json.replace(`"stackable": true,`, ""))
      == stopped(2, `in the job: "pallets[0].stackable": is needed`)

    // A misspelled mark mustn't be skipped, or its pallet could be stacked.
    misspelled = run_command("rates", input: demo_job_json.replace("floor_only", "flooronly"))
    expect misspelled.exit_code == 2 and misspelled.stderr.contains("flooronly isn't allowed")
  })
}

test "a mistake in the trip exits with 2, as does a trip in place of a job" with scenarios {
  with_tool(() => {
    expect run_command("--trip rates", input: demo_trip_json.replace("900", "0"))
      == stopped(2, `in the trip: "loads[0].pallets[0].weight_kg": must be at least 1`)

    // A misspelled stop mustn't be skipped, or its load would be carried to the end.
    misspelled = run_command("--trip rates", input: demo_trip_json.replace("last_section", "last"))
    expect misspelled.exit_code == 2 and misspelled.stderr.contains("Did you mean last_section?")

    expect run_command("rates", input: demo_trip_json).exit_code == 2
    expect run_command("--trip rates job").exit_code == 2
  })
}

// Quotes the demo's trip, with this JSON as the second load's currency.
fn run_with_currency(currency: Str) -> CommandResult {
  edited = demo_trip_json.replace(`"Drukpol",`, `"Drukpol", "currency": ` + currency + ",")
  run_command("--trip rates", input: edited)
}

test "a load's currency has to be PLN or EUR, or left out" with scenarios {
  with_tool(() => {
    expect run_with_currency(each(`"SEK"`, `"eur"`, `""`))
      == stopped(2, `in the trip: "loads[1].currency": must be PLN or EUR`)
    expect run_with_currency("null") == CommandResult { stdout: demo_trip_quote }
  })
}

test "a mistake in the rates exits with 2" with scenarios {
  with_tool(() => {
    expect run_edited("4.30", "0") == stopped(2, `in the rates: "pln_per_eur": must be more than 0`)
    expect run_edited(`freight": 30`, `freight": 100.01`)
      == stopped(2, `in the rates: "diesel.percent_of_freight": must be 0 to 100`)

    unknown = run_edited(`"diesel"`, `"minimum": 100, "diesel"`)
    expect unknown.exit_code == 2 and unknown.stderr.contains("isn't allowed")
  })
}

test "a rate table with tied or unsorted bands exits with 2" with scenarios {
  with_tool(() => {
    write_file("rates", demo_rates_json.replace("3000,", each("1500,", "1000,")))
    outcome = run_command("rates job")
    expect outcome.exit_code == 2 and outcome.stderr.contains("must be in rising order of up_to_kg")
  })
}

test "a number with too many places exits with 2, and isn't rounded" with scenarios {
  // A number in the demo's files, and the same with as many places as it may have.
  (given, longest, places) = each(
    ("342.5", "342.501", 3),
    ("520", "520.01", 2),
    (`freight": 30`, `freight": 30.01`, 2),
    ("2.20", "2.2001", 4),
    ("4.30", "4.3001", 4),
    ("5.50", "5.5001", 4),
  )

  with_tool(() => {
    expect run_edited(given, longest).exit_code == 0
    outcome = run_edited(given, "{longest}1")
    expect outcome.exit_code == 2 and outcome.stderr.contains("at most {places} digits after")
  })
}

// Null

const demo_trailer = `{ "length_cm": 1360, "width_cm": 245, "height_cm": 270, "payload_kg": 24000 }`

test "null counts as left out for the trailer, its fields and floor_only" with scenarios {
  with_tool(() => {
    as_demo = CommandResult { stdout: demo_quote }
    for given in [demo_trailer, "1360", "245", "270", "24000"] {
      expect run_edited(given, "null") == as_demo
    }

    all_null = `{ "length_cm": null, "width_cm": null, "height_cm": null, "payload_kg": null }`
    expect run_edited(demo_trailer, all_null) == as_demo
    expect run_edited(`"tiles",`, `"tiles", "floor_only": null,`) == as_demo

    trip = demo_trip_json.replace(`"loads"`, `"trailer": null, "loads"`)
    expect run_command("--trip rates", input: trip) == CommandResult { stdout: demo_trip_quote }
  })
}

test "null is wrong input in a required field, or an unknown one" with scenarios {
  with_tool(() => {
    expect run_edited(`"stackable": true`, `"stackable": null`)
      == stopped(2, `in the job: "pallets[0].stackable": is null`)
    expect run_edited("800", "null") == stopped(2, `in the job: "pallets[0].weight_kg": is null`)
    expect run_command("rates", input: demo_job_json.cut_text(`"route"`).0 + `"route": null }`)
      == stopped(2, `in the job: "route": is null`)

    unknown = run_edited(`"tiles",`, `"tiles", "flooronly": null,`)
    expect unknown.exit_code == 2 and unknown.stderr.contains("flooronly isn't allowed")
  })
}

// The path of each field in some JSON, at any depth.
fn field_paths(tree: json.Tree, path: List<Text>) -> List<List<Text>> {
  var paths = List<List<Text>>()
  match tree {
    :list(items) => for at, item in items { paths.append(field_paths(item, path + ["{at}"])) }
    :object(fields) => for at, name in fields.names {
      paths.push(path + [name])
      paths.append(field_paths(fields.values[at], path + [name]))
    }
    else => {}
  }

  paths
}

test "null in any field of the demo's files does what leaving it out does" with scenarios {
  set_time_limit(120s)
  trip = demo_trip_json
    .replace(`"loads"`, `"trailer": ` + demo_trailer + `, "loads"`)
    .replace(`"Drukpol",`, `"Drukpol", "currency": "EUR",`)
  (file, text, command) = each(
    ("job", demo_job_json, "rates job"),
    ("job", trip[..], "--trip rates job"),
    ("rates", demo_rates_json, "rates job"),
  )

  whole = json.parse(text).tree()
  with_tool(() => {
    for path in field_paths(whole, []) {
      // A country's name isn't a field.
      if path.size == 2 and path[0] == "countries" { continue }

      var edited = copy whole
      steps = path.map(step => step[..])
      expect edited.put_at(steps, :null)
      write_file(file, edited.json())
      with_null = run_command(command)

      expect edited.remove_at(steps) is not none
      write_file(file, edited.json())
      left_out = run_command(command)
      expect (path, with_null.exit_code, with_null.stdout)
        == (path, left_out.exit_code, left_out.stdout)
    }
  })
}
