// partload RATES [JOB]
// partload --trip RATES [TRIP]
//
// Exits with 1 if the load or the trip is refused, 2 if an input can't be read, and 3 if output was
// lost.
import cli
import io
import json { Json }
import system
import ./quotes { Job, quote }
import ./rates { Rates }
import ./refusals { Refusal, TripRefusal }
import ./report
import ./trips { Trip, quote_trip }

// Quotes for carrying part of a truck's load.
data Options {
  trip: Bool,       // read JOB as a trip, with several customers' loads
  rates: cli.File,  // the haulier's rates, as JSON
  job: cli.File?,   // the pallets and the route, as JSON, or else standard input
}

Options is cli.Cli { rates as "RATES", job as "JOB" }

data BadInput { message: Text }

fn read_json<T: Json + Owned>(what: Str, path: Path?) -> T {
  source = io.reader_or_stdin(path).read_all() catch e { fail BadInput { message: "{e}" } }
  json.decode_strict<T>(source) catch e { fail BadInput { message: "in the {what}: {e}" } }
}

fn run(options: Options) {
  rates = read_json<Rates>("rates", options.rates.path())
  if options.trip {
    trip = read_json<Trip>("trip", options.job?.path())
    io.write_stdout(report.render_trip(quote_trip(trip, rates), rates.currency))
  } else {
    job = read_json<Job>("job", options.job?.path())
    io.write_stdout(report.render(quote(job, rates), rates.currency))
  }
}

fn report_error(exit_code: u8, message: Str) -> u8 {
  io.report(exit_code, "partload: {system.unquoted_line(message)}")
}

fn main() -> u8 {
  options = cli.read<Options>("partload") catch e { return cli.report(e) }
  run(options) catch failure {
    return match failure {
      Refusal(refusal) => report_error(1, "refused: {refusal}")
      TripRefusal(refusal) => report_error(1, "refused: {refusal}")
      BadInput(input) => report_error(2, input.message)
      io.Error(e) => report_error(3, "the output is incomplete: {e}")
    }
  }

  0
}
