// unwind [--json] POLICY [CASE]
//
// Reads a policy and a returned deal as JSON, and prints their settlement.
import cli
import io
import json { Json }
import system
import unwind { Deal, Policy, Return, settle }
import ./statement { statement }

// Settles the return of a used car among its buyer, its seller and the marketplace.
data Options {
  policy: cli.File,   // the marketplace's guarantee, as JSON
  case: cli.File?,    // the deal and its return, as JSON (default: standard input)
  prints_json: Bool,  // print the settlement as JSON
}

Options is cli.Cli { policy as "POLICY", case as "CASE", prints_json as "--json" }

data Case { deal: Deal, request: Return }

Case is Json { request as "return" }

// The ways that a run can fail. Each one holds the message for the user.
type Failure = refused(Text) | bad_input(Text) | write_failed(Text)

// Unknown fields are errors, since a misspelled one would otherwise drop a part of the deal.
fn read_json<T: Json + Owned>(what: Str, file: cli.File?) -> T {
  bytes = io.reader_or_stdin(file?.path()).read_all() catch e { fail Failure.bad_input("{e}") }
  json.decode_strict<T>(bytes) catch e { fail Failure.bad_input("in the {what}: {e}") }
}

fn run(options: Options) {
  policy = read_json<Policy>("policy", options.policy)
  case = read_json<Case>("case", options.case)
  settlement = settle(policy, case.deal, case.request) catch e { fail Failure.refused("{e}") }
  output = if options.prints_json {
    json.pretty(json.encode(settlement)) + "\n"
  } else {
    statement(settlement)
  }

  // With any other way of printing, a closed pipe would end the program before it could report
  // that.
  io.write_stdout(output) catch e { fail Failure.write_failed("the output is incomplete: {e}") }
}

fn report_error(exit_code: u8, message: Str) -> u8 {
  io.report(exit_code, "unwind: {system.unquoted_line(message)}")
}

fn main() -> u8 {
  options = cli.read<Options>("unwind") catch e { return cli.report(e) }
  run(options) catch failure {
    return match failure {
      :refused(message) => report_error(1, "refused: {message}")
      :bad_input(message) => report_error(2, message)
      :write_failed(message) => report_error(3, message)
    }
  }

  0
}
