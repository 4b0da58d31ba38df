// estate [FILE] [--json]
//
// Reads a dossier from the named file or from standard input, and prints the settlement.
import cli
import io
import json
import system
import ./dossier
import ./reopening
import ./report

// Reopens a settled estate, and proposes the payments that restore the protected shares.
data Options {
  file: cli.FileOrDash?,  // the dossier, in JSON
  json: Bool,             // print the settlement as JSON
}

Options is cli.Cli { file as "FILE" }

// Prints the message on standard error, with any control characters escaped, and returns the code.
fn report_error(exit_code: u8, message: Str) -> u8 {
  io.report(exit_code, "estate: {system.unquoted_line(message)}")
}

fn located(error: json.Error, input: [u8]) -> Text {
  offset = error.offset else return "{error}"
  "line {1 + input.first_items(offset).count(byte => byte == '\n')}: {error}"
}

fn main() -> u8 {
  options = cli.read<Options>("estate") catch e { return cli.report(e) }
  input = io.reader_or_stdin(options.file?.path()).read_all() catch e {
    return report_error(2, "{e}")
  }

  supplied = dossier.read(input) catch e { return report_error(1, located(e, input)) }
  settlement = reopening.reopen(supplied) catch e { return report_error(1, "{e}") }
  output = if options.json {
    json.pretty(json.encode(settlement)) + "\n"
  } else {
    report.render(settlement)
  }

  io.with_stdout(add => add(output)) catch e {
    return report_error(3, "the output is incomplete: {e}")
  }

  0
}
