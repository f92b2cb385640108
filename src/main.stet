// The command that drives the library. It reads an airport's records, and prints the statements.
import cli
import io
import json
import system
import ./airport { Airport }
import ./report

// Works out each kiosk's lost traffic, rent relief and monthly credit.
data Options {
  file: cli.File?,  // the airport's records, as JSON (standard input if there's none)
  json: Bool,       // print JSON in place of tables
}

Options is cli.Cli { file as "FILE" }

fn report_error(exit_code: u8, message: Str) -> u8 {
  io.report(exit_code, "kiosk-relief: {system.unquoted_line(message)}")
}

fn main() -> u8 {
  options = cli.read<Options>("kiosk-relief") catch e { return cli.report(e) }
  input = io.reader_or_stdin(options.file?.path()).read_all() catch e {
    return report_error(2, "{e}")
  }

  // A misspelled field mustn't be skipped, since a detour or a minimum would go with it.
  records = json.decode_strict<Airport>(input) catch e { return report_error(1, "{e}") }
  statements = records.settle() catch e { return report_error(1, "{e}") }

  output = if options.json { report.as_json(statements) } else { report.tables(statements) }
  io.with_stdout(add => add(output)) catch e {
    return report_error(3, "the output is incomplete: {e}")
  }

  0
}
