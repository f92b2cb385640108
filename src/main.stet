// The command that drives the library. It reads an airport's records, and prints the statements.
import cli
import io
import json
import system
import ./airport { Airport }
import ./report

// Works out each kiosk's lost traffic, rent relief and monthly credit.
data Options {
  file: cli.File?,  // the airport's records, as JSON (standard input if there's none)
  json: Bool,       // print JSON in place of tables
}

Options is cli.Cli { file as "FILE" }

fn report_error(exit_code: u8, message: Str) -> u8 {
  io.report(exit_code, "kiosk-relief: {system.unquoted_line(message)}")
}

// Writes `output`, and returns the exit code. A buffered print would let a closed pipe or a full
// disk end the program with another one.
fn deliver(output: Str) -> u8 {
  io.write_stdout(output) catch e { return report_error(3, "the output is incomplete: {e}") }
  0
}

fn help_text(request: cli.Error) -> Text {
  claim result.bytes == request.help.flat_map(line => "{line}\n".bytes)

  request.help.map(line => "{line}\n").join("")
}

fn main() -> u8 {
  claim if io.write_stdout failed _ { result == 3 }
  claim if json.decode_strict<Airport> failed _ or Airport.settle failed _ { result == 1 }
  claim if cli.read<Options> returned _ { (result == 0) == (io.write_stdout returned _) }

  // It never gives up partway, unless a step fails.
  claim cli.read<Options> called
  claim after cli.read<Options>(_, _, _, _, _) failed stop {
    stop.reason is not :help or io.write_stdout called
  }

  claim after cli.read<Options>(_, _, _, _, _) returned _ { io.reader_or_stdin called }
  claim after io.reader_or_stdin(_) returned _ { io.Reader.read_all called }
  claim after io.Reader.read_all(_, _) returned _ { json.decode_strict<Airport> called }
  claim after json.decode_strict<Airport>(_, _, _) returned _ { Airport.settle called }
  claim after Airport.settle(_) returned _ { io.write_stdout called }

  // It settles the records as they were read.
  claim before json.decode_strict<Airport>(source, _, _) {
    last io.Reader.read_all returned input and source == input
  }

  claim before Airport.settle(airport) {
    last json.decode_strict<Airport> returned decoded and identical(decoded, airport)
  }

  // It writes nothing but the help, if that was asked for, or the statements in the chosen form.
  claim io.write_stdout.calls.size <= 1
  claim before io.write_stdout(bytes) {
    any cli.read<Options>(_, _, _, _, _) failed stop {
      stop.reason is :help and bytes == help_text(stop).bytes
    }
      or any cli.read<Options>(_, _, _, _, _) returned asked {
        any Airport.settle(_) returned settled {
          bytes == (if asked.json { report.as_json(settled) } else { report.tables(settled) }).bytes
        }
      }
  }

  // Nothing is printed in a way that can't report a failure. Only the help could get past that.
  claim never uses Stdout except [io.write_stdout, cli.read]
  claim before cli.read<Options>(_, _, _, _, prints_help) { not prints_help }

  options = cli.read<Options>("kiosk-relief", prints_help: false) catch e {
    if e.reason is :help { return deliver(help_text(e)) }
    return report_error(2, "{e} (see --help)")
  }

  input = io.reader_or_stdin(options.file?.path()).read_all() catch e {
    return report_error(2, "{e}")
  }

  // A misspelled field mustn't be skipped, since a detour or a minimum would go with it.
  records = json.decode_strict<Airport>(input) catch e {
    return report_error(1, e.public_message())
  }

  statements = records.settle() catch e { return report_error(1, "{e}") }

  deliver(if options.json { report.as_json(statements) } else { report.tables(statements) })
}
