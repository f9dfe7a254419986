// The command that drives the library.
import cli
import io
import json
import system
import ./records { Records }
import ./report
import ./settlement { settle }

// Settles the prepaid sequencing orders in a JSON file, or on standard input.
data Options {
  file: cli.File?,
  as_json: Bool,  // print JSON instead of a report
}

Options is cli.Cli { file as "FILE", as_json as "--json" }

const exit_bad_records: u8 = 1
const exit_io_error: u8 = 2

fn main() -> u8 {
  claim never panics

  options = cli.read<Options>("shortfall") catch e { return cli.report(e) }
  input = io.reader_or_stdin(options.file?.path()).read_all() catch e {
    return complain(exit_io_error, "{e}")
  }

  records = json.decode_strict<Records>(input) catch e { return complain(exit_bad_records, "{e}") }
  settled = settle(records) catch problem { return complain(exit_bad_records, "{problem}") }
  output = if options.as_json {
    json.pretty(json.encode(settled)) + "\n"
  } else {
    report.render(settled)
  }

  io.write_stdout(output) catch e { return complain(exit_io_error, "output was lost: {e}") }

  0
}

fn complain(exit_code: u8, message: Str) -> u8 {
  io.report(exit_code, "shortfall: {system.unquoted_line(message)}")
}
