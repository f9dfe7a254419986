// The command that drives the library.
import cli
import io
import json
import system
import time
import ./booking { book }
import ./records { Records }
import ./report
import ./results { RunResult, enter_results }
import ./settlement { Settlement, settle }

// Settles the prepaid sequencing orders in a JSON file, or on standard input.
data Options {
  file: cli.File?,
  as_json: Bool,        // print JSON instead of a report
  book_on: time.Date?,  // enter the settlement in the records, with its runs booked on DATE
  results: cli.File?,   // enter the finished runs that are listed in RESULTS, and print nothing
  save: cli.File?,      // save the changed records to NEW, which must not exist yet
}
  where book_on is none or results is none, "--book and --results can't be used together",
    (save is none) == (book_on is none and results is none),
    "--save goes with --book or --results, which both need it"

Options is cli.Cli {
  file as "FILE",
  as_json as "--json",
  book_on as "--book DATE",
  results as "--results RESULTS",
  save as "--save NEW"
}

// The disk failed during a save, which may have been after the file got its name.
type UnsureSave { cause: io.Error }

UnsureSave is Shown {
  fn text(self) -> Text {
    "{@cause}. The records may have been saved there, but not safely, so do this step again "
      + "under another name"
  }
}

const exit_refused: u8 = 1
const exit_io_error: u8 = 2

fn main() -> u8 {
  claim never panics

  // No file is removed or changed, since `io.save_new` only takes a name that's free.
  claim never uses files except [files.read, io.save_new]

  options = cli.read<Options>("shortfall", reject_repeats: true) catch e { return cli.report(e) }
  carry_out(options) catch e {
    exit_code = if e is io.Error(_) | UnsureSave(_) { exit_io_error } else { exit_refused }
    return complain(exit_code, "{e}")
  }
}

// Returns the exit code. Fails if a file can't be read or saved, or what's in one is refused.
fn carry_out(options: Options) -> u8 {
  records = json.decode_strict<Records>(io.reader_or_stdin(options.file?.path()).read_all())
  if options.book_on is some(date) and options.save is some(new) {
    return book_and_print(records, date, new.path(), options.as_json)
  }

  if options.results is some(file) and options.save is some(new) {
    return enter_and_save(records, io.read(file.path()), new.path())
  }

  settled = settle(records)
  print(settled, options.as_json) catch e { return complain(exit_io_error, "output was lost: {e}") }

  0
}

// It saves first, so that nobody acts on a settlement that isn't in the records.
fn book_and_print(records: Records, date: time.Date, new: Path, as_json: Bool) -> u8 {
  claim before print(_, _) { io.save_new returned _ }

  booking = book(records, date)
  save(new, booking.records)
  print(booking.settlement, as_json) catch lost {
    message = "the records were saved as \"{new.display()}\" but the settlement wasn't printed in "
      + "full ({lost.unquoted()}). Booking the old records on the same date, under another name, "
      + "prints it again"
    return complain(exit_io_error, message)
  }

  0
}

fn enter_and_save(records: Records, results_json: [u8], new: Path) -> u8 {
  results = json.decode_strict<List<RunResult>>(results_json) catch e {
    return complain(exit_refused, "in the results: {e}")
  }

  save(new, enter_results(records, results))
  0
}

// A file that's there after a failure stays, since it may be someone else's.
fn save(new: Path, records: Records) {
  io.save_new(new, json.pretty(json.encode(records)) + "\n") catch e {
    if e.reason == :other { fail UnsureSave { cause: e } }
    fail e
  }
}

fn print(settled: Settlement, as_json: Bool) {
  output = if as_json { json.pretty(json.encode(settled)) + "\n" } else { report.render(settled) }
  io.write_stdout(output)
}

fn complain(exit_code: u8, message: Str) -> u8 {
  io.report(exit_code, "shortfall: {system.unquoted_line(message)}")
}
