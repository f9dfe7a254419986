// The command that drives the library.
import cli
import io
import json
import system
import time
import ./booking { BadDate, book }
import ./records { Problem, Records }
import ./report
import ./results { BadResult, RunResult, enter_results }
import ./settlement { Settlement, settle }

// Settles the prepaid sequencing orders in a JSON file, or on standard input.
data Options {
  file: cli.File?,
  as_json: Bool,        // print JSON instead of a report
  book_on: time.Date?,  // enter the settlement in the records, with its runs booked on DATE
  results: cli.File?,   // enter the finished runs that are listed in RESULTS, and print nothing
  save: cli.File?,      // save the changed records to NEW, which must not exist yet
}

Options is cli.Cli {
  file as "FILE",
  as_json as "--json",
  book_on as "--book DATE",
  results as "--results RESULTS",
  save as "--save NEW"
}

type Step =
  | settle
  | book(date: time.Date, new: cli.File)
  | enter_results(results: cli.File, new: cli.File)

// Fails if the options don't make up one step.
fn Options.step(self) -> Step {
  match (@book_on, @results, @save) {
    (none, none, none) => :settle
    (some(date), none, some(new)) => :book(date, new)
    (none, some(results), some(new)) => :enter_results(results, new)
    (some(_), some(_), _) =>
      fail cli.invalid("shortfall", "--book and --results can't be used together")
    else =>
      fail cli.invalid("shortfall", "--save goes with --book or --results, which both need it")
  }
}

// The file of results isn't a list of results. A plain json.Error is about the records.
type MalformedResults { cause: json.Error }

MalformedResults is Shown {
  fn text(self) -> Text { "in the results: {@cause}" }
}

// Output failed, and the io.Error alone wouldn't tell the user what was done.
type OutputError =
  | not_printed(io.Error)
  | saved_but_not_printed(new: Text, cause: io.Error)
  | perhaps_saved(io.Error)

OutputError is Shown {
  fn text(self) -> Text {
    match self {
      :not_printed(cause) => "output was lost: {cause}"
      :saved_but_not_printed(new, cause) =>
        "the records were saved as \"{new}\" but the settlement wasn't printed in full "
          + "({cause.unquoted()}). Booking the old records on the same date, under another name, "
          + "prints it again"
      :perhaps_saved(cause) => "{cause}. The records may have been saved there, but not safely, "
        + "so do this step again under another name"
    }
  }
}

const exit_refused: u8 = 1
const exit_io_error: u8 = 2

// Every failure comes up to here, and gets its exit code.
fn main() -> u8 {
  claim never panics

  // No file is removed or changed, since `io.save_new` only takes a name that's free.
  claim never uses files except [files.read, io.save_new]

  carry_out(cli.read<Options>("shortfall", reject_repeats: true)) catch e {
    return match e {
      cli.Error(bad_option) => cli.report(bad_option)  // This returns 2.
      io.Error(_) | OutputError(_) => complain(exit_io_error, "{e}")
      json.Error(_) | Problem(_) | BadDate(_) | MalformedResults(_) | BadResult(_) =>
        complain(exit_refused, "{e}")
    }
  }

  0
}

fn complain(exit_code: u8, message: Str) -> u8 {
  io.report(exit_code, "shortfall: {system.unquoted_line(message)}")
}

fn carry_out(options: Options) {
  step = options.step()
  records = json.decode_strict<Records>(io.reader_or_stdin(options.file?.path()).read_all())
  match step {
    :settle => settle_and_print(records, options.as_json)
    :book(date, new) => book_and_print(records, date, new.path(), options.as_json)
    :enter_results(results, new) => enter_and_save(records, io.read(results.path()), new.path())
  }
}

fn settle_and_print(records: Records, as_json: Bool) {
  settled = settle(records)
  print(settled, as_json) catch cause { fail OutputError.not_printed(cause) }
}

// It saves first, so that nobody acts on a settlement that isn't in the records.
fn book_and_print(records: Records, date: time.Date, new: Path, as_json: Bool) {
  claim before print(_, _) { io.save_new returned _ }

  booking = book(records, date)
  save(new, booking.records)
  print(booking.settlement, as_json) catch cause {
    fail OutputError.saved_but_not_printed(new.display(), cause)
  }
}

fn enter_and_save(records: Records, results_json: [u8], new: Path) {
  results = json.decode_strict<List<RunResult>>(results_json) catch cause {
    fail MalformedResults { cause }
  }

  save(new, enter_results(records, results))
}

// A file that's there after a failure stays, since it may be someone else's.
fn save(new: Path, records: Records) {
  io.save_new(new, json.pretty(json.encode(records)) + "\n") catch e {
    // A failing disk is reported as `:other`. A save's last act is to sync the folder, after the
    // file has its name, and the error doesn't say whether it got that far.
    if e.reason == :other { fail OutputError.perhaps_saved(e) }
    fail e
  }
}

fn print(settled: Settlement, as_json: Bool) {
  output = if as_json { json.pretty(json.encode(settled)) + "\n" } else { report.render(settled) }
  io.write_stdout(output)
}
