// These tests run the real main on a simulated machine.
import server/scenarios { CommandResult, read_file, run_command, write_file }
import ./fixtures {
  booked_on, march, run, spring_json, spring_records, spring_report, with_run_ids,
}

pub const book_spring = "spring.json --book 2026-03-10 --save new.json"
pub const enter_spring = "booked.json --results results.json --save new.json"

pub const barley_result = `{"id": "T-2026-03-10-2", "date": "2026-03-12", "outcome": "accepted", "yields": {"barley-2": 6000000}}`
pub const lost_result = `{"id": "t-2026-03-10-1", "date": "2026-03-12", "outcome": "failed"}`

// The machine starts with Spring in spring.json.
pub fn with_tool(scene: fn()) {
  scenarios.run(main, autostart: false, files: [("spring.json", spring_json())], scene)
}

// Spring is booked, and its two top-up runs have results that aren't entered yet.
pub fn with_results(scene: fn()) {
  with_tool(() => {
    expect run_command("spring.json --book 2026-03-10 --save booked.json").exit_code == 0
    write_file("results.json", "[{lost_result}, {barley_result}]")
    scene()
  })
}

// Runs a command that has to fail without printing or saving anything, and returns its message.
pub fn run_failing(exit_code: Int, arguments: Str, input: Str = "") -> Text {
  output = run_command(arguments, input: input)
  expect (output.exit_code, output.stdout) == (exit_code, "")
  expect read_file("new.json") is none and read_file("spring.json") == spring_json()
  output.stderr
}

// Settles Spring with one piece of its text changed, and returns why it's refused.
pub fn error_for_edited_records(before: Str, after: Str) -> Text {
  run_failing(1, "", spring_json().replace(before, after))
}

pub fn saved_records(path: Str) -> Records {
  json.decode_strict<Records>(read_file(path) else panic("nothing was saved"))
}

// A line of the report, with one space between its columns.
pub fn has_row(report: Str, row: Str) -> Bool {
  report.lines().any(line => line.words().list().join(" ") == row)
}

test "the example's report" with scenarios {
  with_tool(() => {
    expect run_command("spring.json") == CommandResult { stdout: spring_report() }
  })
}

test "the settlement can be printed as JSON" with scenarios {
  with_tool(() => {
    output = run_command("spring.json --json")
    expect run_command("--json", input: spring_json()) == output
    expect json.decode_strict<Settlement>(output.stdout)
      == settle(json.decode_strict<Records>(spring_json()))

    document = json.parse(output.stdout)
    barley = document.at("orders").item(0)
    expect barley.at("invoice").at("balance").float() == -50.0

    remedy = barley.at("decisions").item(2).at("status").at("remedy")
    expect remedy.at("kind").text() == "refund"
    expect remedy.at("reason").text() == "too_little_material"
    expect document.at("top_up_runs").item(1).at("loads").item(0).at("sample").text() == "barley-2"
  })
}

test "an unknown option exits with 2" with scenarios {
  with_tool(() => {
    output = run_command("spring.json --csv")
    expect (output.exit_code, output.stdout) == (2, "")
    expect output.stderr.contains("--csv")
  })
}

test "a file that can't be read exits with 2" with scenarios {
  with_tool(() => {
    expect run_command("x")
      == CommandResult { exit_code: 2, stderr: "shortfall: \"x\": no such file or folder\n" }
  })
}

test "booking prints the report with the runs' ids, and saves the records" with scenarios {
  with_tool(() => {
    stdout = with_run_ids(spring_report())
    expect run_command(book_spring) == CommandResult { stdout }
    expect saved_records("new.json") == book(spring_records(), march(10)).records
    expect read_file("spring.json") == spring_json()

    again = run_command("new.json --book 2026-03-10 --save again.json")
    expect again == run_command("new.json")
    expect again.stdout.ends_with("Nothing is owed.\n\nNo top-up runs are needed.\n")
    expect read_file("again.json") == read_file("new.json")
  })
}

test "in the JSON, a top-up run has an id only if it was booked" with scenarios {
  with_tool(() => {
    booked = run_command("--json --book 2026-03-10 --save new.json", input: spring_json()).stdout
    expect json.parse(booked).at("top_up_runs").item(1).at("id").text() == "T-2026-03-10-2"
    expect booked.lines().filter(line => not line.contains(`"id": "T-`))
      == run_command("spring.json --json").stdout.lines()
  })
}

test "a refused date or refused records exit with 1, and nothing is saved" with scenarios {
  with_tool(() => {
    expect run_failing(1, "spring.json --book 2026-03-08 --save new.json")
      == "shortfall: can't book before 2026-03-09, the date of run R3\n"
    for (before, after) in [(`"R3"`, `"R1"`), (`"is_own_risk"`, `"own_risk"`)] {
      expect run_failing(
        1,
        "--book 2026-03-10 --save new.json",
        spring_json().replace(before, after),
      ) == error_for_edited_records(before, after)
    }

    expect run_command("spring.json --book 2026-03-09 --save new.json").exit_code == 0
  })
}

test "a booking with bad options or files exits with 2, and changes no file" with scenarios {
  with_tool(() => {
    write_file("taken.json", "mine")
    for new in ["taken.json", "spring.json", "nowhere/new.json"] {
      expect run_failing(2, "spring.json --book 2026-03-10 --save {new}").contains(new)
    }

    expect read_file("taken.json") == "mine" and read_file("nowhere/new.json") is none
    expect run_failing(2, "x --book 2026-03-10 --save new.json").contains("no such file")
    expect run_failing(2, "spring.json --book 2026-02-30 --save new.json").contains("--book")
    expect run_failing(2, "spring.json --book 2026-03-10").contains("--save")
    expect run_failing(2, "spring.json --save new.json").contains("--book")
  })
}

test "results are saved and nothing is printed, and the records can be booked again"
    with scenarios {
  with_results(() => {
    expect run_command(enter_spring) == CommandResult {}
    runs = saved_records("new.json").runs
    expect runs[3..] == [
      booked_on(10, run("T-2026-03-10-1", 12, :failed, [("orchid", 0), ("fern", 0)])),
      booked_on(10, run("T-2026-03-10-2", 12, :accepted, [("barley-2", 6_000_000)])),
    ]

    expect run_command("new.json --book 2026-03-12 --save next.json") == CommandResult {
      exit_code: 1,
      stderr: "shortfall: can't book on the day that run T-2026-03-10-1 failed, "
        + "since that wouldn't count as a repeat of sample orchid\n",
    }

    expect run_command("new.json --book 2026-03-13 --save next.json").stdout
      .contains("Top-up run T-2026-03-13-1, PE150")
  })
}

test "an empty list of results saves the records as they are" with scenarios {
  with_results(() => {
    write_file("results.json", "[]")
    expect run_command(enter_spring + " --json") == CommandResult {}
    expect read_file("new.json") == read_file("booked.json")
  })
}

// Changes a piece of the failed run's result, and returns why it's refused beside the good one.
fn error_for_edited_result(before: Str, after: Str) -> Text {
  write_file("results.json", "[{barley_result}, {lost_result.replace(before, after)}]")
  run_failing(1, enter_spring).trim_prefix("shortfall: ").trim_suffix("\n")
}

test "a bad result exits with 1, names its run and saves nothing" with scenarios {
  with_results(() => {
    expect error_for_edited_result("t-2026-03-10-1", "R1") == "run R1 is already finished"
    expect error_for_edited_result("t-2026-03-10-1", "T-9")
      == "there's a result for the unknown run T-9"
    expect error_for_edited_result("10-1", "10-2") == "run T-2026-03-10-2 has two results"
    for (before, after, reason) in [
      ("failed", "pending", "must be accepted or failed"),
      ("03-12", "03-09", "is dated before its booking on 2026-03-10"),
      ("failed", "accepted", "is accepted, so it needs yields"),
      (`"failed"`, `"failed", "yields": {"fern": 1}`, "has no yield for sample orchid"),
      (
        `"failed"`,
        `"accepted", "yields": {"orchid": 1, "fern": 1, "moss": 1}`,
        "has a yield for sample moss, which wasn't on it",
      ),
    ] {
      expect error_for_edited_result(before, after) == "the result for run T-2026-03-10-1 {reason}"
    }
  })
}

test "results that aren't in the right form exit with 1" with scenarios {
  with_results(() => {
    expect error_for_edited_result(`"date"`, `"booked": "2026-03-11", "date"`)
      == `in the results: "[1]": line 1: the name at column 131 isn't allowed here`
    expect error_for_edited_result("03-12", "02-30").contains("[1].date")
    expect error_for_edited_result(`"failed"`, `"failed", "yields": {"orchid": -1, "fern": 0}`)
      .contains("[1].yields")
    expect error_for_edited_result(
      `"failed"`,
      `"failed", "yields": {"orchid": 1, "fern": 0, "fern": 1}`,
    ).starts_with("in the results: ")
    write_file("results.json", lost_result)
    expect run_failing(1, enter_spring).contains("in the results: ")
  })
}

test "results for records that are refused exit with 1" with scenarios {
  with_tool(() => {
    write_file("results.json", "[]")
    for (before, after) in [(`"R3"`, `"R1"`), (`12000000`, `9223372036854775807`)] {
      expect run_failing(
        1,
        "--results results.json --save new.json",
        spring_json().replace(before, after),
      ) == error_for_edited_records(before, after)
    }
  })
}

test "results with bad options or files exit with 2, and change no file" with scenarios {
  with_results(() => {
    for new in ["booked.json", "results.json", "nowhere/new.json"] {
      before = read_file(new)
      expect run_failing(2, "booked.json --results results.json --save {new}").contains(new)
      expect read_file(new) == before
    }

    expect run_failing(2, "booked.json --results x --save new.json").contains("no such file")
    expect run_failing(2, "booked.json --results results.json").contains("--save")
    expect run_failing(2, enter_spring + " --book 2026-03-13").contains("can't be used together")
  })
}

test "an option that's given twice is refused and named, even with the same value" with scenarios {
  with_results(() => {
    write_file("first.json", "[{lost_result}]")
    write_file("second.json", "[{barley_result}]")
    for (option, arguments) in [
      ("--results", "--results first.json --results second.json --save new.json"),
      ("--results", "--results first.json --save new.json --results=first.json"),
      ("--book", "--book 2026-03-10 --book=2026-03-11 --save new.json"),
      ("--book", "--book 2026-03-10 --book 2026-03-10 --save new.json"),
      ("--save", "--book 2026-03-10 --save a.json --save b.json"),
      ("--save", "--results first.json --save new.json --save new.json"),
    ] {
      expect run_failing(2, "booked.json {arguments}").contains("{option} was given twice")
      expect read_file("a.json") is none and read_file("b.json") is none
    }
  })
}

test "a result's mistyped year is entered, and blocks bookings" with scenarios {
  with_results(() => {
    write_file("results.json", "[{lost_result.replace("2026-03-12", "2062-03-12")}]")
    expect run_command("booked.json --results results.json --save late.json") == CommandResult {}
    expect run_failing(1, "late.json --book 2026-03-13 --save new.json")
      == "shortfall: can't book before 2062-03-12, the date of run T-2026-03-10-1\n"
  })
}

test "of several bad results, the first is named" with scenarios {
  with_results(() => {
    unknown = lost_result.replace("t-2026-03-10-1", "T-9")
    finished = lost_result.replace("t-2026-03-10-1", "R1")
    write_file("results.json", "[{unknown}, {finished}]")
    expect run_failing(1, enter_spring) == "shortfall: there's a result for the unknown run T-9\n"
    write_file("results.json", "[{finished}, {unknown}]")
    expect run_failing(1, enter_spring) == "shortfall: run R1 is already finished\n"
  })
}

test "an accepted result needs yields, even if its run has no samples" with scenarios {
  var records = spring_records()
  records.runs.push(run("R4", 10, :pending, []))
  arguments = "--results results.json --save new.json"
  with_tool(() => {
    write_file("results.json", `[{"id": "R4", "date": "2026-03-12", "outcome": "accepted"}]`)
    expect run_failing(1, arguments, json.encode(records))
      == "shortfall: the result for run R4 is accepted, so it needs yields\n"

    write_file(
      "results.json",
      `[{"id": "R4", "date": "2026-03-12", "outcome": "accepted", "yields": {}}]`,
    )
    expect run_command(arguments, input: json.encode(records)) == CommandResult {}
    expect saved_records("new.json").runs[3] == booked_on(10, run("R4", 12, :accepted, []))
  })
}

test "--json may be given twice, but the records may not" with scenarios {
  with_tool(() => {
    once = run_command("spring.json --json").stdout
    expect run_command("spring.json --json --json") == CommandResult { stdout: once }
    expect run_failing(2, "spring.json spring.json").contains("too many arguments")
  })
}

test "options that don't make up one step are refused before any file is read" with scenarios {
  with_tool(() => {
    for options in ["--book 2026-03-10", "--results x", "--save new.json"] {
      expect run_failing(2, "x {options}")
        == "shortfall: --save goes with --book or --results, which both need it (see --help)\n"
    }

    for save in ["", " --save new.json"] {
      expect run_failing(2, "x --book 2026-03-10 --results x{save}")
        == "shortfall: --book and --results can't be used together (see --help)\n"
    }
  })
}
