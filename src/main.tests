// Runs the real main on a simulated machine. The helpers at the top are shared with the tests in
// command/, which has a file for each subject. The tests here are of printing and of the options.
import server/scenarios { CommandResult, read_file, run_command, write_file }
import ./fixtures { spring_json, spring_report }

pub const book_spring = "spring.json --book 2026-03-10 --save new.json"
pub const enter_spring = "booked.json --results results.json --save new.json"

pub const barley_result = `{"id": "T-2026-03-10-2", "date": "2026-03-12", "outcome": "accepted", "yields": {"barley-2": 6000000}}`
pub const lost_result = `{"id": "t-2026-03-10-1", "date": "2026-03-12", "outcome": "failed"}`

// The machine starts with Spring in spring.json.
pub fn with_tool(scene: fn()) {
  scenarios.run(main, autostart: false, files: [("spring.json", spring_json())], scene)
}

// Spring is booked, and its two top-up runs have results that aren't entered yet.
pub fn with_results(scene: fn()) {
  with_tool(() => {
    expect run_command("spring.json --book 2026-03-10 --save booked.json").exit_code == 0
    write_file("results.json", "[{lost_result}, {barley_result}]")
    scene()
  })
}

// Runs a command that has to fail without printing or saving anything, and returns its message.
pub fn run_failing(exit_code: Int, arguments: Str, input: Str = "") -> Text {
  output = run_command(arguments, input: input)
  expect (output.exit_code, output.stdout) == (exit_code, "")
  expect read_file("new.json") is none and read_file("spring.json") == spring_json()
  output.stderr
}

// Settles Spring with one piece of its text changed, and returns why it's refused.
pub fn error_for_edited_records(before: Str, after: Str) -> Text {
  run_failing(1, "", spring_json().replace(before, after))
}

pub fn saved_records(path: Str) -> Records {
  json.decode_strict<Records>(read_file(path) else panic("nothing was saved"))
}

// True if the report has this line, once its columns are one space apart.
pub fn has_row(report: Str, row: Str) -> Bool {
  report.lines().any(line => line.words().list().join(" ") == row)
}

test "the example's report" with scenarios {
  with_tool(() => {
    expect run_command("spring.json") == CommandResult { stdout: spring_report() }
  })
}

test "the settlement can be printed as JSON" with scenarios {
  with_tool(() => {
    output = run_command("spring.json --json")
    expect run_command("--json", input: spring_json()) == output
    expect json.decode_strict<Settlement>(output.stdout)
      == settle(json.decode_strict<Records>(spring_json()))

    document = json.parse(output.stdout)
    barley = document.at("orders").item(0)
    expect barley.at("invoice").at("balance").float() == -50.0

    remedy = barley.at("decisions").item(2).at("status").at("remedy")
    expect remedy.at("kind").text() == "refund"
    expect remedy.at("reason").text() == "too_little_material"
    expect document.at("top_up_runs").item(1).at("loads").item(0).at("sample").text() == "barley-2"
  })
}

test "a file that can't be read exits with 2" with scenarios {
  with_tool(() => {
    expect run_command("x")
      == CommandResult { exit_code: 2, stderr: "shortfall: \"x\": no such file or folder\n" }
  })
}

test "an unknown option exits with 2" with scenarios {
  with_tool(() => {
    output = run_command("spring.json --csv")
    expect (output.exit_code, output.stdout) == (2, "")
    expect output.stderr.contains("--csv")
  })
}

test "options that don't make up one step are refused before any file is read" with scenarios {
  with_tool(() => {
    for options in ["--book 2026-03-10", "--results x", "--save new.json"] {
      expect run_failing(2, "x {options}")
        == "shortfall: --save goes with --book or --results, which both need it (see --help)\n"
    }

    for save in ["", " --save new.json"] {
      expect run_failing(2, "x --book 2026-03-10 --results x{save}")
        == "shortfall: --book and --results can't be used together (see --help)\n"
    }
  })
}

test "an option that's given twice is refused and named, even with the same value" with scenarios {
  with_results(() => {
    write_file("first.json", "[{lost_result}]")
    write_file("second.json", "[{barley_result}]")
    for (option, arguments) in [
      ("--results", "--results first.json --results second.json --save new.json"),
      ("--results", "--results first.json --save new.json --results=first.json"),
      ("--book", "--book 2026-03-10 --book=2026-03-11 --save new.json"),
      ("--book", "--book 2026-03-10 --book 2026-03-10 --save new.json"),
      ("--save", "--book 2026-03-10 --save a.json --save b.json"),
      ("--save", "--results first.json --save new.json --save new.json"),
    ] {
      expect run_failing(2, "booked.json {arguments}").contains("{option} was given twice")
      expect read_file("a.json") is none and read_file("b.json") is none
    }
  })
}

test "--json may be given twice, but the records may not" with scenarios {
  with_tool(() => {
    once = run_command("spring.json --json").stdout
    expect run_command("spring.json --json --json") == CommandResult { stdout: once }
    expect run_failing(2, "spring.json spring.json").contains("too many arguments")
  })
}
