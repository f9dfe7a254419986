// The command's --results step.
import json
import server/scenarios { CommandResult, read_file, run_command, write_file }
import ../fixtures { booked_on, run, spring_json, spring_records }
import ../main {
  barley_result, enter_spring, error_for_edited_records, lost_result, run_failing, saved_records,
  with_results, with_tool,
}

// Changes a piece of the failed run's result, and returns why it's refused beside the good one.
fn error_for_edited_result(before: Str, after: Str) -> Text {
  write_file("results.json", "[{barley_result}, {lost_result.replace(before, after)}]")
  run_failing(1, enter_spring).trim_prefix("shortfall: ").trim_suffix("\n")
}

test "results are saved and nothing is printed, and the records can be booked again"
    with scenarios {
  with_results(() => {
    expect run_command(enter_spring) == CommandResult {}
    runs = saved_records("new.json").runs
    expect runs[3..] == [
      booked_on(10, run("T-2026-03-10-1", 12, :failed, [("orchid", 0), ("fern", 0)])),
      booked_on(10, run("T-2026-03-10-2", 12, :accepted, [("barley-2", 6_000_000)])),
    ]

    expect run_command("new.json --book 2026-03-12 --save next.json") == CommandResult {
      exit_code: 1,
      stderr: "shortfall: can't book on the day that run T-2026-03-10-1 failed, "
        + "since that wouldn't count as a repeat of sample orchid\n",
    }

    expect run_command("new.json --book 2026-03-13 --save next.json").stdout
      .contains("Top-up run T-2026-03-13-1, PE150")
  })
}

test "an empty list of results saves the records as they are" with scenarios {
  with_results(() => {
    write_file("results.json", "[]")
    expect run_command(enter_spring + " --json") == CommandResult {}
    expect read_file("new.json") == read_file("booked.json")
  })
}

test "a result's mistyped year is entered, and blocks bookings" with scenarios {
  with_results(() => {
    write_file("results.json", "[{lost_result.replace("2026-03-12", "2062-03-12")}]")
    expect run_command("booked.json --results results.json --save late.json") == CommandResult {}
    expect run_failing(1, "late.json --book 2026-03-13 --save new.json")
      == "shortfall: can't book before 2062-03-12, the date of run T-2026-03-10-1\n"
  })
}

test "a bad result exits with 1, names its run and saves nothing" with scenarios {
  with_results(() => {
    expect error_for_edited_result("t-2026-03-10-1", "R1") == "run R1 is already finished"
    expect error_for_edited_result("t-2026-03-10-1", "T-9")
      == "there's a result for the unknown run T-9"
    expect error_for_edited_result("10-1", "10-2") == "run T-2026-03-10-2 has two results"
    for (before, after, reason) in [
      ("failed", "pending", "must be accepted or failed"),
      ("03-12", "03-09", "is dated before its booking on 2026-03-10"),
      ("failed", "accepted", "is accepted, so it needs yields"),
      (`"failed"`, `"failed", "yields": {"fern": 1}`, "has no yield for sample orchid"),
      (
        `"failed"`,
        `"accepted", "yields": {"orchid": 1, "fern": 1, "moss": 1}`,
        "has a yield for sample moss, which wasn't on it",
      ),
    ] {
      expect error_for_edited_result(before, after) == "the result for run T-2026-03-10-1 {reason}"
    }
  })
}

test "of several bad results, the first is named" with scenarios {
  with_results(() => {
    unknown = lost_result.replace("t-2026-03-10-1", "T-9")
    finished = lost_result.replace("t-2026-03-10-1", "R1")
    write_file("results.json", "[{unknown}, {finished}]")
    expect run_failing(1, enter_spring) == "shortfall: there's a result for the unknown run T-9\n"
    write_file("results.json", "[{finished}, {unknown}]")
    expect run_failing(1, enter_spring) == "shortfall: run R1 is already finished\n"
  })
}

test "an accepted result needs yields, even if its run has no samples" with scenarios {
  var records = spring_records()
  records.runs.push(run("R4", 10, :pending, []))
  arguments = "--results results.json --save new.json"
  with_tool(() => {
    write_file("results.json", `[{"id": "R4", "date": "2026-03-12", "outcome": "accepted"}]`)
    expect run_failing(1, arguments, json.encode(records))
      == "shortfall: the result for run R4 is accepted, so it needs yields\n"

    write_file(
      "results.json",
      `[{"id": "R4", "date": "2026-03-12", "outcome": "accepted", "yields": {}}]`,
    )
    expect run_command(arguments, input: json.encode(records)) == CommandResult {}
    expect saved_records("new.json").runs[3] == booked_on(10, run("R4", 12, :accepted, []))
  })
}

test "results that aren't in the right form exit with 1" with scenarios {
  with_results(() => {
    expect error_for_edited_result(`"date"`, `"booked": "2026-03-11", "date"`)
      == `in the results: "[1]": line 1: the name at column 131 isn't allowed here`
    expect error_for_edited_result("03-12", "02-30").contains("[1].date")
    expect error_for_edited_result(`"failed"`, `"failed", "yields": {"orchid": -1, "fern": 0}`)
      .contains("[1].yields")
    expect error_for_edited_result(
      `"failed"`,
      `"failed", "yields": {"orchid": 1, "fern": 0, "fern": 1}`,
    ).starts_with("in the results: ")
    write_file("results.json", lost_result)
    expect run_failing(1, enter_spring).contains("in the results: ")
  })
}

test "results for records that are refused exit with 1" with scenarios {
  with_tool(() => {
    write_file("results.json", "[]")
    for (before, after) in [(`"R3"`, `"R1"`), (`12000000`, `9223372036854775807`)] {
      expect run_failing(
        1,
        "--results results.json --save new.json",
        spring_json().replace(before, after),
      ) == error_for_edited_records(before, after)
    }
  })
}

test "results with bad options or files exit with 2, and change no file" with scenarios {
  with_results(() => {
    for new in ["booked.json", "results.json", "nowhere/new.json"] {
      before = read_file(new)
      expect run_failing(2, "booked.json --results results.json --save {new}").contains(new)
      expect read_file(new) == before
    }

    expect run_failing(2, "booked.json --results x --save new.json").contains("no such file")
    expect run_failing(2, "booked.json --results results.json").contains("--save")
    expect run_failing(2, enter_spring + " --book 2026-03-13").contains("can't be used together")
  })
}
