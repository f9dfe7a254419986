// The command's --book step.
import json
import server/scenarios { CommandResult, read_file, run_command, write_file }
import ../booking { book }
import ../fixtures { march, spring_json, spring_records, spring_report, with_run_ids }
import ../main { book_spring, error_for_edited_records, run_failing, saved_records, with_tool }

test "booking prints the report with the runs' ids, and saves the records" with scenarios {
  with_tool(() => {
    stdout = with_run_ids(spring_report())
    expect run_command(book_spring) == CommandResult { stdout }
    expect saved_records("new.json") == book(spring_records(), march(10)).records
    expect read_file("spring.json") == spring_json()

    again = run_command("new.json --book 2026-03-10 --save again.json")
    expect again == run_command("new.json")
    expect again.stdout.ends_with("Nothing is owed.\n\nNo top-up runs are needed.\n")
    expect read_file("again.json") == read_file("new.json")
  })
}

test "in the JSON, a top-up run has an id only if it was booked" with scenarios {
  with_tool(() => {
    booked = run_command("--json --book 2026-03-10 --save new.json", input: spring_json()).stdout
    expect json.parse(booked).at("top_up_runs").item(1).at("id").text() == "T-2026-03-10-2"
    expect booked.lines().filter(line => not line.contains(`"id": "T-`))
      == run_command("spring.json --json").stdout.lines()
  })
}

test "a refused date or refused records exit with 1, and nothing is saved" with scenarios {
  with_tool(() => {
    expect run_failing(1, "spring.json --book 2026-03-08 --save new.json")
      == "shortfall: can't book before 2026-03-09, the date of run R3\n"
    for (before, after) in [(`"R3"`, `"R1"`), (`"is_own_risk"`, `"own_risk"`)] {
      expect run_failing(
        1,
        "--book 2026-03-10 --save new.json",
        spring_json().replace(before, after),
      ) == error_for_edited_records(before, after)
    }

    expect run_command("spring.json --book 2026-03-09 --save new.json").exit_code == 0
  })
}

test "a booking with bad options or files exits with 2, and changes no file" with scenarios {
  with_tool(() => {
    write_file("taken.json", "mine")
    for new in ["taken.json", "spring.json", "nowhere/new.json"] {
      expect run_failing(2, "spring.json --book 2026-03-10 --save {new}").contains(new)
    }

    expect read_file("taken.json") == "mine" and read_file("nowhere/new.json") is none
    expect run_failing(2, "x --book 2026-03-10 --save new.json").contains("no such file")
    expect run_failing(2, "spring.json --book 2026-02-30 --save new.json").contains("--book")
    expect run_failing(2, "spring.json --book 2026-03-10").contains("--save")
    expect run_failing(2, "spring.json --save new.json").contains("--book")
  })
}
