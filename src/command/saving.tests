// What --save writes, and what's left when the disk or the output fails, or two steps race.
import json
import sim
import server/scenarios {
  CommandResult, DiskFault, check_all_or_nothing, check_concurrent, read_file, run_command,
  set_disk_fault, start_command, write_file,
}
import ../booking { book }
import ../fixtures { march, run, spring_json, spring_records, spring_report, with_run_ids }
import ../main { book_spring, enter_spring, run_failing, saved_records, with_results, with_tool }
import ../records { Order, Recipe, Sample }

// Runs a command with nobody reading its output.
fn run_unread(arguments: Str) -> CommandResult {
  process = start_command(arguments)
  process.close_output()
  exit_code = process.wait_for_exit(2m) else panic("the command didn't end")
  CommandResult { exit_code, stderr: process.stderr() }
}

test "what's saved keeps every other value, however odd" with scenarios {
  var records = spring_records()
  records.contract.refund_up_to_percent = 1
  records.contract.repeat_margin_percent = 99
  records.recipes["A \"retired\" one"] = Recipe { ..records.recipes["PE150"], is_retired: true }
  records.orders[0].customer = " K\u{e9}w\n\\ e\u{301}\u{200b}\u{0}\u{1f331}"
  records.orders.push(Order { id: "A-1", customer: "Eden", samples: [] })
  records.runs.push(run(" r0\t", 1, :pending, [("barley-1", Int.max_value())]))
  edit met = records.orders[0].samples[0]
  met = Sample {
    ..met,
    tag: "at+ cg",
    material_left: 9223372036854775.807,
    max_extra_charge: 0,
    refunded: 0,
  }

  with_tool(() => {
    write_file("odd.json", json.encode(records))
    write_file("results.json", "[]")
    expect run_command("odd.json --results results.json --save same.json") == CommandResult {}
    expect json.encode(saved_records("same.json")) == json.encode(records)
    expect run_command("odd.json --book 2026-03-10 --save new.json").exit_code == 0
    expect json.encode(saved_records("new.json")) == json.encode(book(records, march(10)).records)
  })
}

test "saved records have each default written out, and no nulls" with scenarios {
  with_tool(() => {
    input = spring_json().replace(`"id": "barley-1"`, `"id": "barley-1", "max_extra_charge": null`)
    write_file("results.json", "[]")
    expect run_command("--results results.json --save new.json", input: input) == CommandResult {}

    saved = (read_file("new.json") else panic("that was saved")).words().list().join("")
    expect saved.contains(
      `{"id":"barley-1","recipe":"PE150","tag":"ATCACG","promised_reads":20000000,"prepaid":200.00,`
        + `"material_left":40.000,"is_own_risk":false,"extra_paid":0.00}`
    )
    expect saved.contains(`"refund_up_to_percent":0,"repeat_margin_percent":0}`)
    expect saved.contains(`"is_retired":false}`)
  })
}

test "whatever fails, a booking is saved whole or not at all" with scenarios {
  with_tool(() => check_all_or_nothing(book_spring))
}

test "whatever fails, results are saved whole or not at all" with scenarios {
  with_results(() => check_all_or_nothing(enter_spring))
}

test "a booking whose settlement can't be printed is kept, and says how to print it again"
    with scenarios {
  with_tool(() => {
    stderr = "shortfall: the records were saved as \"new.json\" but the settlement wasn't printed "
      + "in full (standard output: it's closed). Booking the old records on the same date, under "
      + "another name, prints it again\n"
    expect run_unread(book_spring) == CommandResult { exit_code: 2, stderr }

    again = run_command("spring.json --book 2026-03-10 --save again.json")
    expect again.stdout == with_run_ids(spring_report())
    expect read_file("new.json") == read_file("again.json")
  })
}

// A save syncs its file, gives it its name, and then syncs the folder.
test "a booking that the disk fails prints nothing, and saves nothing until its file has its name"
    with scenarios {
  passing = each(0..4)
  with_tool(() => {
    set_disk_fault(:error_after(passing), optional: true)
    output = run_command(book_spring)
    set_disk_fault(:ok)
    if passing < 2 {
      stderr = "shortfall: \"new.json\": the system reported an error. The records may have been "
        + "saved there, but not safely, so do this step again under another name\n"
      expect output == CommandResult { exit_code: 2, stderr }
    } else {
      expect output.exit_code == 0
    }

    if passing == 0 {
      expect read_file("new.json") is none
    } else {
      expect saved_records("new.json") == book(spring_records(), march(10)).records
    }
  })
}

test "a step that finds the disk full saves and prints nothing" with scenarios {
  step = each(book_spring, enter_spring)
  with_results(() => {
    set_disk_fault(:full)
    expect run_failing(2, step) == "shortfall: \"new.json\": the disk is full\n"
  })
}

test "a failing disk doesn't cost an earlier booking its file" with scenarios {
  fault = each(DiskFault.full, :error)
  with_tool(() => {
    expect run_command(book_spring).exit_code == 0
    set_disk_fault(fault, optional: true)
    expect run_command(book_spring).exit_code == 2
    set_disk_fault(:ok)
    expect saved_records("new.json") == book(spring_records(), march(10)).records
  })
}

test "a file that's put at NEW during a step stays, whatever then fails" with scenarios {
  step = each(book_spring, enter_spring)
  operation = each(1..=24)
  fault = each(DiskFault.ok, :full, :error)
  with_results(() => {
    // This is the hardest file to tell from the step's own, since it has the same bytes.
    expect run_command(step.replace("new.json", "twin.json")).exit_code == 0
    twin = read_file("twin.json") else panic("that was saved")
    (_, put) = sim.pause_at_file_operation(
      operation,
      1m,
      () => run_unread(step),
      _ => {
        write_file("new.json", twin)
        set_disk_fault(fault, optional: true)
      },
    )

    if operation == 24 { expect put is none }  // So no operation was left out.
    if put is not none { expect read_file("new.json") == twin }
  })
}

test "of two bookings that are saved to one name at once, only one is made" with scenarios {
  with_tool(() => check_concurrent(book_spring, "spring.json --book 2026-03-11 --save new.json"))
}

test "results and a booking that are saved to one name at once don't mix" with scenarios {
  with_results(() => check_concurrent(enter_spring, book_spring))
}
