// A contract with a repeat margin, through the command. margin.tests has the margin's sizes.
import json
import server/scenarios { CommandResult, run_command, write_file }
import ../fixtures { loads_by_run, remedy_in, spring_json, spring_report, with_run_ids }
import ../main { barley_result, enter_spring, lost_result, run_failing, saved_records, with_tool }
import ../settlement { Settlement }

fn spring_with_margin(percent: Str) -> Text {
  spring_json()
    .replace(`"min_integrity"`, "\"repeat_margin_percent\": {percent}, \"min_integrity\"")
}

// Settles saved records of Spring, whose invoices must stand as they were booked.
fn settle_owing_nothing(path: Str) -> Settlement {
  settled = json.decode_strict<Settlement>(run_command("{path} --json").stdout)
  expect settled.orders.map(order => order.invoice.revised_total) == [550, 913]
  expect settled.orders.all(order => order.invoice.balance == 0)
  settled
}

test "a margin of 0 is the same as none" with scenarios {
  with_tool(() => {
    expect run_command("", input: spring_with_margin("0"))
      == CommandResult { stdout: spring_report() }
    expect run_command("--json", input: spring_with_margin("0"))
      == run_command("spring.json --json")
  })
}

test "a margin that isn't a whole number from 0 to 100 is refused" with scenarios {
  percent = each("-1", "101", "2.5", `"25"`)
  with_tool(() => {
    for arguments in ["", "--book 2026-03-10 --save new.json"] {
      expect run_failing(1, arguments, spring_with_margin(percent))
        .contains("contract.repeat_margin_percent")
    }
  })
}

test "a margin shows in the top-up runs, and nowhere else" with scenarios {
  with_tool(() => {
    stdout = spring_report()
      .replace("CGATGT  30,000,000", "CGATGT  37,500,000")
      .replace("TGACCA  12,000,000", "TGACCA  15,000,000")
      .replace("CGATGT  6,000,000", "CGATGT  7,500,000")
    expect run_command("", input: spring_with_margin("25")) == CommandResult { stdout }

    as_json = run_command("spring.json --json").stdout
      .replace(`"reads": 30000000`, `"reads": 37500000`)
      .replace(`"reads": 12000000`, `"reads": 15000000`)
      .replace(`"reads": 6000000`, `"reads": 7500000`)
    expect run_command("--json", input: spring_with_margin("25")).stdout == as_json
    for missing in [30_000_000, 12_000_000, 6_000_000] {
      expect as_json.contains("\"missing\": {missing},")
    }
  })
}

test "a margin is kept through the whole round, and isn't promised" with scenarios {
  with_tool(() => {
    output = run_command("--book 2026-03-10 --save booked.json", input: spring_with_margin("25"))
    expect output.stdout == with_run_ids(run_command("", input: spring_with_margin("25")).stdout)

    booked = saved_records("booked.json")
    expect booked.contract.repeat_margin_percent == 25
    expect booked.orders.flat_map(order => order.samples.map(kept => kept.material_left))
      == [40, 30, 2.5, 15, 25, 15]
    expect booked.orders[1].samples[0].extra_paid == 73
    expect settle_owing_nothing("booked.json").top_up_runs.is_empty()

    met = lost_result.replace(
      `"failed"`,
      `"accepted", "yields": {"orchid": 31000000, "fern": 14000000}`,
    )
    short = barley_result.replace("6000000", "5000000")
    write_file("results.json", "[{met}, {short}]")
    expect run_command(enter_spring) == CommandResult {}
    expect saved_records("new.json").contract == booked.contract

    settled = settle_owing_nothing("new.json")
    expect [0, 2].all(at => settled.orders[1].decisions[at].status == :met)
    expect remedy_in(settled.orders[0].decisions[1].status) == :free_repeat
    expect loads_by_run(settled) == ["barley-2 1250000"]
  })
}
