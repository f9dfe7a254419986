// Which records the command refuses, and what it says about them.
import json
import server/scenarios { CommandResult, run_command }
import ../fixtures { one_order, run, sample, spring_json }
import ../main { error_for_edited_records, with_tool }

// Oak is promised 20 million reads, and each of two runs gave it 12 million.
fn settle_oak(first_id: Str, second_id: Str) -> CommandResult {
  runs = [
    run(first_id, 1, :accepted, [("oak", 12_000_000)]),
    run(second_id, 1, :accepted, [("oak", 12_000_000)]),
  ]

  run_command("", input: json.encode(one_order([sample("oak")], runs)))
}

test "bad records are refused, with the place and the reason" with scenarios {
  with_tool(() => {
    expect error_for_edited_records(`"R3"`, `"R1"`) == "shortfall: run R1 is listed twice\n"
    expect error_for_edited_records(`"O-102"`, `"O-101"`)
      == "shortfall: order O-101 is listed twice\n"
    expect error_for_edited_records(`"id": "moss"`, `"id": "fern"`)
      == "shortfall: sample fern is listed twice\n"
    expect error_for_edited_records(`"PE150":`, `"SE50":`)
      == "shortfall: sample barley-1 has the unknown recipe PE150\n"
    expect error_for_edited_records(`"orchid":`, `"Orchid":`)
      == "shortfall: run R2 has a yield for the unknown sample Orchid\n"
    expect error_for_edited_records(`12000000`, `9223372036854775807`)
      == "shortfall: the numbers for barley-1 are too large to add up\n"
    expect error_for_edited_records(`"is_own_risk"`, `"own_risk"`).contains("own_risk")
    expect error_for_edited_records(`"prepaid": 200`, `"prepaid": -1`)
      .contains("orders[0].samples[0].prepaid")
    expect error_for_edited_records(`"prepaid": 200`, `"prepaid": 1.005`)
      .contains("orders[0].samples[0].prepaid")
    expect error_for_edited_records(`"prepaid": 200`, `"prepaid": 200, "refunded": 200.01`)
      .contains("more was refunded than was paid")
    expect error_for_edited_records(
      `"prepaid": 200`,
      `"prepaid": 200, "extra_paid": 92233720368547758.07`,
    ).contains("the payments are too large to add up")
    expect error_for_edited_records(`"ATCACG"`, `" "`).contains("can't be blank")
    expect error_for_edited_records(
      `25, "price_per_million_reads": 4`,
      `0, "price_per_million_reads": 0`,
    ).contains("extra work must have a price")
  })
}

test "each field refuses a value that's outside its range" with scenarios {
  with_tool(() => {
    for (field, good, bad) in [
      ("id", `"O-101"`, `""`),
      ("id", `"moss"`, `""`),
      ("id", `"R2"`, `""`),
      ("customer", `"Barley Lab"`, `" "`),
      ("min_concentration", "2", "-0.001"),
      ("min_integrity", "7", "-0.001"),
      ("max_runs_per_sample", "3", "256"),
      ("reads_per_run", "400000000", "0"),
      ("material_per_load", "10", "-0.001"),
      ("fee_per_load", "25", "-0.01"),
      ("price_per_million_reads", "4", "-0.01"),
      ("promised_reads", "20000000", "0"),
      ("material_left", "40", "-0.001"),
      ("concentration", "8.5", "-0.001"),
      ("integrity", "9.1", "-0.001"),
      ("max_extra_charge", "100", "-0.01"),
      ("booked", `"2026-02-27"`, `"2026-02-30"`),
      ("date", `"2026-03-02"`, `"2026-02-30"`),
      ("outcome", `"failed"`, `"lost"`),
    ] {
      expect error_for_edited_records("\"{field}\": {good}", "\"{field}\": {bad}")
        .contains(".{field}")
    }

    for (field, bad) in [("extra_paid", "-0.01"), ("refunded", "-0.01")] {
      expect error_for_edited_records(`"prepaid"`, "\"{field}\": {bad}, \"prepaid\"")
        .contains(".{field}")
    }

    for percent in [-1, 101] {
      expect error_for_edited_records(
        `"min_integrity"`,
        "\"refund_up_to_percent\": {percent}, \"min_integrity\"",
      ).contains(".refund_up_to_percent")
    }
  })
}

test "a run may be booked on its date, but no later, whatever its outcome" with scenarios {
  outcome = each("accepted", "failed", "pending")
  with_tool(() => {
    before = `"booked": "2026-02-27", "date": "2026-03-04", "outcome": "failed"`
    rest = "\"date\": \"2026-03-04\", \"outcome\": \"{outcome}\""
    same_day = spring_json().replace(before, `"booked": "2026-03-04", ` + rest)
    expect run_command("", input: same_day).exit_code == 0

    message = error_for_edited_records(before, `"booked": "2026-03-05", ` + rest)
    expect message.contains("runs[1]")
    expect message.contains("a run can't be booked later than its date")
  })
}

test "a tag that's only a joiner is blank, but an id isn't" with scenarios {
  with_tool(() => {
    for tag in [`"-"`, `" + "`] {
      message = error_for_edited_records(`"ATCACG"`, tag)
      expect message.contains("orders[0].samples[0].tag") and message.contains("can't be blank")
    }

    expect run_command("", input: spring_json().replace(`"moss"`, `"-"`)).exit_code == 0
  })
}

test "a run that's typed again a little differently is refused, with both ids" with scenarios {
  retyped = each("r1 ", "R1\u{200b}")
  with_tool(() => {
    stderr = "shortfall: run \"R1\" is listed again as \"{retyped}\", "
      + "which differs only in case, spaces at its ends or invisible characters\n"
    expect settle_oak("R1", retyped) == CommandResult { exit_code: 1, stderr }
  })
}

test "a hyphen tells runs apart, so both count" with scenarios {
  with_tool(() => {
    output = settle_oak("R1-1", "R11")
    expect output.exit_code == 0
    expect output.stdout.contains("oak     20,000,000  24,000,000            promise met")
  })
}
