// Records that were changed by hand, and the refunds that are then due.
import json
import server/scenarios { run_command, write_file }
import ../fixtures { spring_json }
import ../main { book_spring, has_row, saved_records, with_tool }
import ../records { Reads, Run }

// Spring is booked, which refunds 50.00 for barley-3, and then run R1 is corrected.
fn with_corrected_run(correct: fn(edit Run), scene: fn()) {
  with_tool(() => {
    expect run_command(book_spring).exit_code == 0
    var records = saved_records("new.json")
    correct(edit records.runs[0])
    write_file("corrected.json", json.encode(records))
    scene()
  })
}

fn report_with_refunded(id: Str, amount: Str) -> Text {
  field = "\"id\": \"{id}\""
  run_command("", input: spring_json().replace(field, "{field}, \"refunded\": {amount}")).stdout
}

test "a change to the contract applies to samples that were run before it" with scenarios {
  with_tool(() => {
    stricter = spring_json().replace(`"min_integrity": 7`, `"min_integrity": 9.5`)
    printed = run_command("", input: stricter).stdout
    expect has_row(
      printed,
      "barley-2 20,000,000 14,000,000 customer (failed check) price stands: no extra work agreed",
    )
    expect printed.cut_text("Top-up run ").1 == """
      1, PE150
        Sample  Tag          Reads
        orchid  CGATGT  30,000,000
        fern    TGACCA  12,000,000

      """
  })
}

test "a sample that's left out of its run's yields isn't run yet, even if it's refunded"
    with scenarios {
  with_tool(() => {
    left_out = spring_json().replace(`"barley-3": 15000000, `, "")
    expect has_row(run_command("", input: left_out).stdout, "barley-3 20,000,000 0 not run yet")

    refunded = left_out.replace(`"id": "barley-3"`, `"id": "barley-3", "refunded": 50.00`)
    printed = run_command("", input: refunded).stdout
    expect has_row(printed, "barley-3 20,000,000 0 not run yet")
    expect has_row(printed, "barley-3 150.00 0.00 0.00")
    expect has_row(printed, "The revised total is 550.00. Nothing is owed.")
  })
}

test "a refunded sample whose run turns out to have failed gets the rest, once" with scenarios {
  with_corrected_run(
    first => { first.outcome = :failed },
    () => {
      printed = run_command("corrected.json --book 2026-03-11 --save next.json").stdout
      expect has_row(
        printed,
        "barley-3 20,000,000 0 center (run failed) refund of 150.00: refunded in part",
      )
      expect has_row(printed, "barley-3 150.00 150.00 0.00")
      expect has_row(printed, "The revised total is 400.00. The center owes 150.00.")

      barley = json.parse(run_command("corrected.json --json").stdout).at("orders").item(0)
      remedy = barley.at("decisions").item(2).at("status").at("remedy")
      expect remedy.at("reason").text() == "refunded_in_part"

      expect saved_records("next.json").orders[0].samples[2].refunded == 200
      again = run_command("next.json").stdout
      expect has_row(again, "barley-3 20,000,000 0 already refunded")
      expect has_row(again, "The revised total is 400.00. Nothing is owed.")
    },
  )
}

test "a corrected yield can add to a refund, but takes none back" with scenarios {
  (reads, row, total): (Reads, Text, Text) = each(
    (
      12_000_000,
      "12,000,000 center refund of 30.00: refunded in part",
      "520.00. The center owes 30.00.",
    ),
    (16_000_000, "16,000,000 already refunded", "550.00. Nothing is owed."),
    (20_000_000, "20,000,000 promise met", "550.00. Nothing is owed."),
  )

  with_corrected_run(
    first => { first.yields["barley-3"] = reads },
    () => {
      printed = run_command("corrected.json").stdout
      expect has_row(printed, "barley-3 20,000,000 {row}")
      expect has_row(printed, "The revised total is {total}")
    },
  )
}

test "a cent that was refunded leads to the rest and no repeat, if the center bears the shortfall"
    with scenarios {
  with_tool(() => {
    printed = report_with_refunded("barley-2", "0.01")
    expect has_row(
      printed,
      "barley-2 20,000,000 14,000,000 center refund of 59.99: refunded in part",
    )
    expect has_row(printed, "The revised total is 490.00. The center owes 109.99.")
    expect not printed.contains("barley-2  CGATGT")

    expect has_row(
      report_with_refunded("barley-2", "60.00"),
      "barley-2 20,000,000 14,000,000 already refunded",
    )
    expect has_row(
      report_with_refunded("moss", "0.01"),
      "moss 30,000,000 9,000,000 already refunded",
    )
  })
}
