import ./fixtures {
  booked_on, march, one_order, run, sample, spring_records, spring_report, with_run_ids,
}
import ./report { render }

fn pending(id: Str, day: Int, samples: [Text]) -> Run {
  booked_on(day, run(id, day, :pending, samples.map(name => (name, 0))))
}

fn Booking.run_ids(self) -> List<Text> { @settlement.top_up_runs.filter_map(top_up => top_up.id) }

test "Spring's runs, material, charge and refund are entered, and nothing else changes" {
  var expected = spring_records()
  expected.runs.push(pending("T-2026-03-10-1", 10, ["orchid", "fern"]))
  expected.runs.push(pending("T-2026-03-10-2", 10, ["barley-2"]))
  expected.orders[0].samples[1].material_left = 30
  expected.orders[0].samples[2].refunded = 50
  expected.orders[1].samples[0].material_left = 15
  expected.orders[1].samples[0].extra_paid = 73
  expected.orders[1].samples[2].material_left = 15

  booked = book(spring_records(), march(10)).records
  expect booked == expected
  expect booked.runs[3].yields.keys() == ["orchid", "fern"]
}

test "the report has each run's id in place of its number" {
  expect render(book(spring_records(), march(10)).settlement) == with_run_ids(spring_report())
}

test "once Spring is booked, nothing more is owed, and booking it again changes nothing" {
  booked = book(spring_records(), march(10)).records
  again = settle(booked)
  barley = again.orders[0]
  herbarium = again.orders[1]
  expect barley.decisions.map(decision => decision.status) == [:met, :running, :already_refunded]
  expect (herbarium.decisions[0].status, herbarium.decisions[2].status) == (:running, :running)
  expect herbarium.decisions[1].status is :short(moss) and moss.remedy is :price_stands(_)
  expect (barley.invoice.revised_total, herbarium.invoice.revised_total) == (550, 913)
  expect (barley.invoice.balance, herbarium.invoice.balance) == (0, 0)
  expect again.top_up_runs.is_empty()
  expect book(booked, march(10)).records == booked
}

test "an id that's taken is skipped, however it was typed" {
  var records = spring_records()
  records.runs[0].id = each("t-2026-03-10-1 ", "T-2026-03-10-1", "\u{a0}T-2026-\u{200b}03-10-1")
  expect book(records, march(10)).run_ids() == ["T-2026-03-10-2", "T-2026-03-10-3"]

  records.runs[1].id = "T-2026-03-10-3"
  records.runs[2].id = "T-2026-03-10-02"
  expect book(records, march(10)).run_ids() == ["T-2026-03-10-2", "T-2026-03-10-4"]
  expect book(records, march(11)).run_ids() == ["T-2026-03-11-1", "T-2026-03-11-2"]
}

test "each load of a repeat takes material, and its charge is added to earlier ones" {
  var records = spring_records()
  records.contract.max_runs_per_sample = 4
  edit fern = records.orders[1].samples[0]
  fern = Sample { ..fern, promised_reads: 518_000_000, max_extra_charge: 2100, extra_paid: 40 }

  booking = book(records, march(10))
  after = booking.records.orders[1].samples[0]
  expect booking.records.runs.count(
    top_up => top_up.outcome == :pending and top_up.yields.has("fern")
  ) == 2
  expect (after.material_left, after.extra_paid) == (5, 2090)
  expect booking.settlement.orders[1].invoice.revised_total == 2930
  expect settle(booking.records).orders[1].invoice.revised_total == 2930
}

test "a refund of 0.00 closes nothing" {
  gift = Sample { ..sample("a"), prepaid: 0, material_left: 0 }
  var booked = book(one_order([gift], [run("R1", 1, :failed, [("a", 0)])]), march(2)).records
  expect booked.orders[0].samples[0] == Sample { ..gift, refunded: 0 }

  booked.orders[0].samples[0].material_left = 10
  expect settle(booked).top_up_runs.size == 1
}

test "records that can't be settled can't be booked" {
  expect book(one_order([sample("a"), sample("a")], []), march(1)) fails :repeated_sample("a")
}

test "a date that's earlier than a finished run's is refused, and the latest is named" {
  expect book(spring_records(), march(each(1, 4, 8))) fails :before_run("R3", _)
  expect book(spring_records(), march(9)) succeeds

  runs = [run("R1", 7, each(:accepted, :failed), []), run("R2", 6, :accepted, [])]
  expect book(one_order([], runs), march(5)) fails :before_run("R1", date) and date == march(7)
}

test "a pending run may be later than the booking" {
  expect book(one_order([sample("a")], [pending("R1", 20, ["a"])]), march(1)) succeeds
}

test "the day of a failed run is refused only if one of its samples is being repeated" {
  samples = [Sample { ..sample("spent"), material_left: 0 }, sample("short")]
  runs = [run("R1", 5, :failed, [("spent", 0)]), run("R2", 5, :accepted, [("short", 0)])]
  var records = one_order(samples, runs)
  expect book(records, march(5)).run_ids() == ["T-2026-03-05-1"]

  records.runs[0].yields["short"] = 0
  expect book(records, march(5)) fails :day_of_failure("R1", "short")
  expect book(records, march(6)).run_ids() == ["T-2026-03-06-1"]
}
