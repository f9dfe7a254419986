import ./booking { book }
import ./fixtures { booked_on, ended, lost, march, one_order, run, sample, spring_records }
import ./records { Problem, Sample }
import ./remedy { Shortfall }
import ./settlement { settle }

const first = "T-2026-03-10-1"
const second = "T-2026-03-10-2"

fn booked_spring() -> Records {
  book(spring_records(), march(10)).records catch _ { panic("Spring can be booked") }
}

fn barley_result() -> RunResult { ended(second, 12, :accepted, [("barley-2", 6_000_000)]) }

fn finished_spring() -> Records {
  enter_results(booked_spring(), [lost("t-2026-03-10-1", 12), barley_result()])
}

test "a run takes its result, and keeps its place, its spelling and its booking" {
  var expected = booked_spring()
  expected.runs[3] = booked_on(10, run(first, 12, :failed, [("orchid", 0), ("fern", 0)]))
  expected.runs[4] = booked_on(10, run(second, 12, :accepted, [("barley-2", 6_000_000)]))
  expect finished_spring() == expected
}

test "a top-up run that failed is repeated free, from the next day" {
  records = finished_spring()
  settled = settle(records)
  expect settled.orders[0].decisions[1].status == :met
  for (at, missing) in [(0, 12_000_000), (2, 30_000_000)] {
    expect settled.orders[1].decisions[at].status
      == :short(Shortfall { missing, ground: :run_failed, remedy: :free_repeat })
  }

  expect book(records, march(12)) fails :day_of_failure(id, _) and id == first

  booked = book(records, march(13)).records
  expect booked.runs[5..].map(added => added.id) == ["T-2026-03-13-1"]
  expect booked.orders[1].samples.map(kept => kept.material_left) == [5, 25, 5]
  expect booked.orders[1].samples[0].extra_paid == 73
}

test "one bad result stops them all" {
  both: List<(Text, Reads)> = [("orchid", 1), ("fern", 1)]
  cases: List<(RunResult, BadResult)> = [
    (lost("R1", 12), :already_finished("R1")),
    (lost("r2 ", 12), :already_finished("R2")),
    (lost("T-9", 12), :unknown_run("T-9")),
    (lost("t-2026-03-10-2", 12), :named_twice(second)),
    (ended(first, 12, :pending, both), :still_pending(first)),
    (ended(first, 9, :accepted, both), :before_booking(first, march(10))),
    (RunResult { ..lost(first, 12), outcome: :accepted }, :no_yields(first)),
    (ended(first, 12, :failed, [("fern", 1)]), :missing_sample(first, "orchid")),
    (ended(first, 12, :failed, []), :missing_sample(first, "orchid")),
    (ended(first, 12, :accepted, both + [("moss", 1)]), :extra_sample(first, "moss")),
  ]

  for (bad, reason) in cases {
    expect enter_results(booked_spring(), [barley_result(), bad]) fails BadResult(given)
      and given == reason
  }
}

test "a run with no booking gets the earlier of its two dates" {
  (day, booked) = each((12, 10), (9, 9))
  var records = spring_records()
  records.runs.push(run("R4", 10, :pending, [("moss", 0)]))
  entered = enter_results(records, [ended("R4", day, :accepted, [("moss", 21_000_000)])])
  expect entered.runs[3] == booked_on(booked, run("R4", day, :accepted, [("moss", 21_000_000)]))
  expect settle(entered).orders[1].decisions[1].status == :met
}

test "a late result doesn't turn a run with no booking into a repeat" {
  risky = Sample { ..sample("a"), is_own_risk: true }
  runs = [run("R1", 1, :pending, [("a", 0)]), run("R2", 1, :pending, [("a", 0)])]
  results = [lost("R1", 2), ended("R2", 3, :accepted, [("a", 1)])]
  settled = settle(enter_results(one_order([risky], runs), results))
  expect settled.orders[0].decisions[0].status is :short(Shortfall { ground: :run_failed, .. })
}

test "no results change nothing" { expect enter_results(booked_spring(), []) == booked_spring() }

test "records are refused if they can't be settled, before the results or after" {
  expect enter_results(one_order([sample("a"), sample("a")], []), []) fails :repeated_sample("a")

  runs = [run("R1", 1, :accepted, [("a", Int.max_value())]), run("R2", 1, :pending, [("a", 0)])]
  var records = one_order([sample("a")], runs)
  expect enter_results(records, [ended("R2", 2, :accepted, [("a", 0)])]) succeeds
  expect enter_results(records, [ended("R2", 2, :accepted, [("a", 1)])]) fails :too_large("a")

  records.runs.push(run("R3", 1, :accepted, [("a", 1)]))
  expect enter_results(records, []) fails :too_large("a")
}
