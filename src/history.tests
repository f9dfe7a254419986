import ./fixtures { booked_on, march, recipe, run, sample }

test "reads add up over accepted runs, and a failed run's don't count" {
  histories = Histories.new([
    run("R1", 1, :accepted, [("a", 5), ("b", 7)]),
    run("R2", 2, :failed, [("a", 100)]),
    run("R3", 3, :accepted, [("a", 5)]),
  ])

  expect (histories.of("a").delivered, histories.of("a").run_count) == (10, 3)
  expect (histories.of("b").delivered, histories.of("b").run_count) == (7, 1)
  expect histories.of("c") == History {}
}

// Each entry is the day and the outcome of a run that the sample was on.
fn is_open(entries: [(Int, Outcome)], promised_reads: Int = 20_000_000) -> Bool {
  runs = entries.map(((day, outcome)) => run("R", day, outcome, [("a", 1)]))
  Histories.new(runs).of("a").has_open_failure(Sample { ..sample("a"), promised_reads }, recipe())
}

test "a failure is open until an accepted run on a later day, however the runs are listed" {
  expect not is_open([(1, :accepted)])
  expect is_open([(1, :failed)])
  expect is_open([(1, :failed), (1, :accepted)])
  expect is_open([(3, :failed), (2, :accepted), (1, :failed)])
  expect not is_open([(3, :accepted), (2, :failed), (1, :accepted)])
}

test "a failure that left more than a run's reads missing takes as many runs to close" {
  full = recipe().reads_per_run
  expect not is_open([(1, :failed), (2, :accepted)], full)
  expect is_open([(1, :failed), (2, :accepted)], full + 1)
  expect not is_open([(1, :failed), (2, :accepted), (2, :accepted)], full + 1)

  // The read that came before the failure wasn't missing.
  expect not is_open([(1, :accepted), (2, :failed), (3, :accepted)], full + 1)
}

test "only runs that were booked after the last failure's date count as since it" {
  history = Histories.new([
    booked_on(1, run("R1", 2, :failed, [("a", 0)])),
    booked_on(3, run("R2", 5, :failed, [("a", 0)])),
    booked_on(4, run("R3", 9, :accepted, [("a", 1)])),
    booked_on(5, run("R4", 6, :accepted, [("a", 20)])),
    booked_on(6, run("R5", 7, :accepted, [("a", 300)])),
    run("R6", 8, :accepted, [("a", 4000)]),
  ]).of("a")

  expect history == History {
    delivered: 4321,
    run_count: 6,
    last_accepted: march(9),
    last_failed: march(5),
    runs_since_failure: 2,
    reads_since_failure: 4300,
  }
}

test "another sample's runs neither open a failure nor close one" {
  histories =
    Histories.new([run("R1", 1, :failed, [("a", 0)]), run("R2", 2, :accepted, [("b", 1)])])
  expect histories.of("a").has_open_failure(sample("a"), recipe())
  expect not histories.of("b").has_open_failure(sample("b"), recipe())
}

test "reads that add up to too many are refused" {
  runs = [run("R1", 1, :accepted, [("a", Int.max_value())]), run("R2", 2, :accepted, [("a", 1)])]
  expect Histories.new(runs) fails :too_large("a")
}
