// Adds up what the runs so far have done for each sample.
import time
import ./records { Outcome, Problem, Reads, Recipe, Run, Sample }

pub data History {
  delivered: Reads = 0,
  run_count: Size = 0,
  is_on_pending_run: Bool = false,
  last_accepted: time.Date? = none,  // This decides nothing, and is only shown in the JSON.
  last_failed: time.Date? = none,

  // These count the accepted runs that were booked later than `last_failed`.
  runs_since_failure: Size = 0,
  reads_since_failure: Reads = 0,
}

// True if a whole run failed, and the sample hasn't had the loads of a full repeat since. One later
// run isn't always enough, because a repeat may take several.
pub fn History.has_open_failure(self, sample: Sample, recipe: Recipe) -> Bool {
  missing_then = i128(sample.promised_reads) - @delivered + @reads_since_failure
  @last_failed is not none and i128(@runs_since_failure) * recipe.reads_per_run < missing_then
}

pub type Histories { by_sample: Map<Text, History> }

// The runs may be in any order.
pub fn Histories.new(runs: [Run]) -> Histories {
  claim if succeeds {
    every id: Text { describes(result.of(id), runs, id) }
  }

  claim if fails problem {
    problem is :too_large(id) and accepted_reads(runs, id) > Int.max_value()
  }

  // The failures come first, since a run can only be counted once it's known which side of the
  // last one it's on.
  var histories = Histories.of_failures(runs)
  for at, run in runs {
    invariant every id: Text { is_latest(histories.of(id).last_failed, runs, id, :failed) }
    invariant every id: Text { has_totals_of(histories.of(id), runs[..at], id) }

    prove every id: Text {
      accepted_reads(runs, id) >= accepted_reads(runs[..at], id) + accepted_reads([run], id)
    }

    histories.add(run)
  }

  histories
}

fn Histories.of_failures(runs: [Run]) -> Histories {
  claim every id: Text { has_only_failure(result.of(id), runs, id) }

  var histories = Histories { by_sample: Map() }
  for at, run in runs {
    invariant every id: Text { has_only_failure(histories.of(id), runs[..at], id) }

    if run.outcome != :failed { continue }
    for sample, _ in run.yields {
      invariant every id: Text {
        done = if run.yields.has(id) and not _rest.has(id) { at + 1 } else { at }
        has_only_failure(histories.of(id), runs[..done], id)
      }

      last_failed = later(histories.of(sample).last_failed, run.date)
      histories.by_sample[sample] = History { last_failed }
    }
  }

  histories
}

pub fn Histories.of(self, sample: Str) -> History { @by_sample.get(sample) else History {} }

fn Histories.add(edit self, run: Run) {
  proved require every id: Text {
    @of(id).runs_since_failure <= @of(id).run_count < 1 << 56
      and @of(id).reads_since_failure <= @of(id).delivered
  }

  claim if succeeds {
    every id: Text { is_after(@of(id), (old self).of(id), run, id) }
  }

  claim if fails problem {
    problem is :too_large(id)
      and (old self).of(id).delivered + accepted_reads([run], id) > Int.max_value()
  }

  for sample, reads in run.yields {
    invariant every id: Text {
      if _rest.has(id) {
        @of(id) == (old self).of(id)
      } else {
        is_after(@of(id), (old self).of(id), run, id)
      }
    }

    @by_sample[sample] = @of(sample).after(run, reads) else fail Problem.too_large(sample)
  }
}

// Returns none if the reads no longer fit in an Int.
fn History.after(self, run: Run, reads: Reads) -> History? {
  run_count = @run_count + 1
  match run.outcome {
    :accepted => {
      // A run that was booked by the day of the failure isn't its repeat, whenever it ran.
      is_since = @last_failed is some(failed) and (run.booked else run.date) > failed
      History {
        ..self,
        delivered: try @delivered.checked_add(reads),
        run_count,
        last_accepted: later(@last_accepted, run.date),
        runs_since_failure: @runs_since_failure + Int(is_since),
        reads_since_failure: @reads_since_failure + if is_since { reads } else { 0 },
      }
    }
    :failed => History { ..self, run_count }
    :pending => History { ..self, run_count, is_on_pending_run: true }
  }
}

fn later(known: time.Date?, date: time.Date) -> time.Date {
  if known is some(other) and other > date { other } else { date }
}

spec fn is_after(history: History, before: History, run: Run, id: Text) -> Bool {
  if run.yields.get(id) is some(reads) {
    before.after(run, reads) == history
  } else {
    history == before
  }
}

pub spec fn accepted_reads(runs: [Run], id: Text) -> Int {
  runs.sum(run => if run.outcome == :accepted { run.yields.get(id) else 0 } else { 0 })
}

pub spec fn was_on(run: Run, id: Text, outcome: Outcome) -> Bool {
  run.outcome == outcome and run.yields.has(id)
}

spec fn booking_day(run: Run) -> time.Date { run.booked else run.date }

// The run was accepted with the sample on it, and was booked later than this date.
spec fn counts_since(run: Run, id: Text, date: time.Date?) -> Bool {
  was_on(run, id, :accepted) and date is some(earlier) and booking_day(run) > earlier
}

spec fn runs_since(runs: [Run], id: Text, date: time.Date?) -> Int {
  runs.count(run => counts_since(run, id, date))
}

spec fn reads_since(runs: [Run], id: Text, date: time.Date?) -> Int {
  runs.sum(run => if counts_since(run, id, date) { run.yields.get(id) else 0 } else { 0 })
}

// A whole run failed with the sample on it. The accepted runs that were booked after the last one
// that did are too few to hold all that its other runs left missing.
pub spec fn lost_a_run(runs: [Run], sample: Sample, recipe: Recipe) -> Bool {
  id: Text = sample.id
  any lost in runs {
    delivered_then = accepted_reads(runs, id) - reads_since(runs, id, lost.date)
    was_on(lost, id, :failed)
      and is_latest(lost.date, runs, id, :failed)
      and delivered_then + runs_since(runs, id, lost.date) * recipe.reads_per_run
        < sample.promised_reads
  }
}

// The sample lost a load to a failed run, and has been on no accepted run booked after that day.
pub spec fn awaits_a_repeat(runs: [Run], id: Text) -> Bool {
  any lost in runs {
    was_on(lost, id, :failed) and every run in runs {
      if was_on(run, id, :accepted) { booking_day(run) <= lost.date }
    }
  }
}

spec fn is_latest(latest: time.Date?, runs: [Run], id: Text, outcome: Outcome) -> Bool {
  if latest is some(date) {
    (any run in runs { was_on(run, id, outcome) and run.date == date }) and every run in runs {
      if was_on(run, id, outcome) { run.date <= date }
    }
  } else {
    every run in runs { not was_on(run, id, outcome) }
  }
}

spec fn has_only_failure(history: History, runs: [Run], id: Text) -> Bool {
  history == History { last_failed: history.last_failed }
    and is_latest(history.last_failed, runs, id, :failed)
}

// Every field but `last_failed` is right for these runs.
spec fn has_totals_of(history: History, runs: [Run], id: Text) -> Bool {
  history.delivered == accepted_reads(runs, id)
    and history.run_count == runs.count(run => run.yields.has(id))
    and history.is_on_pending_run == (any run in runs { was_on(run, id, :pending) })
    and is_latest(history.last_accepted, runs, id, :accepted)
    and history.runs_since_failure == runs_since(runs, id, history.last_failed)
    and history.reads_since_failure == reads_since(runs, id, history.last_failed)
}

pub spec fn describes(history: History, runs: [Run], id: Text) -> Bool {
  has_totals_of(history, runs, id) and is_latest(history.last_failed, runs, id, :failed)
}

pub proof fn open_failure_is_a_lost_run(
  history: History,
  runs: [Run],
  sample: Sample,
  recipe: Recipe,
) {
  require describes(history, runs, sample.id)

  claim history.has_open_failure(sample, recipe) == lost_a_run(runs, sample, recipe)
}
