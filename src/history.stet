// Adds up what the runs so far have done for each sample.
import time
import ./records { Outcome, Problem, Reads, Run }

pub data History {
  delivered: Reads = 0,
  run_count: Size = 0,
  is_on_pending_run: Bool = false,
  last_accepted: time.Date? = none,
  last_failed: time.Date? = none,
}

// True if a whole run failed, and the sample hasn't been on an accepted run since. A run that
// has the same date isn't taken for the failed one's repeat.
pub fn History.has_open_failure(self) -> Bool {
  failed = @last_failed else return false
  accepted = @last_accepted else return true
  accepted <= failed
}

pub type Histories { by_sample: Map<Text, History> }

// The runs may be in any order.
pub fn Histories.new(runs: [Run]) -> Histories {
  claim if succeeds {
    every id: Text { describes(result.of(id), runs, id) }
  }

  claim if fails problem {
    problem is :too_large(id) and accepted_reads(runs, id) > Int.max_value()
  }

  var histories = Histories { by_sample: Map() }
  for at, run in runs {
    invariant every id: Text { describes(histories.of(id), runs[..at], id) }

    prove every id: Text {
      accepted_reads(runs, id) >= accepted_reads(runs[..at], id) + accepted_reads([run], id)
    }

    histories.add(run)
  }

  histories
}

pub fn Histories.of(self, sample: Str) -> History { @by_sample.get(sample) else History {} }

fn Histories.add(edit self, run: Run) {
  proved require every id: Text { @of(id).run_count < 1 << 56 }

  claim if succeeds {
    every id: Text { is_after(@of(id), (old self).of(id), run, id) }
  }

  claim if fails problem {
    problem is :too_large(id)
      and (old self).of(id).delivered + accepted_reads([run], id) > Int.max_value()
  }

  for sample, reads in run.yields {
    invariant every id: Text {
      if _rest.has(id) {
        @of(id) == (old self).of(id)
      } else {
        is_after(@of(id), (old self).of(id), run, id)
      }
    }

    @by_sample[sample] = @of(sample).after(run, reads) else fail Problem.too_large(sample)
  }
}

// Returns none if the reads no longer fit in an Int.
fn History.after(self, run: Run, reads: Reads) -> History? {
  run_count = @run_count + 1
  match run.outcome {
    :accepted => History {
      ..self,
      delivered: try @delivered.checked_add(reads),
      run_count,
      last_accepted: later(@last_accepted, run.date),
    }
    :failed => History { ..self, run_count, last_failed: later(@last_failed, run.date) }
    :pending => History { ..self, run_count, is_on_pending_run: true }
  }
}

fn later(known: time.Date?, date: time.Date) -> time.Date {
  if known is some(other) and other > date { other } else { date }
}

spec fn is_after(history: History, before: History, run: Run, id: Text) -> Bool {
  if run.yields.get(id) is some(reads) {
    before.after(run, reads) == history
  } else {
    history == before
  }
}

pub spec fn accepted_reads(runs: [Run], id: Text) -> Int {
  runs.sum(run => if run.outcome == :accepted { run.yields.get(id) else 0 } else { 0 })
}

pub spec fn was_on(run: Run, id: Text, outcome: Outcome) -> Bool {
  run.outcome == outcome and run.yields.has(id)
}

// A whole run failed with the sample on it, and no accepted run has had the sample since.
pub spec fn lost_a_run(runs: [Run], id: Text) -> Bool {
  any lost in runs {
    was_on(lost, id, :failed) and every run in runs {
      if was_on(run, id, :accepted) { run.date <= lost.date }
    }
  }
}

spec fn is_latest(latest: time.Date?, runs: [Run], id: Text, outcome: Outcome) -> Bool {
  if latest is some(date) {
    (any run in runs { was_on(run, id, outcome) and run.date == date }) and every run in runs {
      if was_on(run, id, outcome) { run.date <= date }
    }
  } else {
    every run in runs { not was_on(run, id, outcome) }
  }
}

pub spec fn describes(history: History, runs: [Run], id: Text) -> Bool {
  history.delivered == accepted_reads(runs, id)
    and history.run_count == runs.count(run => run.yields.has(id))
    and history.is_on_pending_run == (any run in runs { was_on(run, id, :pending) })
    and is_latest(history.last_accepted, runs, id, :accepted)
    and is_latest(history.last_failed, runs, id, :failed)
}

pub proof fn open_failure_is_a_lost_run(history: History, runs: [Run], id: Text) {
  require describes(history, runs, id)

  claim history.has_open_failure() == lost_a_run(runs, id)
}
