// Enters the results of pending runs in the records.
import json { Json }
import time
import ./records { Outcome, Problem, Reads, Records, Run }
import ./run_ids { run_key }
import ./settlement { settle_orders }

// How a pending run ended.
pub data RunResult {
  id: Text,
  date: time.Date,
  outcome: Outcome,                  // `pending` is refused.
  yields: Map<Text, Reads>? = none,  // A failed run may keep the ones that it has.
}

pub RunResult is Json

// A reason why a result can't be entered. A run that's in the records is spelled as it is there.
pub type BadResult =
  | unknown_run(Text)
  | already_finished(Text)
  | named_twice(Text)
  | still_pending(Text)
  | before_booking(run: Text, booked: time.Date)
  | no_yields(Text)
  | missing_sample(run: Text, sample: Text)
  | extra_sample(run: Text, sample: Text)

pub BadResult is Shown {
  fn text(self) -> Text {
    match self {
      :unknown_run(run) => "there's a result for the unknown run {run}"
      :already_finished(run) => "run {run} is already finished"
      :named_twice(run) => "run {run} has two results"
      :still_pending(run) => "the result for run {run} must be accepted or failed"
      :before_booking(run, booked) =>
        "the result for run {run} is dated before its booking on {booked}"
      :no_yields(run) => "the result for run {run} is accepted, so it needs yields"
      :missing_sample(run, sample) => "the result for run {run} has no yield for sample {sample}"
      :extra_sample(run, sample) =>
        "the result for run {run} has a yield for sample {sample}, which wasn't on it"
    }
  }
}

// Returns the records with these runs finished. Fails with a BadResult, or with a Problem if the
// records can't be settled, either as they are or with the results.
pub fn enter_results(records: Records, results: [RunResult]) -> Records {
  claim never panics
  claim terminates
  claim if succeeds { are_good(results, records.runs) }
  claim if fails BadResult(_) { not are_good(results, records.runs) }
  claim if fails Problem(_) and settle_orders(records) succeeds {
    finish_all(records.runs, results) returns runs
      and settle_orders(Records { ..records, runs }) fails _
  }

  claim if succeeds {
    settle_orders(records) succeeds and settle_orders(result) succeeds
  }

  claim if succeeds {
    identical(result, Records { ..records, runs: result.runs })
      and are_entered(result.runs, records.runs, results)
  }

  // Whatever the results say, no finished run changes, and no sample joins or leaves a run.
  claim if succeeds {
    every i, run in records.runs {
      (run.outcome == :pending or identical(result.runs[i], run))
        and has_samples_of(result.runs[i].yields, run)
    }
  }

  _ = settle_orders(records)
  entered = Records { ..records, runs: finish_all(records.runs, results) }
  _ = settle_orders(entered)
  entered
}

fn finish_all(runs: [Run], results: [RunResult]) -> List<Run> {
  proved require runs.all_distinct(run => run_key(run.id))

  claim succeeds == are_good(results, runs)
  claim if succeeds { are_entered(result, runs, results) }

  var places = Map<Text, Size>()
  for at, run in runs {
    invariant every key, place in places {
      place < at and run_key(runs[place].id) returns _ and run_key(runs[place].id) == key
    }

    invariant every i in 0..at {
      run_key(runs[i].id) returns _ and places.get(run_key(runs[i].id)) == i
    }

    places[run_key(run.id)] = at
  }

  var entered = copy runs
  for done, given in results {
    invariant are_good(results[..done], runs) and are_entered(entered, runs, results[..done])

    at = places.get(run_key(given.id)) else fail BadResult.unknown_run(given.id)
    run = runs[at]
    if run.outcome != :pending { fail BadResult.already_finished(run.id) }
    if entered[at].outcome != :pending { fail BadResult.named_twice(run.id) }
    entered[at] = finish(run, given)
  }

  entered
}

fn finish(run: Run, given: RunResult) -> Run {
  claim succeeds == fits(given, run)
  claim if succeeds { is_finished_by(result, run, given) }

  if given.outcome == :pending { fail BadResult.still_pending(run.id) }

  // A run with no `booked` was taken as booked on its date. Moving that to a later day could make
  // it pass for the repeat of a run that failed in between.
  booked = run.booked else min(run.date, given.date)
  if given.date < booked { fail BadResult.before_booking(run.id, booked) }

  if given.yields is none and given.outcome == :accepted { fail BadResult.no_yields(run.id) }
  yields = given.yields else run.yields
  for sample, _ in yields {
    if not run.yields.has(sample) { fail BadResult.extra_sample(run.id, sample) }
  }

  for sample, _ in run.yields {
    if not yields.has(sample) { fail BadResult.missing_sample(run.id, sample) }
  }

  Run { ..run, booked, date: given.date, outcome: given.outcome, yields }
}

// Each result fits a pending run, and no two are for the same one.
pub spec fn are_good(results: [RunResult], runs: [Run]) -> Bool {
  results.all_distinct(given => run_key(given.id)) and every given in results {
    any run in runs {
      is_for(given, run) and run.outcome == :pending and fits(given, run)
    }
  }
}

// Each run that has a result is finished by it, in its own place. The others are as they were.
pub spec fn are_entered(entered: [Run], runs: [Run], results: [RunResult]) -> Bool {
  entered.size == runs.size and every i, run in runs {
    (identical(entered[i], run) or any given in results { is_for(given, run) })
      and every given in results {
        if is_for(given, run) { is_finished_by(entered[i], run, given) }
      }
  }
}

spec fn is_for(given: RunResult, run: Run) -> Bool { run_key(given.id) == run_key(run.id) }

spec fn fits(given: RunResult, run: Run) -> Bool {
  given.outcome != :pending
    and not (run.booked is some(booked) and given.date < booked)
    and if given.yields is some(yields) {
      has_samples_of(yields, run)
    } else {
      given.outcome == :failed
    }
}

spec fn is_finished_by(finished: Run, run: Run, given: RunResult) -> Bool {
  earlier = if given.date < run.date { given.date } else { run.date }
  finished.id == run.id
    and finished.booked == (run.booked else earlier)
    and finished.date == given.date
    and finished.outcome == given.outcome
    and identical(finished.yields, given.yields else run.yields)
}

spec fn has_samples_of(yields: Map<Text, Reads>, run: Run) -> Bool {
  every sample: Text { yields.has(sample) == run.yields.has(sample) }
}
