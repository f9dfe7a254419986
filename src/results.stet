// Enters the results of pending runs in the records.
import json { Json }
import time
import ./records { Outcome, Reads, Records, Run }
import ./run_ids { run_key }
import ./settlement { settle_orders }

// How a pending run ended.
pub data RunResult {
  id: Text,
  date: time.Date,
  outcome: Outcome,                  // `pending` is refused.
  yields: Map<Text, Reads>? = none,  // A failed run may keep the ones that it has.
}

pub RunResult is Json

// A reason why a result can't be entered. A run that's in the records is spelled as it is there.
pub type BadResult =
  | unknown_run(Text)
  | already_finished(Text)
  | named_twice(Text)
  | still_pending(Text)
  | before_booking(run: Text, booked: time.Date)
  | no_yields(Text)
  | missing_sample(run: Text, sample: Text)
  | extra_sample(run: Text, sample: Text)

pub BadResult is Shown {
  fn text(self) -> Text {
    match self {
      :unknown_run(run) => "there's a result for the unknown run {run}"
      :already_finished(run) => "run {run} is already finished"
      :named_twice(run) => "run {run} has two results"
      :still_pending(run) => "the result for run {run} must be accepted or failed"
      :before_booking(run, booked) =>
        "the result for run {run} is dated before its booking on {booked}"
      :no_yields(run) => "the result for run {run} is accepted, so it needs yields"
      :missing_sample(run, sample) => "the result for run {run} has no yield for sample {sample}"
      :extra_sample(run, sample) =>
        "the result for run {run} has a yield for sample {sample}, which wasn't on it"
    }
  }
}

// Returns the records with these runs finished. Fails with a BadResult, or with a Problem if the
// records can't be settled, either as they are or with the results.
pub fn enter_results(records: Records, results: [RunResult]) -> Records {
  _ = settle_orders(records)
  entered = Records { ..records, runs: finish_all(records.runs, results) }
  _ = settle_orders(entered)
  entered
}

fn finish_all(runs: [Run], results: [RunResult]) -> List<Run> {
  var places = Map<Text, Size>()
  for at, run in runs { places[run_key(run.id)] = at }

  var entered = copy runs
  for given in results {
    at = places.get(run_key(given.id)) else fail BadResult.unknown_run(given.id)
    run = runs[at]
    if run.outcome != :pending { fail BadResult.already_finished(run.id) }
    if entered[at].outcome != :pending { fail BadResult.named_twice(run.id) }
    entered[at] = finish(run, given)
  }

  entered
}

fn finish(run: Run, given: RunResult) -> Run {
  if given.outcome == :pending { fail BadResult.still_pending(run.id) }

  // A run with no `booked` was taken as booked on its date. Moving that to a later day could make
  // it pass for the repeat of a run that failed in between.
  booked = run.booked else min(run.date, given.date)
  if given.date < booked { fail BadResult.before_booking(run.id, booked) }

  if given.yields is none and given.outcome == :accepted { fail BadResult.no_yields(run.id) }
  yields = given.yields else run.yields
  for sample, _ in yields {
    if not run.yields.has(sample) { fail BadResult.extra_sample(run.id, sample) }
  }

  for sample, _ in run.yields {
    if not yields.has(sample) { fail BadResult.missing_sample(run.id, sample) }
  }

  Run { ..run, booked, date: given.date, outcome: given.outcome, yields }
}
