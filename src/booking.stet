// Enters a settlement in the records, so that it isn't made a second time.
import time
import ./records { Name, PositiveReads, Reads, Reading, Recipe, Records, Run, Sample }
import ./remedy { Status }
import ./run_ids { run_key }
import ./settlement { Settlement, settle }
import ./top_up { TopUpRun }

// A settlement whose top-up runs have their ids, and the records with it entered.
pub data Booking { settlement: Settlement, records: Records }

// A reason why a settlement can't be booked on a date.
pub type BadDate =
  | before_run(run: Text, date: time.Date)  // This run was finished later, on this date.
  // This run failed that day, and the sample is repeated.
  | day_of_failure(run: Text, sample: Text)

pub BadDate is Shown {
  fn text(self) -> Text {
    match self {
      :before_run(run, date) => "can't book before {date}, the date of run {run}"
      :day_of_failure(run, sample) => "can't book on the day that run {run} failed, "
        + "since that wouldn't count as a repeat of sample {sample}"
    }
  }
}

// Settles the records, and books the top-up runs on this date. Fails with a Problem as `settle`
// does, or with a BadDate.
pub fn book(records: Records, date: time.Date) -> Booking {
  var settled = settle(records)
  check_date(date, records.runs, settled.top_up_runs)

  var booked = copy records
  for i, edit order in booked.orders {
    for j, edit sample in order.samples {
      recipe = records.recipes[sample.recipe]
      sample = sample_after(sample, settled.orders[i].decisions[j].status, recipe)
    }
  }

  ids = free_ids(records.runs, date, settled.top_up_runs.size)
  for at, edit run in settled.top_up_runs {
    run.id = ids[at]
    booked.runs.push(pending_run(run, ids[at], date))
  }

  Booking { settlement: settled, records: booked }
}

fn check_date(date: time.Date, runs: [Run], top_up_runs: [TopUpRun]) {
  // The latest run is the one to name, since its date is the first that may be allowed.
  finished = runs.filter(run => run.outcome != :pending)
  if finished.max_by(run => run.date) is some(latest) and date < latest.date {
    fail BadDate.before_run(latest.id, latest.date)
  }

  repeated = Set.of(top_up_runs.flat_map(run => run.loads.map(load => load.sample)))
  for run in runs {
    if run.outcome != :failed or run.date != date { continue }
    for sample, _ in run.yields {
      if repeated.has(sample) { fail BadDate.day_of_failure(run.id, sample) }
    }
  }
}

fn sample_after(sample: Sample, status: Status, recipe: Recipe) -> Sample {
  :short(shortfall) = status else return sample
  match shortfall.remedy {
    :free_repeat => loaded(sample, shortfall.missing, recipe)
    :paid_repeat(charge) => Sample {
      ..loaded(sample, shortfall.missing, recipe),
      extra_paid: sample.extra_paid + charge.amount,
    }
    :refund(refund) => Sample { ..sample, refunded: refund.amount }
    :price_stands(_) => sample
  }
}

// The sample, less the material for each load of a repeat.
fn loaded(sample: Sample, reads: PositiveReads, recipe: Recipe) -> Sample {
  used = recipe.material_per_load * recipe.loads_for(reads)
  Sample { ..sample, material_left: sample.material_left - used }
}

// The first ids of the form T-DATE-N that none of these runs has.
fn free_ids(runs: [Run], date: time.Date, count: Size) -> List<Name> {
  taken = Set.of(runs.map(run => run_key(run.id)))
  var ids = List<Name>(), number = 0
  while ids.size < count {
    number += 1
    id = "T-{date}-{number}"
    if not taken.has(run_key(id)) { ids.push(id) }
  }

  ids
}

fn pending_run(run: TopUpRun, id: Name, date: time.Date) -> Run {
  yields = Map.of(run.loads, load => (load.sample, Reads(0)))
  Run { id, booked: date, date, outcome: :pending, yields }
}
