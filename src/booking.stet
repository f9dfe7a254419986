// Enters a settlement in the records, so that it isn't made a second time.
import time
import ./records { Name, PositiveReads, Reads, Reading, Recipe, Records, Run, Sample }
import ./remedy { Status }
import ./run_ids { run_key }
import ./settlement { Settlement, settle }
import ./top_up { TopUpRun }

// A settlement whose top-up runs have their ids, and the records with it entered.
pub data Booking { settlement: Settlement, records: Records }

// Settles the records, and books the top-up runs on this date. Fails as `settle` does.
pub fn book(records: Records, date: time.Date) -> Booking {
  var settled = settle(records)
  var booked = copy records
  for i, edit order in booked.orders {
    for j, edit sample in order.samples {
      recipe = records.recipes[sample.recipe]
      sample = sample_after(sample, settled.orders[i].decisions[j].status, recipe)
    }
  }

  ids = free_ids(records.runs, date, settled.top_up_runs.size)
  for at, edit run in settled.top_up_runs {
    run.id = ids[at]
    booked.runs.push(pending_run(run, ids[at], date))
  }

  Booking { settlement: settled, records: booked }
}

fn sample_after(sample: Sample, status: Status, recipe: Recipe) -> Sample {
  :short(shortfall) = status else return sample
  match shortfall.remedy {
    :free_repeat => loaded(sample, shortfall.missing, recipe)
    :paid_repeat(charge) => Sample {
      ..loaded(sample, shortfall.missing, recipe),
      extra_paid: sample.extra_paid + charge.amount,
    }
    :refund(refund) => Sample { ..sample, refunded: refund.amount }
    :price_stands(_) => sample
  }
}

// The sample, less the material for each load of a repeat.
fn loaded(sample: Sample, reads: PositiveReads, recipe: Recipe) -> Sample {
  used = recipe.material_per_load * recipe.loads_for(reads)
  Sample { ..sample, material_left: sample.material_left - used }
}

// The first ids of the form T-DATE-N that none of these runs has.
fn free_ids(runs: [Run], date: time.Date, count: Size) -> List<Name> {
  taken = Set.of(runs.map(run => run_key(run.id)))
  var ids = List<Name>(), number = 0
  while ids.size < count {
    number += 1
    id = "T-{date}-{number}"
    if not taken.has(run_key(id)) { ids.push(id) }
  }

  ids
}

fn pending_run(run: TopUpRun, id: Name, date: time.Date) -> Run {
  yields = Map.of(run.loads, load => (load.sample, Reads(0)))
  Run { id, booked: date, date, outcome: :pending, yields }
}
