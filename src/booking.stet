// Enters a settlement in the records, so that it isn't made a second time.
part proofs/booking

import time
import ./history { History, describes }
import ./invoice { Line, is_line_for }
import ./promises {
  are_planned, are_settled, is_decided, is_for_a_sample, is_planned, is_settled, loads_due,
  margin_changes_no_order,
}
import ./records {
  Contract, Name, Order, Percent, PositiveReads, Price, Reading, Reads, Records, Run, Sample,
}
import ./remedy { Shortfall, Status, calls_for_repeat, fair_is_within_limits }
import ./run_ids { run_key }
import ./settlement { Decision, SettledOrder, Settlement, settle, settle_orders }
import ./top_up { TopUpRun, planned_loads }

// A settlement whose top-up runs have their ids, and the records with it entered.
pub data Booking { settlement: Settlement, records: Records }

// A reason why a settlement can't be booked on a date.
pub type BadDate =
  | before_run(run: Text, date: time.Date)  // This run was finished later, on this date.
  // This run failed that day, and the sample is repeated.
  | day_of_failure(run: Text, sample: Text)

pub BadDate is Shown {
  fn text(self) -> Text {
    match self {
      :before_run(run, date) => "can't book before {date}, the date of run {run}"
      :day_of_failure(run, sample) => "can't book on the day that run {run} failed, "
        + "since that wouldn't count as a repeat of sample {sample}"
    }
  }
}

// Settles the records, and books the top-up runs on this date. Fails with a Problem as `settle`
// does, or with a BadDate.
pub fn book(records: Records, date: time.Date) -> Booking {
  claim never panics
  claim terminates
  claim if succeeds {
    settle(records) returns settled and is_booking_of(result, settled, records, date)
  }

  claim if succeeds { settle_orders(result.records) succeeds }
  claim if succeeds {
    every run in records.runs { not rules_out(run, date, result.settlement.top_up_runs) }
  }

  claim if succeeds and settle(result.records) returns again {
    owes_nothing_more(again, result.settlement)
  }

  claim if fails BadDate(bad) {
    settle(records) returns settled and is_true_of(bad, date, records.runs, settled.top_up_runs)
  }

  settled = settle(records)
  check_date(date, records.runs, settled.top_up_runs)

  orders = List.filled_by(
    records.orders.size,
    i => order_after(records.orders[i], settled.orders[i], records),
  )
  ids = free_ids(records.runs, date, settled.top_up_runs.size)
  top_up_runs = List.filled_by(ids.size, at => TopUpRun { ..settled.top_up_runs[at], id: ids[at] })
  added = List.filled_by(ids.size, at => pending_run(settled.top_up_runs[at], ids[at], date))
  booked = Records { ..records, orders, runs: records.runs + added }

  // This can't fail unless a new id is taken, which no claim of `run_key` rules out.
  _ = settle_orders(booked)

  // The booking moves `settled`, which the proof still needs. A spec value keeps it with no copy.
  spec first = settled
  booking = Booking { settlement: Settlement { ..settled, top_up_runs }, records: booked }
  proof nothing_is_left(booking, first, records, date)
  booking
}

fn check_date(date: time.Date, runs: [Run], top_up_runs: [TopUpRun]) {
  claim succeeds == every run in runs { not rules_out(run, date, top_up_runs) }
  claim if fails bad { is_true_of(bad, date, runs, top_up_runs) }

  // The latest run is the one to name, since its date is the first that may be allowed.
  finished = runs.filter(run => run.outcome != :pending)
  if finished.max_by(run => run.date) is some(latest) and date < latest.date {
    fail BadDate.before_run(latest.id, latest.date)
  }

  repeated = Set.of(top_up_runs.flat_map(run => run.loads.map(load => load.sample)))
  prove every id: Text { repeated.has(id) == has_a_load(id, top_up_runs) }
  for run in runs {
    if run.outcome != :failed or run.date != date { continue }
    for sample, _ in run.yields {
      if repeated.has(sample) { fail BadDate.day_of_failure(run.id, sample) }
    }
  }
}

fn order_after(order: Order, settled: SettledOrder, records: Records) -> Order {
  proved require is_settled(settled, order, records)

  claim is_order_entered(result, order, settled, records)

  proof each_fits(settled, order, records)
  Order { ..order, samples: settled.decisions.map(decision => sample_after(decision, records)) }
}

fn sample_after(decision: Decision, records: Records) -> Sample {
  proved require is_decided(decision, decision.sample, records), can_be_entered(decision, records)

  claim is_sample_entered(result, decision.sample, decision, records)

  sample = decision.sample
  :short(shortfall) = decision.status else return sample
  match shortfall.remedy {
    :free_repeat => less_material_used(decision, shortfall.missing, records)
    :paid_repeat(charge) => Sample {
      ..less_material_used(decision, shortfall.missing, records),
      extra_paid: sample.extra_paid + charge.amount,
    }
    :refund(refund) => Sample { ..sample, refunded: (sample.refunded else 0) + refund.amount }
    :price_stands(_) => sample
  }
}

// The sample, less the material for each load of its repeat.
fn less_material_used(decision: Decision, missing: PositiveReads, records: Records) -> Sample {
  proved require is_decided(decision, decision.sample, records), calls_for_repeat(decision.status)
  proved require decision.status is :short(shortfall) and shortfall.missing == missing

  sample = decision.sample
  recipe = records.recipes[sample.recipe]
  used = recipe.material_per_load * recipe.loads_for(missing)
  Sample { ..sample, material_left: sample.material_left - used }
}

// The first ids of the form T-DATE-N that none of these runs has.
fn free_ids(runs: [Run], date: time.Date, count: Size) -> List<Name> {
  claim result.size == count

  // No id is tried twice, so one that's taken can be crossed off, which shows that this ends.
  var taken = Set.of(runs.map(run => run_key(run.id)))
  var ids = List<Name>(), number = 0
  while ids.size < count {
    invariant ids.size <= count and 0 <= number <= ids.size + runs.size - taken.size
    decreases taken.size + count - ids.size

    number += 1
    id = "T-{date}-{number}"
    if not taken.swap_remove(run_key(id)) { ids.push(id) }
  }

  ids
}

fn pending_run(run: TopUpRun, id: Name, date: time.Date) -> Run {
  claim result.id == id and is_pending_for(result, run, date)

  yields = Map.of(run.loads, load => (load.sample, Reads(0)))
  Run { id, booked: date, date, outcome: :pending, yields }
}

// The second settlement repeats, refunds and charges nothing, and has the same revised totals.
pub spec fn owes_nothing_more(again: Settlement, first: Settlement) -> Bool {
  again.top_up_runs.is_empty()
    and again.orders.size == first.orders.size
    and every i, order in again.orders {
      order.invoice.revised_total == first.orders[i].invoice.revised_total
        and every line in order.invoice.lines { line.refund == 0 and line.charge == 0 }
    }
}

// The booking has this settlement, but for its runs' ids, and these records with it entered.
pub spec fn is_booking_of(
  booking: Booking,
  settled: Settlement,
  records: Records,
  date: time.Date,
) -> Bool {
  booked = booking.records
  top_up_runs = booking.settlement.top_up_runs
  identical(booking.settlement.orders, settled.orders)
    and identical(booked, Records { ..records, orders: booked.orders, runs: booked.runs })
    and booked.orders.size == records.orders.size
    and settled.orders.size == records.orders.size
    and (every i, order in records.orders {
      is_order_entered(booked.orders[i], order, settled.orders[i], records)
    })
    and top_up_runs.size == settled.top_up_runs.size
    and booked.runs.size == records.runs.size + top_up_runs.size
    and identical(booked.runs[..records.runs.size], records.runs[..])
    and every at, run in settled.top_up_runs {
      added = booked.runs[records.runs.size + at]
      top_up_runs[at] == TopUpRun { ..run, id: added.id } and is_pending_for(added, run, date)
    }
}

spec fn is_order_entered(
  after: Order,
  order: Order,
  settled: SettledOrder,
  records: Records,
) -> Bool {
  after == Order { ..order, samples: after.samples }
    and after.samples.size == order.samples.size
    and settled.decisions.size == order.samples.size
    and every j, sample in order.samples {
      is_sample_entered(after.samples[j], sample, settled.decisions[j], records)
    }
}

spec fn is_sample_entered(
  after: Sample,
  sample: Sample,
  decision: Decision,
  records: Records,
) -> Bool {
  remedy = if decision.status is :short(shortfall) { shortfall.remedy } else { none }
  charge = if remedy is some(:paid_repeat(asked)) { asked.amount.units } else { 0 }
  is_refund_entered = if remedy is some(:refund(given)) {
    after.refunded is some(total)
      and total.units == (sample.refunded else 0).units + given.amount.units
  } else {
    after.refunded == sample.refunded
  }

  after.material_left.units == sample.material_left.units - material_for(decision, records)
    and after.extra_paid.units == sample.extra_paid.units + charge
    and is_refund_entered
    and after.prepaid == sample.prepaid
    and after == Sample {
      ..sample,
      material_left: after.material_left,
      extra_paid: after.extra_paid,
      refunded: after.refunded,
    }
}

// What a repeat's loads take, in thousandths. `is_planned` says that it has this many.
spec fn material_for(decision: Decision, records: Records) -> Int {
  recipe = records.recipes.get(decision.sample.recipe) else return 0
  loads_due(decision, records) * recipe.material_per_load.units
}

spec fn is_pending_for(added: Run, run: TopUpRun, date: time.Date) -> Bool {
  added.outcome == :pending and added.booked == date and added.date == date and every id: Text {
    if run.loads.any(load => load.sample == id) {
      added.yields.get(id) == 0
    } else {
      not added.yields.has(id)
    }
  }
}

spec fn has_a_load(id: Text, top_up_runs: [TopUpRun]) -> Bool {
  any run in top_up_runs {
    any load in run.loads { load.sample == id }
  }
}

// Because of this run, these top-up runs can't be booked on this date.
pub spec fn rules_out(run: Run, date: time.Date, top_up_runs: [TopUpRun]) -> Bool {
  match run.outcome {
    :pending => false
    :accepted => date < run.date
    :failed => date < run.date
      or (date == run.date and any id, _ in run.yields { has_a_load(id, top_up_runs) })
  }
}

// The run that's named really rules the date out.
pub spec fn is_true_of(
  bad: BadDate,
  date: time.Date,
  runs: [Run],
  top_up_runs: [TopUpRun],
) -> Bool {
  match bad {
    :before_run(id, _) | :day_of_failure(id, _) => any run in runs {
      run.id == id and rules_out(run, date, top_up_runs)
    }
  }
}

// Whatever the margin is, a booking gives each sample as many loads, and leaves it with the same
// material and payments.
pub proof fn margin_takes_no_load(records: Records, percent: Percent, date: time.Date) {
  spec other = Records {
    ..records,
    contract: Contract { ..records.contract, repeat_margin_percent: percent },
  }

  // A booking that returns has settled its records, but the prover can't tell that from outside.
  claim if settle(records) returns _ and settle(other) returns _ {
    if book(records, date) returns first and book(other, date) returns second {
      first.records.orders == second.records.orders and every order in records.orders {
        every sample in order.samples {
          planned_loads(first.settlement.top_up_runs, sample.id)
            == planned_loads(second.settlement.top_up_runs, sample.id)
        }
      }
    }
  }

  if settle(records) returns settled and settle(other) returns resettled {
    if book(records, date) returns first and book(other, date) returns second {
      margin_changes_no_order(records, percent)
      entered_alike(first, second, settled, resettled, records, other, date)
      loaded_alike(first, second, settled, resettled, records, other, date)
    }
  }
}
