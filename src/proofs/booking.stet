// The lemmas behind booking.stet's claims.
part of booking

// There's material for it, and the sample's payments stay within their limits.
spec fn can_be_entered(decision: Decision, records: Records) -> Bool {
  sample = decision.sample
  paid = sample.prepaid.units + sample.extra_paid.units
  material_for(decision, records) <= sample.material_left.units and match decision.status {
    :short(Shortfall { remedy: :paid_repeat(charge), .. }) =>
      paid + charge.amount.units <= Int.max_value()
    :short(Shortfall { remedy: :refund(refund), .. }) =>
      (sample.refunded else 0).units + refund.amount.units <= paid
    else => true
  }
}

// A sample's payments fit in 64 bits because they're part of its order's revised total.
proof fn each_fits(settled: SettledOrder, order: Order, records: Records) {
  require is_settled(settled, order, records)

  claim every decision in settled.decisions { can_be_entered(decision, records) }

  lines = settled.invoice.lines
  prove every j in 0..lines.size { lines[j].refund <= lines[j].paid }

  // No line's part of the total is negative, so none is more than the total.
  prove every line in lines {
    line.paid.units + line.charge.units - line.refund.units <= settled.invoice.revised_total.units
  }
}

// The runs are the old ones, and then pending ones, which have the sample only if it's repeated.
spec fn extends_with_pending(booked: [Run], runs: [Run], id: Text, is_on_one: Bool) -> Bool {
  booked.size >= runs.size
    and identical(booked[..runs.size], runs)
    and (every run in booked[runs.size..] { run.outcome == :pending })
    and is_on_one == any run in booked[runs.size..] { run.yields.has(id) }
}

proof fn history_after(
  after: History,
  before: History,
  booked: [Run],
  runs: [Run],
  id: Text,
  is_on_one: Bool,
) {
  require describes(before, runs, id),
    describes(after, booked, id),
    extends_with_pending(booked, runs, id, is_on_one)

  claim if is_on_one { after.is_on_pending_run } else { after == before }

  prove identical(booked, runs + booked[runs.size..])
}

// A sample that was repeated is waiting for its run, one that was refunded has all that's due, and
// any other is decided as it was.
proof fn one_is_left_nothing(
  again: Decision,
  again_line: Line,
  first: Decision,
  first_line: Line,
  booked: Records,
  records: Records,
) {
  require is_decided(first, first.sample, records),
    is_line_for(first_line, first.sample, first.status)
  require is_decided(again, again.sample, booked),
    is_line_for(again_line, again.sample, again.status)
  require booked.contract == records.contract, identical(booked.recipes, records.recipes)
  require is_sample_entered(again.sample, first.sample, first, records)
  require extends_with_pending(
    booked.runs,
    records.runs,
    first.sample.id,
    calls_for_repeat(first.status),
  )

  claim not calls_for_repeat(again.status) and is_carried_over(again_line, first_line)

  history_after(
    again.history,
    first.history,
    booked.runs,
    records.runs,
    first.sample.id,
    calls_for_repeat(first.status),
  )
  fair_is_within_limits(
    first.status,
    records.contract,
    records.recipes[first.sample.recipe],
    first.sample,
    first.history,
  )
}

spec fn is_carried_over(again: Line, first: Line) -> Bool {
  again.refund == 0
    and again.charge == 0
    and again.paid.units == first.paid.units + first.charge.units - first.refund.units
}

proof fn only_pending_runs_are_added(
  booking: Booking,
  settled: Settlement,
  records: Records,
  date: time.Date,
  decision: Decision,
) {
  require is_booking_of(booking, settled, records, date),
    is_planned(decision, settled.top_up_runs, records)
  require is_decided(decision, decision.sample, records)

  claim extends_with_pending(
    booking.records.runs,
    records.runs,
    decision.sample.id,
    calls_for_repeat(decision.status),
  )

  prove calls_for_repeat(decision.status)
    == (planned_loads(settled.top_up_runs, decision.sample.id) > 0)
  prove calls_for_repeat(decision.status) == has_a_load(decision.sample.id, settled.top_up_runs)
}

proof fn order_is_left_nothing(
  again: SettledOrder,
  i: Int,
  booking: Booking,
  settled: Settlement,
  records: Records,
  date: time.Date,
) {
  require is_booking_of(booking, settled, records, date), 0 <= i < records.orders.size
  require is_settled(settled.orders[i], records.orders[i], records),
    is_settled(again, booking.records.orders[i], booking.records)
  require every decision in settled.orders[i].decisions {
    is_planned(decision, settled.top_up_runs, records)
  }

  claim again.invoice.revised_total == settled.orders[i].invoice.revised_total
  claim every line in again.invoice.lines { line.refund == 0 and line.charge == 0 }
  claim every decision in again.decisions { not calls_for_repeat(decision.status) }

  first = settled.orders[i]
  prove every j in 0..first.decisions.size {
    not calls_for_repeat(again.decisions[j].status)
      and is_carried_over(again.invoice.lines[j], first.invoice.lines[j])
  } by {
    only_pending_runs_are_added(booking, settled, records, date, first.decisions[j])
    one_is_left_nothing(
      again.decisions[j],
      again.invoice.lines[j],
      first.decisions[j],
      first.invoice.lines[j],
      booking.records,
      records,
    )
  }
}

proof fn nothing_is_left(booking: Booking, settled: Settlement, records: Records, date: time.Date) {
  require settle(records) returns first and identical(first, settled),
    is_booking_of(booking, settled, records, date)

  claim if settle(booking.records) returns again { owes_nothing_more(again, booking.settlement) }

  if settle(booking.records) returns again {
    prove every i in 0..records.orders.size {
      order = again.orders[i]
      order.invoice.revised_total == settled.orders[i].invoice.revised_total
        and (every line in order.invoice.lines { line.refund == 0 and line.charge == 0 })
        and every decision in order.decisions { not calls_for_repeat(decision.status) }
    } by {
      order_is_left_nothing(again.orders[i], i, booking, settled, records, date)
    }

    no_repeats_need_no_runs(again, booking.records)
  }
}

proof fn no_repeats_need_no_runs(settled: Settlement, records: Records) {
  require every order in settled.orders {
    every decision in order.decisions {
      not calls_for_repeat(decision.status) and is_planned(decision, settled.top_up_runs, records)
    }
  }

  require every run in settled.top_up_runs {
    run.loads.size > 0 and is_for_a_sample(run.loads[0], settled.orders)
  }

  claim settled.top_up_runs.is_empty()

  if not settled.top_up_runs.is_empty() {
    // The first load would be for a sample that has none planned.
    prove planned_loads(settled.top_up_runs, settled.top_up_runs[0].loads[0].sample) > 0
  }
}

// Entering a settlement doesn't depend on the contract.
proof fn entered_alike(
  first: Booking,
  second: Booking,
  settled: Settlement,
  resettled: Settlement,
  records: Records,
  other: Records,
  date: time.Date,
) {
  require identical(other, Records { ..records, contract: other.contract })
  require is_booking_of(first, settled, records, date),
    is_booking_of(second, resettled, other, date)
  require settled.orders == resettled.orders

  claim first.records.orders == second.records.orders
}

// A sample's loads follow from its decision, and giving the runs their ids leaves them alone.
proof fn loaded_alike(
  first: Booking,
  second: Booking,
  settled: Settlement,
  resettled: Settlement,
  records: Records,
  other: Records,
  date: time.Date,
) {
  require identical(other, Records { ..records, contract: other.contract })
  require is_booking_of(first, settled, records, date),
    is_booking_of(second, resettled, other, date)
  require settled.orders == resettled.orders
  require are_settled(settled.orders, records)
  require are_planned(settled.orders, settled.top_up_runs, records),
    are_planned(resettled.orders, resettled.top_up_runs, other)

  claim every order in records.orders {
    every sample in order.samples {
      planned_loads(first.settlement.top_up_runs, sample.id)
        == planned_loads(second.settlement.top_up_runs, sample.id)
    }
  }

  prove every id: Text {
    planned_loads(first.settlement.top_up_runs, id) == planned_loads(settled.top_up_runs, id)
  }

  prove every id: Text {
    planned_loads(second.settlement.top_up_runs, id) == planned_loads(resettled.top_up_runs, id)
  }

  prove every i in 0..records.orders.size {
    every j in 0..records.orders[i].samples.size {
      id: Text = records.orders[i].samples[j].id
      planned_loads(settled.top_up_runs, id) == planned_loads(resettled.top_up_runs, id)
    }
  } by {
    // The two settlements have the same decision for this sample, which fixes its loads in each.
    prove is_planned(settled.orders[i].decisions[j], settled.top_up_runs, records)
    prove is_planned(resettled.orders[i].decisions[j], resettled.top_up_runs, other)
  }
}
