import ./booking { book }
import ./fixtures {
  booked_on, ended, loads_by_run, lost, march, one_order, paid_repeat, refund, remedies, run,
  sample, spring_records,
}
import ./records { Measure, Order, Percent, PositiveReads, Records, Run, Sample }
import ./remedy { Shortfall }
import ./results { enter_results }
import ./settlement { settle }

// These are places among Spring's samples.
const barley_2 = 1
const fern = 3

fn spring_with(margin: Percent) -> Records {
  var records = spring_records()
  records.contract.repeat_margin_percent = margin
  records
}

// Oak's one run gave 10 million reads. A run holds 400 million, a load takes 10 of its material,
// and the margin is 25.
fn oak(promised_reads: PositiveReads) -> Records {
  only = Sample {
    ..sample("oak"),
    recipe: "PE150",
    promised_reads,
    prepaid: 2000,
    material_left: 20,
  }

  var records = spring_with(25)
  records.contract.max_runs_per_sample = 4
  records.orders = [Order { id: "O1", customer: "Kew", samples: [only] }]
  records.runs = [run("R1", 2, :accepted, [("oak", 10_000_000)])]
  records
}

// Oak is missing 390 million reads, at its own risk. It has agreed to just what that repeat costs.
fn own_risk_oak() -> Records {
  var records = oak(400_000_000)
  records.orders[0].samples[0].is_own_risk = true
  records.orders[0].samples[0].max_extra_charge = 1585
  records
}

// Oak's loads, when it has the material for three.
fn oak_loads(promised_reads: PositiveReads) -> List<Text> {
  var records = oak(promised_reads)
  records.orders[0].samples[0].material_left = 30
  loads_by_run(book(records, march(10)).settlement)
}

test "a margin is rounded up to a whole read, and isn't charged for" {
  var records = spring_with(25)
  records.runs[0].yields["barley-2"] = 19_999_999
  records.runs[0].yields["fern"] = 17_999_997
  settled = settle(records)
  expect loads_by_run(settled) == ["orchid 37500000, fern 15000004", "barley-2 2"]
  expect remedies(settled)[fern] == paid_repeat(73.01)
}

test "a margin doesn't count toward a small shortfall or the agreed limit" {
  var records = spring_with(100)
  records.contract.refund_up_to_percent = 30
  records.orders[1].samples[0].max_extra_charge = 73
  settled = settle(records)
  expect remedies(settled)[barley_2] == refund(60, :small_shortfall)
  expect remedies(settled)[fern] == paid_repeat(73)
  expect loads_by_run(settled) == ["orchid 60000000, fern 24000000"]
  expect settled.orders.map(order => order.invoice.revised_total) == [490, 913]
}

test "a margin is cut to fill the loads that the missing reads need" {
  expect oak_loads(330_000_001) == ["oak 400000000"]
  expect oak_loads(510_000_000) == ["oak 400000000", "oak 225000000"]
  expect oak_loads(710_000_000) == ["oak 400000000", "oak 400000000"]
}

test "a cut is the same, whatever material and runs are left" {
  (per_load, material, max_runs): (Measure, Measure, u8) = each(
    (10, 20, 3),      // There's just enough of both for a second load.
    (10, 19.999, 4),  // There's material for only one.
    (10, 100, 2),     // There's a run for only one.
    (0, 0, 4),        // A load takes no material.
  )

  var records = own_risk_oak()
  records.recipes["PE150"].material_per_load = per_load
  records.orders[0].samples[0].material_left = material
  records.contract.max_runs_per_sample = max_runs
  booking = book(records, march(10))
  expect loads_by_run(booking.settlement) == ["oak 400000000"]
  expect remedies(booking.settlement) == [paid_repeat(1585)]
  expect booking.records.orders[0].samples[0].material_left == material - per_load
}

test "the largest shortfall's margin fills its loads" {
  most = Int.max_value()
  var records =
    one_order([Sample { ..sample("a"), promised_reads: most }], [run("R1", 1, :failed, [("a", 0)])])
  records.recipes["short"].reads_per_run = most
  records.contract.repeat_margin_percent = 100
  expect loads_by_run(book(records, march(2)).settlement) == ["a {most}"]

  records.recipes["short"].reads_per_run = most - 1
  expect loads_by_run(book(records, march(2)).settlement) == ["a {most - 1}", "a {most - 1}"]
}

test "a repeat that's lost can be done again, since its margin took no load" {
  booking = book(oak(400_000_000), march(10))
  expect loads_by_run(booking.settlement) == ["oak 400000000"]
  expect booking.records.orders[0].samples[0].material_left == 10

  next = settle(enter_results(booking.records, [lost("T-2026-03-10-1", 12)]))
  expect remedies(next) == [:free_repeat]
  expect loads_by_run(next) == ["oak 400000000"]
  expect next.orders[0].invoice.refunds == 0
}

test "what a paid repeat leaves missing is still the customer's, and gets a margin of its own" {
  var records = own_risk_oak()
  records.orders[0].samples[0].max_extra_charge = 2000
  booking = book(records, march(10))
  expect loads_by_run(booking.settlement) == ["oak 400000000"]
  expect remedies(booking.settlement) == [paid_repeat(1585)]

  nearly = ended("T-2026-03-10-1", 12, :accepted, [("oak", 389_000_000)])
  next = settle(enter_results(booking.records, [nearly]))
  expect next.orders[0].decisions[0].status
    == :short(Shortfall { missing: 1_000_000, ground: :waiver, remedy: paid_repeat(29) })
  expect loads_by_run(next) == ["oak 1250000"]
}

test "a second load that's already booked stays, and losing either of the two is the center's" {
  var records = book(own_risk_oak(), march(10)).records
  records.runs.push(booked_on(10, run("T2", 10, :pending, [("oak", 0)])))
  expect book(records, march(10)).records == records

  records.contract.max_runs_per_sample = 5
  records.orders[0].samples[0].max_extra_charge = 5000
  records.runs[1] = Run { ..records.runs[1], date: march(11), outcome: :failed }
  records.runs[2] = booked_on(10, run("T2", 12, :accepted, [("oak", 87_500_000)]))
  expect remedies(settle(records)) == [:free_repeat]

  // Without the day that it was booked, the second load passes for the repeat of the first.
  records.runs[2].booked = none
  expect remedies(settle(records)) == [paid_repeat(1235)]

  records.runs[1] = booked_on(10, run("T1", 11, :accepted, [("oak", 390_000_000)]))
  records.runs[2] = booked_on(10, run("T2", 12, :failed, [("oak", 0)]))
  expect settle(records).orders[0].decisions[0].status == :met
}
