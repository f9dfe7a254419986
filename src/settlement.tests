import ./fixtures {
  booked_on, loads_by_run, one_order, paid_repeat, price_stands, refund, remedies, run, sample,
  spring_records,
}
import ./records { Run }

test "one order can have each kind of remedy" {
  samples = [
    sample("met"),
    sample("free"),
    Sample { ..sample("spent"), material_left: 0 },
    Sample { ..sample("paid"), is_own_risk: true, max_extra_charge: 100 },
    Sample { ..sample("stands"), is_own_risk: true },
  ]

  var first = run("R1", 1, :accepted, samples.map(short => (short.id, 15_000_000)))
  first.yields["met"] = 20_000_000
  settlement = settle(one_order(samples, [first]))
  expect remedies(settlement) == [
    none,
    :free_repeat,
    refund(50, :too_little_material),
    paid_repeat(45),
    price_stands(:not_agreed),
  ]
  expect loads_by_run(settlement) == ["free 5000000, paid 5000000"]
  expect settlement.orders[0].invoice.revised_total == 995
}

test "orders share top-up runs, unless their tags clash" {
  var records = one_order([sample("a")], [run("R1", 1, :failed, [("a", 0), ("b", 0), ("c", 0)])])
  samples = [Sample { ..sample("b"), tag: "A" }, sample("c")]
  records.orders.push(Order { id: "O2", customer: "Eden", samples })
  expect loads_by_run(settle(records)) == ["a 20000000, c 20000000", "b 20000000"]
}

test "a failed run earns an own-risk sample one free repeat, and no second" {
  risky = Sample { ..sample("a"), is_own_risk: true }
  var records = one_order([risky], [run("R1", 1, :failed, [("a", 20_000_000)])])
  expect remedies(settle(records)) == [:free_repeat]

  records.runs.push(run("R2", 2, :accepted, [("a", 0)]))
  expect remedies(settle(records)) == [price_stands(:not_agreed)]
}

test "records with a problem aren't settled" {
  expect settle(one_order([sample("a"), sample("a")], [])) fails :repeated_sample("a")

  dear = Sample { ..sample("a"), prepaid: records.Amount.units(Int.max_value()) }
  expect settle(one_order([dear, sample("b")], [])) fails :too_large("O1")
}

test "a repeat that's under way isn't booked again, and its reads count once it's accepted" {
  runs = [run("R1", 1, :accepted, [("a", 15_000_000)]), run("R2", 2, :pending, [("a", 5_000_000)])]
  var records = one_order([sample("a")], runs)
  waiting = settle(records)
  expect waiting.orders[0].decisions[0].status == :running
  expect waiting.top_up_runs.is_empty()

  records.runs[1].outcome = :accepted
  expect settle(records).orders[0].decisions[0].status == :met
}

test "a sample that was refunded in full gets nothing more" {
  refunded = Sample { ..sample("a"), refunded: 50 }
  settlement = settle(one_order([refunded], [run("R1", 1, :accepted, [("a", 15_000_000)])]))
  expect settlement.orders[0].decisions[0].status == :already_refunded
  expect settlement.top_up_runs.is_empty()

  invoice = settlement.orders[0].invoice
  expect (invoice.revised_total, invoice.balance) == (150, 0)
}

test "a sample that has had 0.00 refunded is still made good" {
  untouched = Sample { ..sample("a"), refunded: 0 }
  var records = one_order([untouched], [run("R1", 1, :failed, [("a", 0)])])
  expect remedies(settle(records)) == [:free_repeat]

  records.orders[0].samples[0].material_left = 0
  expect remedies(settle(records)) == [refund(200, :too_little_material)]
}

test "a small shortfall is refunded in place of a repeat only if the refund is above 0.00" {
  var records = spring_records()
  records.contract.refund_up_to_percent = 30
  gift = Sample { ..records.orders[0].samples[1], prepaid: 0 }
  records.orders[0].samples[1] = gift
  expect remedies(settle(records))[1] == :free_repeat
  expect loads_by_run(settle(records))[1] == "barley-2 6000000"

  for (barley, remedy) in [
    (Sample { ..gift, prepaid: 0.01 }, refund(0.01, :small_shortfall)),
    (Sample { ..gift, extra_paid: 5 }, refund(5, :small_shortfall)),
    (Sample { ..gift, material_left: 5 }, refund(0, :too_little_material)),
  ] {
    records.orders[0].samples[1] = barley
    expect remedies(settle(records))[1] == remedy
  }
}

// An own-risk sample was 5 million reads short, and its repeat, which cost 45.00, yielded none.
fn after_paid_repeat(outcome: records.Outcome) -> Records {
  paid = Sample { ..sample("a"), is_own_risk: true, max_extra_charge: 90, extra_paid: 45 }
  one_order(
    [paid],
    [run("R1", 1, :accepted, [("a", 15_000_000)]), run("R2", 2, outcome, [("a", 0)])],
  )
}

test "the agreed limit covers all of a sample's charges together" {
  var records = after_paid_repeat(:accepted)
  expect remedies(settle(records)) == [paid_repeat(45)]

  records.orders[0].samples[0].max_extra_charge = 89.99
  expect remedies(settle(records)) == [price_stands(:over_agreed_limit)]
}

test "a paid repeat whose run failed is done again for free, or its charge comes back" {
  var records = after_paid_repeat(:failed)
  expect remedies(settle(records)) == [:free_repeat]

  records.orders[0].samples[0].material_left = 0
  expect remedies(settle(records)) == [refund(95, :too_little_material)]
  expect settle(records).orders[0].invoice.revised_total == 150
}

test "a load that a failed run lost isn't charged for again because another load ran later" {
  // The customer paid 650.00 for 150 million reads, which took a load on each of two runs.
  paid = Sample {
    ..sample("a"),
    promised_reads: 200_000_000,
    is_own_risk: true,
    max_extra_charge: 5000,
    extra_paid: 650,
  }

  runs = [
    run("R1", 1, :accepted, [("a", 50_000_000)]),
    run("T1", each(2, 3, 4), :failed, [("a", 0)]),
    run("T2", 3, :accepted, [("a", 50_000_000)]),
  ]

  var records = one_order([paid], runs)
  records.contract.max_runs_per_sample = 9
  expect remedies(settle(records)) == [:free_repeat]

  // That free repeat is all that the failure earns.
  records.runs.push(run("T3", 5, :accepted, [("a", 0)]))
  expect remedies(settle(records)) == [paid_repeat(425)]
}

// A sample may have six runs here. A run holds 400 million reads, at 1.00 a million.
fn on_large_runs(samples: [Sample], runs: [Run]) -> Records {
  var records = one_order(samples, runs)
  records.contract.max_runs_per_sample = 6
  records.recipes["short"] = Recipe {
    ..fixtures.recipe(),
    reads_per_run: 400_000_000,
    price_per_million_reads: 1,
  }

  records
}

fn fern(promised_reads: records.PositiveReads) -> Sample {
  Sample { ..sample("fern"), promised_reads, is_own_risk: true, max_extra_charge: 2000 }
}

// Fern lost a run on the 2nd, and got half of its promise from one on the 4th.
fn status_of_half(booked_day: Int?) -> Status {
  half = run("R2", 4, :accepted, [("fern", 20_000_000)])
  runs = [
    run("R1", 2, :failed, [("fern", 0)]),
    if booked_day is some(day) { booked_on(day, half) } else { half },
  ]

  settle(on_large_runs([fern(40_000_000)], runs)).orders[0].decisions[0].status
}

test "a run that was already booked when another failed isn't its repeat" {
  expect status_of_half(each(1, 2))
    == :short(Shortfall { missing: 20_000_000, ground: :run_failed, remedy: :free_repeat })
}

test "a run that was booked after the failure is its repeat, and so is one that doesn't say" {
  charged: Status =
    :short(Shortfall { missing: 20_000_000, ground: :waiver, remedy: paid_repeat(45) })
  expect status_of_half(each(3, 4)) == charged
  expect status_of_half(none) == charged
}

test "a lost load isn't charged for again because the load before it gave more than was booked" {
  paid = Sample { ..fern(1_050_000_000), extra_paid: 925 }
  first = run("R0", 2, :accepted, [("fern", 200_000_000)])
  loads = [
    run("T1", 6, :accepted, [("fern", 460_000_000)]),
    run("T2", 7, :failed, [("fern", 0)]),
    run("T3", 8, :accepted, [("fern", 50_000_000)]),
  ]

  // Without the day that it was booked, T3 passes for the repeat of T2.
  expect remedies(settle(on_large_runs([paid], [first] + loads))) == [paid_repeat(365)]

  settlement = settle(on_large_runs([paid], [first] + loads.map(load => booked_on(5, load))))
  expect remedies(settlement) == [:free_repeat]
  expect loads_by_run(settlement) == ["fern 340000000"]
  expect settlement.orders[0].invoice.charges == 0
}

// Settles a sample for each tag, all of them half short, and returns the tags on each top-up run.
fn tags_by_run(tags: [Text]) -> List<List<Text>> {
  samples = List.filled_by(tags.size, i => Sample { ..sample("s{i}"), tag: tags[i] })
  first = run("R1", 1, :accepted, samples.map(short => (short.id, 10_000_000)))
  settle(on_large_runs(samples, [first])).top_up_runs
    .map(top_up_run => top_up_run.loads.map(load => load.tag))
}

test "a dual tag is one tag however it's joined, and is shown as it was written" {
  expect tags_by_run(["ACGT+TTGG", "ACGT-TTGG", "acgt ttgg", "ACGTTTGG"])
    == [["ACGT+TTGG"], ["ACGT-TTGG"], ["acgt ttgg"], ["ACGTTTGG"]]
}

test "dual tags that differ by a base, or in the order of their halves, share a run" {
  expect tags_by_run(["ACGT+TTGG", "ACGT+TTGA", "TTGG+ACGT"])
    == [["ACGT+TTGG", "ACGT+TTGA", "TTGG+ACGT"]]
}

test "the largest sums that fit are settled" {
  most = Int.max_value()
  dear = Sample { ..sample("a"), prepaid: records.Amount.units(most - 20_000) }
  runs = [run("R1", 1, :accepted, [("a", most - 1)]), run("R2", 2, :accepted, [("a", 1)])]
  order = settle(one_order([dear, sample("b")], runs)).orders[0]
  expect (order.decisions[0].history.delivered, order.invoice.revised_total.units) == (most, most)
}
