import ./fixtures { one_order, recipe, run, sample }
import ./records { IncomingCheck, Recipe, Records, Sample }
import ./settlement { settle }

test "an order that hasn't been run owes nothing" {
  expect render(settle(one_order([sample("a")], []))) == """
    Order O1, for Kew
      Sample    Promised  Delivered  Borne by  Decision
      a       20,000,000          0            not run yet

    Revised invoice for O1
      Sample    Paid  Refund  Extra work
      a       200.00    0.00        0.00
      Total   200.00    0.00        0.00
      The revised total is 200.00. Nothing is owed.

    No top-up runs are needed.

    """
}

test "a name can't add a line to the report" {
  var records = one_order([sample("a\nforged")], [])
  records.orders[0].customer = "Kew\nforged"
  expect not render(settle(records)).lines().any(line => line.trim().starts_with("forged"))
}

// There's a sample for each status, ground, remedy and reason, and its id says which.
fn every_outcome() -> Records {
  degraded = IncomingCheck { concentration: 5, integrity: 1 }
  samples = [
    sample("unrun"),
    sample("pending"),
    sample("met"),
    Sample { ..sample("closed"), refunded: 50 },
    sample("lost"),
    Sample { ..sample("retired"), recipe: "old" },
    sample("tired"),
    Sample { ..sample("spent"), material_left: 0 },
    sample("nearly"),
    Sample { ..sample("agreed"), is_own_risk: true, max_extra_charge: 45 },
    Sample { ..sample("capped"), is_own_risk: true, max_extra_charge: 44.99 },
    Sample { ..sample("poor"), incoming_check: degraded },
  ]

  var first = run("R1", 1, :accepted, samples[1..].map(short => (short.id, 15_000_000)))
  first.yields["met"] = 20_000_000
  first.yields["nearly"] = 19_000_000
  var records = one_order(samples, [first, run("R2", 2, :pending, [("pending", 0)])])
  records.runs.push(run("R3", 3, :failed, [("lost", 0), ("tired", 0)]))
  for day in 4..=5 {
    records.runs.push(run("R{day}", day, :accepted, [("tired", 0)]))
  }

  records.recipes["old"] = Recipe { ..recipe(), is_retired: true }
  records.contract.refund_up_to_percent = 5
  records
}

test "each status, ground, remedy and reason has its own words" {
  expect render(settle(every_outcome())) == """
    Order O1, for Kew
      Sample     Promised   Delivered  Borne by                 Decision
      unrun    20,000,000           0                           not run yet
      pending  20,000,000  15,000,000                           waiting for a run
      met      20,000,000  20,000,000                           promise met
      closed   20,000,000  15,000,000                           already refunded
      lost     20,000,000  15,000,000  center (run failed)      free repeat
      retired  20,000,000  15,000,000  center                   refund of 50.00: recipe retired
      tired    20,000,000  15,000,000  center                   refund of 50.00: too many runs
      spent    20,000,000  15,000,000  center                   refund of 50.00: too little material
      nearly   20,000,000  19,000,000  center                   refund of 10.00: small shortfall
      agreed   20,000,000  15,000,000  customer (waiver)        repeat for 45.00
      capped   20,000,000  15,000,000  customer (waiver)        price stands: over the agreed limit
      poor     20,000,000  15,000,000  customer (failed check)  price stands: no extra work agreed

    Revised invoice for O1
      Sample       Paid  Refund  Extra work
      unrun      200.00    0.00        0.00
      pending    200.00    0.00        0.00
      met        200.00    0.00        0.00
      closed     150.00    0.00        0.00
      lost       200.00    0.00        0.00
      retired    200.00   50.00        0.00
      tired      200.00   50.00        0.00
      spent      200.00   50.00        0.00
      nearly     200.00   10.00        0.00
      agreed     200.00    0.00       45.00
      capped     200.00    0.00        0.00
      poor       200.00    0.00        0.00
      Total    2,350.00  160.00       45.00
      The revised total is 2,235.00. The center owes 115.00.

    Top-up run 1, short
      Sample  Tag         Reads
      agreed  agreed  5,000,000
      lost    lost    5,000,000

    """
}

test "a single cent is owed, in either direction" {
  nothing = Invoice { lines: [], paid: 1, refunds: 0, charges: 0, revised_total: 1, balance: 0 }
  expect balance_text(Invoice { ..nothing, balance: 0.01 }) == "The customer owes 0.01."
  expect balance_text(Invoice { ..nothing, balance: -0.01 }) == "The center owes 0.01."
}
