// Compares whole settlements with a slow model of the contract, which shares no code with them. The
// numbers are small, so that tags, dates and limits often tie.
import ./booking { BadDate, book }
import ./fixtures { march, paid_repeat, price_stands, refund }
import ./liability { Ground }
import ./records {
  Amount, Contract, IncomingCheck, Order, Outcome, Percent, Reading, Reads, Recipe, Records, Run,
  Sample,
}
import ./remedy { Obstacle, Remedy, Shortfall, Status }
import ./results { BadResult, RunResult, enter_results }
import ./settlement { Settlement, settle }
import ./top_up { Load }

type Few = Int where 0 <= it <= 3
type Several = Int where 0 <= it <= 12
type TagNumber = Int where 0 <= it <= 5

data DrawnSample {
  is_long: Bool,
  is_in_second_order: Bool,
  tag: TagNumber,
  promised: Several,
  price: Several,
  material: Several,
  readings: (Few, Few)?,
  is_own_risk: Bool,
  limit: Several?,
  extra_paid: Few,
  refunded: Few,      // 3 is a refund, and 2 is one of 0.00, so that most samples are still open.
  yields: [Few?; 3],  // There's one for each run, which is none if the sample wasn't on it.
}

data DrawnRun { day: Few, booked_day: Few?, outcome: Outcome }

data World {
  samples: List<DrawnSample>,
  runs: [DrawnRun; 3],
  spare_runs: Few,
  refund_quarters: Few,
  is_long_retired: Bool,
  margin: Percent?,  // It's optional so that many worlds have none.
}

const million = 1_000_000
const tags: List<Text> = ["AC", "ac ", "GG", "TT", "A+C", "g -G"]

fn World.records(self) -> Records {
  var orders: List<Order> = [
    Order { id: "O1", customer: "Kew", samples: [] },
    Order { id: "O2", customer: "Eden", samples: [] },
  ]

  var runs = List.filled_by(3, i => Run {
    id: "R{i}",
    booked: @runs[i].booked_day.map(day => march(min(day, @runs[i].day) + 1)),
    date: march(@runs[i].day + 1),
    outcome: @runs[i].outcome,
    yields: Map(),
  })

  for at, drawn in @samples {
    orders[if drawn.is_in_second_order { 1 } else { 0 }].samples.push(drawn.sample("s{at}"))
    for i, millions in drawn.yields {
      if millions is some(count) { runs[i].yields["s{at}"] = count * million }
    }
  }

  contract = Contract {
    min_concentration: 0.001,
    min_integrity: 0.002,
    max_runs_per_sample: u8(3 + @spare_runs),
    refund_up_to_percent: 25 * @refund_quarters,
    repeat_margin_percent: @margin else 0,
  }

  short = Recipe {
    reads_per_run: 10 * million,
    material_per_load: 0.001,
    fee_per_load: 0.02,
    price_per_million_reads: 0.01,
  }

  long = Recipe { ..short, reads_per_run: 4 * million, is_retired: @is_long_retired }
  Records { contract, recipes: Map.of_pairs([("short", short), ("long", long)]), orders, runs }
}

fn DrawnSample.sample(self, id: Str) -> Sample {
  Sample {
    id,
    recipe: if @is_long { "long" } else { "short" },
    tag: tags[@tag],
    promised_reads: (@promised + 1) * million,
    prepaid: Amount.units(@price * 101),
    material_left: Reading.units(@material),
    incoming_check: @readings.map(pair => IncomingCheck {
      concentration: Reading.units(pair.0),
      integrity: Reading.units(pair.1),
    }),
    is_own_risk: @is_own_risk,
    max_extra_charge: @limit.map(cents => Amount.units(2 * cents)),
    extra_paid: Amount.units(@extra_paid),
    refunded: if @refunded >= 2 { Amount.units((@refunded - 2) * @price * 50) } else { none },
  }
}

// What a sample gets. Money is in cents.
data Expected {
  delivered: Int,
  status: Status,
  refund: Int = 0,
  charge: Int = 0,
  reads: Int = 0,
  loads: Int = 0,
}

fn model(records: Records, sample: Sample) -> Expected {
  runs = records.runs.filter(run => run.yields.has(sample.id))
  accepted = runs.filter(run => run.outcome == :accepted)
  delivered = accepted.sum(run => run.yields[sample.id])
  missing = sample.promised_reads - delivered
  if runs.is_empty() { return Expected { delivered, status: :not_run } }
  if missing <= 0 { return Expected { delivered, status: :met } }

  recipe = records.recipes[sample.recipe]
  ground = model_ground(records.contract, sample, recipe, runs)
  is_waiting = runs.any(run => run.outcome == :pending)
  var share = 0
  while share * sample.promised_reads < sample.prepaid.units * missing { share += 1 }
  owed = share + sample.extra_paid.units
  if sample.refunded is some(had) and had > 0 {
    if not is_waiting and ground is :center_risk | :run_failed and owed > had.units {
      rest = owed - had.units
      status = short_by(missing, ground, refund(Amount.units(rest), :refunded_in_part))
      return Expected { delivered, status, refund: rest }
    }

    return Expected { delivered, status: :already_refunded }
  }

  if is_waiting { return Expected { delivered, status: :running } }

  var loads = 1
  while loads * recipe.reads_per_run < missing { loads += 1 }

  // All that stands in the way of a repeat is listed, and the first is the reason that's given.
  var obstacles = List<Obstacle>()
  if recipe.is_retired { obstacles.push(:recipe_retired) }
  if runs.size + loads > records.contract.max_runs_per_sample { obstacles.push(:run_limit) }
  if recipe.material_per_load * loads > sample.material_left {
    obstacles.push(:too_little_material)
  }

  // The margin gets only the room that's left in those loads.
  extra = missing * records.contract.repeat_margin_percent
  reads = min(missing + extra / 100 + Int(extra % 100 > 0), loads * recipe.reads_per_run)
  if ground is :waiver | :failed_check {
    // A World's promises and yields are whole millions, so there's nothing to round.
    charge =
      recipe.fee_per_load.units * loads + recipe.price_per_million_reads.units * (missing / million)
    if sample.max_extra_charge is some(limit) {
      if sample.extra_paid.units + charge > limit.units { obstacles.push(:over_agreed_limit) }
    } else {
      obstacles.push(:not_agreed)
    }

    if obstacles.first() is some(reason) {
      return Expected { delivered, status: short_by(missing, ground, price_stands(reason)) }
    }

    status = short_by(missing, ground, paid_repeat(Amount.units(charge)))
    return Expected { delivered, status, charge, reads, loads }
  }

  if owed > 0 and 100 * missing <= records.contract.refund_up_to_percent * sample.promised_reads {
    obstacles.push(:small_shortfall)
  }

  if obstacles.first() is some(reason) {
    status = short_by(missing, ground, refund(Amount.units(owed), reason))
    return Expected { delivered, status, refund: owed }
  }

  Expected { delivered, status: short_by(missing, ground, :free_repeat), reads, loads }
}

// The runs are those that the sample was on.
fn model_ground(contract: Contract, sample: Sample, recipe: Recipe, runs: [Run]) -> Ground {
  if runs.filter(run => run.outcome == :failed).max_by(run => run.date) is some(lost) {
    // The sample would still be short if it had had each run that was booked later all to itself.
    at_best = runs.filter(run => run.outcome == :accepted).sum(run => {
      booked = run.booked else run.date
      if booked > lost.date { recipe.reads_per_run } else { run.yields[sample.id] }
    })

    if at_best < sample.promised_reads { return :run_failed }
  }

  is_poor = sample.incoming_check is some(found)
    and (found.concentration < contract.min_concentration
      or found.integrity < contract.min_integrity)
  if sample.is_own_risk { :waiver } else if is_poor { :failed_check } else { :center_risk }
}

fn short_by(missing: Int, ground: Ground, remedy: Remedy) -> Status {
  :short(Shortfall { missing, ground, remedy })
}

fn all_loads(settled: Settlement) -> List<Load> { settled.top_up_runs.flat_map(run => run.loads) }

test "every sample gets what the model says" (world: World) {
  records = world.records()
  settled = settle(records)
  for i, order in records.orders {
    invoice = settled.orders[i].invoice
    var total = 0
    for j, sample in order.samples {
      expected = model(records, sample)
      loads = all_loads(settled).filter(load => load.sample == sample.id)
      expect expected == Expected {
        delivered: settled.orders[i].decisions[j].history.delivered,
        status: settled.orders[i].decisions[j].status,
        refund: invoice.lines[j].refund.units,
        charge: invoice.lines[j].charge.units,
        reads: loads.sum(load => load.reads),
        loads: loads.size,
      }

      total += sample.prepaid.units + sample.extra_paid.units + expected.charge - expected.refund
      total -= (sample.refunded else 0).units
    }

    expect invoice.revised_total.units == total
  }
}

test "a margin changes nothing but the top-up runs" (world: World, margin: Percent) {
  var records = world.records()
  before = settle(records).orders
  records.contract.repeat_margin_percent = margin
  expect settle(records).orders == before
}

test "no top-up run has a tag twice, and no two runs could be merged" (world: World) {
  records = world.records()
  runs = settle(records).top_up_runs
  for i, run in runs {
    capacity = records.recipes[run.recipe].reads_per_run
    expect can_share(run.loads, capacity)
    for earlier in runs[..i] {
      expect earlier.recipe != run.recipe or not can_share(earlier.loads + run.loads, capacity)
    }
  }
}

fn can_share(loads: [Load], capacity: Int) -> Bool {
  distinct_tags = Set.of(loads.map(load => {
    load.tag.replace("+", "").replace("-", "").replace(" ", "").upper_ascii()
  }))

  distinct_tags.size == loads.size and loads.sum(load => load.reads) <= capacity
}

// Enters a settlement in the records, with top-up runs that deliver all that they were booked for.
fn carry_out(edit records: Records, settled: Settlement) {
  for i, order in settled.orders {
    for j, line in order.invoice.lines {
      edit sample = records.orders[i].samples[j]
      sample.extra_paid += line.charge
      if order.decisions[j].status is :short(Shortfall { remedy: :refund(_), .. }) {
        sample.refunded = (sample.refunded else 0) + line.refund
      }
    }
  }

  for i, run in settled.top_up_runs {
    yields = Map.of(run.loads, load => (load.sample, Reads(load.reads)))
    records.runs.push(Run { id: "T{i}", date: march(20), outcome: :accepted, yields })
  }
}

test "once a settlement has been carried out, nothing more is owed" (world: World) {
  var records = world.records()
  first = settle(records)
  carry_out(edit records, first)

  second = settle(records)
  expect second.top_up_runs.is_empty()
  for i, order in second.orders {
    expect (order.invoice.refunds, order.invoice.charges) == (0, 0)
    expect order.invoice.revised_total == first.orders[i].invoice.revised_total
  }
}

test "the order of the lists doesn't change who shares a run" (world: World) {
  var records = world.records()
  before = settle(records).top_up_runs
  records.runs.reverse()
  records.orders.reverse()
  for edit order in records.orders { order.samples.reverse() }
  expect settle(records).top_up_runs == before
}

// What became of a top-up run. One that's accepted may give only a part of what was booked.
data Fate { day: Few, has_failed: Bool, missing_quarters: Few }

test "the center bears a repeat that lost a load, and a repeat that lost none ends its failure" (
  world: World,
  fates: [Fate; 5],
  is_booking_entered: Bool,
) {
  var records = world.records()

  // These make for many repeats, of own-risk samples and over several runs.
  records.contract.max_runs_per_sample = 20
  for edit order in records.orders {
    for edit sample in order.samples {
      sample.promised_reads *= 2
      sample.material_left += 1
      sample.max_extra_charge = 10
    }
  }

  first = settle(records)
  carry_out(edit records, first)
  var losers = Set<Text>()
  for i, edit run in records.runs[world.runs.size..] {
    fate = fates[i % fates.size]
    run.date = march(20 + fate.day)
    if is_booking_entered { run.booked = march(20) }
    run.outcome = if fate.has_failed { :failed } else { :accepted }
    run.yields = Map.of(run.yields.entry_list(), booked => {
      (booked.key, Reads(booked.value * (4 - fate.missing_quarters) / 4))
    })

    if fate.has_failed { losers.extend(run.yields.keys()) }
  }

  repeated = Set.of(all_loads(first).map(load => load.sample))
  for decision in settle(records).orders.flat_map(order => order.decisions) {
    if losers.has(decision.sample.id) {
      expect decision.status is :short(Shortfall { remedy: :free_repeat | :refund(_), .. })
    } else if repeated.has(decision.sample.id) {
      expect decision.status is not :short(Shortfall { ground: :run_failed, .. })
    }
  }
}

test "a load that's lost among runs that were booked together is the center's, whatever they gave" (
  world: World,
) {
  var records = world.records()
  for edit run in records.runs { run.booked = march(1) }

  // These make for many own-risk samples, whose promise one run could hold.
  for edit order in records.orders {
    for edit sample in order.samples {
      sample.recipe = "short"
      sample.is_own_risk = true
    }
  }

  for decision in settle(records).orders.flat_map(order => order.decisions) {
    :short(shortfall) = decision.status else continue
    has_lost =
      records.runs.any(run => run.outcome == :failed and run.yields.has(decision.sample.id))
    expect (shortfall.remedy is :free_repeat | :refund(_)) == has_lost
  }
}

test "a booking enters what the model says, and changes nothing else" (world: World) {
  records = world.records()
  var expected = copy records
  for edit order in expected.orders {
    for edit sample in order.samples {
      owed = model(records, sample)
      sample.material_left -= records.recipes[sample.recipe].material_per_load * owed.loads
      sample.extra_paid += Amount.units(owed.charge)
      if owed.status is :short(Shortfall { remedy: :refund(_), .. }) {
        sample.refunded = (sample.refunded else 0) + Amount.units(owed.refund)
      }
    }
  }

  var settled = settle(records)
  for at, edit run in settled.top_up_runs {
    id = "T-2026-03-05-{at + 1}"
    yields = Map.of(run.loads, load => (load.sample, Reads(0)))
    expected.runs.push(Run { id, booked: march(5), date: march(5), outcome: :pending, yields })
    run.id = id
  }

  booking = book(records, march(5))
  expect booking.records == expected
  expect booking.settlement == settled
}

test "once a settlement is booked, nothing more is owed" (world: World) {
  first = book(world.records(), march(5))
  second = book(first.records, march(5))
  expect second.records == first.records
  expect second.settlement.top_up_runs.is_empty()
  for i, order in second.settlement.orders {
    expect (order.invoice.refunds, order.invoice.charges) == (0, 0)
    expect order.invoice.revised_total == first.settlement.orders[i].invoice.revised_total
  }
}

// One run gets this outcome, and each of its samples this many million reads.
data Correction { run: Several, outcome: Outcome, reads: Few }

test "however runs are corrected between bookings, refunds add up to what's due and no more" (
  world: World,
  corrections: [Correction; 4],
) {
  var records = world.records()
  for round, correction in corrections {
    at = correction.run % records.runs.size
    edit corrected = records.runs[at]
    corrected.outcome = correction.outcome
    corrected.yields =
      Map.of(corrected.yields.keys(), id => (id, Reads(correction.reads * million)))

    booking = book(records, march(5 + round))
    for i, order in records.orders {
      for j, sample in order.samples {
        line = booking.settlement.orders[i].invoice.lines[j]
        before = (sample.refunded else 0).units
        after = (booking.records.orders[i].samples[j].refunded else 0).units
        expect after == before + line.refund.units
        if after > 0 { expect after == max(before, refund_due(records, sample)) }
      }
    }

    records = booking.records
  }
}

// What the center would owe in cents if it didn't repeat this sample, and had refunded nothing yet.
fn refund_due(records: Records, sample: Sample) -> Int {
  spent = Sample { ..sample, material_left: 0, refunded: none }
  model(records, spent).refund
}

test "a date is refused just when the model says, for the run that's named" (
  world: World,
  day: Few,
) {
  records = world.records()
  date = march(day + 1)
  repeated = records.orders
    .flat_map(order => order.samples)
    .filter(sample => model(records, sample).loads > 0)
  in_the_way = records.runs.filter(run => match run.outcome {
    :pending => false
    :accepted => run.date > date
    :failed =>
      run.date > date or (run.date == date and repeated.any(sample => run.yields.has(sample.id)))
  })

  _ = book(records, date) catch BadDate(bad) {
    expect bad is :before_run(id, _) | :day_of_failure(id, _)
      and in_the_way.any(run => run.id == id)
    return
  }

  expect in_the_way.is_empty()
}

// R3 is never in the records. A slip leaves out the run's first sample, or adds one.
data DrawnResult {
  run: Few,
  is_retyped: Bool,
  day: Few,
  outcome: Outcome,
  reads: Few?,
  slip: Several,
}

fn DrawnResult.result(self, runs: [Run]) -> RunResult {
  var samples = runs.get(@run)?.yields.keys() else []
  if @slip == 11 and not samples.is_empty() { samples.remove(0) }
  if @slip == 12 { samples.push_unique("s0") }
  RunResult {
    id: if @is_retyped { " r{@run}" } else { "R{@run}" },
    date: march(@day + 1),
    outcome: @outcome,
    yields: @reads.map(reads => Map.of(samples.reversed(), id => (id, Reads(reads * million)))),
  }
}

// Returns none if the results are refused.
fn model_results(records: Records, results: [RunResult]) -> Records? {
  var entered = copy records, used = 0
  for edit run in entered.runs {
    own = results.filter(given => given.id.trim().upper_ascii() == run.id)
    if own.is_empty() { continue }
    [given] = own else return none
    if run.outcome != :pending or given.outcome == :pending { return none }
    if run.booked is some(booked) and given.date < booked { return none }
    if given.yields is some(yields) {
      if yields.keys().sorted() != run.yields.keys().sorted() { return none }
      run.yields = yields
    } else if given.outcome != :failed {
      return none
    }

    earlier = if given.date < run.date { given.date } else { run.date }
    run = Run { ..run, booked: run.booked else earlier, date: given.date, outcome: given.outcome }
    used += 1
  }

  if used == results.size { entered } else { none }
}

test "results are entered or refused as the model says" (world: World, drawn: [DrawnResult; 3]) {
  var records = world.records()
  for edit run in records.runs[1..] { run.outcome = :pending }

  // Most lists have a bad result, so each part of this one is tried.
  all_results = drawn.map(given => given.result(records.runs))
  for from in 0..3 {
    for to in from + 1..=3 {
      results = all_results[from..to]
      entered: Records? = enter_results(records, results) catch BadResult(_) { none }
      expect entered == model_results(records, results)
    }
  }
}
