// The library's entry point, which settles all the orders in a center's records.
part proofs/settlement

import json { Json }
import ./history {
  Histories, History, accepted_reads, awaits_a_repeat, describes, lost_a_run,
  open_failure_is_a_lost_run, was_on,
}
import ./invoice { Invoice, Line, add_up, adds_up, is_line_for, line_for }
import ./liability { is_at_customer_risk }
import ./margin { reads_to_book, repeat_reads }
import ./records {
  Contract, Order, Percent, Problem, Recipe, Records, Sample, has_problem, is_sound, times_listed,
}
import ./remedy { Shortfall, Status, decide, does_no_harm, is_fair }
import ./top_up {
  Load, Repeat, TopUpRun, booked_loads, booked_reads, fewest_loads, is_plan_for, is_runnable,
  repeats_of, reads_asked,
}

// Orders and their samples are listed as they were in the records.
pub data Settlement { orders: List<SettledOrder>, top_up_runs: List<TopUpRun> }
pub data SettledOrder { id: Text, customer: Text, decisions: List<Decision>, invoice: Invoice }
pub data Decision { sample: Sample, history: History, status: Status }

pub Settlement is Json

// Fails with a Problem if the records contradict themselves, or their sums are too large.
pub fn settle(records: Records) -> Settlement {
  claim never panics
  claim terminates
  claim succeeds == (settle_orders(records) succeeds)
  claim if is_sound(records) and (every id: Text { not is_too_large(records, id) }) { succeeds }
  claim if fails problem {
    if problem is :too_large(id) {
      is_too_large(records, id)
    } else {
      has_problem(records, problem)
    }
  }

  claim if succeeds {
    is_sound(records)
      and result.orders.size == records.orders.size
      and every i, order in records.orders { is_settled(result.orders[i], order, records) }
  }

  claim if succeeds {
    every run in result.top_up_runs {
      is_runnable(run, records.recipes)
        and every load in run.loads { is_for_a_sample(load, result.orders) }
    }
  }

  claim if succeeds {
    every id: Text {
      booked_reads(result.top_up_runs, id)
        == result.orders.sum(order => owed_reads(order.decisions, id, records))
    }
  }

  claim if succeeds {
    every order in result.orders {
      every decision in order.decisions { is_booked(decision, result.top_up_runs, records) }
    }
  }

  claim if succeeds {
    every i, order in records.orders {
      every j, sample in order.samples {
        is_unharmed(sample, result.orders[i].invoice.lines[j], result.top_up_runs, records)
      }
    }
  }

  orders = settle_orders(records)
  repeats = repeats_for(orders, records)
  top_up_runs = top_up.plan(repeats, records.recipes)
  proof each_is_booked(orders, repeats, top_up_runs, records)
  proof none_is_harmed(orders, top_up_runs, records)
  Settlement { orders, top_up_runs }
}

// All of `settle` that can fail. It leaves out the grouping, which is the part that can be slow.
pub fn settle_orders(records: Records) -> List<SettledOrder> {
  claim never panics
  claim terminates
  claim if is_sound(records) and (every id: Text { not is_too_large(records, id) }) { succeeds }
  claim if fails problem {
    if problem is :too_large(id) {
      is_too_large(records, id)
    } else {
      has_problem(records, problem)
    }
  }

  claim if succeeds {
    is_sound(records)
      and result.size == records.orders.size
      and every i, order in records.orders { is_settled(result[i], order, records) }
  }

  prove every order in records.orders {
    if most_at_stake(order) > Int.max_value() { is_too_large(records, order.id) }
  }

  // Saying this the other way round too spares the prover a long search.
  prove if every id: Text { not is_too_large(records, id) } {
    (every id: Text { accepted_reads(records.runs, id) <= Int.max_value() })
      and every order in records.orders { most_at_stake(order) <= Int.max_value() }
  }

  records.validate()
  histories = Histories(records.runs)

  // Only an order whose sums are too large can fail from here on.
  prove every order in records.orders {
    if most_at_stake(order) <= Int.max_value() { settle_order(order, records, histories) succeeds }
  }

  records.orders.map(order => settle_order(order, records, histories))
}

fn settle_order(order: Order, records: Records, histories: Histories) -> SettledOrder {
  proved require every id: Text { describes(histories.of(id), records.runs, id) }
  proved require every sample in order.samples { records.recipes.has(sample.recipe) }

  claim if succeeds { is_settled(result, order, records) }
  claim if fails problem {
    problem is :too_large(id) and id == order.id and most_at_stake(order) > Int.max_value()
  }

  decisions = order.samples.map(sample => {
    recipe = records.recipes.get(sample.recipe) else panic("the records were validated")
    history = histories.of(sample.id)
    Decision { sample, history, status: decide(records.contract, recipe, sample, history) }
  })

  lines = decisions.map(decision => line_for(decision.sample, decision.status))
  prove every i in 0..lines.size {
    lines[i].paid.units + lines[i].charge.units <= at_stake(order.samples[i])
      and lines[i].refund.units <= at_stake(order.samples[i])
  } by {
    does_no_harm(
      decisions[i].status,
      records.contract,
      records.recipes[order.samples[i].recipe],
      order.samples[i],
      decisions[i].history,
    )
  }

  spec stakes = order.samples.map(sample => at_stake(sample))
  proof sums_compare(lines.map(line => line.paid.units + line.charge.units), stakes)
  proof sums_compare(lines.map(line => line.refund.units), stakes)
  invoice = add_up(lines) else fail Problem.too_large(order.id)
  SettledOrder { id: order.id, customer: order.customer, decisions, invoice }
}

fn repeats_for(orders: [SettledOrder], records: Records) -> List<Repeat> {
  proved require every order in orders {
    every decision in order.decisions { is_decided(decision, decision.sample, records) }
  }

  claim every repeat in result { repeats_a_sample(repeat, orders) }
  claim every id: Text { repeats_of(result, id) <= times_decided(orders, id) }
  claim every id: Text {
    reads_asked(result, id) == orders.sum(order => owed_reads(order.decisions, id, records))
  }

  orders.flat_map(order => repeats_among(order.decisions, records))
}

fn repeats_among(decisions: [Decision], records: Records) -> List<Repeat> {
  proved require every decision in decisions { is_decided(decision, decision.sample, records) }

  claim every repeat in result {
    any decision in decisions { is_repeat_of(repeat, decision.sample) }
  }

  claim every id: Text {
    reads_asked(result, id) == owed_reads(decisions, id, records)
  }

  claim every id: Text {
    repeats_of(result, id) <= decisions.count(decision => decision.sample.id == id)
  }

  decisions.filter_map(decision => decision.repeat(records))
}

fn Decision.repeat(self, records: Records) -> Repeat? {
  proved require is_decided(self, @sample, records)

  claim if result is some(repeat) {
    is_repeat_of(repeat, @sample) and repeat.reads == reads_to_repeat(self, records)
  } else {
    reads_to_repeat(self, records) == 0
  }

  :short(shortfall) = @status else return none
  if not shortfall.remedy.is_repeat() { return none }
  recipe = records.recipes[@sample.recipe]
  reads = repeat_reads(records.contract, recipe, shortfall.missing)
  Repeat { sample: @sample.id, recipe: @sample.recipe, tag: @sample.tag, reads }
}

// This is the id of a sample whose reads don't fit in 64 bits, or of an order whose cents may not.
pub spec fn is_too_large(records: Records, id: Text) -> Bool {
  accepted_reads(records.runs, id) > Int.max_value()
    or any order in records.orders { order.id == id and most_at_stake(order) > Int.max_value() }
}

spec fn most_at_stake(order: Order) -> Int { order.samples.sum(sample => at_stake(sample)) }

// All that the customer has paid for a sample, and has agreed to pay, in cents.
spec fn at_stake(sample: Sample) -> Int {
  sample.prepaid.units + sample.extra_paid.units + (sample.max_extra_charge else 0).units
}

pub spec fn is_settled(settled: SettledOrder, order: Order, records: Records) -> Bool {
  settled.id == order.id
    and settled.customer == order.customer
    and settled.decisions.size == order.samples.size
    and settled.invoice.lines.size == order.samples.size
    and adds_up(settled.invoice)
    and every i, sample in order.samples {
      is_decided(settled.decisions[i], sample, records)
        and is_line_for(settled.invoice.lines[i], sample, settled.decisions[i].status)
    }
}

pub spec fn is_decided(decision: Decision, sample: Sample, records: Records) -> Bool {
  decision.sample == sample
    and describes(decision.history, records.runs, sample.id)
    and records.recipes.get(sample.recipe) is some(recipe)
    and is_fair(decision.status, records.contract, recipe, sample, decision.history)
}

// A repeat has all its missing reads and what fits of their margin, under its own recipe and tag,
// in the loads that the missing reads need. Its material and its runs left will cover those. Any
// other sample has no load.
pub spec fn is_booked(decision: Decision, runs: [TopUpRun], records: Records) -> Bool {
  sample = decision.sample
  recipe = records.recipes.get(sample.recipe) else return false
  reads = reads_to_repeat(decision, records)
  loads = booked_loads(runs, sample.id)
  is_possible = not recipe.is_retired
    and loads * recipe.material_per_load.units <= sample.material_left.units
    and decision.history.run_count + loads <= records.contract.max_runs_per_sample

  booked_reads(runs, sample.id) == reads
    and loads == loads_to_repeat(decision, records)
    and (loads == 0 or is_possible)
    and every run in runs {
      every load in run.loads {
        if load.sample == sample.id { is_load_of(load, sample) }
      }
    }
}

pub spec fn reads_to_repeat(decision: Decision, records: Records) -> Int {
  recipe = records.recipes.get(decision.sample.recipe) else return 0
  match decision.status {
    :short(Shortfall { missing, remedy: :free_repeat | :paid_repeat(_), .. }) =>
      reads_to_book(records.contract, recipe, missing)
    else => 0
  }
}

pub spec fn loads_to_repeat(decision: Decision, records: Records) -> Int {
  recipe = records.recipes.get(decision.sample.recipe) else return 0
  match decision.status {
    :short(Shortfall { missing, remedy: :free_repeat | :paid_repeat(_), .. }) =>
      missing.ceil_div(recipe.reads_per_run)
    else => 0
  }
}

spec fn owed_reads(decisions: [Decision], id: Text, records: Records) -> Int {
  decisions.sum(decision => if decision.sample.id == id {
    reads_to_repeat(decision, records)
  } else {
    0
  })
}

spec fn is_load_of(load: Load, sample: Sample) -> Bool {
  load.sample == sample.id and load.recipe == sample.recipe and load.tag == sample.tag
}

pub spec fn is_for_a_sample(load: Load, orders: [SettledOrder]) -> Bool {
  any order in orders {
    any decision in order.decisions { is_load_of(load, decision.sample) }
  }
}

spec fn is_repeat_of(repeat: Repeat, sample: Sample) -> Bool {
  repeat.sample == sample.id and repeat.recipe == sample.recipe and repeat.tag == sample.tag
}

spec fn repeats_a_sample(repeat: Repeat, orders: [SettledOrder]) -> Bool {
  any order in orders {
    any decision in order.decisions { is_repeat_of(repeat, decision.sample) }
  }
}

spec fn times_decided(orders: [SettledOrder], id: Text) -> Int {
  orders.sum(order => order.decisions.count(decision => decision.sample.id == id))
}

spec fn are_repeats_for(repeats: [Repeat], orders: [SettledOrder], records: Records) -> Bool {
  (every repeat in repeats { repeats_a_sample(repeat, orders) })
    and (every id: Text { repeats_of(repeats, id) <= times_decided(orders, id) })
    and every id: Text {
      reads_asked(repeats, id) == orders.sum(order => owed_reads(order.decisions, id, records))
    }
}

spec fn customer_bears(sample: Sample, records: Records) -> Bool {
  is_at_customer_risk(records.contract, sample)
    and not (records.recipes.get(sample.recipe) is some(recipe)
      and lost_a_run(records.runs, sample, recipe))
}

// What must never happen to either side. It's judged only by the records, the invoice and the
// top-up runs, since those are what people act on, and not by the decision that led to them.
pub spec fn is_unharmed(sample: Sample, line: Line, runs: [TopUpRun], records: Records) -> Bool {
  missing = sample.promised_reads - accepted_reads(records.runs, sample.id)
  refunded = (sample.refunded else 0).units
  is_short = missing > 0
    and (any run in records.runs { run.yields.has(sample.id) })
    and not (any run in records.runs { was_on(run, sample.id, :pending) })
  booked = booked_reads(runs, sample.id)
  if not is_short { return booked == 0 and line.refund == 0 and line.charge == 0 }

  is_covered = refunded == 0 and covers(booked, missing, records.contract.repeat_margin_percent)
  if customer_bears(sample, records) {
    // Whatever the rule for ending a failure is, it can't end before anything has been done.
    if awaits_a_repeat(records.runs, sample.id) { return false }

    is_left = booked == 0 and line.charge == 0
    is_bought = is_covered
      and line.charge > 0
      and sample.max_extra_charge is some(limit)
      and sample.extra_paid.units + line.charge.units <= limit.units
    return line.refund == 0 and (is_left or is_bought)
  }

  is_repeated = is_covered and line.refund == 0

  // All its refunds together return the charges and a full share of the price. A new one never
  // takes them a whole cent above that, so nothing is refunded twice.
  share = refunded + line.refund.units - sample.extra_paid.units
  is_refunded = booked == 0
    and line.refund <= line.paid
    and share * sample.promised_reads >= sample.prepaid.units * missing
    and (line.refund == 0 or (share - 1) * sample.promised_reads < sample.prepaid.units * missing)
  gets_nothing = booked == 0 and refunded + line.refund.units == 0
  line.charge == 0
    and (is_repeated or is_refunded)
    and not (gets_nothing and can_be_repeated(sample, missing, records))
}

spec fn can_be_repeated(sample: Sample, missing: Int, records: Records) -> Bool {
  recipe = records.recipes.get(sample.recipe) else return false
  loads = missing.ceil_div(recipe.reads_per_run)
  runs = records.runs.count(run => run.yields.has(sample.id))
  not recipe.is_retired
    and runs + loads <= records.contract.max_runs_per_sample
    and loads * recipe.material_per_load.units <= sample.material_left.units
}

// All that's missing is booked, and any more is less than a read above the margin.
spec fn covers(booked: Int, missing: Int, margin_percent: Int) -> Bool {
  booked >= missing and (booked - missing - 1) * 100 < missing * margin_percent
}

// The specification's own rules, for each decision that `settle` makes.
pub proof fn keeps_the_promises(decision: Decision, sample: Sample, records: Records) {
  require is_decided(decision, sample, records)

  claim decision.history.delivered == accepted_reads(records.runs, sample.id)
  claim if decision.status is :short(Shortfall { remedy: :free_repeat | :refund(_), .. }) {
    not customer_bears(sample, records)
  }

  claim if decision.status is :short(Shortfall { remedy: :paid_repeat(_) | :price_stands(_), .. }) {
    customer_bears(sample, records)
  }
}

// Records that differ only in their margin get the same decisions and the same invoices.
pub proof fn margin_changes_no_order(records: Records, percent: Percent) {
  spec other = Records {
    ..records,
    contract: Contract { ..records.contract, repeat_margin_percent: percent },
  }

  claim if settle(records) returns first and settle(other) returns second {
    first.orders == second.orders
  }

  if settle(records) returns first and settle(other) returns second {
    prove every i in 0..records.orders.size { first.orders[i] == second.orders[i] }
  }
}
