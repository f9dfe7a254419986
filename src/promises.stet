// What `settle` promises, in the order of its claims. Nothing here is run.
//
// There are two accounts of a right outcome, and both are proved:
// - The rule says exactly what each sample gets. Read it first, from `are_settled` on. It takes
//   each sample's status from `is_fair` in remedy.stet.
// - `harms_nobody` says what must never happen. It doesn't use the rule, so it would catch a
//   mistake that the rule and the code shared.
import ./history { accepted_reads, awaits_a_repeat, describes, lost_a_run, was_on }
import ./invoice { Line, adds_up, is_line_for }
import ./liability { is_at_customer_risk }
import ./margin { missing_plus_margin }
import ./records { Contract, Order, Percent, Problem, Records, Sample, has_problem, is_sound }
import ./remedy { Shortfall, Status, calls_for_repeat, is_fair }
import ./settlement { Decision, SettledOrder, settle }
import ./top_up { Load, TopUpRun, is_runnable, planned_loads, planned_reads }

// Such records are never refused.
pub spec fn is_sound_and_fits(records: Records) -> Bool {
  is_sound(records) and every id: Text { not is_too_large(records, id) }
}

// When records are refused, they really have the problem that's given.
pub spec fn is_true_reason(problem: Problem, records: Records) -> Bool {
  if problem is :too_large(id) { is_too_large(records, id) } else { has_problem(records, problem) }
}

// This is the id of a sample whose reads don't fit in 64 bits, or of an order whose cents may not.
pub spec fn is_too_large(records: Records, id: Text) -> Bool {
  accepted_reads(records.runs, id) > Int.max_value()
    or any order in records.orders { order.id == id and most_at_stake(order) > Int.max_value() }
}

pub spec fn most_at_stake(order: Order) -> Int { order.samples.sum(sample => at_stake(sample)) }

// All that the customer has paid for a sample, and has agreed to pay, in cents.
pub spec fn at_stake(sample: Sample) -> Int {
  sample.prepaid.units + sample.extra_paid.units + (sample.max_extra_charge else 0).units
}

// Each sample is decided by the contract, and each order's invoice follows its decisions.
pub spec fn are_settled(orders: [SettledOrder], records: Records) -> Bool {
  orders.size == records.orders.size
    and every i, order in records.orders { is_settled(orders[i], order, records) }
}

pub spec fn is_settled(settled: SettledOrder, order: Order, records: Records) -> Bool {
  settled.id == order.id
    and settled.customer == order.customer
    and settled.decisions.size == order.samples.size
    and settled.invoice.lines.size == order.samples.size
    and adds_up(settled.invoice)
    and every i, sample in order.samples {
      is_decided(settled.decisions[i], sample, records)
        and is_line_for(settled.invoice.lines[i], sample, settled.decisions[i].status)
    }
}

pub spec fn is_decided(decision: Decision, sample: Sample, records: Records) -> Bool {
  decision.sample == sample
    and describes(decision.history, records.runs, sample.id)
    and records.recipes.get(sample.recipe) is some(recipe)
    and is_fair(decision.status, records.contract, recipe, sample, decision.history)
    // `is_fair` takes the history's word for whether a failure is open. This ties it to the runs.
    and decision.history.has_open_failure(sample, recipe)
      == lost_a_run(records.runs, sample, recipe)
}

// No top-up run is empty or overfull, mixes recipes or has a tag twice. Each load is a sample's.
pub spec fn are_runnable(runs: [TopUpRun], orders: [SettledOrder], records: Records) -> Bool {
  every run in runs {
    is_runnable(run, records.recipes) and every load in run.loads { is_for_a_sample(load, orders) }
  }
}

// The top-up runs have all the reads that the decisions call for, and no others.
pub spec fn hold_just_what_is_due(
  runs: [TopUpRun],
  orders: [SettledOrder],
  records: Records,
) -> Bool {
  every id: Text {
    planned_reads(runs, id) == orders.sum(order => sum_due_to(order.decisions, id, records))
  }
}

// Each repeat that's promised can be done.
pub spec fn are_planned(orders: [SettledOrder], runs: [TopUpRun], records: Records) -> Bool {
  every order in orders {
    every decision in order.decisions { is_planned(decision, runs, records) }
  }
}

// A repeat has all its missing reads and what fits of their margin, under its own recipe and tag,
// in the loads that the missing reads need. Its material and its runs left will cover those. Any
// other sample has no load.
pub spec fn is_planned(decision: Decision, runs: [TopUpRun], records: Records) -> Bool {
  sample = decision.sample
  recipe = records.recipes.get(sample.recipe) else return false
  reads = reads_due(decision, records)
  loads = planned_loads(runs, sample.id)
  is_possible = not recipe.is_retired
    and loads * recipe.material_per_load.units <= sample.material_left.units
    and decision.history.run_count + loads <= records.contract.max_runs_per_sample

  planned_reads(runs, sample.id) == reads
    and loads == loads_due(decision, records)
    and (loads == 0 or is_possible)
    and every run in runs {
      every load in run.loads {
        if load.sample == sample.id { is_load_of(load, sample) }
      }
    }
}

pub spec fn reads_due(decision: Decision, records: Records) -> Int {
  recipe = records.recipes.get(decision.sample.recipe) else return 0
  missing_plus_margin(records.contract, recipe, gap_to_fill(decision.status))
}

pub spec fn loads_due(decision: Decision, records: Records) -> Int {
  recipe = records.recipes.get(decision.sample.recipe) else return 0
  gap_to_fill(decision.status).ceil_div(recipe.reads_per_run)
}

// The missing reads of a sample that's to be repeated, and 0 for any other.
spec fn gap_to_fill(status: Status) -> Int {
  if status is :short(shortfall) and calls_for_repeat(status) { shortfall.missing } else { 0 }
}

// The reads that are due to the sample with this id, among these decisions.
pub spec fn sum_due_to(decisions: [Decision], id: Text, records: Records) -> Int {
  decisions.sum(decision => if decision.sample.id == id { reads_due(decision, records) } else { 0 })
}

pub spec fn is_for_a_sample(load: Load, orders: [SettledOrder]) -> Bool {
  any order in orders {
    any decision in order.decisions { is_load_of(load, decision.sample) }
  }
}

spec fn is_load_of(load: Load, sample: Sample) -> Bool {
  load.sample == sample.id and load.recipe == sample.recipe and load.tag == sample.tag
}

// No customer is left short or overcharged, and the center gives nothing that it doesn't owe.
pub spec fn harms_nobody(orders: [SettledOrder], runs: [TopUpRun], records: Records) -> Bool {
  every i, order in records.orders {
    every j, sample in order.samples {
      is_unharmed(sample, orders[i].invoice.lines[j], runs, records)
    }
  }
}

// This is judged only by the records, the invoice and the top-up runs, since those are what people
// act on, and not by the decision that led to them.
pub spec fn is_unharmed(sample: Sample, line: Line, runs: [TopUpRun], records: Records) -> Bool {
  missing = sample.promised_reads - accepted_reads(records.runs, sample.id)
  refunded = (sample.refunded else 0).units
  is_short = missing > 0
    and (any run in records.runs { run.yields.has(sample.id) })
    and not (any run in records.runs { was_on(run, sample.id, :pending) })
  planned = planned_reads(runs, sample.id)
  if not is_short {
    return planned == 0 and line.refund == 0 and line.charge == 0
  }

  is_covered = refunded == 0 and covers(planned, missing, records.contract.repeat_margin_percent)
  if customer_bears(sample, records) {
    // Whatever the rule for ending a failure is, it can't end before anything has been done.
    if awaits_a_repeat(records.runs, sample.id) { return false }

    is_left = planned == 0 and line.charge == 0
    is_bought = is_covered
      and line.charge > 0
      and sample.max_extra_charge is some(limit)
      and sample.extra_paid.units + line.charge.units <= limit.units
    return line.refund == 0 and (is_left or is_bought)
  }

  is_topped_up = is_covered and line.refund == 0

  // All its refunds together return the charges and a full share of the price. A new one never
  // takes them a whole cent above that, so nothing is refunded twice.
  share = refunded + line.refund.units - sample.extra_paid.units
  is_refunded = planned == 0
    and line.refund <= line.paid
    and share * sample.promised_reads >= sample.prepaid.units * missing
    and (line.refund == 0 or (share - 1) * sample.promised_reads < sample.prepaid.units * missing)
  gets_nothing = planned == 0 and refunded + line.refund.units == 0
  line.charge == 0
    and (is_topped_up or is_refunded)
    and not (gets_nothing and can_be_repeated(sample, missing, records))
}

spec fn customer_bears(sample: Sample, records: Records) -> Bool {
  is_at_customer_risk(records.contract, sample)
    and not (records.recipes.get(sample.recipe) is some(recipe)
      and lost_a_run(records.runs, sample, recipe))
}

spec fn can_be_repeated(sample: Sample, missing: Int, records: Records) -> Bool {
  recipe = records.recipes.get(sample.recipe) else return false
  loads = missing.ceil_div(recipe.reads_per_run)
  runs = records.runs.count(run => run.yields.has(sample.id))
  not recipe.is_retired
    and runs + loads <= records.contract.max_runs_per_sample
    and loads * recipe.material_per_load.units <= sample.material_left.units
}

// All that's missing is planned, and any more is less than a read above the margin.
pub spec fn covers(planned: Int, missing: Int, margin_percent: Int) -> Bool {
  planned >= missing and (planned - missing - 1) * 100 < missing * margin_percent
}

// Records that differ only in their margin get the same decisions and the same invoices.
pub proof fn margin_changes_no_order(records: Records, percent: Percent) {
  spec other = Records {
    ..records,
    contract: Contract { ..records.contract, repeat_margin_percent: percent },
  }

  claim if settle(records) returns first and settle(other) returns second {
    first.orders == second.orders
  }
}
