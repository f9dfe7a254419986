// The lemmas behind settlement.stet's claims.
part of settlement

import ../history { accepted_reads }
import ../invoice { Line, is_line_for }
import ../promises { at_stake, covers, is_planned, is_too_large, is_unharmed }
import ../records { Recipe, times_listed }
import ../remedy { Shortfall, calls_for_repeat, fair_is_within_limits }
import ../top_up { fewest_loads, is_plan_for }

spec fn are_repeats_for(repeats: [Repeat], orders: [SettledOrder], records: Records) -> Bool {
  (every repeat in repeats { repeats_a_sample(repeat, orders) })
    and (every id: Text { repeats_of(repeats, id) <= times_decided(orders, id) })
    and every id: Text {
      total_requested(repeats, id) == orders.sum(order => sum_due_to(order.decisions, id, records))
    }
}

spec fn repeats_a_sample(repeat: Repeat, orders: [SettledOrder]) -> Bool {
  any order in orders {
    any decision in order.decisions { matches_sample(repeat, decision.sample) }
  }
}

spec fn matches_sample(repeat: Repeat, sample: Sample) -> Bool {
  repeat.sample == sample.id and repeat.recipe == sample.recipe and repeat.tag == sample.tag
}

spec fn times_decided(orders: [SettledOrder], id: Text) -> Int {
  orders.sum(order => order.decisions.count(decision => decision.sample.id == id))
}

// Saying this both ways round spares the prover a long search in `settle_orders`.
proof fn too_large_by_parts(records: Records) {
  claim every order in records.orders {
    if most_at_stake(order) > Int.max_value() { is_too_large(records, order.id) }
  }

  claim if every id: Text { not is_too_large(records, id) } {
    (every id: Text { accepted_reads(records.runs, id) <= Int.max_value() })
      and every order in records.orders { most_at_stake(order) <= Int.max_value() }
  }
}

// So an invoice can be added up whenever its order's stake fits in 64 bits.
proof fn totals_are_within_the_stake(
  lines: [Line],
  decisions: [Decision],
  order: Order,
  records: Records,
) {
  require decisions.size == order.samples.size, lines.size == order.samples.size
  require every i, sample in order.samples {
    is_decided(decisions[i], sample, records) and is_line_for(lines[i], sample, decisions[i].status)
  }

  claim lines.sum(line => line.paid.units + line.charge.units) <= most_at_stake(order)
  claim lines.sum(line => line.refund.units) <= most_at_stake(order)

  prove every i in 0..lines.size {
    lines[i].paid.units + lines[i].charge.units <= at_stake(order.samples[i])
      and lines[i].refund.units <= at_stake(order.samples[i])
  }
}

// The plan's claims are about totals for each id. Since an id names one sample, they're that
// sample's.
proof fn each_is_planned(
  orders: [SettledOrder],
  repeats: [Repeat],
  runs: [TopUpRun],
  records: Records,
) {
  require is_sound(records), are_settled(orders, records)
  require are_repeats_for(repeats, orders, records), is_plan_for(runs, repeats, records.recipes)

  claim are_planned(orders, runs, records)

  prove every i in 0..orders.size {
    every j in 0..orders[i].decisions.size { is_planned(orders[i].decisions[j], runs, records) }
  } by {
    decision = orders[i].decisions[j]
    id: Text = decision.sample.id
    decided_as_listed(orders, records, id)

    // This is where it matters that no two samples have one id.
    prove times_decided(orders, id) <= 1
    is_only_decision(orders, i, j, records)
    one_is_planned(decision, repeats, runs, records)
  }
}

proof fn one_is_planned(decision: Decision, repeats: [Repeat], runs: [TopUpRun], records: Records) {
  require is_decided(decision, decision.sample, records),
    is_plan_for(runs, repeats, records.recipes)
  require repeats_of(repeats, decision.sample.id) <= 1
  require total_requested(repeats, decision.sample.id) == reads_due(decision, records)
  require every repeat in repeats {
    if repeat.sample == decision.sample.id { matches_sample(repeat, decision.sample) }
  }

  claim is_planned(decision, runs, records)

  loads_for_one_repeat(repeats, records.recipes, decision.sample)
}

proof fn loads_for_one_repeat(repeats: [Repeat], recipes: Map<Text, Recipe>, sample: Sample) {
  require recipes.has(sample.recipe), repeats_of(repeats, sample.id) <= 1
  require every repeat in repeats {
    if repeat.sample == sample.id { repeat.recipe == sample.recipe }
  }

  claim fewest_loads(repeats, recipes, sample.id)
    == total_requested(repeats, sample.id).ceil_div(recipes[sample.recipe].reads_per_run)
}

proof fn decided_as_listed(orders: [SettledOrder], records: Records, id: Text) {
  require are_settled(orders, records)

  claim times_decided(orders, id) == times_listed(records.orders, id)

  prove every i in 0..orders.size {
    orders[i].decisions.count(decision => decision.sample.id == id)
      == records.orders[i].samples.count(sample => sample.id == id)
  }
}

proof fn is_only_decision(orders: [SettledOrder], i: Int, j: Int, records: Records) {
  require 0 <= i < orders.size, 0 <= j < orders[i].decisions.size

  spec only = orders[i].decisions[j]

  require times_decided(orders, only.sample.id) <= 1

  claim orders.sum(order => sum_due_to(order.decisions, only.sample.id, records))
    == reads_due(only, records)
  claim every order in orders {
    every decision in order.decisions {
      if decision.sample.id == only.sample.id { decision == only }
    }
  }

  id: Text = only.sample.id
  decisions = orders[i].decisions
  prove decisions.count(decision => decision.sample.id == id) == 1
  prove sum_due_to(decisions, id, records) == reads_due(only, records)
}

proof fn none_is_harmed(orders: [SettledOrder], runs: [TopUpRun], records: Records) {
  require are_settled(orders, records), are_planned(orders, runs, records)

  claim harms_nobody(orders, runs, records)

  prove every i in 0..orders.size {
    every j in 0..records.orders[i].samples.size {
      is_unharmed(records.orders[i].samples[j], orders[i].invoice.lines[j], runs, records)
    }
  } by {
    one_is_unharmed(
      orders[i].decisions[j],
      records.orders[i].samples[j],
      orders[i].invoice.lines[j],
      runs,
      records,
    )
  }
}

// A cut takes only from the margin, since a repeat has enough loads to hold its missing reads.
proof fn repeat_is_covered(decision: Decision, sample: Sample, records: Records) {
  require is_decided(decision, sample, records)

  claim if decision.status is :short(shortfall) and calls_for_repeat(decision.status) {
    covers(reads_due(decision, records), shortfall.missing, records.contract.repeat_margin_percent)
  }
}

proof fn refund_is_a_full_share(decision: Decision, sample: Sample, records: Records) {
  require is_decided(decision, sample, records)

  claim if decision.status is :short(Shortfall { missing, remedy: :refund(refund), .. }) {
    share = (sample.refunded else 0).units + refund.amount.units - sample.extra_paid.units
    share * sample.promised_reads >= sample.prepaid.units * missing
      and (share - 1) * sample.promised_reads < sample.prepaid.units * missing
  }
}

proof fn one_is_unharmed(
  decision: Decision,
  sample: Sample,
  line: Line,
  runs: [TopUpRun],
  records: Records,
) {
  require is_decided(decision, sample, records), is_line_for(line, sample, decision.status)
  require is_planned(decision, runs, records)

  claim is_unharmed(sample, line, runs, records)

  fair_is_within_limits(
    decision.status,
    records.contract,
    records.recipes[sample.recipe],
    sample,
    decision.history,
  )
  repeat_is_covered(decision, sample, records)
  refund_is_a_full_share(decision, sample, records)
  prove (decision.history.run_count > 0) == any run in records.runs { run.yields.has(sample.id) }
}
