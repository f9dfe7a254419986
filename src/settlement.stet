// Settles all the orders in a center's records. It validates them, adds up each sample's runs,
// decides each sample, revises each invoice, and then groups the repeats into top-up runs.
// promises.stet says what makes the result right.
part proofs/settlement

import json { Json }
import ./history { Histories, History, describes, open_failure_is_a_lost_run }
import ./invoice { Invoice, add_up, line_for }
import ./margin { add_margin }
import ./promises {
  are_planned, are_runnable, are_settled, harms_nobody, hold_just_what_is_due, is_decided,
  is_settled, is_sound_and_fits, is_true_reason, most_at_stake, reads_due, sum_due_to,
}
import ./records { Order, Problem, Records, Sample, is_sound }
import ./remedy { Status, decide }
import ./top_up { Repeat, TopUpRun, repeats_of, total_requested }

// Orders and their samples are listed as they were in the records.
pub data Settlement { orders: List<SettledOrder>, top_up_runs: List<TopUpRun> }
pub data SettledOrder { id: Text, customer: Text, decisions: List<Decision>, invoice: Invoice }
pub data Decision { sample: Sample, history: History, status: Status }

pub Settlement is Json

// Fails with a Problem if the records contradict themselves, or their sums are too large.
pub fn settle(records: Records) -> Settlement {
  claim never panics
  claim terminates
  claim succeeds == (settle_orders(records) succeeds)
  claim if is_sound_and_fits(records) { succeeds }
  claim if fails problem { is_true_reason(problem, records) }
  claim if succeeds { is_sound(records) and are_settled(result.orders, records) }
  claim if succeeds { are_runnable(result.top_up_runs, result.orders, records) }
  claim if succeeds {
    hold_just_what_is_due(result.top_up_runs, result.orders, records)
  }

  claim if succeeds { are_planned(result.orders, result.top_up_runs, records) }
  claim if succeeds { harms_nobody(result.orders, result.top_up_runs, records) }

  orders = settle_orders(records)
  repeats = repeats_for(orders, records)
  top_up_runs = top_up.plan(repeats, records.recipes)
  proof each_is_planned(orders, repeats, top_up_runs, records)
  proof none_is_harmed(orders, top_up_runs, records)
  Settlement { orders, top_up_runs }
}

// All of `settle` that can fail. It leaves out the grouping, which is the part that can be slow.
pub fn settle_orders(records: Records) -> List<SettledOrder> {
  claim never panics
  claim terminates
  claim if is_sound_and_fits(records) { succeeds }
  claim if fails problem { is_true_reason(problem, records) }
  claim if succeeds { is_sound(records) and are_settled(result, records) }

  proof too_large_by_parts(records)
  records.validate()
  histories = Histories(records.runs)

  // Only an order whose sums are too large can fail from here on.
  prove every order in records.orders {
    if most_at_stake(order) <= Int.max_value() { settle_order(order, records, histories) succeeds }
  }

  records.orders.map(order => settle_order(order, records, histories))
}

fn settle_order(order: Order, records: Records, histories: Histories) -> SettledOrder {
  proved require every id: Text { describes(histories.of(id), records.runs, id) }
  proved require every sample in order.samples { records.recipes.has(sample.recipe) }

  claim if succeeds { is_settled(result, order, records) }
  claim if fails problem {
    problem is :too_large(id) and id == order.id and most_at_stake(order) > Int.max_value()
  }

  decisions = order.samples.map(sample => {
    recipe = records.recipes.get(sample.recipe) else panic("the records were validated")
    history = histories.of(sample.id)
    proof open_failure_is_a_lost_run(history, records.runs, sample, recipe)
    Decision { sample, history, status: decide(records.contract, recipe, sample, history) }
  })

  lines = decisions.map(decision => line_for(decision.sample, decision.status))
  proof totals_are_within_the_stake(lines, decisions, order, records)
  invoice = add_up(lines) else fail Problem.too_large(order.id)
  SettledOrder { id: order.id, customer: order.customer, decisions, invoice }
}

fn repeats_for(orders: [SettledOrder], records: Records) -> List<Repeat> {
  proved require every order in orders {
    every decision in order.decisions { is_decided(decision, decision.sample, records) }
  }

  claim are_repeats_for(result, orders, records)

  orders.flat_map(order => repeats_among(order.decisions, records))
}

fn repeats_among(decisions: [Decision], records: Records) -> List<Repeat> {
  proved require every decision in decisions { is_decided(decision, decision.sample, records) }

  claim every repeat in result {
    any decision in decisions { matches_sample(repeat, decision.sample) }
  }

  claim every id: Text {
    total_requested(result, id) == sum_due_to(decisions, id, records)
  }

  claim every id: Text {
    repeats_of(result, id) <= decisions.count(decision => decision.sample.id == id)
  }

  decisions.filter_map(decision => decision.repeat(records))
}

fn Decision.repeat(self, records: Records) -> Repeat? {
  proved require is_decided(self, @sample, records)

  claim if result is some(repeat) {
    matches_sample(repeat, @sample) and repeat.reads == reads_due(self, records)
  } else {
    reads_due(self, records) == 0
  }

  :short(shortfall) = @status else return none
  if not shortfall.remedy.is_repeat() { return none }
  recipe = records.recipes[@sample.recipe]
  reads = add_margin(records.contract, recipe, shortfall.missing)
  Repeat { sample: @sample.id, recipe: @sample.recipe, tag: @sample.tag, reads }
}
