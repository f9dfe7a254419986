// What the center knows: its contract and recipes, the prepaid orders, and the runs so far.
import json { Json }
import time
import ./invisible { is_invisible }
import ./run_ids { id_spelling, run_key }
import ./tags { tells_tags_apart }

pub type Reads = Int where it >= 0
pub type PositiveReads = Int where it >= 1
pub type Percent = Int where 0 <= it <= 100

// An amount in the center's one currency.
pub type Amount = Decimal(2)
pub type Price = Amount where it >= 0

// A laboratory reading. Readings that are compared must be in the same unit.
pub type Reading = Decimal(3)
pub type Measure = Reading where it >= 0

pub type Name = Text where can_be_seen(it), "can't be blank"
pub type Tag = Text where it.chars.any(tells_tags_apart), "can't be blank"

fn can_be_seen(text: Str) -> Bool {
  text.chars.any(character => not character.is_space() and not is_invisible(character))
}

pub data Records {
  contract: Contract,
  recipes: Map<Text, Recipe>,
  orders: List<Order>,
  runs: List<Run>,
}

pub Records is Json { is_saved = true }

pub data Contract {
  min_concentration: Measure,
  min_integrity: Measure,
  max_runs_per_sample: u8,             // Failed runs count too.
  refund_up_to_percent: Percent = 0,   // The center refunds a shortfall this small, with no repeat.
  repeat_margin_percent: Percent = 0,  // A repeat asks for this much more than is missing.
}

// A way to sequence, such as an instrument and a read length. Samples are compatible if they have
// the same recipe. A load is one sample's place on one run.
pub data Recipe {
  reads_per_run: PositiveReads,
  material_per_load: Measure,
  fee_per_load: Price,
  price_per_million_reads: Price,
  is_retired: Bool = false,
} where fee_per_load > 0 or price_per_million_reads > 0, "extra work must have a price"

// The fewest loads that can give one sample this many reads.
pub fn Recipe.loads_for(self, reads: PositiveReads) -> Int { reads.ceil_div(@reads_per_run) }

pub data Order { id: Name, customer: Name, samples: List<Sample> }

pub data Sample {
  id: Name,
  recipe: Text,
  tag: Tag,
  promised_reads: PositiveReads,
  prepaid: Price,
  material_left: Measure,
  incoming_check: IncomingCheck? = none,
  is_own_risk: Bool = false,        // The customer signed a waiver.
  max_extra_charge: Price? = none,  // This is none unless the customer agreed to extra work.
  extra_paid: Price = 0,            // What earlier settlements charged for extra work.
  refunded: Price? = none,          // What earlier settlements refunded.
}
  where prepaid.checked_add(extra_paid) is not none, "the payments are too large to add up",
    (refunded else 0) - extra_paid <= prepaid, "more was refunded than was paid"

// True if money has come back, which rules out any repeat. A `refunded` of 0 is the same as none.
pub fn Sample.is_refunded(self) -> Bool { @refunded is some(amount) and amount > 0 }

// What the center holds for this sample.
pub fn Sample.net_paid(self) -> Price { @prepaid + @extra_paid - (@refunded else 0) }

pub data IncomingCheck { concentration: Measure, integrity: Measure }

// A pending run is booked or under way, or hasn't been reviewed yet.
pub type Outcome = accepted | failed | pending

pub data Run {
  id: Name,
  booked: time.Date? = none,  // The day that its samples were placed on it.
  date: time.Date,
  outcome: Outcome,
  yields: Map<Text, Reads>,  // The usable reads of each sample that was on it, by the sample's id.
} where (booked else date) <= date, "a run can't be booked later than its date"

// A reason why records can't be settled.
pub type Problem =
  | repeated_order(Text)
  | repeated_sample(Text)
  | repeated_run(Text)
  | retyped_run(first: Text, again: Text)  // These are two spellings of one id.
  | unknown_recipe(sample: Text, recipe: Text)
  | unknown_sample(run: Text, sample: Text)
  | too_large(id: Text)  // A sample's or an order's sums don't fit in 64 bits.

pub Problem is Shown {
  fn text(self) -> Text {
    match self {
      :repeated_order(id) => "order {id} is listed twice"
      :repeated_sample(id) => "sample {id} is listed twice"
      :repeated_run(id) => "run {id} is listed twice"
      :retyped_run(first, again) => "run \"{first}\" is listed again as \"{again}\", "
        + "which differs only in case, spaces at its ends or invisible characters"
      :unknown_recipe(sample, recipe) => "sample {sample} has the unknown recipe {recipe}"
      :unknown_sample(run, sample) => "run {run} has a yield for the unknown sample {sample}"
      :too_large(id) => "the numbers for {id} are too large to add up"
    }
  }
}

// Fails unless every id names exactly one thing.
pub fn Records.validate(self) fails Problem {
  claim succeeds == is_sound(self)
  claim if fails problem { has_problem(self, problem) }

  sample_ids = @validate_orders()
  @validate_runs(sample_ids)
}

// Returns the ids of all the samples.
fn Records.validate_orders(self) -> Set<Text> {
  claim succeeds == has_sound_orders(self)
  claim if fails problem { has_problem(self, problem) }
  claim if succeeds {
    every id: Text { result.has(id) == has_sample(@orders, id) }
  }

  var order_ids = Set<Text>(), sample_ids = Set<Text>()
  for i, order in @orders {
    invariant every id: Text {
      @orders[..i].count(done => done.id == id) == Int(order_ids.has(id))
    }

    invariant every id: Text { times_listed(@orders[..i], id) == Int(sample_ids.has(id)) }
    invariant @orders[..i].all_distinct(done => done.id)

    prove every id: Text {
      times_listed(@orders, id)
        >= times_listed(@orders[..i], id) + order.samples.count(done => done.id == id)
    }

    prove @orders.count(other => other.id == order.id)
      > @orders[..i].count(done => done.id == order.id)
    if not order_ids.add(order.id) { fail Problem.repeated_order(order.id) }
    for j, sample in order.samples {
      invariant every id: Text {
        times_listed(@orders[..i], id) + order.samples[..j].count(done => done.id == id)
          == Int(sample_ids.has(id))
      }

      prove order.samples.count(other => other.id == sample.id)
        > order.samples[..j].count(done => done.id == sample.id)
      if not sample_ids.add(sample.id) { fail Problem.repeated_sample(sample.id) }
      if not @recipes.has(sample.recipe) { fail Problem.unknown_recipe(sample.id, sample.recipe) }
    }
  }

  sample_ids
}

fn Records.validate_runs(self, sample_ids: Set<Text>) {
  proved require every id: Text { sample_ids.has(id) == has_sample(@orders, id) }

  claim succeeds == has_sound_runs(self)
  claim if fails problem { has_problem(self, problem) }

  var ids_by_key = Map<Text, Text>()
  for at, run in @runs {
    invariant every done in @runs[..at] {
      run_key(done.id) returns _ and ids_by_key.has(run_key(done.id))
    }

    invariant every key, id in ids_by_key {
      run_key(id) returns _ and run_key(id) == key and any done in @runs[..at] { done.id == id }
    }

    // This is what the keys are kept for.
    invariant has_distinct_ids(@runs[..at])

    key = run_key(run.id)
    if ids_by_key.get(key) is some(first) {
      fail if first == run.id {
        Problem.repeated_run(first)
      } else {
        Problem.retyped_run(first, run.id)
      }
    }

    // The key is new, so the spelling is too.
    prove every done in @runs[..at] { id_spelling(done.id) != id_spelling(run.id) }

    ids_by_key[key] = run.id

    // Skipping a misspelled id would lose its reads, and make a shortfall out of nothing.
    for sample, _ in run.yields {
      if not sample_ids.has(sample) { fail Problem.unknown_sample(run.id, sample) }
    }
  }
}

// No id is used twice, and every recipe and sample that's named is in the records.
pub spec fn is_sound(records: Records) -> Bool {
  has_sound_orders(records) and has_sound_runs(records)
}

spec fn has_sound_orders(records: Records) -> Bool {
  records.orders.all_distinct(order => order.id)
    and (every id: Text { times_listed(records.orders, id) <= 1 })
    and every order in records.orders {
      every sample in order.samples { records.recipes.has(sample.recipe) }
    }
}

spec fn has_sound_runs(records: Records) -> Bool {
  has_distinct_ids(records.runs) and every run in records.runs {
    every id, _ in run.yields { has_sample(records.orders, id) }
  }
}

spec fn has_distinct_ids(runs: [Run]) -> Bool {
  runs.all_distinct(run => run.id)
    and runs.all_distinct(run => id_spelling(run.id))
    and runs.all_distinct(run => run_key(run.id))
}

// How many samples have this id, in all the orders together.
pub spec fn times_listed(orders: [Order], id: Text) -> Int {
  orders.sum(order => order.samples.count(sample => sample.id == id))
}

spec fn has_sample(orders: [Order], id: Text) -> Bool { times_listed(orders, id) > 0 }

// The records really have this contradiction.
pub spec fn has_problem(records: Records, problem: Problem) -> Bool {
  match problem {
    :repeated_order(id) => records.orders.count(order => order.id == id) > 1
    :repeated_sample(id) => times_listed(records.orders, id) > 1
    :repeated_run(id) => records.runs.count(run => run.id == id) > 1
    :retyped_run(first, again) => first != again
      and run_key(first) == run_key(again)
      and (any run in records.runs { run.id == first })
      and any run in records.runs { run.id == again }
    :unknown_recipe(id, recipe) => not records.recipes.has(recipe) and any order in records.orders {
      any sample in order.samples { sample.id == id and sample.recipe == recipe }
    }
    :unknown_sample(id, sample) => not has_sample(records.orders, sample)
      and any run in records.runs { run.id == id and run.yields.has(sample) }
    :too_large(_) => false
  }
}
