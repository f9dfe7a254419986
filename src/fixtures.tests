// What the tests share: ordinary records and results to vary, and ways to read a settlement.
import json
import time
import unicode
import ./records {
  Contract, IncomingCheck, Order, Outcome, Price, Reads, Recipe, Records, Run, Sample,
}
import ./remedy { Charge, NoRepeat, Obstacle, Refund, Remedy, Status }
import ./results { RunResult }
import ./settlement { Settlement }

// Spring is the example in README.md.
const spring_json_file: [u8] = embed "../examples/spring.json"
const spring_report_file: [u8] = embed "../examples/spring.txt"

pub fn spring_json() -> Text { spring_json_file.utf8_lossy() }
pub fn spring_report() -> Text { spring_report_file.utf8_lossy() }

pub fn spring_records() -> Records {
  json.decode_strict<Records>(spring_json_file) catch _ { panic("the example is sound") }
}

// The report as it's printed by a booking on 2026-03-10.
pub fn with_run_ids(report: Str) -> Text {
  report.replace("Top-up run ", "Top-up run T-2026-03-10-")
}

pub fn contract() -> Contract {
  Contract { min_concentration: 2, min_integrity: 7, max_runs_per_sample: 4 }
}

pub fn recipe() -> Recipe {
  Recipe {
    reads_per_run: 100_000_000,
    material_per_load: 10,
    fee_per_load: 25,
    price_per_million_reads: 4,
  }
}

// A sample that passed its check, whose tag is its id.
pub fn sample(id: Str) -> Sample {
  Sample {
    id,
    recipe: "short",
    tag: id,
    promised_reads: 20_000_000,
    prepaid: 200,
    material_left: 100,
    incoming_check: IncomingCheck { concentration: 5, integrity: 9 },
  }
}

pub fn march(day: Int) -> time.Date { time.Date.of(2026, 3, day) else panic("not a day of March") }

pub fn run(id: Str, day: Int, outcome: Outcome, yields: [(Text, Reads)]) -> Run {
  Run { id, date: march(day), outcome, yields: Map.of_pairs(yields) }
}

pub fn booked_on(day: Int, take placed: Run) -> Run { Run { ..placed, booked: march(day) } }

pub fn one_order(samples: [Sample], runs: [Run]) -> Records {
  Records {
    contract: contract(),
    recipes: Map.of_pairs([("short", recipe())]),
    orders: [Order { id: "O1", customer: "Kew", samples }],
    runs,
  }
}

pub fn ended(id: Str, day: Int, outcome: Outcome, yields: [(Text, Reads)]) -> RunResult {
  RunResult { id, date: march(day), outcome, yields: Map.of_pairs(yields) }
}

// The result of a failed run, which leaves its yields out.
pub fn lost(id: Str, day: Int) -> RunResult { RunResult { id, date: march(day), outcome: :failed } }

pub fn paid_repeat(amount: Price) -> Remedy { :paid_repeat(Charge { amount }) }
pub fn refund(amount: Price, reason: Obstacle) -> Remedy { :refund(Refund { amount, reason }) }
pub fn price_stands(reason: Obstacle) -> Remedy { :price_stands(NoRepeat { reason }) }

pub fn remedy_in(status: Status) -> Remedy? {
  if status is :short(shortfall) { shortfall.remedy } else { none }
}

// There's one for each sample, through all the orders.
pub fn remedies(settled: Settlement) -> List<Remedy?> {
  settled.orders.flat_map(order => order.decisions.map(decision => remedy_in(decision.status)))
}

// Writes each top-up run as its samples and their reads, as in "a 500, b 20".
pub fn loads_by_run(settled: Settlement) -> List<Text> {
  settled.top_up_runs.map(
    top_up => top_up.loads.map(load => "{load.sample} {load.reads}").join(", ")
  )
}

// It's a space or an invisible character, going by Unicode's categories.
pub fn is_unseen(character: Char) -> Bool {
  unicode.is_default_ignorable(character)
    or unicode.category(character) is :control | :space_separator | :line_separator
      | :paragraph_separator
}
