// Ordinary records, for tests to vary.
import json
import time
import unicode
import ./records {
  Contract, IncomingCheck, Order, Outcome, Price, Reads, Recipe, Records, Run, Sample,
}
import ./remedy { Charge, NoRepeat, Obstacle, Refund, Remedy }

const spring_json: [u8] = embed "../examples/spring.json"

// The records in README.md's example.
pub fn spring_records() -> Records {
  json.decode_strict<Records>(spring_json) catch _ { panic("the example is sound") }
}

pub fn contract() -> Contract {
  Contract { min_concentration: 2, min_integrity: 7, max_runs_per_sample: 4 }
}

pub fn recipe() -> Recipe {
  Recipe {
    reads_per_run: 100_000_000,
    material_per_load: 10,
    fee_per_load: 25,
    price_per_million_reads: 4,
  }
}

// A sample that passed its check, whose tag is its id.
pub fn sample(id: Str) -> Sample {
  Sample {
    id,
    recipe: "short",
    tag: id,
    promised_reads: 20_000_000,
    prepaid: 200,
    material_left: 100,
    incoming_check: IncomingCheck { concentration: 5, integrity: 9 },
  }
}

pub fn march(day: Int) -> time.Date { time.Date.of(2026, 3, day) else panic("not a day of March") }

pub fn run(id: Str, day: Int, outcome: Outcome, yields: [(Text, Reads)]) -> Run {
  Run { id, date: march(day), outcome, yields: Map.of_pairs(yields) }
}

pub fn booked_on(day: Int, take placed: Run) -> Run { Run { ..placed, booked: march(day) } }

pub fn one_order(samples: [Sample], runs: [Run]) -> Records {
  Records {
    contract: contract(),
    recipes: Map.of_pairs([("short", recipe())]),
    orders: [Order { id: "O1", customer: "Kew", samples }],
    runs,
  }
}

pub fn paid_repeat(amount: Price) -> Remedy { :paid_repeat(Charge { amount }) }
pub fn refund(amount: Price, reason: Obstacle) -> Remedy { :refund(Refund { amount, reason }) }
pub fn price_stands(reason: Obstacle) -> Remedy { :price_stands(NoRepeat { reason }) }

// It's a space or an invisible character, going by Unicode's categories.
pub fn is_unseen(character: Char) -> Bool {
  unicode.is_default_ignorable(character)
    or unicode.category(character) is :control | :space_separator | :line_separator
      | :paragraph_separator
}
