// Decides how much a repeat is booked for. That comes after its remedy and its price, which go by
// the missing reads alone.
import ./history { History }
import ./records { Contract, PositiveReads, Recipe, Sample }
import ./top_up { RepeatReads }

pub data RepeatSize { reads: RepeatReads, loads: Int }

// The missing reads and their margin. A margin may need more loads than the missing reads do, and
// is cut to the loads that the sample can have.
pub fn repeat_size(
  contract: Contract,
  recipe: Recipe,
  sample: Sample,
  history: History,
  missing: PositiveReads,
) -> RepeatSize {
  proved require missing <= room_for(contract, recipe, sample, history)

  claim result.reads == reads_to_book(contract, recipe, sample, history, missing)
  claim result.loads
    == reads_to_book(contract, recipe, sample, history, missing).ceil_div(recipe.reads_per_run)

  wanted = missing + divide_up(i128(missing) * contract.repeat_margin_percent, 100)
  var loads = Int(contract.max_runs_per_sample) - history.run_count
  if recipe.material_per_load > 0 {
    loads = min(loads, sample.material_left.units / recipe.material_per_load.units)
  }

  reads = min(wanted, i128(loads) * recipe.reads_per_run)
  RepeatSize { reads, loads: Int(divide_up(reads, recipe.reads_per_run)) }
}

fn divide_up(amount: i128, divisor: Int) -> i128 { (amount + divisor - 1) / divisor }

pub spec fn with_margin(missing: Int, contract: Contract) -> Int {
  (missing * (100 + contract.repeat_margin_percent)).ceil_div(100)
}

// The most reads that a sample's runs left and its material allow.
pub spec fn room_for(contract: Contract, recipe: Recipe, sample: Sample, history: History) -> Int {
  by_runs = (contract.max_runs_per_sample - history.run_count) * recipe.reads_per_run
  if recipe.material_per_load == 0 { return by_runs }
  min(by_runs, sample.material_left.units / recipe.material_per_load.units * recipe.reads_per_run)
}

pub spec fn reads_to_book(
  contract: Contract,
  recipe: Recipe,
  sample: Sample,
  history: History,
  missing: Int,
) -> Int {
  min(with_margin(missing, contract), room_for(contract, recipe, sample, history))
}
