// Decides how many reads a repeat asks for. That comes after its remedy and its price, which go by
// the missing reads alone.
import ./records { Contract, PositiveReads, Recipe }
import ./top_up { RepeatReads }

// The missing reads, and as much of their margin as fits in the loads that they need.
pub fn add_margin(contract: Contract, recipe: Recipe, missing: PositiveReads) -> RepeatReads {
  claim result == missing_plus_margin(contract, recipe, missing)

  margin = (i128(missing) * contract.repeat_margin_percent + 99) / 100
  min(missing + margin, i128(recipe.loads_for(missing)) * recipe.reads_per_run)
}

pub spec fn missing_plus_margin(contract: Contract, recipe: Recipe, missing: Int) -> Int {
  with_margin = (missing * (100 + contract.repeat_margin_percent)).ceil_div(100)
  min(with_margin, missing.ceil_div(recipe.reads_per_run) * recipe.reads_per_run)
}
