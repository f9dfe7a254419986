// Chooses what's done about a sample's shortfall.
part proofs/remedy

import json { Json }
import ./history { History }
import ./liability { Ground, ground_for, is_at_customer_risk, is_ground }
import ./records { Amount, Contract, PositiveReads, Price, Recipe, Sample }

// A sample isn't short until it has been run, and all its results are in.
pub type Status = not_run | running | met | already_refunded | short(Shortfall)

pub data Shortfall { missing: PositiveReads, ground: Ground, remedy: Remedy }

pub type Remedy = free_repeat | paid_repeat(Charge) | refund(Refund) | price_stands(NoRepeat)

pub data Charge { amount: Price }
pub data Refund { amount: Price, reason: Obstacle }
pub data NoRepeat { reason: Obstacle }

pub Status is Json { tag = :member("kind") }
pub Remedy is Json { tag = :member("kind") }

// A reason not to repeat a sample.
pub type Obstacle =
  | refunded_in_part
  | recipe_retired
  | run_limit
  | too_little_material
  | small_shortfall
  | not_agreed
  | over_agreed_limit

pub fn Remedy.is_repeat(self) -> Bool { self is :free_repeat | :paid_repeat(_) }

pub fn decide(contract: Contract, recipe: Recipe, sample: Sample, history: History) -> Status {
  claim is_fair(result, contract, recipe, sample, history)

  if history.run_count == 0 { return :not_run }
  missing = PositiveReads.of(sample.promised_reads - history.delivered) else return :met
  if history.is_on_pending_run {
    return if sample.is_refunded() { :already_refunded } else { :running }
  }

  ground = ground_for(contract, sample, history.has_open_failure(sample, recipe))
  if sample.is_refunded() { return status_after_refund(sample, missing, ground) }

  obstacle = obstacle_to_repeat(contract, recipe, sample, history, missing)
  remedy = match ground.bearer {
    :center => center_remedy(contract, sample, missing, obstacle)
    :customer => customer_remedy(recipe, sample, missing, obstacle)
  }

  :short(Shortfall { missing, ground, remedy })
}

// A refunded sample is never repeated or charged, but more of its refund may have become due.
fn status_after_refund(sample: Sample, missing: PositiveReads, ground: Ground) -> Status {
  require missing <= sample.promised_reads

  rest = refund_for(sample, missing) - (sample.refunded else 0)
  if ground.bearer == :customer or rest <= 0 { return :already_refunded }
  remedy = Remedy.refund(Refund { amount: rest, reason: :refunded_in_part })
  :short(Shortfall { missing, ground, remedy })
}

// A repeat has to cover all the missing reads, which may take a load on each of several runs.
fn obstacle_to_repeat(
  contract: Contract,
  recipe: Recipe,
  sample: Sample,
  history: History,
  missing: PositiveReads,
) -> Obstacle? {
  loads = recipe.loads_for(missing)
  if recipe.is_retired { return :recipe_retired }
  if loads > Int(contract.max_runs_per_sample) - history.run_count { return :run_limit }
  material = i128(recipe.material_per_load.units) * loads
  if material > sample.material_left.units { return :too_little_material }
  none
}

fn center_remedy(
  contract: Contract,
  sample: Sample,
  missing: PositiveReads,
  obstacle: Obstacle?,
) -> Remedy {
  require missing <= sample.promised_reads

  amount = refund_for(sample, missing)
  if obstacle is some(reason) { return :refund(Refund { amount, reason }) }
  is_small = i128(missing) * 100 <= i128(sample.promised_reads) * contract.refund_up_to_percent
  if is_small and amount > 0 { return :refund(Refund { amount, reason: :small_shortfall }) }

  :free_repeat
}

fn customer_remedy(
  recipe: Recipe,
  sample: Sample,
  missing: PositiveReads,
  obstacle: Obstacle?,
) -> Remedy {
  if obstacle is some(reason) { return :price_stands(NoRepeat { reason }) }
  limit = sample.max_extra_charge else return :price_stands(NoRepeat { reason: :not_agreed })
  if charge_for(recipe, missing) is some(amount) and amount <= limit - sample.extra_paid {
    return :paid_repeat(Charge { amount })
  }

  :price_stands(NoRepeat { reason: :over_agreed_limit })
}

// The missing reads' share of the price, rounded up to a cent. Any charges for extra work come back
// too, or a paid repeat that the center lost would leave the customer out of pocket.
fn refund_for(sample: Sample, missing: PositiveReads) -> Price {
  require missing <= sample.promised_reads

  share = sample.prepaid.mul_div(missing, sample.promised_reads, :ceiling) else never
  share + sample.extra_paid
}

// Returns none if the charge is too large for an Amount, and so above any limit. It's rounded up,
// so that no repeat becomes free by being small.
fn charge_for(recipe: Recipe, missing: PositiveReads) -> Price? {
  fees = try recipe.fee_per_load.mul_div(recipe.loads_for(missing), 1, :ceiling)
  reads = try recipe.price_per_million_reads.mul_div(missing, 1_000_000, :ceiling)
  try fees.checked_add(reads)
}

// The specification's own test, which doesn't take the word of `Remedy.is_repeat`.
pub spec fn calls_for_repeat(status: Status) -> Bool {
  status is :short(Shortfall { remedy: :free_repeat | :paid_repeat(_), .. })
}

// The contract's rule for one sample, which allows just one status. Amounts are in cents.
pub spec fn is_fair(
  status: Status,
  contract: Contract,
  recipe: Recipe,
  sample: Sample,
  history: History,
) -> Bool {
  missing = sample.promised_reads - history.delivered
  if history.run_count == 0 { return status is :not_run }
  if missing <= 0 { return status is :met }

  is_excused = history.has_open_failure(sample, recipe)
  customer_bears = is_at_customer_risk(contract, sample) and not is_excused
  refunded = (sample.refunded else 0).units
  due = (sample.prepaid.units * missing).ceil_div(sample.promised_reads) + sample.extra_paid.units
  if refunded > 0 and (history.is_on_pending_run or customer_bears or due <= refunded) {
    return status is :already_refunded
  }

  if history.is_on_pending_run { return status is :running }
  :short(shortfall) = status else return false

  loads = missing.ceil_div(recipe.reads_per_run)
  has_runs_left = history.run_count + loads <= contract.max_runs_per_sample
  has_material = loads * recipe.material_per_load.units <= sample.material_left.units
  is_open = refunded == 0 and not recipe.is_retired
  can_repeat = is_open and has_runs_left and has_material
  is_small = due > 0 and missing * 100 <= sample.promised_reads * contract.refund_up_to_percent
  cost = loads * recipe.fee_per_load.units
    + (missing * recipe.price_per_million_reads.units).ceil_div(1_000_000)
  is_agreed =
    sample.max_extra_charge is some(limit) and sample.extra_paid.units + cost <= limit.units

  // The reason that's given is true, and is the first one that applies.
  is_explained = match shortfall.remedy {
    :free_repeat | :paid_repeat(_) => true
    :refund(Refund { reason, .. }) | :price_stands(NoRepeat { reason }) => match reason {
      :refunded_in_part => refunded > 0
      :recipe_retired => refunded == 0 and recipe.is_retired
      :run_limit => is_open and not has_runs_left
      :too_little_material => is_open and has_runs_left and not has_material
      :small_shortfall => can_repeat and not customer_bears and is_small
      :not_agreed => can_repeat and customer_bears and sample.max_extra_charge is none
      :over_agreed_limit =>
        can_repeat and customer_bears and sample.max_extra_charge is not none and not is_agreed
    }
  }

  shortfall.missing == missing
    and is_ground(shortfall.ground, contract, sample, is_excused)
    and is_explained
    and (shortfall.ground.bearer == :customer) == customer_bears
    and match shortfall.remedy {
      :free_repeat => not customer_bears and can_repeat and not is_small
      :refund(refund) => not customer_bears
        and (is_small or not can_repeat)
        and refund.amount.units == due - refunded
      :paid_repeat(charge) =>
        customer_bears and can_repeat and is_agreed and charge.amount.units == cost
      :price_stands(_) => customer_bears and not (can_repeat and is_agreed)
    }
}
