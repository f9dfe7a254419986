// Decides who bears a sample's shortfall.
import ./records { Contract, IncomingCheck, Sample }

pub type Party = center | customer

// The term of the contract that settles who bears a shortfall.
pub table Ground | bearer: Party {
  center_risk    | :center
  run_failed     | :center
  waiver         | :customer
  failed_check   | :customer
}

pub fn ground_for(contract: Contract, sample: Sample, has_open_failure: Bool) -> Ground {
  claim (result.bearer == :customer)
    == (is_at_customer_risk(contract, sample) and not has_open_failure)
  claim is_ground(result, contract, sample, has_open_failure)

  if has_open_failure { return :run_failed }
  if sample.is_own_risk { return :waiver }

  // Checking is the center's job, so a sample that it never checked stays at its risk.
  if sample.incoming_check is some(reading) and not passes(reading, contract) {
    return :failed_check
  }

  :center_risk
}

fn passes(reading: IncomingCheck, contract: Contract) -> Bool {
  reading.concentration >= contract.min_concentration
    and reading.integrity >= contract.min_integrity
}

pub spec fn is_at_customer_risk(contract: Contract, sample: Sample) -> Bool {
  sample.is_own_risk or failed_its_check(contract, sample)
}

spec fn failed_its_check(contract: Contract, sample: Sample) -> Bool {
  sample.incoming_check is some(reading)
    and (reading.concentration < contract.min_concentration
      or reading.integrity < contract.min_integrity)
}

// The ground is true of the sample. A failed run comes before a waiver, and a waiver before a
// check.
pub spec fn is_ground(
  ground: Ground,
  contract: Contract,
  sample: Sample,
  has_open_failure: Bool,
) -> Bool {
  match ground {
    :run_failed => has_open_failure
    :waiver => not has_open_failure and sample.is_own_risk
    :failed_check =>
      not has_open_failure and not sample.is_own_risk and failed_its_check(contract, sample)
    :center_risk => not has_open_failure and not is_at_customer_risk(contract, sample)
  }
}
