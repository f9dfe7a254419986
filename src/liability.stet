// Decides who bears a sample's shortfall.
import ./history { History }
import ./records { Contract, IncomingCheck, Sample }

pub type Party = center | customer

// The term of the contract that settles who bears a shortfall.
pub table Ground | bearer: Party {
  center_risk    | :center
  run_failed     | :center
  waiver         | :customer
  failed_check   | :customer
}

pub fn ground_for(contract: Contract, sample: Sample, history: History) -> Ground {
  claim (result.bearer == :customer)
    == (is_at_customer_risk(contract, sample) and not history.has_open_failure())

  if history.has_open_failure() { return :run_failed }
  if sample.is_own_risk { return :waiver }

  // Checking is the center's job, so a sample that it never checked stays at its risk.
  if sample.incoming_check is some(reading) and not passes(reading, contract) {
    return :failed_check
  }

  :center_risk
}

fn passes(reading: IncomingCheck, contract: Contract) -> Bool {
  reading.concentration >= contract.min_concentration
    and reading.integrity >= contract.min_integrity
}

pub spec fn is_at_customer_risk(contract: Contract, sample: Sample) -> Bool {
  sample.is_own_risk
    or (sample.incoming_check is some(reading)
      and (reading.concentration < contract.min_concentration
        or reading.integrity < contract.min_integrity))
}
