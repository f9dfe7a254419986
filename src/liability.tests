import ./fixtures { contract, sample }

fn ground(is_own_risk: Bool, incoming_check: IncomingCheck?, has_failed: Bool = false) -> Ground {
  ground_for(contract(), Sample { ..sample("a"), is_own_risk, incoming_check }, has_failed)
}

const just_passing = IncomingCheck { concentration: 2, integrity: 7 }
const dilute = IncomingCheck { concentration: 1.999, integrity: 10 }
const degraded = IncomingCheck { concentration: 50, integrity: 6.999 }

test "the center has the risk of a sample that passed, or that it never checked" {
  expect ground(false, just_passing) == :center_risk
  expect ground(false, none) == :center_risk
}

test "either reading below its minimum moves the risk to the customer" {
  expect ground(false, each(dilute, degraded)) == :failed_check
}

test "a waiver holds whatever the check found" {
  expect ground(true, each(just_passing, dilute)) == :waiver
  expect ground(true, none) == :waiver
}

test "a failed run is the center's, whoever had the risk" {
  expect ground(each(true, false), each(just_passing, dilute), has_failed: true) == :run_failed
}
