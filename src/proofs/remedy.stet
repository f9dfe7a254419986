// What other modules' proofs need to know about a fair decision.
part of remedy

// A fair refund is within what was paid, and a fair charge is within what was agreed. A sample that
// has had a refund isn't repeated.
pub proof fn fair_is_within_limits(
  status: Status,
  contract: Contract,
  recipe: Recipe,
  sample: Sample,
  history: History,
) {
  require is_fair(status, contract, recipe, sample, history)

  claim if status is :short(Shortfall { remedy: :refund(Refund { amount, .. }), .. }) {
    (sample.refunded else 0).units + amount.units <= sample.prepaid.units + sample.extra_paid.units
      and (amount > 0 or sample.prepaid == 0)
  }

  claim if status is :short(Shortfall { remedy: :paid_repeat(Charge { amount }), .. }) {
    amount > 0
      and sample.max_extra_charge is some(limit)
      and amount.units + sample.extra_paid.units <= limit.units
  }

  claim if calls_for_repeat(status) { (sample.refunded else 0) == 0 }
}
