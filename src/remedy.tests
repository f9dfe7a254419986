import ./fixtures { contract, march, paid_repeat, price_stands, recipe, refund, remedy_in, sample }

// A sample that was promised 20 million reads for 200.00, and got 15 million from one run.
data Case {
  terms: Contract = contract(),
  recipe: Recipe = recipe(),
  sample: Sample = sample("a"),
  history: History = History { delivered: 15_000_000, run_count: 1, last_accepted: march(1) },
}

fn Case.status(self) -> Status { decide(@terms, @recipe, @sample, @history) }

fn Case.remedy(self) -> Remedy? { remedy_in(@status()) }

fn own_risk(max_extra_charge: Price?) -> Case {
  Case { sample: Sample { ..sample("a"), is_own_risk: true, max_extra_charge } }
}

test "a sample is short by a single read, but not before its first run" {
  expect Case { history: History {} }.status() == :not_run
  expect Case { history: History { delivered: 20_000_000, run_count: 1 } }.status() == :met
  expect Case { history: History { delivered: 19_999_999, run_count: 1 } }.status()
    == :short(Shortfall { missing: 1, ground: :center_risk, remedy: :free_repeat })
}

test "the center refunds what it can't repeat" {
  var case = Case {}
  case.sample.material_left = 10
  case.history.run_count = 3
  expect case.remedy() == :free_repeat

  case.sample.material_left = 9.999
  expect case.remedy() == refund(50, :too_little_material)
  case.history.run_count = 4
  expect case.remedy() == refund(50, :run_limit)
  case.recipe.is_retired = true
  expect case.remedy() == refund(50, :recipe_retired)
}

test "a shortfall that's larger than a run needs material and room for each load" {
  var case = Case {}
  case.recipe.reads_per_run = 2_000_000
  case.sample.material_left = 30
  expect case.remedy() == :free_repeat

  case.sample.material_left = 29
  expect case.remedy() == refund(50, :too_little_material)
  case.recipe.reads_per_run = 1_500_000
  expect case.remedy() == refund(50, :run_limit)
}

test "a small shortfall is refunded, rounded up to a cent" {
  var case = Case {}
  case.terms.refund_up_to_percent = 25
  expect case.remedy() == refund(50, :small_shortfall)

  case.history.delivered = 14_999_999
  expect case.remedy() == :free_repeat
  case.history.delivered = 19_999_999
  expect case.remedy() == refund(0.01, :small_shortfall)
}

test "an own-risk sample is repeated only at a price that the customer agreed to" {
  expect own_risk(45).remedy() == paid_repeat(45)
  expect own_risk(44.99).remedy() == price_stands(:over_agreed_limit)
  expect own_risk(none).remedy() == price_stands(:not_agreed)
}

test "an own-risk sample gets a free repeat or a refund only after a failed run" {
  var case = own_risk(45)
  case.sample.material_left = 0
  expect case.remedy() == price_stands(:too_little_material)

  case.history.last_failed = march(2)
  expect case.remedy() == refund(50, :too_little_material)
  case.sample.material_left = 10
  expect case.remedy() == :free_repeat
}

test "the rest of a refund comes before any other reason, and waits for a pending run" {
  var case = Case {}
  case.sample.refunded = 49.99
  case.sample.material_left = each(0, 10)
  case.history.run_count = each(1, 4)
  case.recipe.is_retired = each(false, true)
  case.terms.refund_up_to_percent = each(0, 25)
  expect case.remedy() == refund(0.01, :refunded_in_part)

  case.sample.extra_paid = 45
  expect case.remedy() == refund(45.01, :refunded_in_part)
  case.history.is_on_pending_run = true
  expect case.status() == :already_refunded
}

test "the largest numbers don't overflow" {
  most: Price = Amount.units(Int.max_value())
  var case = own_risk(most)
  case.sample.promised_reads = Int.max_value()
  case.sample.prepaid = most
  case.recipe.reads_per_run = Int.max_value()
  case.recipe.price_per_million_reads = most
  expect case.remedy() == price_stands(:over_agreed_limit)

  case.history = History { run_count: 4, last_failed: march(1) }
  expect case.remedy() == refund(most, :run_limit)
  case.sample.refunded = 0.01
  expect case.remedy() == refund(most - 0.01, :refunded_in_part)
}
