import ./fixtures { paid_repeat, price_stands, refund, sample }
import ./remedy { Remedy, Shortfall }

fn line(id: Str, remedy: Remedy) -> Line {
  line_for(sample(id), :short(Shortfall { missing: 1, ground: :center_risk, remedy }))
}

test "only a refund or a paid repeat changes a line" {
  unchanged = Line { sample: "a", paid: 200, refund: 0, charge: 0 }
  expect line_for(sample("a"), :met) == unchanged
  expect line("a", each(:free_repeat, price_stands(:not_agreed))) == unchanged
  expect line("a", refund(50, :run_limit)) == Line { ..unchanged, refund: 50 }
  expect line("a", paid_repeat(45)) == Line { ..unchanged, charge: 45 }
}

test "refunds are set against charges" {
  lines = [line("a", refund(50.25, :run_limit)), line("b", paid_repeat(45))]
  expect add_up(lines) == Invoice {
    lines,
    paid: 400,
    refunds: 50.25,
    charges: 45,
    revised_total: 394.75,
    balance: -5.25,
  }
}

test "a total that doesn't fit gives no invoice" {
  largest = Line { sample: "a", paid: Amount.units(Int.max_value()), refund: 0, charge: 0 }
  expect add_up([largest]) is not none
  expect add_up([largest, line("b", :free_repeat)]) is none
  expect add_up([Line { ..largest, charge: 0.01 }]) is none
}
