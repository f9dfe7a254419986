// The lemmas behind booking.stet's claims.
part of booking

// There's material for it, and the sample's payments stay within their limits.
spec fn can_be_entered(status: Status, sample: Sample, recipe: Recipe) -> Bool {
  paid = sample.prepaid.units + sample.extra_paid.units
  material_for(status, recipe) <= sample.material_left.units and match status {
    :short(Shortfall { remedy: :paid_repeat(charge), .. }) =>
      paid + charge.amount.units <= Int.max_value()
    :short(Shortfall { remedy: :refund(refund), .. }) => refund.amount.units <= paid
    else => true
  }
}

// A sample's payments fit in 64 bits because they're part of its order's revised total.
proof fn each_fits(settled: SettledOrder, order: Order, records: Records) {
  require is_settled(settled, order, records)

  claim every j, sample in order.samples {
    can_be_entered(settled.decisions[j].status, sample, records.recipes[sample.recipe])
  }

  lines = settled.invoice.lines
  prove every j in 0..lines.size { lines[j].refund <= lines[j].paid } by {
    sample = order.samples[j]
    does_no_harm(
      settled.decisions[j].status,
      records.contract,
      records.recipes[sample.recipe],
      sample,
      settled.decisions[j].history,
    )
  }

  prove settled.invoice.revised_total.units
    == lines.sum(line => line.paid.units + line.charge.units - line.refund.units)
  prove every line in lines {
    line.paid.units + line.charge.units - line.refund.units <= settled.invoice.revised_total.units
  }
}
