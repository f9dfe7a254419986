// Revises an order's invoice.
import ./records { Amount, Price, Sample }
import ./remedy { Status }

// One sample's line. `paid` is what the center holds for it before this invoice.
pub data Line { sample: Text, paid: Price, refund: Price, charge: Price }

// The difference of two Prices, so it can always be negated.
pub type Balance = Amount where it.units > Int.min_value()

pub data Invoice {
  lines: List<Line>,
  paid: Amount,
  refunds: Amount,
  charges: Amount,
  revised_total: Amount,
  balance: Balance,  // The customer owes this. If it's negative, the center does.
}

pub fn line_for(sample: Sample, status: Status) -> Line {
  claim is_line_for(result, sample, status)

  line = Line { sample: sample.id, paid: sample.net_paid(), refund: 0, charge: 0 }
  :short(shortfall) = status else return line
  match shortfall.remedy {
    :refund(refund) => Line { ..line, refund: refund.amount }
    :paid_repeat(charge) => Line { ..line, charge: charge.amount }
    :free_repeat | :price_stands(_) => line
  }
}

// Returns none if a total is too large for an Amount.
pub fn add_up(take lines: List<Line>) -> Invoice? {
  claim if result is some(invoice) { invoice.lines == old lines and adds_up(invoice) }
  claim if result is none {
    (old lines).sum(line => line.paid.units + line.charge.units) > Int.max_value()
      or (old lines).sum(line => line.refund.units) > Int.max_value()
  }

  paid = try total(lines, line => line.paid)
  refunds = try total(lines, line => line.refund)
  charges = try total(lines, line => line.charge)
  balance = charges - refunds
  Invoice { lines, paid, refunds, charges, revised_total: try paid.checked_add(balance), balance }
}

fn total(lines: [Line], column: pure fn(Line) -> Price) -> Price? {
  Amount.units(try Int.of(lines.sum(line => i128(column(line).units))))
}

pub spec fn is_line_for(line: Line, sample: Sample, status: Status) -> Bool {
  remedy = if status is :short(shortfall) { shortfall.remedy } else { none }
  refund: Price = if remedy is some(:refund(given)) { given.amount } else { 0 }
  charge: Price = if remedy is some(:paid_repeat(asked)) { asked.amount } else { 0 }
  paid = sample.prepaid.units + sample.extra_paid.units - (sample.refunded else 0).units
  line.sample == sample.id
    and line.paid.units == paid
    and line.refund == refund
    and line.charge == charge
}

pub spec fn adds_up(invoice: Invoice) -> Bool {
  invoice.paid.units == invoice.lines.sum(line => line.paid.units)
    and invoice.refunds.units == invoice.lines.sum(line => line.refund.units)
    and invoice.charges.units == invoice.lines.sum(line => line.charge.units)
    and invoice.balance.units == invoice.charges.units - invoice.refunds.units
    and invoice.revised_total.units == invoice.paid.units + invoice.balance.units
}
