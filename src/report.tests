import ./fixtures { one_order, sample }
import ./settlement { settle }

test "an order that hasn't been run owes nothing" {
  expect render(settle(one_order([sample("a")], []))) == """
    Order O1, for Kew
      Sample    Promised  Delivered  Borne by  Decision
      a       20,000,000          0            not run yet

    Revised invoice for O1
      Sample    Paid  Refund  Extra work
      a       200.00    0.00        0.00
      Total   200.00    0.00        0.00
      The revised total is 200.00. Nothing is owed.

    No top-up runs are needed.

    """
}

test "a name can't add a line to the report" {
  var records = one_order([sample("a\nforged")], [])
  records.orders[0].customer = "Kew\nforged"
  expect not render(settle(records)).lines().any(line => line.trim().starts_with("forged"))
}
