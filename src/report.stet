// Writes a settlement as plain text, for people.
import unicode { Align }
import ./invoice { Invoice }
import ./liability { Ground }
import ./records { Amount }
import ./remedy { Obstacle, Remedy }
import ./settlement { Decision, SettledOrder, Settlement }
import ./top_up { TopUpRun }

pub fn render(settled: Settlement) -> Text {
  claim never panics
  claim terminates

  var sections = settled.orders.flat_map(order => [order_section(order), invoice_section(order)])
  for at, run in settled.top_up_runs { sections.push(run_section(at + 1, run)) }
  if settled.top_up_runs.is_empty() { sections.push("No top-up runs are needed.\n") }
  sections.join("\n")
}

fn order_section(order: SettledOrder) -> Text {
  var rows: List<List<Text>> = [["Sample", "Promised", "Delivered", "Borne by", "Decision"]]
  rows.append(order.decisions.map(decision_row))
  section("Order {order.id}, for {order.customer}", rows, [:left, :right, :right])
}

fn decision_row(decision: Decision) -> List<Text> {
  (bearer, outcome): (Text, Text) = match decision.status {
    :not_run => ("", "not run yet")
    :running => ("", "waiting for a run")
    :already_refunded => ("", "already refunded")
    :met => ("", "promise met")
    :short(shortfall) => (ground_text(shortfall.ground), remedy_text(shortfall.remedy))
  }

  promised = decision.sample.promised_reads.with_commas()
  [decision.sample.id, promised, decision.history.delivered.with_commas(), bearer, outcome]
}

table ground_text(ground: Ground) -> Str {
  :center_risk  => "center"
  :run_failed   => "center (run failed)"
  :waiver       => "customer (waiver)"
  :failed_check => "customer (failed check)"
}

fn remedy_text(remedy: Remedy) -> Text {
  match remedy {
    :free_repeat => "free repeat"
    :paid_repeat(charge) => "repeat for {money(charge.amount)}"
    :refund(refund) => "refund of {money(refund.amount)}: {obstacle_text(refund.reason)}"
    :price_stands(no_repeat) => "price stands: {obstacle_text(no_repeat.reason)}"
  }
}

table obstacle_text(obstacle: Obstacle) -> Str {
  :refunded_in_part    => "refunded in part"
  :recipe_retired      => "recipe retired"
  :run_limit           => "too many runs"
  :too_little_material => "too little material"
  :small_shortfall     => "small shortfall"
  :not_agreed          => "no extra work agreed"
  :over_agreed_limit   => "over the agreed limit"
}

fn invoice_section(order: SettledOrder) -> Text {
  invoice = order.invoice
  var rows: List<List<Text>> = [["Sample", "Paid", "Refund", "Extra work"]]
  for line in invoice.lines {
    rows.push([line.sample, money(line.paid), money(line.refund), money(line.charge)])
  }

  rows.push(["Total", money(invoice.paid), money(invoice.refunds), money(invoice.charges)])
  columns = section("Revised invoice for {order.id}", rows, [:left, :right, :right, :right])
  "{columns}  The revised total is {money(invoice.revised_total)}. {balance_text(invoice)}\n"
}

fn balance_text(invoice: Invoice) -> Text {
  if invoice.balance > 0 { return "The customer owes {money(invoice.balance)}." }
  if invoice.balance < 0 { return "The center owes {money(-invoice.balance)}." }
  "Nothing is owed."
}

fn run_section(number: Int, run: TopUpRun) -> Text {
  var rows: List<List<Text>> = [["Sample", "Tag", "Reads"]]
  for load in run.loads { rows.push([load.sample, load.tag, load.reads.with_commas()]) }
  name = run.id else "{number}"
  section("Top-up run {name}, {run.recipe}", rows, [:left, :left, :right])
}

// The title goes through format_table too, since that keeps a name from forging a line.
fn section(title: Str, rows: [List<Text>], alignments: [Align]) -> Text {
  var text = unicode.format_table([[title]], [])
  for line in unicode.format_table(rows, alignments).lines() { text.add("  {line}\n") }
  text
}

fn money(amount: Amount) -> Text { amount.text().with_commas() }
