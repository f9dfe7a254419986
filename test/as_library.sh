#!/bin/sh
# Another project adds the library, and settles records that it has built and that it has read.
# It also books a settlement, enters a result and sets a margin.
set -e
project=$(cd "$(dirname "$0")/.." && pwd)

stet new caller tool empty
cd caller
stet add "$project" lab/shortfall

cat > src/main.stet <<'STET'
import json
import time
import lab/shortfall { Order, Records, RunResult, Sample, book, enter_results, render, settle }

const spring: [u8] = embed "spring.json"

fn main() {
  var records = json.decode_strict<Records>(spring)
  Console.print(render(settle(records)))

  date = time.Date.of(2026, 3, 10) else panic("that's a date")
  lost = RunResult { id: "t-2026-03-10-2", date, outcome: :failed }
  for run in enter_results(book(records, date).records, [lost]).runs[3..] {
    Console.print("{run.id} {run.outcome.name}")
  }

  records.contract.repeat_margin_percent = 25
  Console.print("with a margin {settle(records).top_up_runs[1].loads[0].reads}")

  twin = Sample { ..records.orders[0].samples[0], prepaid: 1 }
  records.orders.push(Order { id: "O-103", customer: "Eden", samples: [twin] })
  _ = settle(records) catch problem {
    if problem is :repeated_sample(id) { Console.print("refused {id}") }
    return
  }
}
STET

cp "$project/examples/spring.json" src/
stet run src/main.stet > printed.txt
{
  cat "$project/examples/spring.txt"
  printf '\nT-2026-03-10-1 pending\nT-2026-03-10-2 failed\nwith a margin 7500000\nrefused barley-1\n'
} | diff - printed.txt
