#!/bin/sh
# Another project adds the library, and settles records that it has built and that it has read.
set -e
project=$(cd "$(dirname "$0")/.." && pwd)

stet new caller tool empty
cd caller
stet add "$project" lab/shortfall

cat > src/main.stet <<'STET'
import json
import lab/shortfall { Order, Records, Sample, render, settle }

const spring: [u8] = embed "spring.json"

fn main() {
  var records = json.decode_strict<Records>(spring)
  Console.print(render(settle(records)))

  twin = Sample { ..records.orders[0].samples[0], prepaid: 1 }
  records.orders.push(Order { id: "O-103", customer: "Eden", samples: [twin] })
  _ = settle(records) catch problem {
    if problem is :repeated_sample(id) { Console.print("refused {id}") }
    return
  }
}
STET

cp "$project/examples/spring.json" src/
stet run src/main.stet > printed.txt
{ cat "$project/examples/spring.txt"; printf '\nrefused barley-1\n'; } | diff - printed.txt
