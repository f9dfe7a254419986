#!/bin/sh
# Books 100,000 samples with the built program, enters the results and settles again.
set -e

PYTHONPATH=$(dirname "$0") python3 -B - > records.json <<'PYTHON'
import json
from plates import make_records
print(json.dumps(make_records(
    lambda plate, well: {"material_left": 20 if well % 10 else 0, "is_own_risk": well % 10 == 1,
                         "max_extra_charge": 100, "extra_paid": 0},
    reads=lambda: 15_000_000,
    # These take the first thousand ids that a booking would give.
    run_id=lambda plate: f"t-2026-03-10-{plate + 1}")))
PYTHON

"$PROGRAM" records.json --book 2026-03-10 --save booked.json --json > settlement.json
"$PROGRAM" booked.json --book 2026-03-10 --save again.json > report.txt
cmp booked.json again.json
test "$(grep -c 'Nothing is owed' report.txt)" = 1000

python3 - > results.json <<'PYTHON'
import json
records, booked = json.load(open("records.json")), json.load(open("booked.json"))
top_ups = json.load(open("settlement.json"))["top_up_runs"]
for order in records["orders"]:
    for sample in order["samples"]:
        if sample["material_left"] == 0:
            sample["refunded"] = 50
        else:
            sample["material_left"] = 10
            sample["extra_paid"] = 45 if sample["is_own_risk"] else 0
assert booked["orders"] == records["orders"]
assert booked["runs"] == records["runs"] + [
    {"id": f"T-2026-03-10-{1001 + at}", "booked": "2026-03-10", "date": "2026-03-10",
     "outcome": "pending", "yields": {load["sample"]: 0 for load in run["loads"]}}
    for at, run in enumerate(top_ups)]

print(json.dumps([{"id": run["id"], "date": "2026-03-12", "outcome": "accepted",
                   "yields": {load["sample"]: load["reads"] for load in run["loads"]}}
                  for run in reversed(top_ups)]))
PYTHON

"$PROGRAM" booked.json --results results.json --save finished.json
"$PROGRAM" finished.json > report.txt
test "$(grep -c 'promise met' report.txt)" = 90000
test "$(grep -c 'already refunded' report.txt)" = 10000
