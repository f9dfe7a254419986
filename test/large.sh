#!/bin/sh
# Settles 100,000 samples with the built program, and checks the top-up runs and the money.
set -e

PYTHONPATH=$(dirname "$0") python3 -B - > records.json <<'PYTHON'
import json, random
from plates import make_records
random.seed(1)
print(json.dumps(make_records(
    lambda plate, well: {"recipe": f"recipe{plate % 3}", "material_left": 10 if well % 10 else 0},
    reads=lambda: random.randrange(200) * 100_000)))
PYTHON

"$PROGRAM" records.json > report.txt
test "$(grep -c 'free repeat' report.txt)" = 90000
"$PROGRAM" --json < records.json > settlement.json

python3 - <<'PYTHON'
import json
records, settlement = json.load(open("records.json")), json.load(open("settlement.json"))
missing = {id: 20_000_000 - reads for run in records["runs"] for id, reads in run["yields"].items()}
booked = 0
for run in settlement["top_up_runs"]:
    loads = run["loads"]
    assert len({load["tag"] for load in loads}) == len(loads)
    assert sum(load["reads"] for load in loads) <= 800_000_000
    for load in loads:
        assert load["reads"] == missing.pop(load["sample"])
        booked += load["reads"]

# What wasn't booked is refunded, at 1.00 for each 100,000 reads.
assert sum(order["invoice"]["refunds"] for order in settlement["orders"]) * 100_000 == sum(missing.values())

# The runs are nearly full.
assert booked >= 0.98 * 800_000_000 * len(settlement["top_up_runs"])
PYTHON
