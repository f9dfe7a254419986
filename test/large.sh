#!/bin/sh
# Settles 100,000 samples with the built program, and checks the top-up runs and the money.
set -e

python3 - > records.json <<'PYTHON'
import json, random
random.seed(1)
orders, runs = [], []
for plate in range(1000):
    samples = [{"id": f"s{plate}-{well}", "recipe": f"recipe{plate % 3}", "tag": f"tag{well}",
                "promised_reads": 20_000_000, "prepaid": 200, "material_left": 10 if well % 10 else 0}
               for well in range(100)]
    orders.append({"id": f"O{plate}", "customer": "Kew", "samples": samples})
    runs.append({"id": f"R{plate}", "date": "2026-03-01", "outcome": "accepted",
                 "yields": {sample["id"]: random.randrange(200) * 100_000 for sample in samples}})
recipe = {"reads_per_run": 800_000_000, "material_per_load": 10, "fee_per_load": 25,
          "price_per_million_reads": 4}
print(json.dumps({
    "contract": {"min_concentration": 2, "min_integrity": 7, "max_runs_per_sample": 3},
    "recipes": {f"recipe{n}": recipe for n in range(3)}, "orders": orders, "runs": runs}))
PYTHON

"$PROGRAM" records.json > report.txt
test "$(grep -c 'free repeat' report.txt)" = 90000
"$PROGRAM" --json < records.json > settlement.json

python3 - <<'PYTHON'
import json
records, settlement = json.load(open("records.json")), json.load(open("settlement.json"))
missing = {id: 20_000_000 - reads for run in records["runs"] for id, reads in run["yields"].items()}
booked = 0
for run in settlement["top_up_runs"]:
    loads = run["loads"]
    assert len({load["tag"] for load in loads}) == len(loads)
    assert sum(load["reads"] for load in loads) <= 800_000_000
    for load in loads:
        assert load["reads"] == missing.pop(load["sample"])
        booked += load["reads"]

# What wasn't booked is refunded, at 1.00 for each 100,000 reads.
assert sum(order["invoice"]["refunds"] for order in settlement["orders"]) * 100_000 == sum(missing.values())

# The runs are nearly full.
assert booked >= 0.98 * 800_000_000 * len(settlement["top_up_runs"])
PYTHON
