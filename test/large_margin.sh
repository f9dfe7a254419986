#!/bin/sh
# Books 100,000 samples with a margin, which must change only the top-up runs' reads.
set -e

python3 - <<'PYTHON'
import json, random
random.seed(1)
orders, runs = [], []
for plate in range(1000):
    samples = [{"id": f"s{plate}-{well}", "recipe": "PE150", "tag": f"tag{well}",
                "promised_reads": 20_000_000, "prepaid": 200, "material_left": 10 * (well % 3),
                "is_own_risk": well % 2 == 0, "max_extra_charge": 80}
               for well in range(100)]
    # These have no room for all their margin, and half of them have material for a second load.
    if plate % 10 == 0:
        samples[1].update(promised_reads=790_000_000, material_left=10 + plate % 20)
    orders.append({"id": f"O{plate}", "customer": "Kew", "samples": samples})
    runs.append({"id": f"R{plate}", "date": "2026-03-01", "outcome": "accepted",
                 "yields": {sample["id"]: random.randrange(20_000_000) for sample in samples}})
recipe = {"reads_per_run": 800_000_000, "material_per_load": 10, "fee_per_load": 25,
          "price_per_million_reads": 4}
contract = {"min_concentration": 2, "min_integrity": 7, "max_runs_per_sample": 3,
            "refund_up_to_percent": 5}
records = {"contract": contract, "recipes": {"PE150": recipe}, "orders": orders, "runs": runs}
json.dump(records, open("plain.json", "w"))
contract["repeat_margin_percent"] = 25
json.dump(records, open("margin.json", "w"))
PYTHON

"$PROGRAM" plain.json --json > without.json
"$PROGRAM" margin.json --book 2026-03-10 --save booked.json --json > with.json

python3 - <<'PYTHON'
import collections, json
without, settlement = json.load(open("without.json")), json.load(open("with.json"))
assert settlement["orders"] == without["orders"]

missing = {load["sample"]: load["reads"] for run in without["top_up_runs"] for load in run["loads"]}
loads = collections.defaultdict(list)
for run in settlement["top_up_runs"]:
    assert len({load["tag"] for load in run["loads"]}) == len(run["loads"])
    assert sum(load["reads"] for load in run["loads"]) <= 800_000_000
    for load in run["loads"]:
        loads[load["sample"]].append(load["reads"])

def material(path):
    return {sample["id"]: sample["material_left"]
            for order in json.load(open(path))["orders"] for sample in order["samples"]}

after, cut = material("booked.json"), 0
for id, before in material("margin.json").items():
    wanted = (missing.get(id, 0) * 125 + 99) // 100
    assert sum(loads[id]) == min(wanted, 800_000_000)
    assert len(loads[id]) == (id in missing)
    assert after[id] == before - 10 * len(loads[id])
    cut += sum(loads[id]) < wanted
assert cut == 100
PYTHON
