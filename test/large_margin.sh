#!/bin/sh
# Books 100,000 samples with a margin, which must change only the top-up runs' reads.
set -e

PYTHONPATH=$(dirname "$0") python3 -B - <<'PYTHON'
import json, random
from plates import make_records

def fields(plate, well):
    usual = {"material_left": 10 * (well % 3), "is_own_risk": well % 2 == 0, "max_extra_charge": 80}
    # These have no room for all their margin, and half of them have material for a second load.
    if plate % 10 == 0 and well == 1:
        return {**usual, "promised_reads": 790_000_000, "material_left": 10 + plate % 20}
    return usual

random.seed(1)
records = make_records(fields, reads=lambda: random.randrange(20_000_000), refund_up_to_percent=5)
json.dump(records, open("plain.json", "w"))
records["contract"]["repeat_margin_percent"] = 25
json.dump(records, open("margin.json", "w"))
PYTHON

"$PROGRAM" plain.json --json > without.json
"$PROGRAM" margin.json --book 2026-03-10 --save booked.json --json > with.json

python3 - <<'PYTHON'
import collections, json
without, settlement = json.load(open("without.json")), json.load(open("with.json"))
assert settlement["orders"] == without["orders"]

missing = {load["sample"]: load["reads"] for run in without["top_up_runs"] for load in run["loads"]}
loads = collections.defaultdict(list)
for run in settlement["top_up_runs"]:
    assert len({load["tag"] for load in run["loads"]}) == len(run["loads"])
    assert sum(load["reads"] for load in run["loads"]) <= 800_000_000
    for load in run["loads"]:
        loads[load["sample"]].append(load["reads"])

def material(path):
    return {sample["id"]: sample["material_left"]
            for order in json.load(open(path))["orders"] for sample in order["samples"]}

after, cut = material("booked.json"), 0
for id, before in material("margin.json").items():
    wanted = (missing.get(id, 0) * 125 + 99) // 100
    assert sum(loads[id]) == min(wanted, 800_000_000)
    assert len(loads[id]) == (id in missing)
    assert after[id] == before - 10 * len(loads[id])
    cut += sum(loads[id]) < wanted
assert cut == 100
PYTHON
