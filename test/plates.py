"""Makes the records that the large scripts settle: 100,000 samples, on 1,000 plates of 100 wells."""


def make_records(fields, reads, run_id=lambda plate: f"R{plate}", **terms):
    """Each plate is one order, and had one accepted run, in which each sample gave reads().

    fields(plate, well) gives a sample's material, and any other field that isn't the usual.
    The terms are added to the contract.
    """
    recipe = {"reads_per_run": 800_000_000, "material_per_load": 10, "fee_per_load": 25,
              "price_per_million_reads": 4}
    recipes, orders, runs = {}, [], []
    for plate in range(1000):
        samples = [{"id": f"s{plate}-{well}", "recipe": "PE150", "tag": f"tag{well}",
                    "promised_reads": 20_000_000, "prepaid": 200, **fields(plate, well)}
                   for well in range(100)]
        recipes.update((sample["recipe"], recipe) for sample in samples)
        orders.append({"id": f"O{plate}", "customer": "Kew", "samples": samples})
        runs.append({"id": run_id(plate), "date": "2026-03-01", "outcome": "accepted",
                     "yields": {sample["id"]: reads() for sample in samples}})

    contract = {"min_concentration": 2, "min_integrity": 7, "max_runs_per_sample": 3, **terms}
    return {"contract": contract, "recipes": recipes, "orders": orders, "runs": runs}
