{
  "contract": {"min_concentration": 2, "min_integrity": 7, "max_runs_per_sample": 3},
  "recipes": {
    "PE150": {"reads_per_run": 400000000, "material_per_load": 10,
              "fee_per_load": 25, "price_per_million_reads": 4}
  },
  "orders": [
    {"id": "O-101", "customer": "Barley Lab", "samples": [
      {"id": "barley-1", "recipe": "PE150", "tag": "ATCACG", "promised_reads": 20000000,
       "prepaid": 200, "material_left": 40},
      {"id": "barley-2", "recipe": "PE150", "tag": "CGATGT", "promised_reads": 20000000,
       "prepaid": 200, "material_left": 40, "incoming_check": {"concentration": 8.5, "integrity": 9.1}},
      {"id": "barley-3", "recipe": "PE150", "tag": "TTAGGC", "promised_reads": 20000000,
       "prepaid": 200, "material_left": 2.5}
    ]},
    {"id": "O-102", "customer": "City Herbarium", "samples": [
      {"id": "fern", "recipe": "PE150", "tag": "TGACCA", "promised_reads": 30000000,
       "prepaid": 280, "material_left": 25, "is_own_risk": true, "max_extra_charge": 100},
      {"id": "moss", "recipe": "PE150", "tag": "ACAGTG", "promised_reads": 30000000,
       "prepaid": 280, "material_left": 25, "incoming_check": {"concentration": 3, "integrity": 4.2}},
      {"id": "orchid", "recipe": "PE150", "tag": "CGATGT", "promised_reads": 30000000,
       "prepaid": 280, "material_left": 25, "is_own_risk": true}
    ]}
  ],
  "runs": [
    {"id": "R1", "booked": "2026-02-27", "date": "2026-03-02", "outcome": "accepted", "yields": {
      "barley-1": 12000000, "barley-2": 14000000, "barley-3": 15000000, "fern": 18000000, "moss": 9000000}},
    {"id": "R2", "booked": "2026-02-27", "date": "2026-03-04", "outcome": "failed", "yields": {
      "orchid": 2000000}},
    {"id": "R3", "booked": "2026-03-05", "date": "2026-03-09", "outcome": "accepted", "yields": {
      "barley-1": 9000000}}
  ]
}
