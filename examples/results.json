[
  {"id": "T-2026-03-10-1", "date": "2026-03-12", "outcome": "failed"},
  {"id": "T-2026-03-10-2", "date": "2026-03-12", "outcome": "accepted", "yields": {"barley-2": 6000000}}
]
