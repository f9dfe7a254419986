Order O-101, for Barley Lab
  Sample      Promised   Delivered  Borne by  Decision
  barley-1  20,000,000  21,000,000            promise met
  barley-2  20,000,000  14,000,000  center    free repeat
  barley-3  20,000,000  15,000,000  center    refund of 50.00: too little material

Revised invoice for O-101
  Sample      Paid  Refund  Extra work
  barley-1  200.00    0.00        0.00
  barley-2  200.00    0.00        0.00
  barley-3  200.00   50.00        0.00
  Total     600.00   50.00        0.00
  The revised total is 550.00. The center owes 50.00.

Order O-102, for City Herbarium
  Sample    Promised   Delivered  Borne by                 Decision
  fern    30,000,000  18,000,000  customer (waiver)        repeat for 73.00
  moss    30,000,000   9,000,000  customer (failed check)  price stands: no extra work agreed
  orchid  30,000,000           0  center (run failed)      free repeat

Revised invoice for O-102
  Sample    Paid  Refund  Extra work
  fern    280.00    0.00       73.00
  moss    280.00    0.00        0.00
  orchid  280.00    0.00        0.00
  Total   840.00    0.00       73.00
  The revised total is 913.00. The customer owes 73.00.

Top-up run 1, PE150
  Sample  Tag          Reads
  orchid  CGATGT  30,000,000
  fern    TGACCA  12,000,000

Top-up run 2, PE150
  Sample    Tag         Reads
  barley-2  CGATGT  6,000,000
