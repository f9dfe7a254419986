# Sequencing Shortfall Made Good

A sequencing center promises a number of usable reads for each sample in a prepaid order, and some samples
come up short. This library reads the center's records and settles those orders. It decides who bears each
shortfall, groups repeats into top-up runs, refunds what can't be repeated and revises each invoice. It can
also enter that settlement in the records, and later the results of its runs. A small command drives it.

## Settling orders
Build the command, and give it a file of records. [examples/spring.json](examples/spring.json) has two orders.

    stet build
    tmp/main examples/spring.json

It prints a decision for each sample, a revised invoice for each order, and then the top-up runs. This is the
start of its report, and [examples/spring.txt](examples/spring.txt) has all of it.

    Order O-101, for Barley Lab
      Sample      Promised   Delivered  Borne by  Decision
      barley-1  20,000,000  21,000,000            promise met
      barley-2  20,000,000  14,000,000  center    free repeat
      barley-3  20,000,000  15,000,000  center    refund of 50.00: too little material

    Revised invoice for O-101
      Sample      Paid  Refund  Extra work
      barley-1  200.00    0.00        0.00
      barley-2  200.00    0.00        0.00
      barley-3  200.00   50.00        0.00
      Total     600.00   50.00        0.00
      The revised total is 550.00. The center owes 50.00.

Add `--json` to get the settlement as JSON. If you name no file, the records are read from standard input.

Settling saves nothing. **Book each settlement that you act on, and go on from the file that's saved,** or it
will be made a second time. In this whole round, each step saves the records to a new file.

    # Print the settlement, and save the records with it entered.
    tmp/main examples/spring.json --book 2026-03-10 --save tmp/booked.json

    # Enter the results when the top-up runs have finished. Here one of them failed.
    tmp/main tmp/booked.json --results examples/results.json --save tmp/finished.json

    # Settle again, and book the failed run's free repeats.
    tmp/main tmp/finished.json --book 2026-03-13 --save tmp/booked-again.json

### From another program
Run `stet add DIR lab/shortfall` in your project, with this folder as DIR. Then build or decode a `Records`,
and call `settle`.

```stet
import json
import lab/shortfall { Records, settle }

pub fn print_balances(input: Str) {
  for order in settle(json.decode_strict<Records>(input)).orders {
    Console.print("{order.id} {order.invoice.balance}")
  }
}
```

`book(records, date)` returns the `settlement` and the new `records`, and `enter_results(records, results)`
takes a list of `RunResult` and returns the new records. Neither uses a file.
[shortfall.stet](shortfall.stet) lists all that the library offers.

## The rules

### The records
A *recipe* is a way to sequence, and samples can share a run only if they have the same one. A *load* is one
sample's place on one run. Money has up to two decimal places, and readings and material have up to three.
The fields in brackets are optional.

| Record | Fields |
|-|-|
| `contract` | `min_concentration` and `min_integrity` for the incoming check, `max_runs_per_sample` (up to 255), [`refund_up_to_percent`], [`repeat_margin_percent`] |
| each of `recipes`, by name | `reads_per_run`, `material_per_load`, `fee_per_load`, `price_per_million_reads`, [`is_retired`] |
| each of `orders` | `id`, `customer`, `samples` |
| each of `samples` | `id`, `recipe`, `tag`, `promised_reads`, `prepaid`, `material_left`, [`incoming_check`, with `concentration` and `integrity`], [`is_own_risk`], [`max_extra_charge`], [`extra_paid`], [`refunded`] |
| each of `runs` | `id`, [`booked`], `date`, `outcome` (`accepted`, `failed` or `pending`), `yields` (usable reads by sample id, with 0 for a sample that gave none) |

A run's `booked` is the day that its samples were placed on it, and can't be later than its `date`. A run
without it is taken as booked on its `date`.

A run may be listed only once. Records are refused if two run ids differ only in case, in spaces at their
ends or in invisible characters, whatever the runs' dates and outcomes. `+`, `-` and inner spaces do tell
run ids apart. The ids of orders, samples and recipes are compared exactly.

### Who bears a shortfall
A sample is short if it has been run, has no run pending, and its accepted runs add up to less than its
promise. The customer bears the shortfall if they signed a waiver (`is_own_risk`) or the sample failed its
incoming check. Otherwise the center bears it, even if the sample was never checked.

If a sample was on a run that failed, the center bears all of its shortfall until it has been repeated,
whoever had the risk. An accepted run is a repeat only if it was booked later than the `date` of the
sample's last failed run, and the same day isn't later. The reads of every other accepted run count as
delivered before that failure, whenever it ran. The sample has been repeated once its repeats are enough runs
to hold all that was then missing. In the JSON, `runs_since_failure` and `reads_since_failure` count them.

### What's done about it
A sample can be repeated if its recipe isn't retired, and it has enough material and enough runs left for the
loads that would cover all its missing reads.

| Borne by | It can be repeated | It can't |
|-|-|-|
| the center | It gets a free repeat. If at most `refund_up_to_percent` of the promise is missing, it gets a refund instead, unless that would be 0.00. | It gets a refund, even of 0.00. |
| the customer | It gets a paid repeat if `max_extra_charge` covers that and its earlier charges. Otherwise, or with no `max_extra_charge`, the price stands. | The price stands. |

A refund is the missing reads' share of `prepaid`, plus all of any `extra_paid`. A charge is the fee for each
load, plus the price of the missing reads. Both are rounded up to a cent.

A sample whose `refunded` is above 0 is never repeated or charged, but it may be owed more, as when its run is
later corrected. If it's short and the center bears that, its refund is worked out as above. If that's more
than its `refunded`, it gets the difference, and the reason is "refunded in part" (`refunded_in_part` in the
JSON). Any other refunded sample that has been run and is missing reads is "already refunded". No refund is
ever taken back.

### Top-up runs
The contract's `repeat_margin_percent` is a whole number from 0 to 100, and is 0 if it's left out. Every repeat,
free or paid, asks for its missing reads plus that percent of them, rounded up to a whole read. So with 25, a
sample that's missing 12,000,000 reads gets 15,000,000 on the top-up runs, though its `missing` doesn't change.
The center pays for the margin and doesn't promise it, so all the rules above go by the missing reads alone.

A margin never takes a load of its own. One that doesn't fit is cut to fill the loads that the missing reads
need, and the cut isn't marked. So with runs of 400,000,000, a sample that's missing 390,000,000 reads gets one
full run.

Samples with the same tag never share a top-up run. When tags are compared, case is ignored, and so are `+`,
`-`, spaces and invisible characters, wherever they are. So `ACGT+TTGG`, `ACGT-TTGG`, `acgt ttgg` and
`ACGTTTGG` are one tag, though each is shown as it was written. A tag with nothing else in it is refused as
blank.

### Booking and results
`--book DATE` enters all of a settlement:
- Each top-up run is added after the old runs. It's pending, its `booked` and `date` are DATE, and each of
  its samples has a yield of 0. Its id is `T-DATE-N`, where N counts from 1 and skips any id that's taken.
  That id heads it in the report, and is its `id` in the JSON.
- Each load takes `material_per_load` from its sample's `material_left`.
- A charge is added to `extra_paid`, and a refund to `refunded`.

DATE is refused if it's earlier than the `date` of an accepted or failed run. So is the very day of a failed
run, if one of its samples is being repeated, since that booking wouldn't count as its repeat.

`--results RESULTS` finishes pending runs, whoever booked them, and prints nothing. The file is a list such as
[examples/results.json](examples/results.json). Each result has an `id`, a `date`, an `outcome` (`accepted` or
`failed`) and `yields` for exactly the run's samples, though a failed one may leave `yields` out. The run takes
those, and keeps its place, the spelling of its id and its `booked`. If it had no `booked`, it gets the earlier
of its old and new dates.

A result is refused if its run is unknown, is already finished or is named twice, if its samples are wrong,
or if it's dated before the run's `booked`. One bad result stops them all.

### When a step fails
The command exits with 1 for bad records, a refused date or bad results. It exits with 2 for a bad option, or
for input or output that fails. `--book`, `--results` and `--save` are refused if they're given twice, even with
the same value. The file after `--save` must not exist yet, since no step removes or changes a file.

A step that fails saves nothing, with two exceptions. Each exits with 2, and its message says what happened.
- A booking whose output is lost stays saved. To print its settlement again, book the old records on the same
  date, under another name. Do the same if a booking is interrupted, since that may be saved too.
- If the disk fails just after the new file gets its name, the file stays, but may not survive a power cut. The
  message says that it may have been saved. Do the step again under another name.

### Limits that may surprise you
- A change to the contract or a recipe also applies to samples that were run before it. Raising
  `min_integrity` can cost a sample its free repeat.
- A result may be dated years ahead, so a mistyped year blocks bookings until it's corrected by hand.
- A sample that's on no run stays "not run yet" and is never made good, even if it can never be run, or was
  only left out of its run's `yields`.
- Enter `booked` with every run that you add by hand. Without it, if a sample is on two runs at once and the
  first fails, the second passes for the repeat. A customer who has the risk can then be charged for the reads
  that the center lost, or be left without them.
- Use `refunded` only for a settlement's refund. A goodwill credit that's entered there counts toward the
  sample's refund, and costs the customer any repeat that they're still owed.
- Tags that are merely alike may share a run, even if a sequencer would confuse them. They may differ by one
  base, by one beginning the other, by the order of their halves, or by a joiner such as `_`, `/` or an en dash.
- The grouping takes few runs, but about one small random case in twenty could take fewer. Its time grows with
  the repeats times the top-up runs. 100,000 repeats take about a second with 96 tags, 40 seconds with 12 tags
  and two minutes with one.

## What's proved, and what's only tested
`stet prove --thorough` checks the proofs, and `stet test --thorough --scripts` runs the tests.
[src/promises.stet](src/promises.stet) is the place to start reading the claims. These things are proved:
- Each sample's delivered reads, status, bearer, remedy, amount and reason follow the rules above and those in
  [NOTES.md](NOTES.md). Each invoice has just those amounts, and adds up.
- A shortfall that the center bears is repeated in full or refunded, and is never charged for. A new charge keeps
  a sample within its agreed limit, and a new refund keeps it within what's due and what was paid.
- The top-up runs hold just the repeats and their margins, in the fewest loads, and each sample has the material
  and runs for its loads. No run is overfull, mixes recipes or has a tag twice. Changing the margin changes no
  decision or invoice in that settlement, nor the loads and material that a sample's booking takes.
- Records with a repeated or unknown id are refused, for a reason that's true. Any others are settled if each
  sample's reads, and each order's payments and agreed charges in cents, add up within 64 bits.
- A booking or a list of results changes the records as described, and changes nothing else. No booking is made
  on a date that's ruled out, and settling booked records repeats, refunds and charges nothing more. Results are
  refused just when one is bad, or the records can't be settled with them or without.
- The library's four functions always finish. Neither they nor the command can panic, so long as memory lasts and
  the system's input and output don't panic.
- The command prints a booking only after it has saved a file. It removes and overwrites no file, so long as the
  disk can refuse a name that's taken, which some shared folders can't.

Each field's own limits are checked as records are read or built. Both steps also check, on every call, that the
records they return can be settled. The proofs take the records as true, so they can't tell that a run was
entered under two unlike ids, that a `booked` was left out, or that the last settlement wasn't booked.

These things are only tested:
- Tags and run ids also match if they differ in how an accent was typed, or in the case of letters beyond A to Z.
  Run ids also match if they differ in spaces beyond ASCII at their ends.
- Tags and run ids that really differ are never taken for one. The proofs about refused records and about results
  rely on the program's own comparison of ids.
- The grouping takes few runs, and doesn't depend on the order of the lists.
- Nothing more is owed once a settlement's runs have delivered in full.
- The center bears a repeat's lost load even if the runs have no `booked`, unless a load gave more than was asked.
- A booking isn't refused by its own last check, and the file that's saved holds the booked records.
- No file is left half written, and a step that fails saves nothing unless it says otherwise. The tests try a
  failing disk, a kill, a power cut, lost output and two commands at once.
- The JSON, the report, the form of new ids, the messages and the exit codes are right, as is the reason that's
  given for a bad result.

The tests also compare the settlements, bookings and results of generated records with a plain model.
