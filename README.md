# Sequencing Shortfall Made Good

A library that settles prepaid sequencing orders that delivered too little usable data. It decides who
bears each shortfall, groups repeats into top-up runs, refunds what can't be repeated and revises each
invoice. It also keeps the records, by booking a settlement and entering its runs' results. A small command
drives it.

## Running it
    stet build
    tmp/main examples/spring.json           # prints the report in examples/spring.txt
    tmp/main --json < examples/spring.json  # prints the settlement as JSON

Those save nothing. This is the whole round, in which each step saves the records to a new file:

    # Book: print the settlement, and save the records with it entered.
    tmp/main examples/spring.json --book 2026-03-10 --save tmp/booked.json

    # Enter results, when the top-up runs have finished. Here one failed.
    tmp/main tmp/booked.json --results examples/results.json --save tmp/finished.json

    # Settle again, and book the failed run's free repeats.
    tmp/main tmp/finished.json
    tmp/main tmp/finished.json --book 2026-03-13 --save tmp/booked-again.json

It exits with 1 for bad records, a refused date or bad results, and with 2 for a bad option, or input or
output that fails. `--book`, `--results` and `--save` are refused if they're given twice, even with the same
value. NEW, the file after `--save`, must not exist yet. No step removes or changes a file.

A step that fails saves nothing, with two exceptions. Each exits with 2, and its message says so:
- **A booking whose output is lost stays saved.** To print its settlement again, book the old records on the
  same date, under another name.
- If the disk fails just after NEW gets its name, the file is there but may not survive a power cut. Do the
  step again under another name.

To use the library in another project, run `stet add DIR lab/shortfall` there, with this folder as DIR.
[shortfall.stet](shortfall.stet) lists what it offers. Build or decode a `Records`, and call `settle`:

```stet
import json
import lab/shortfall { Records, settle }

pub fn print_balances(input: Str) {
  for order in settle(json.decode_strict<Records>(input)).orders {
    Console.print("{order.id} {order.invoice.balance}")
  }
}
```

The two steps need no files there. `book(records, date)` returns the `settlement` and the new `records`, and
`enter_results(records, results)` takes a list of `RunResult` and returns the new records.

## The records
[examples/spring.json](examples/spring.json) shows the format. Fields in brackets are optional.

| Record | Fields |
|-|-|
| `contract` | `min_concentration` and `min_integrity` for the incoming check, `max_runs_per_sample` (up to 255), [`refund_up_to_percent`], [`repeat_margin_percent`] |
| each of `recipes`, by name | `reads_per_run`, `material_per_load`, `fee_per_load`, `price_per_million_reads`, [`is_retired`] |
| each of `orders` | `id`, `customer`, `samples` |
| each of `samples` | `id`, `recipe`, `tag`, `promised_reads`, `prepaid`, `material_left`, [`incoming_check`, with `concentration` and `integrity`], [`is_own_risk`], [`max_extra_charge`], [`extra_paid`], [`refunded`] |
| each of `runs` | `id`, [`booked`], `date`, `outcome` (`accepted`, `failed` or `pending`), `yields` (usable reads by sample id, with 0 for a sample that gave none) |

A *recipe* is a way to sequence, and samples are compatible if they have the same one. A *load* is one
sample's place on one run. Money has up to two decimal places, and readings and material up to three.

**Enter `booked` with every run that you add by hand.** It's the day that the run's samples were placed on it,
and can't be later than its `date`. A run without it is taken as booked on its `date`. So if a sample is on
two runs at once and the first fails, the second passes for the repeat, and a customer who has the risk can
be charged for the reads that the center lost, or be left without them. The same can happen when a repeat
of several loads loses one.

A run may be listed only once. Records are refused if two run ids differ only in case, in spaces at their
ends or in invisible characters, whatever the runs' dates and outcomes. `+`, `-` and inner spaces do tell
run ids apart. The ids of orders, samples and recipes are compared exactly.

## How a shortfall is settled
A sample is short if it has been run, has no run pending, and its accepted runs add up to less than its
promise. The customer bears that if they signed a waiver (`is_own_risk`) or the sample failed its
incoming check, unless a whole run failed and the sample hasn't been repeated since. Otherwise the center
bears it.

An accepted run is a repeat only if it was booked later than the `date` of the sample's last failed run.
The same day isn't later. The reads of every other accepted run count as delivered before that failure,
whenever it ran. The sample has been repeated once its repeats are enough to hold all that was then missing.
In the JSON history, `runs_since_failure` and `reads_since_failure` count those repeats.

A sample can be repeated if its recipe isn't retired, and it has enough material and enough runs left
for the loads that would cover all its missing reads.

| Borne by | It can be repeated | It can't |
|-|-|-|
| the center | A free repeat, or a refund if at most `refund_up_to_percent` of the promise is missing and that refund is above 0.00 | A refund, even of 0.00 |
| the customer | A paid repeat if `max_extra_charge` covers it. Otherwise the price stands | The price stands |

A refund is the missing reads' share of `prepaid`, plus any `extra_paid`. A charge is the fee for each
load, plus the price of the missing reads. Both are rounded up to a cent.

**A sample that has been refunded is never repeated or charged, but may be owed more,** as when its run is
later corrected. If it's missing reads, has no run pending and the center bears that, its refund is worked out
as above. If that's more than its `refunded`, it gets the difference, and the reason is "refunded in part"
(`refunded_in_part` in the JSON). Otherwise it's "already refunded". No refund is ever taken back.

**A repeat is booked with a margin** if the contract has a `repeat_margin_percent`, which is a whole number
from 0 to 100, and 0 if it's left out. Every repeat, free or paid, is booked for its missing reads plus that
percent of them, rounded up to a whole read. So with 25, a sample that's missing 12,000,000 reads is booked
for 15,000,000. The top-up runs show that, and a shortfall's `missing` doesn't. The center pays for the
margin and doesn't promise it: all the rules above go by the missing reads alone, and by the loads that those
would take.

**A margin never takes a load of its own.** One that doesn't fit is cut to fill the loads that the missing
reads need, and the cut isn't marked. So with runs of 400,000,000, a sample that's missing 390,000,000 reads
is booked for one full run. Runs that are already booked stay as they are.

**Samples with the same tag never share a top-up run.** When tags are compared, case is ignored, and so are
`+`, `-`, spaces and invisible characters, wherever they are. So `ACGT+TTGG`, `ACGT-TTGG`, `acgt ttgg` and
`ACGTTTGG` are one tag, though each is shown as it was written. A tag with nothing else in it is refused as
blank. Tags that differ in any other way may still share a run, even if a sequencer would confuse them: by
one base, by one beginning the other, by the order of their halves, or by another joiner, such as `_`, `/`
or an en dash.

## Keeping the records
**Book each settlement that you act on, and go on from the file that's saved,** or it will be made a second
time. `--book DATE` enters all of it:
- Each top-up run is added after the old runs. It's pending, its `booked` and `date` are DATE, and each of
  its samples has a yield of 0. Its id is `T-DATE-N`, where N counts from 1 and skips any id that's taken.
  That id heads it in the report, and is its `id` in the JSON.
- Each load takes `material_per_load` from its sample's `material_left`.
- A charge is added to `extra_paid`, and a refund to `refunded`.

DATE is refused if it's earlier than the `date` of an accepted or failed run. So is the very day of a failed
run, if one of its samples is being repeated, since that booking wouldn't count as its repeat.

**`--results RESULTS`** finishes pending runs, whoever booked them. The file is a list such as
[examples/results.json](examples/results.json), and each result has an `id`, a `date`, an `outcome`
(`accepted` or `failed`) and `yields` for exactly the run's samples. A failed one may leave `yields` out.
The run takes those, and keeps its place, the spelling of its id and its `booked`. If it had no `booked`, it
gets the earlier of its old and new dates.

A result is refused if its run is unknown, is already finished or is named twice, if its samples are wrong,
or if it's dated before the run's `booked`. One bad result stops them all.

**`refunded` is only for a settlement's refund.** Any amount above 0 there rules out a repeat, and counts toward
the sample's refund. So a goodwill credit that's entered there would cost the customer a repeat that they're
still owed.

## Limits
- A change to the contract or a recipe also applies to samples that were run before it.
- A result may be dated years ahead, so a mistyped year blocks bookings until it's corrected by hand.
- A sample that's on no run stays "not run yet" and is never made good, even if it can never be run, or was
  only left out of its run's `yields`.

## What's proved, and what's tested
These are proved of every settlement that `settle` returns:
- No two orders, samples or runs have the same id, and every recipe and sample that's named exists. Nor do
  two run ids differ only in the case of A to Z, in ASCII spaces at either end, or in invisible characters.
- A sample's delivered reads are the sum over its accepted runs, each counted once.
- A sample at the customer's risk gets no free repeat or refund unless a whole run that it was on failed.
- If a short sample lost a load to a failed run, and has been on no accepted run booked after that day, the
  center bears its shortfall.
- A shortfall that the center bears is booked in full or refunded, never both, and is never charged for.
  Its refunds add up to 0.00 only if the sample cost nothing and can't be repeated.
- Every sample's status, bearer, remedy and amount are as described above. The reason that's given is
  true, and is the first that applies, in the order in NOTES.md.
- If the center bears a shortfall and doesn't repeat it, the sample's refunds add up to at least what's due
  for the reads now missing. A new refund never takes them above that, or above what was paid. A refunded
  sample is never repeated or charged.
- A charge is above zero, comes with a booked repeat, and keeps the sample's charges within the agreed limit.
- Each repeat is booked for all its missing reads, plus as much of its margin as fits in the loads that
  those need. Nothing else is booked.
- A repeat is booked under its own tag and recipe, in the fewest loads that hold its missing reads. The sample
  has the material and the runs left for those loads.
- No top-up run mixes recipes, is overfull or has the same tag twice. That includes tags that differ in
  the case of A to Z, or in `+`, `-`, spaces or invisible characters anywhere.
- Each invoice has a line for each sample, with the refund or charge that was decided, and adds up.

These are proved of the records that `book` and `enter_results` return:
- A booking's settlement is the one that `settle` gives, with an id for each top-up run. Its runs, material,
  charges and refunds are entered as described above, and nothing else changes. The ids' form is only tested.
- Settling booked records repeats, refunds and charges nothing more, and gives each order the same revised
  total.
- No booking is made on a date that's ruled out above. When a date is refused, the run that's named really
  rules it out.
- Each result finishes its own run as described above, and nothing else changes. So no finished run changes,
  and no sample joins or leaves a run.
- Results are refused just when one is bad, as described above, or the records can't be settled with them
  or without. Which reason is given is only tested.

These are proved too:
- Changing only the margin changes no decision or invoice in that settlement. Booking it gives each sample as
  many loads, and leaves it the same material. The margin can still change which samples share a run.
- Records with no repeated or unknown id are always settled, if their sums fit in 64 bits. The sums are
  each sample's accepted reads, and each order's `prepaid`, `extra_paid` and `max_extra_charge` together,
  in cents. An order above that may be settled or refused.
- When `settle` refuses records, its reason is true: the id that it names is repeated or unknown, or one of
  those sums doesn't fit.
- `settle`, `book`, `enter_results` and writing the report always finish. Neither they nor the command can
  panic. That assumes that memory doesn't run out, and that the system's input and output don't panic.
- The command changes files only through Stet's `io.save_new`, which takes a name only if it's free. So it
  removes and overwrites no file. That relies on the disk being able to refuse a name that's taken, which
  some shared folders can't.
- The command prints a booking only after it has saved a file. That the file holds the booked records is
  only tested.

**Checked at run time,** as records are read or built: each field's own limits, such as a blank name, a
negative number, a refund above what was paid or a run booked after its date. The proofs start from records
that have passed those. They take the records as true, so they can't tell that one run was entered under two
ids that differ in another way, that a `booked` was left out, or that the last settlement wasn't booked.
Both steps also check, on every call, that the records they return can be settled, and so that no new run's
id was taken.

**Only tested:**
- That tags are also the same if they differ in the case of other letters or in how an accent was typed, and
  that tags which are merely alike may share a run.
- That run ids are also the same if they differ in the case of other letters, in how an accent was typed or
  in other spaces at their ends.
- That two different run ids are never taken for one. The proofs about refused records and about results
  rely on the program's own comparison of ids.
- That the grouping takes few runs, and doesn't depend on the order of the lists.
- That nothing more is owed once a settlement has been carried out in full.
- That when one of a repeat's loads is lost to a failed run, the center bears the shortfall even if the runs
  have no `booked`. This holds only if no load gave more than was asked of it.
- That a margin of 0 gives the same report and JSON as no margin.
- That a booking isn't refused by its own last check.
- That no file is left half written, and that a step which fails saves nothing unless it says otherwise. The
  tests try a failing disk, a kill, a power cut, lost output and two commands at once. A booking that's killed
  or interrupted may be saved whole without being printed, and can be printed again as above.
- Reading and writing JSON, the words and numbers in the report, the messages and the exit codes.

Generated records are also compared with a plain model of the contract, reasons included, and so are
bookings and results.

The grouping takes few runs, but not always the fewest: about one small random case in twenty takes more.
Its time grows with the repeats times the top-up runs. 100,000 repeats take about a second with 96 tags
(1,250 runs), 40 seconds with 12 tags (8,300 runs) and two minutes with one. 10,000 repeats with one tag
take a second.
