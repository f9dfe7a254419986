# Notes

## Open question for the owner
- **May a file stay at NEW if the disk fails just after it gets that name?** Such a failure should save
  nothing, but that takes a removal, and a removal can hit a file that someone else has just put there. Rule 13
  comes first, so the file stays, whole. The step exits with 2, prints no settlement, and says that the records
  may have been saved.

## What must always hold
1. Reads from every accepted run count once toward my sample's promise, and no others count.
2. A sample sent at my own risk never earns a free repeat unless a whole run that it was on failed.
3. Samples with the same tag never share a top-up run, however its halves are joined: by `+`, `-`, a space or
   nothing.
4. A shortfall that the center bears is always made good, by a repeat or a refund, and never by both. If my
   sample can be repeated, I never get a refund of nothing in its place.
5. I'm never charged for the center's shortfall or above what I agreed, and never refunded more than I paid.
6. A repeat that I'm promised can be done: its missing reads are all booked, on runs of its own recipe that
   aren't overfull, and there's material for it.
7. My invoice adds up, and has exactly the refunds and charges that were decided.
8. If my sample is short, lost a load to a failed run, and has been on no accepted run booked after that
   day, the center bears the shortfall.
9. A run's reads count once, even if its id is typed again in another case or with stray spaces at its ends.
10. Once a settlement is booked, settling again repeats, refunds and charges nothing more, and each order's
    revised total is the same.
11. Entering results never changes a finished run, or which samples were on a run.
12. Booking adds runs and changes `material_left`, `extra_paid` and `refunded`, and results change their own
    pending runs. Neither loses or alters anything else in my records, and what they save can be settled.
13. No step ever removes or changes a file that it didn't write, leaves one half written, or says that nothing
    was saved when something was. A step that's refused saves nothing and prints no settlement.
14. The margin never changes who bears a shortfall, which remedy it gets, or any amount on an invoice.
    With any margin, my repeat takes as many loads, and as much material, as with none.
15. With no margin, or a margin of 0, a repeat is booked for exactly its missing reads.
16. If I'm refunded for the center's shortfall, my refunds add up to at least what's due for the reads now
    missing, never exceed what I paid, and none is made twice.

## Other rules
- A sample that failed its incoming check is at the customer's risk, with or without a waiver, and a waiver
  counts even if the sample passed. With no check and no waiver, the center has the risk.
- An own-risk sample that can't be repeated is refunded only if the center bears its shortfall, because a
  whole run failed.
- Extra work is never charged without the customer's agreement, which is a limit for each sample.
- A refund returns all earlier charges for extra work, even if that work gave nearly all the reads.
- One settlement may need up to about a thousand top-up runs. More aren't refused, but may be slow.
- Until a sample that lost a run has been repeated, the center bears all of its shortfall, and not only that
  run's part.
- Samples from different orders and customers may share a top-up run, and a run needn't be full.
- A repeat that takes several loads has one margin, on all its missing reads.
- Reads above one sample's promise don't make up for another's shortfall, and aren't charged for.
- A `refunded` of 0 is the same as none. A sample that has never been run is "not run yet", even if it's
  refunded.
- A change to the contract or a recipe also applies to samples that were run before it.
- Failed and pending runs count toward `max_runs_per_sample`.
- A reading that equals the contract's minimum passes the incoming check.
- If several grounds decide who bears a shortfall, the one given is the first of: a failed run, a waiver
  and a failed check.
- If several things prevent a repeat, the reason given is the first of: an earlier refund, a retired recipe,
  the run limit, too little material, and then a small shortfall or the customer's agreement.
- Invisible characters are the control characters, and those that Unicode calls default-ignorable. A space is
  any that Unicode calls white space. An id or a customer's name that has only those and spaces is blank.
- Two tags, or two run ids, are the same if they differ only in whether an accent was typed as one character
  or two. A tab is a control character, so it's ignored even inside a run's id.
- A sample's id is unique across all orders.
- One bad record stops the whole settlement: a repeated or unknown id, an unknown field, a blank name or
  tag, a negative number, a promise of no reads, a refund above what was paid, a recipe whose extra work
  costs nothing, or a run of any outcome whose `booked` is later than its `date`.
- The grouping doesn't depend on the order in which orders, samples or runs are listed.
- If several finished runs are later than a booking's date, the message names the latest.
- A pending run never stands in the way of a booking's date.
- A refund of 0.00 is booked as a `refunded` of 0.00, so the next settlement shows it again.
- Results are refused if the records couldn't be settled with them, as when a sample's reads wouldn't fit in
  64 bits. Of several bad results, the first is named.
- A result may be dated any time after its booking, even years ahead. No earlier date can then be booked.
- An accepted result needs `yields` even if its run has no samples.
- Saved records are laid out afresh. A field that has a default is written out, and a null is left out.
- `--json` makes no difference to `--results`.
