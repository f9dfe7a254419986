# Notes

## Open question for the owner
- **Is the 500.00 in case 3 of the tidying ticket a slip for 550.00?** With `barley-3` left out of R1 and a
  `refunded` of 50.00, O-101's lines have 200.00, 200.00 and 150.00 paid, and no new refund. The program
  totals those as 550.00. A total of 500.00 would count the refund twice and break rule 6, so it stays.

## What must always hold
1. Reads from every accepted run count once toward my sample's promise, even if the run's id is typed again in
   another case or with stray spaces at its ends. No other reads count.
2. A sample sent at my own risk never earns a free repeat unless a whole run that it was on failed.
3. If my sample is short, lost a load to a failed run, and has been on no accepted run booked after that
   day, the center bears the shortfall.
4. A shortfall that the center bears is always made good, by a repeat or a refund, and never by both. If my
   sample can be repeated, I never get a refund of nothing in its place.
5. I'm never charged for the center's shortfall, or above what I agreed. If I'm refunded for that shortfall,
   my refunds add up to at least what's due for the reads now missing. No refund is made twice, and I'm never
   refunded more than I paid.
6. My invoice adds up, and has exactly the refunds and charges that were decided.
7. A repeat that I'm promised can be done: its missing reads are all on top-up runs of its own recipe that
   aren't overfull, and there's material for it.
8. Samples with the same tag never share a top-up run, however its halves are joined: by `+`, `-`, a space or
   nothing.
9. A margin only adds reads to my repeat, and without one the repeat has exactly its missing reads. It never
   changes who bears a shortfall, its remedy, any amount on an invoice, or the loads and material it takes.
10. Once a settlement is booked, settling again repeats, refunds and charges nothing more, and each order's
    revised total is the same.
11. Booking adds runs and changes `material_left`, `extra_paid` and `refunded`. Results change their own pending
    runs, but not which samples were on them. Neither loses or alters anything else in my records, such as a
    finished run, and what they save can be settled.
12. No step ever removes or changes a file that it didn't write, leaves one half written, or says that nothing
    was saved when something was. A step that's refused saves nothing and prints no settlement.

## Other rules
These are the ones that neither SPEC.md nor README.md gives.

### Records
- One bad record stops the whole settlement: a repeated or unknown id, an unknown field, a blank name, a
  negative number, a promise of no reads, a refund above what was paid, or a recipe whose extra work costs
  nothing. A sample's id is repeated even if the other sample is in another order.
- Invisible characters are the control characters, and those that Unicode calls default-ignorable. A space is
  any that Unicode calls white space. An id or a customer's name that has only those and spaces is blank.
- Two tags, or two run ids, are the same if they differ only in whether an accent was typed as one character
  or two. A tab is a control character, so it's ignored even inside a run's id.

### Settling
- A reading that equals the contract's minimum passes the incoming check.
- Failed and pending runs count toward `max_runs_per_sample`.
- Reads above one sample's promise don't make up for another's shortfall, and aren't charged for.
- A sample that's on no run is "not run yet", even if it's refunded.
- If several grounds decide who bears a shortfall, the one given is the first of: a failed run, a waiver
  and a failed check.
- If several things prevent a repeat, the reason given is the first of: an earlier refund, a retired recipe,
  the run limit, too little material, and then a small shortfall or the customer's agreement.
- Samples from different orders and customers may share a top-up run, and a run needn't be full.
- The grouping doesn't depend on the order in which orders, samples or runs are listed.
- One settlement may need up to about a thousand top-up runs. More aren't refused, but may be slow.

### Booking and results
- If several finished runs are later than a booking's date, the message names the latest.
- A refund of 0.00 is booked as a `refunded` of 0.00. That's the same as none, so the next settlement shows the
  refund again.
- Results are refused if the records couldn't be settled with them, as when a sample's reads wouldn't fit in
  64 bits. Of several bad results, the first is named.
- An accepted result needs `yields` even if its run has no samples.
- Saved records are laid out afresh. A field that has a default is written out, and a null is left out.
- `--json` makes no difference to `--results`.
