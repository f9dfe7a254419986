# Reviews

## 2027-01-09, after the repeat margin (at 9c3b70f)
**No bug found.** Items 1 to 3 below can cost a customer or the center, and need the owner's word. M is a
million reads.

### What was tried
All of it went through the built command. The library wasn't called from another project.
- 1,500 random records, with margins from 0 to 100, through up to six rounds of booking and results (5,057
  bookings). Reads, refunds, charges and material matched a separate model, the money added up from round to
  round, and each settlement had the same decisions and invoices at a margin of 0.
- Odd margins, amounts, dates and names, repeated keys, a byte order mark, a file cut short or given twice,
  and the program's output as its input.
- Saving onto links, a folder and a pipe, four bookings to one name at once, and full or closed output.
- 100,000 samples with 96 tags and margins up to 100, also in one order or over 50 recipes. Each step took
  under 5 seconds.

### For the owner to decide
Items 1 and 2 use Spring's recipe, `max_runs_per_sample` 4, and one sample with a promise of 400M, `prepaid`
2,000 and `material_left` 20, whose first run gave 10M. At a margin of 0 its repeat is one load of 390M. At 25
it's loads of 400M and 87.5M, which use up its material.

1. **Should rule 14 hold from one settlement to the next?** It holds within one, but a margin's extra load
   changes the next. NOTES.md asks about that load, and this is what it costs. "Own risk" has a
   `max_extra_charge` of 2,000, and paid 1,585.00 for the repeat.

   | The sample, and how its repeat went | Next, at a margin of 0 | Next, at 25 |
   |-|-|-|
   | Own risk. The large load gave 389M, and any extra load's run failed | The customer bears 1M, and pays 29.00 | The center bears 1M, and refunds 1,590.00 |
   | Center's risk. Every top-up run failed | A free repeat | A refund of 1,950.00, and no repeat |
   | Center's risk. It gave 300M in all | A free repeat | A refund of 450.00, and no repeat |
   | Own risk. It gave 300M in all | A repeat for 385.00 | The price stands, with no repeat and no refund |

   The extra load can also be absurdly small. With a promise of 330,000,001, it's 2 reads, and gets a top-up
   run to itself and the last of the material.
2. **Should a cut margin be marked?** With a promise of 410M and `material_left` 10, a margin of 25 books
   400M, which is no margin at all. Neither the report nor the JSON says that it was cut.
3. **Should an option that's given twice be refused?** With Spring booked, and a file of results for each of
   its two runs, `--results first.json --results second.json --save new.json` exits with 0 and prints nothing.
   Only the second file is entered. The first one's run stays pending, so its samples go on waiting. Many
   commands take the last of an option, but README.md doesn't say that this one does.
4. **A booking that's interrupted while it prints stays saved.** After Ctrl-C or a TERM, with its output
   waiting on a pipe, the file was there and whole. So it can hold repeats, refunds and charges that nobody
   has seen. Settling the old file shows them again. README.md now says what to do.
5. **A result's mistyped year is accepted.** After one dated 2062-03-12, no booking is allowed before 2062,
   and `--results` can't correct it. The message names the run, and the file before it is still there.

These gaps are named in README.md, and still behave as it says:
- With `booked` left out of item 1's own-risk repeat (and more material, runs and agreed charges), losing the
  400M load costs the customer 1,235.00 for what would be a free repeat.
- `ACGT+TTGG` shares a run with `ACGT_TTGG`, `ACGT-TTGG` with its en dash form, and `CGATGT` with `CGATGTAT`.
- Spring's R1, entered again as `R-1`, counts twice and hides three shortfalls.
- A `refunded` of 0.01 costs `barley-2` its free repeat.
- 100,000 repeats with 12 tags and a margin of 25 take 43 seconds.

## 2027-01-09, a second look (at 55124bf)
**One bug found,** which loses data but is rare. None was found in the settlements themselves.

### Bug: a booking whose output is lost deletes a file that it didn't save
It takes output that's too large for the pipe (over about 1 MB here), and a change to the saved file while the
booking waits to print, as when it's being read in a pager.

**Input.** Spring, with 15,000 more samples that haven't been run:

    python3 -c "
    import json
    r = json.load(open('examples/spring.json'))
    s = r['orders'][0]['samples']
    s += [{**s[0], 'id': f's{i}'} for i in range(15000)]
    json.dump(r, open('tmp/big.json', 'w'))"

    tmp/main tmp/big.json --book 2026-03-10 --save tmp/new.json | {
      head -n 1
      tmp/main tmp/new.json --results examples/results.json --save tmp/next.json
      mv tmp/next.json tmp/new.json
    }

**The right answer.** `tmp/new.json` is still there, with the results in it. NOTES.md lets a booking remove the
records that it saved, and this is another step's file. Rules 12 and 13 say that a booking loses nothing else
in the records, and overwrites no file.

**What it did.** It deleted `tmp/new.json`, which was the only copy of the records with the booking and its
results. It exited with 2, and said "output was lost, so nothing was saved", with no word of a deleted file.

The same happens on quitting `less`, with the report for 12,000 samples or the `--json` for 2,000, if meanwhile:
- The saved file was corrected by hand. The correction is lost.
- It was removed and booked again, as README.md advises for an interrupted booking. The second booking printed
  its whole settlement and exited with 0, and then lost its records. So its refunds and charges would be made
  again.

Two more forms, with `head` as the reader:
- With `--save cur/new.json`, and the link `cur` moved from folder `a` to `b` meanwhile, it deleted an older
  `b/new.json`, and left its own in `a`.
- If the saved file was renamed meanwhile, it stays, though the message says that nothing was saved.

### What else was tried
- The library from another project: README.md's example, records built by hand through a paid repeat, two
  failed runs and a refund, and a settlement read back from its JSON.
- About 70 spellings of amounts, counts, dates, outcomes and checks, including ones that would wrap around in 64
  bits. Each was read exactly or refused.
- Odd paths after `--save` (through links, 255 bytes long, not UTF-8), a limit on file size, and slow or piped
  input and results.
- 400 records with many ties and repeats of several loads, each listed in three orders. The runs were the same.
- 200 pairs of bookings to one name, with one of each pair sent a signal near its save. The file was always
  there and whole, and no temporary file was left at the end.
- Wide, right-to-left and control characters in the report.
- A million samples on 50,000 runs, with 10,000 repeats: under 7 seconds and about 2 GB for a step. 100,000
  results at once: under a second.

### For the owner to decide
1. **Should a refund still close a sample if its run is later found to have failed?** Book Spring, and then
   change R1 to `failed` by hand. `barley-3` has no reads and is "already refunded", so the center keeps 150.00
   of its 200.00. Had R1 been changed before the booking, it would get all 200.00 back.
2. **Should a change to the contract or a recipe apply to samples that were run before it?** It does, and
   nothing says so.
   - With Spring's `min_integrity` raised to 9.5, `barley-2` fails a check that it had passed, and loses its
     free repeat.
   - Take an own-risk sample with a promise of 300M, whose first run failed and whose repeat gave 100M. Its
     price stands. If `reads_per_run` then goes from 400M to 200M, it gets a second free repeat for that failure.
3. **Should a sample that cost nothing be "refunded" in place of a repeat?** In Spring with a
   `refund_up_to_percent` of 30 and a `prepaid` of 0 for `barley-2`, it gets a refund of 0.00 and no repeat,
   though it has the material. Each later settlement shows that refund again, as NOTES.md says.

These follow from rules in README.md and NOTES.md, and behave as they say:
- An own-risk sample that's put on a new run on the day of a failure, or before the failed run's `date`, gets a
  second free repeat if it's still short.
- The center's failed runs use up a sample's runs. In Spring with `max_runs_per_sample` 2, if the top-up runs
  fail, `orchid` is refunded without ever having been on a run that worked.
- A sample that's left out of its run's `yields`, in place of a 0, is "not run yet" and is never made good.
