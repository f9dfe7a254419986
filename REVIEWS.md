# Reviews

## 2027-01-09, after the repeat margin (at 9c3b70f)
**No bug found.** Items 1 to 3 below can cost a customer or the center, and need the owner's word. M is a
million reads.

### What was tried
All of it went through the built command. The library wasn't called from another project.
- 1,500 random records, with margins from 0 to 100, through up to six rounds of booking and results (5,057
  bookings). Reads, refunds, charges and material matched a separate model, the money added up from round to
  round, and each settlement had the same decisions and invoices at a margin of 0.
- Odd margins, amounts, dates and names, repeated keys, a byte order mark, a file cut short or given twice,
  and the program's output as its input.
- Saving onto links, a folder and a pipe, four bookings to one name at once, and full or closed output.
- 100,000 samples with 96 tags and margins up to 100, also in one order or over 50 recipes. Each step took
  under 5 seconds.

### For the owner to decide
Items 1 and 2 use Spring's recipe, `max_runs_per_sample` 4, and one sample with a promise of 400M, `prepaid`
2,000 and `material_left` 20, whose first run gave 10M. At a margin of 0 its repeat is one load of 390M. At 25
it's loads of 400M and 87.5M, which use up its material.

1. **Should rule 14 hold from one settlement to the next?** It holds within one, but a margin's extra load
   changes the next. NOTES.md asks about that load, and this is what it costs. "Own risk" has a
   `max_extra_charge` of 2,000, and paid 1,585.00 for the repeat.

   | The sample, and how its repeat went | Next, at a margin of 0 | Next, at 25 |
   |-|-|-|
   | Own risk. The large load gave 389M, and any extra load's run failed | The customer bears 1M, and pays 29.00 | The center bears 1M, and refunds 1,590.00 |
   | Center's risk. Every top-up run failed | A free repeat | A refund of 1,950.00, and no repeat |
   | Center's risk. It gave 300M in all | A free repeat | A refund of 450.00, and no repeat |
   | Own risk. It gave 300M in all | A repeat for 385.00 | The price stands, with no repeat and no refund |

   The extra load can also be absurdly small. With a promise of 330,000,001, it's 2 reads, and gets a top-up
   run to itself and the last of the material.
2. **Should a cut margin be marked?** With a promise of 410M and `material_left` 10, a margin of 25 books
   400M, which is no margin at all. Neither the report nor the JSON says that it was cut.
3. **Should an option that's given twice be refused?** With Spring booked, and a file of results for each of
   its two runs, `--results first.json --results second.json --save new.json` exits with 0 and prints nothing.
   Only the second file is entered. The first one's run stays pending, so its samples go on waiting. Many
   commands take the last of an option, but README.md doesn't say that this one does.
4. **A booking that's interrupted while it prints stays saved.** After Ctrl-C or a TERM, with its output
   waiting on a pipe, the file was there and whole. So it can hold repeats, refunds and charges that nobody
   has seen. Settling the old file shows them again. README.md now says what to do.
5. **A result's mistyped year is accepted.** After one dated 2062-03-12, no booking is allowed before 2062,
   and `--results` can't correct it. The message names the run, and the file before it is still there.

These gaps are named in README.md, and still behave as it says:
- With `booked` left out of item 1's own-risk repeat (and more material, runs and agreed charges), losing the
  400M load costs the customer 1,235.00 for what would be a free repeat.
- `ACGT+TTGG` shares a run with `ACGT_TTGG`, `ACGT-TTGG` with its en dash form, and `CGATGT` with `CGATGTAT`.
- Spring's R1, entered again as `R-1`, counts twice and hides three shortfalls.
- A `refunded` of 0.01 costs `barley-2` its free repeat.
- 100,000 repeats with 12 tags and a margin of 25 take 43 seconds.
