# germcheck

Reports each seed lot's germination rate with exact confidence bounds, and marks a lot for a retest
when its trays disagree by more than the lab's tolerance table allows.

Build it with `stet build -o out/germcheck`, and then:

    $ out/germcheck samples/trays.csv --table samples/table.csv --confidence 95
    Germination in percent, with exact two-sided 95% confidence bounds

    Lot       Trays  Sown  Sprouted    Rate  Lower   Upper    Gap  Allowed  Verdict
    Wheat-12      4   400       360   90.00  86.63   92.76   4.00    11.00  pass
    Oats-7        4   400       351   87.75  84.12   90.80  17.00    14.00  RETEST
    Rye-3         4   400       400  100.00  99.08  100.00   0.00     5.00  pass
    Flax-9        4   400         0    0.00   0.00    0.92   0.00     5.00  pass
    Pea-4         2   100        89   89.00  81.16   94.38      -        -  NOT COVERED: no row for 2 x 50 seeds at 89%

    5 lots: 3 within tolerance, 1 to retest, 1 not covered by the table

"pass" means that the trays agree, and not that the rate is good enough. A gap that equals the
allowance passes. The bounds are Clopper-Pearson bounds on all of a lot's seeds together.
`--confidence` is a percentage from 1 to below 100, with up to 6 decimals, and is 95 if left out.

It exits with 0 if every lot passes, 1 if any needs a retest or isn't covered, 2 for a mistake in
the command or a file (it then prints no report), and 3 if the report couldn't be written.

## The files

Both are UTF-8 CSV with a header. The columns may be in any order, and others are ignored.

The trays file has a row for each tray:

    lot,tray,sown,sprouted
    Wheat-12,1,100,88

The table has a row for each number of trays, tray size and range of average rates:

    trays,seeds_per_tray,rate_from,rate_to,max_gap
    4,100,90,94,11

The range is in whole percents and includes both ends. A lot's average is rounded to a whole percent,
halves up, to look it up. `max_gap` is in percentage points, not seeds, with up to 2 decimals. A lot
whose trays differ in size isn't covered. **The numbers in samples/table.csv are made up,** so use
your lab's own table.

## How far to trust it

Proved, for any two files and any level:

- **Reading.** Unless the run is refused, each row that isn't blank becomes one tray or one row of
  the table, with the names and numbers that stand under its headings. No lot or tray has a blank
  name.
- **Gathering.** Every tray counts once, toward the lot that it names, and each lot appears once.
  Trays that were read are refused just when there are none, one is listed twice, a lot is spelled
  two ways, or a lot has more than 10^14 seeds.
- **Verdicts.** A lot gets a retest just when a row covers it and two of its trays differ by more
  than that row allows. It passes just when a row covers it and no two do. So a lot with no row
  never passes.
- **Gaps.** The gap beside a verdict is the lot's own, rounded up to 0.01. The allowance is the
  covering row's, and the two never contradict the verdict.
- **Bounds.** The lower bound is the exact binomial bound rounded down to 0.01%, and the upper one
  is the exact bound rounded up. When no seeds sprout the lower is 0, when all do the upper is 100,
  and the other is still exact. The search for them always ends.
- **The report.** It has one row for each lot. The cells hold that lot's own name, counts, rate, gap
  and allowance, and its bounds at the chosen level, each under the right heading. The verdict reads
  "pass" just for a pass, "RETEST" just for a retest, and otherwise starts with "NOT COVERED". The
  summary counts just the passes as within tolerance.
- **The command.** Once the command line is accepted, it exits with 0 or 1 only after printing the
  whole report on the two files that were named, and with 0 just when every lot passes. It exits
  with 2 just when a file is unreadable or refused, and then prints no report.

Those proofs are about runs that end. They don't rule out a crash, which is left to tests and to the
checks on indexes and arithmetic that are made at run time. They take Stet's libraries as given:
what counts as a CSV row, how the command line is read, and how cells are lined up on the page.

Only tested:

- That a well-formed file is accepted, and the wording and line number of each mistake.
- Which names of lots, trays or columns count as two spellings of one, and which count as blank.
- The check for rows hidden by stray quotes.
- The order of the lots, the title with its level, the summary's other counts, the words after
  "NOT COVERED", and that the page has nothing else on it.
- That a mistake in the command line exits with 2.

test/model.py checks the built program's figures, verdicts, title, summary and exit code for 900
random lots against a separate, slow calculation.

A lot of 400 seeds takes well under a millisecond, and one of a million under a second. The
arithmetic is exact, so counts far beyond any real test are slow: a billion seeds can take half a
minute, and trillions can take far longer. Checking the table takes time that grows with the square
of its length: under 0.1 s for 10,000 rows, but about 17 s for 160,000.
