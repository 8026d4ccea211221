# germcheck

Reports each seed lot's germination rate with exact confidence bounds, and marks a lot for a retest
when its trays disagree by more than the lab's tolerance table allows. Once the lot has been sown
again, it compares the tests and gives the result to report.

Build it with `stet build -o out/germcheck`, and then:

    $ out/germcheck samples/trays.csv --table samples/table.csv --confidence 95
    Germination in percent, with exact two-sided 95% confidence bounds

    Lot       Trays  Sown  Sprouted    Rate  Lower   Upper    Gap  Allowed  Verdict
    Wheat-12      4   400       360   90.00  86.63   92.76   4.00    11.00  pass
    Oats-7        4   400       351   87.75  84.12   90.80  17.00    14.00  RETEST
    Rye-3         4   400       400  100.00  99.08  100.00   0.00     5.00  pass
    Flax-9        4   400         0    0.00   0.00    0.92   0.00     5.00  pass
    Pea-4         2   100        89   89.00  81.16   94.38      -        -  NOT COVERED: no row for 2 x 50 seeds at 89%

    5 lots: 3 within tolerance, 1 to retest, 1 not covered by the table

"pass" means that the trays agree, and not that the rate is good enough. A gap that equals the
allowance passes. The bounds are Clopper-Pearson bounds on all of a lot's seeds together.
`--confidence` is a percentage from 1 to below 100, with up to 6 decimals, and is 95 if left out.

It exits with 0 if every lot passes, 1 if any needs a retest or isn't covered, 2 for a mistake in
the command or a file (it then prints no report), and 3 if the report couldn't be written.

## Whole percents for the certificate

`--whole` prints Rate, Lower and Upper as whole numbers, in every row:

    $ out/germcheck samples/trays.csv --table samples/table.csv --whole
    Germination in whole percents, with exact two-sided 95% confidence bounds

    Lot       Trays  Sown  Sprouted  Rate  Lower  Upper    Gap  Allowed  Verdict
    Wheat-12      4   400       360    90     86     93   4.00    11.00  pass
    Oats-7        4   400       351    88     84     91  17.00    14.00  RETEST
    Rye-3         4   400       400   100     99    100   0.00     5.00  pass
    Flax-9        4   400         0     0      0      1   0.00     5.00  pass
    Pea-4         2   100        89    89     81     95      -        -  NOT COVERED: no row for 2 x 50 seeds at 89%

    5 lots: 3 within tolerance, 1 to retest, 1 not covered by the table

The rate goes to the nearest whole percent, halves up. It's rounded from the counts, so 213 of 238
seeds is 89, though it shows as 89.50 without the option. The bounds are rounded outward, as always,
and not to the nearest: Wheat-12's lower bound of 86.63 is 86, and Pea-4's upper bound of 94.38 is
95. Gap and Allowed keep their two decimals, and the verdicts, the summary and the exit code are the
same.

## The files

All are UTF-8 CSV with a header. The columns may be in any order, and others are ignored.

The trays file has a row for each tray:

    lot,tray,sown,sprouted
    Wheat-12,1,100,88

Only `lot` tells lots apart. A species column doesn't, so oats and rye that are both lot 7 are
counted as one lot. Name them `Oats-7` and `Rye-7`.

Leave out rows of means or totals. A tray whose whole name is `mean`, `average`, `avg`, `total` or
`sum` is refused. Any other name, such as `Mean 1` or `Subtotal`, counts as a tray.

The table has a row for each number of trays, tray size and range of average rates:

    trays,seeds_per_tray,rate_from,rate_to,max_gap
    4,100,90,94,11

The range is in whole percents and includes both ends. A lot's average is rounded to a whole percent,
halves up, to look it up. `max_gap` is in percentage points, not seeds, with up to 2 decimals. A lot
whose trays differ in size isn't covered. **The numbers in samples/table.csv are made up,** so use
your lab's own table.

## Which spellings are one name

A lot that's spelled two ways is refused, and so is a tray that's listed twice in a test. For lots,
trays and headings, two spellings count as one name if they differ only in:

- Case. The letters i, I, ı and İ are all one, so `Mısır-1` is `MISIR-1`, and `Kır` is `Kir`.
- Full-width characters, U+FF01 to U+FF5E, for their ordinary forms, so `Ｂ－７` is `B-7`.
- The kind of a dash. Hyphens and minus signs count as dashes, and so do `ー` (U+30FC), `⁃` (U+2043)
  and `˗` (U+02D7).
- The kind or number of spaces between words, or spaces at either end.
- Characters that can't be seen.
- Whether a letter and its accent were typed as one character or two.

**Any other difference makes a second lot,** with a verdict of its own, or a second tray. That
includes `ș` for `ş`, Greek capitals without their accent (`ΣΙΤΑΡΙ` for `Σιτάρι`), `01` for `1` and
`A1` for `A-1`. The report prints each name as it was written.

## Retests

To enter a retest, give the trays file a `test` column, with a whole number from 1 to 9 in every
row. A lot's tests count up from 1, with none missing. The rows may come in any order, and a tray's
name may repeat in another test. If any lot has several tests, `--between` has to give the lab's
table for comparing them:

    $ out/germcheck samples/retests.csv --table samples/table.csv --between samples/between.csv
    Germination in percent, with exact two-sided 95% confidence bounds

    Lot       Test  Trays  Sown  Sprouted   Rate  Lower  Upper    Gap  Allowed  Verdict
    Wheat-12     1      4   400       360  90.00  86.63  92.76   4.00    11.00  pass
    Oats-7       1      4   400       351  87.75  84.12  90.80  17.00    14.00  (trays disagree)
    Oats-7       2      4   400       356  89.00  85.51  91.90   4.00    14.00  (trays agree)
    Oats-7     1+2      8   800       707  88.38  85.94  90.52   1.25     5.00  pass
    Barley-5     1      4   400       324  81.00  76.80  84.73  18.00    14.00  (trays disagree)
    Barley-5     2      4   400       366  91.50  88.32  94.05   3.00    11.00  (trays agree)
    Barley-5     3      4   400       358  89.50  86.07  92.33   3.00    11.00  (trays agree)
    Barley-5   2+3      8   800       724  90.50  88.25  92.45   2.00     4.00  pass

    3 lots: 3 within tolerance, 0 to retest, 0 not covered by the table

`--between` is refused if the trays file has no column named `test`. A heading such as `Test No` is
ignored like any other, so without `--between` all of a lot's trays would count as one test.

The table for comparing tests is read and checked like the other one, whenever it's given. **The
numbers in samples/between.csv are made up too.**

    tests,seeds_per_test,rate_from,rate_to,max_gap
    2,400,90,100,4

Each test is judged on its own trays. The lot's last row is its result, which is the first of these
that applies:

1. RETEST, if the latest test's trays disagree.
2. NOT COVERED, if the tolerance table doesn't cover a test. The earliest is named.
3. NOT COVERED, if the tests differ in the number of seeds sown.
4. The sets of tests that include the latest are compared: all the tests, then every set of one
   fewer, and so on down to pairs. An earlier test takes part even if its trays disagreed. A set is
   looked up by its overall rate, rounded as above, and agrees if its highest and lowest tests
   differ by no more than its row allows. At each size:
   - NOT COVERED, if any set has no row. The lowest such rate is given.
   - Otherwise a pass, if any set agrees. The one with the highest rate is chosen, and in a tie the
     one with later tests, comparing from the latest back.
5. RETEST, as the tests disagree.

A passing result is about the chosen set, and any other is about all the lot's tests. Its figures
are those of their seeds together, and its Gap is between those tests. The summary and the exit code
count each lot once, by its result.

## How far to trust it

Proved, for any files and any confidence level ("just when" means "if, and only if"):

- **Reading.** Unless the run is refused, each row that isn't blank becomes one tray or one row of
  its table, with the names and numbers that stand under its headings. No lot or tray has a blank
  name, and no tray's name compares as `mean`, `average`, `avg`, `total` or `sum`. How names
  compare is only tested.
- **Gathering.** Every tray counts once, toward the lot and test that it names, and each lot appears
  once. Noticing that the file has a `test` column is only tested. Once its rows are read, a trays
  file is refused just when it has no trays, a tray is listed twice in a test, or a lot is spelled
  two ways, has a test missing or has more than 10^14 seeds.
- **Verdicts.** If a row of the table covers a test, its trays disagree just when two of them differ
  by more than that row allows. A lot of one test gets a retest if they disagree, and passes if they
  agree. If no row covers the test, the lot is NOT COVERED, and never passes.
- **Results.** A retested lot's result, and the tests that it's about, follow the five steps above,
  though it's only tested that step 4 tries every smaller set. The lot passes only if every test is
  covered, the latest test's trays agree, and the reported set includes the latest test and agrees
  by the `--between` table.
- **Gaps.** Gap is the difference between the best and worst of the trays or tests that were
  compared, rounded up to 0.01. Allowed comes from the table's row that covers them. The two never
  contradict the verdict.
- **Bounds.** The lower bound is the exact binomial bound rounded down to 0.01%, and the upper one
  is the exact bound rounded up. When no seeds sprout the lower is 0, when all do the upper is 100,
  and the other is still exact. The search for them always ends.
- **The report.** It has one row for a lot of one test. A lot of several has one for each test,
  even if the result leaves it out, and then one for the result. The cells hold the lot's name, that
  row's own counts, rate, gap and allowance, and the bounds for those counts at the chosen level,
  each under the right heading.
- **The verdict's words.** A lot's last row reads "pass" if the lot passes, starts with "RETEST" if
  it needs one, and otherwise starts with "NOT COVERED". Its other rows say only whether that test's
  trays agree, disagree or aren't covered, and never "pass". The summary counts each lot once, and
  counts only the passes as within tolerance.
- **Whole percents.** With `--whole`, a row's rate is the nearest whole percent to its counts,
  halves up, and its bounds are the exact ones rounded down and up to whole percents. The headings,
  the rows and every other cell are the same as without it, and the summary and the exit code
  follow the same rules.
- **The command.** Once the command line is accepted, it exits with 0 or 1 only after printing the
  whole report on the files that were named, and with 0 just when every lot passes. It exits with 2
  just when a file is unreadable or refused, or a retested lot has no `--between`, and then prints
  no report. With `--between`, it prints a report only if every tray has a test number.

Those proofs are about runs that end. They don't rule out a crash, which is left to tests and to the
checks on indexes and arithmetic that are made at run time. They take Stet's libraries as given:
what counts as a CSV row, how the command line is read, and how cells are lined up on the page.

Also only tested:

- That a well-formed file is accepted, and the wording and line number of each mistake.
- Which names of lots, trays or columns count as two spellings of one, and which count as blank.
- The check for rows hidden by stray quotes, with each kind of line ending.
- The order of the lots, the title with its level, the summary's other counts, that the Test cell
  names the right tests, the words after "RETEST" or "NOT COVERED", and that the page has nothing
  else on it.
- That without `--whole` the rate and its bounds are written with two decimals, as the gap and the
  allowance always are.
- That a mistake in the command line exits with 2.

test/model.py checks the built program's figures, verdicts, title, summary and exit code against a
separate, slow calculation, for 900 random lots of one test and 900 of up to nine, with and
without `--whole`.

A lot of 400 seeds takes well under a millisecond, and one of a million under a second. The
arithmetic is exact, so counts far beyond any real test are slow: a billion seeds can take half a
minute, and trillions can take far longer. Each row of a retested lot takes its own such time.
Checking a table takes time that grows with the square of its length: under 0.1 s for 10,000 rows,
but about 17 s for 160,000.
