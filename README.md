# germcheck

germcheck is a command for seed labs. A technician tests a lot by sowing several trays of its seed
and counting how many sprout in each. germcheck reads those counts, reports each lot's germination
rate with exact confidence bounds, and marks a lot for a retest when its trays disagree by more than
the lab's tolerance table allows. Once the lot has been sown again, it compares the tests and gives
the result to report.

## The two files that every run needs

Both are UTF-8 CSV with a header. The columns may be in any order, and others are ignored.

**The trays file** has a row for each tray, with the numbers of seeds that were sown and sprouted:

    lot,tray,sown,sprouted
    Wheat-12,1,100,88

Only `lot` tells lots apart. A species column doesn't, so oats and rye that are both lot 7 are
counted as one lot. Name them `Oats-7` and `Rye-7`.

Leave out rows of means or totals. A tray whose whole name is `mean`, `average`, `avg`, `total` or
`sum` is refused. Any other name, such as `Mean 1` or `Subtotal`, counts as a tray.

**The tolerance table** gives the largest gap that's allowed between the best and the worst tray. It
has a row for each number of trays, tray size and range of average rates:

    trays,seeds_per_tray,rate_from,rate_to,max_gap
    4,100,90,94,11

This row lets four trays of 100 seeds differ by 11 points if their average is from 90% to 94%. The
range is in whole percents and includes both ends. A lot's average is rounded to a whole percent,
halves up, to look it up. `max_gap` is in percentage points, not seeds, with up to 2 decimals.

## Running it

Build the program with `stet build -o out/germcheck`, and give it the two files. **The numbers in
samples/table.csv are made up,** so use your lab's own table for real work.

    $ out/germcheck samples/trays.csv --table samples/table.csv
    Germination in percent, with exact two-sided 95% confidence bounds

    Lot       Trays  Sown  Sprouted    Rate  Lower   Upper    Gap  Allowed  Verdict
    Wheat-12      4   400       360   90.00  86.63   92.76   4.00    11.00  pass
    Oats-7        4   400       351   87.75  84.12   90.80  17.00    14.00  RETEST
    Rye-3         4   400       400  100.00  99.08  100.00   0.00     5.00  pass
    Flax-9        4   400         0    0.00   0.00    0.92   0.00     5.00  pass
    Pea-4         2   100        89   89.00  81.16   94.38      -        -  NOT COVERED: no row for 2 x 50 seeds at 89%

    5 lots: 3 within tolerance, 1 to retest, 1 not covered by the table

Rate is the percentage of the lot's seeds that sprouted. Lower and Upper are its Clopper-Pearson
bounds, on all of those seeds together, and are rounded outward. Gap is the difference between the
best and the worst tray, rounded up, and Allowed is the table's limit on it. There are three
verdicts:

- **pass** means that the trays agree, and not that the rate is good enough. A gap that equals the
  allowance passes.
- **RETEST** means that the gap is wider than the table allows.
- **NOT COVERED** means that the table has no row for the lot, or that its trays differ in size.

The bounds are at 95% unless you choose another level, as in `--confidence 99`. The level is a
percentage from 1 to below 100, with up to 6 decimals.

The program exits with 0 if every lot passes, and with 1 if any needs a retest or isn't covered. It
exits with 2, and prints no report, if there's a mistake in the command or a file. It exits with 3
if the report couldn't be written.

## Whole percents for the certificate

`--whole` prints Rate, Lower and Upper as whole numbers, in every row:

    $ out/germcheck samples/trays.csv --table samples/table.csv --whole
    Germination in whole percents, with exact two-sided 95% confidence bounds

    Lot       Trays  Sown  Sprouted  Rate  Lower  Upper    Gap  Allowed  Verdict
    Wheat-12      4   400       360    90     86     93   4.00    11.00  pass
    Oats-7        4   400       351    88     84     91  17.00    14.00  RETEST
    Rye-3         4   400       400   100     99    100   0.00     5.00  pass
    Flax-9        4   400         0     0      0      1   0.00     5.00  pass
    Pea-4         2   100        89    89     81     95      -        -  NOT COVERED: no row for 2 x 50 seeds at 89%

    5 lots: 3 within tolerance, 1 to retest, 1 not covered by the table

The rate goes to the nearest whole percent, halves up. It's rounded from the counts, so 213 of 238
seeds is 89, though it shows as 89.50 without the option. The bounds are rounded outward, as always,
and not to the nearest: Wheat-12's lower bound of 86.63 is 86, and Pea-4's upper bound of 94.38 is
95. Gap and Allowed keep their two decimals, and the verdicts, the summary and the exit code are the
same.

## Retests

To enter a retest, give the trays file a `test` column, with a whole number from 1 to 9 in every
row. A lot's tests count up from 1, with none missing. The rows may come in any order, and a tray's
name may repeat in another test. If any lot has several tests, `--between` has to give the lab's
table for comparing them:

    $ out/germcheck samples/retests.csv --table samples/table.csv --between samples/between.csv
    Germination in percent, with exact two-sided 95% confidence bounds

    Lot       Test  Trays  Sown  Sprouted   Rate  Lower  Upper    Gap  Allowed  Verdict
    Wheat-12     1      4   400       360  90.00  86.63  92.76   4.00    11.00  pass
    Oats-7       1      4   400       351  87.75  84.12  90.80  17.00    14.00  (trays disagree)
    Oats-7       2      4   400       356  89.00  85.51  91.90   4.00    14.00  (trays agree)
    Oats-7     1+2      8   800       707  88.38  85.94  90.52   1.25     5.00  pass
    Barley-5     1      4   400       324  81.00  76.80  84.73  18.00    14.00  (trays disagree)
    Barley-5     2      4   400       366  91.50  88.32  94.05   3.00    11.00  (trays agree)
    Barley-5     3      4   400       358  89.50  86.07  92.33   3.00    11.00  (trays agree)
    Barley-5   2+3      8   800       724  90.50  88.25  92.45   2.00     4.00  pass

    3 lots: 3 within tolerance, 0 to retest, 0 not covered by the table

`--between` is refused if the trays file has no column named `test`. A heading such as `Test No` is
ignored like any other, so without `--between` all of a lot's trays would count as one test.

The table for comparing tests is read and checked like the other one, whenever it's given. **The
numbers in samples/between.csv are made up too.**

    tests,seeds_per_test,rate_from,rate_to,max_gap
    2,400,90,100,4

Each test is judged on its own trays. The lot's last row is its result, which is the first of these
that applies:

1. RETEST, if the latest test's trays disagree.
2. NOT COVERED, if the tolerance table doesn't cover a test. The earliest is named.
3. NOT COVERED, if the tests differ in the number of seeds sown.
4. The sets of tests that include the latest are compared: all the tests, then every set of one
   fewer, and so on down to pairs. An earlier test takes part even if its trays disagreed. A set is
   looked up by its overall rate, rounded as above, and agrees if its highest and lowest tests
   differ by no more than its row allows. At each size:
   - NOT COVERED, if any set has no row. The lowest such rate is given.
   - Otherwise a pass, if any set agrees. The one with the highest rate is chosen, and in a tie the
     one with later tests, comparing from the latest back.
5. RETEST, as the tests disagree.

A passing result is about the chosen set, and any other is about all the lot's tests. Its figures
are those of their seeds together, and its Gap is between those tests. The summary and the exit code
count each lot once, by its result.

## Which spellings are one name

A lot that's spelled two ways is refused, even in different tests, and so is a tray that's listed
twice in one test. For lots, trays and headings, two spellings count as one name if they differ only
in these ways:

- Case. The letters i, I, ı and İ are all one, so `Mısır-1` is `MISIR-1`, and `Kır` is `Kir`.
- Full-width characters, U+FF01 to U+FF5E, for their ordinary forms, so `Ｂ－７` is `B-7`, and a
  column headed `ｔｅｓｔ` is the `test` column.
- The kind of a dash. Hyphens and minus signs count as dashes, and so do `ー` (U+30FC), `⁃` (U+2043)
  and `˗` (U+02D7).
- The kind or number of spaces between words, or spaces at either end.
- Characters that can't be seen.
- Whether a letter and its accent were typed as one character or two.

**Any other difference makes a second lot,** with a verdict of its own, or a second tray. That
includes a mistyped name, a ditto mark in place of one, a look-alike letter from another alphabet, a
curly apostrophe for a straight one, `ș` for `ş`, Greek capitals without their accent (`ΣΙΤΑΡΙ` for
`Σιτάρι`), `01` for `1` and `A1` for `A-1`. The report prints each name as it was written.

## Limits

- A file that was cut short can still pass, since the program can't tell that a last digit or a last
  row is missing.
- A lot's name in a right-to-left script, such as Hebrew or Arabic, can make a viewer show that
  row's figures in reverse order, so take care when you copy them to a certificate.
- A lot of 400 seeds takes well under a millisecond, and one of a million under a second. The
  arithmetic is exact, so counts far beyond any real test are slow: a billion seeds can take half a
  minute, and trillions can take far longer. Each row of a retested lot takes its own such time.
- A lot of more than 10^14 seeds, over all its tests, is refused.
- A very long table is slow to check. It takes under 0.1 s for 10,000 rows, but about 17 s for
  160,000.

## How far to trust it

Some of the program's rules are proved, which means that a computer has checked them for every
possible file and confidence level. The rest are only tested, which means that they were tried on
examples.

### What is proved

- **No tray is lost or counted twice.** Unless the run is refused, every row of the trays file
  counts once, with its own numbers, toward the lot and test that it names. The tables are read just
  as faithfully.
- **Some mistakes are always refused.** They are a blank name, a tray that's named as a summary, a
  tray that's listed twice, a lot that's spelled two ways, a missing test, too many seeds, and a
  file with no trays.
- **The verdict follows your table.** A lot of one test gets RETEST if two of its trays differ by
  more than the table allows, and passes if none do. A lot that the table doesn't cover never
  passes.
- **A retested lot's result follows the five steps above.** It passes only if every test is covered,
  the latest test's trays agree, and the reported tests include the latest and agree with each
  other. Only its last row can say "pass".
- **The bounds are the exact ones, rounded outward.** That's also so when no seeds sprout or all of
  them do, and with `--whole`.
- **The report shows what was found.** Every lot and every test has its row, with its own figures
  under the right headings. Gap and Allowed never contradict the verdict, and the summary counts
  only the passes as within tolerance.
- **`--whole` changes no cell but Rate, Lower and Upper.** Its rate is the nearest whole percent to
  the counts.
- **The exit code can be relied on.** A run that checks lots exits with 0 only after it has printed
  the whole report, and only if every lot passes. If a file is refused, it prints no report.

### What is only tested

- The proofs don't say which spellings are one name, or which names are blank. So the rules above
  that depend on names rest on tests for that part.
- They don't show that a well-formed file is always accepted, that a `test` column is noticed, or
  that stray quotes can't hide a row.
- They don't show that step 4 of a retest tries every smaller set of tests.
- They don't cover the wording and line number of a mistake, or the exit code for a mistake in the
  command.
- They leave out some of the report's details. Those are the order of the lots, the title, the Test
  cell, the reason after a verdict, the summary's other two counts, how many decimals are written,
  and that the page has nothing else on it.
- They don't rule out a crash. They also take it on trust that Stet's libraries split CSV into rows,
  read the command line and line up the columns correctly.

The tests also compare the built program's reports with a separate, slow calculation, for 1,800
random lots of up to nine tests.

## Changing it

AGENTS.md says where the code and the tests are, and NOTES.md lists the rules that must always hold
and the finer points of the program's behavior.
