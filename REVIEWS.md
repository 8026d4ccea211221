# Reviews

## 2027-01-06, of e513866

One bug, which needs Turkish or Azerbaijani names. No wrong figure, crash or wrong choice of tests
was found.

### What was tried

- A separate model in exact fractions, on 3,200 random lots of one to nine tests with shuffled
  rows. Trays were tiny, so ties were common, and the tables had holes. At eight levels from 1 to
  99.999999, with and without `--whole`, all 37,458 rows matched.
- A gap at and just over its allowance, odd spellings of numbers, and odd or repeated options.
- Line endings, a byte-order mark, other encodings, ditto marks, notes of several lines, a row of
  totals, the same rows twice, two files joined, and a file cut short.
- Names with accents, case, spaces, dashes, control characters and other alphabets.
- Files through pipes and a link, the report piped back in, and a full or closed output.
- 50,000 lots (4 s), 16,000 columns, a million blank rows, a 1 MB name, and counts of 10^14.

### Bug: names that differ only in the case of a Turkish i make two lots, and both pass

The trays file, in which "Mısır" (maize) is in capitals for two trays:

    lot,tray,sown,sprouted
    Mısır-1,1,100,99
    Mısır-1,2,100,98
    MISIR-1,3,100,80
    MISIR-1,4,100,81

The table:

    trays,seeds_per_tray,rate_from,rate_to,max_gap
    2,100,0,100,10
    4,100,0,100,11

**The right answer** is to refuse the file and exit with 2, as it does for `Misir-1` and `MISIR-1`.
NOTES.md says that names that differ only in case are one name, and that a lot spelled two ways is
refused. Under one spelling, this lot is a RETEST, with a gap of 19.00 against 11.00.

**The program** reports two lots, at 98.50 and 80.50, marks both "pass" and exits with 0. It does
the same for `Fiğ-1` and `FİĞ-1`. Likewise, a tray that's listed as both `Sıra 1` and `SIRA 1` counts
twice.

### For the owner to decide

None of these is counted as a bug, but each was seen and could hurt a user.

1. **A retest column under another heading is ignored, even with `--between`.** Take trays 1 to 4
   in test 1 (90, 91, 90, 91 of 100), and trays 5 to 8 in test 2 (80, 95, 90, 91). Headed `test`,
   the lot is a RETEST. Headed `Test No`, `tests` or `test_number`, it's one test of 8 trays, and
   passes if the table has a row such as `8,100,0,100,20`. Should `--between` with no `test` column
   bring a warning?
2. **A file that's cut short can pass.** Trays of 0, 1, 0 and 15 aren't covered by
   samples/table.csv, but pass once the file loses its last digit and line break. Trays of 90, 91,
   92 and 70 are a RETEST, but pass without the last row, if the table covers 3 trays. Should a
   missing final line break bring a warning? That would catch only the first.
3. **A mistyped name splits a lot, and both halves can pass.** That was seen with `Oats-7` and
   `0ats-7`, a curly apostrophe, Greek capitals without their accent, and a ditto mark saved as a
   name. A tray that's listed as both `1` and `01` counts twice. The owner has already chosen to
   keep the handling of mistyped names.
4. **Some harmless files are refused,** with a line number. One has a note of two lines with three
   commas, which the owner has chosen to keep. Another has a space outside a cell's quotes, as in
   `A, 1, "100", "90"`, though NOTES.md says that spaces around a cell are ignored.
5. **Huge counts are accepted but slow,** as README.md says. 500,031,000 of a billion seeds took
   22 s, and 500,000,980,000 of a trillion was stopped after 90 s. No real test is that large.

### What README.md calls proved

Two sentences said more than their claims. Each slip below was made in a scratch copy, where
`stet prove` still passed and `stet test` failed. The committed code has neither slip.

- With `optional_tray_columns` set to `["tests"]`, a `test` column is ignored, and every tray counts
  toward test 1.
- With `comparing.is_in` as `(set >> (number - 1)) >= 1`, only the set of all a lot's tests is
  compared, and never a smaller one.
