# Reviews

## 2027-01-06, of e513866

One bug, which needs Turkish or Azerbaijani names. No wrong figure, crash or wrong choice of tests
was found.

### What was tried

- A separate model in exact fractions, on 3,200 random lots of one to nine tests with shuffled
  rows. Trays were tiny, so ties were common, and the tables had holes. At eight levels from 1 to
  99.999999, with and without `--whole`, all 37,458 rows matched.
- A gap at and just over its allowance, odd spellings of numbers, and odd or repeated options.
- Line endings, a byte-order mark, other encodings, ditto marks, notes of several lines, a row of
  totals, the same rows twice, two files joined, and a file cut short.
- Names with accents, case, spaces, dashes, control characters and other alphabets.
- Files through pipes and a link, the report piped back in, and a full or closed output.
- 50,000 lots (4 s), 16,000 columns, a million blank rows, a 1 MB name, and counts of 10^14.

### Bug: names that differ only in the case of a Turkish i make two lots, and both pass

The trays file, in which "Mısır" (maize) is in capitals for two trays:

    lot,tray,sown,sprouted
    Mısır-1,1,100,99
    Mısır-1,2,100,98
    MISIR-1,3,100,80
    MISIR-1,4,100,81

The table:

    trays,seeds_per_tray,rate_from,rate_to,max_gap
    2,100,0,100,10
    4,100,0,100,11

**The right answer** is to refuse the file and exit with 2, as it does for `Misir-1` and `MISIR-1`.
NOTES.md says that names that differ only in case are one name, and that a lot spelled two ways is
refused. Under one spelling, this lot is a RETEST, with a gap of 19.00 against 11.00.

**The program** reports two lots, at 98.50 and 80.50, marks both "pass" and exits with 0. It does
the same for `Fiğ-1` and `FİĞ-1`. Likewise, a tray that's listed as both `Sıra 1` and `SIRA 1` counts
twice.

### For the owner to decide

None of these is counted as a bug, but each was seen and could hurt a user.

1. **A retest column under another heading is ignored, even with `--between`.** Take trays 1 to 4
   in test 1 (90, 91, 90, 91 of 100), and trays 5 to 8 in test 2 (80, 95, 90, 91). Headed `test`,
   the lot is a RETEST. Headed `Test No`, `tests` or `test_number`, it's one test of 8 trays, and
   passes if the table has a row such as `8,100,0,100,20`. Should `--between` with no `test` column
   bring a warning?
2. **A file that's cut short can pass.** Trays of 0, 1, 0 and 15 aren't covered by
   samples/table.csv, but pass once the file loses its last digit and line break. Trays of 90, 91,
   92 and 70 are a RETEST, but pass without the last row, if the table covers 3 trays. Should a
   missing final line break bring a warning? That would catch only the first.
3. **A mistyped name splits a lot, and both halves can pass.** That was seen with `Oats-7` and
   `0ats-7`, a curly apostrophe, Greek capitals without their accent, and a ditto mark saved as a
   name. A tray that's listed as both `1` and `01` counts twice. The owner has already chosen to
   keep the handling of mistyped names.
4. **Some harmless files are refused,** with a line number. One has a note of two lines with three
   commas, which the owner has chosen to keep. Another has a space outside a cell's quotes, as in
   `A, 1, "100", "90"`, though NOTES.md says that spaces around a cell are ignored.
5. **Huge counts are accepted but slow,** as README.md says. 500,031,000 of a billion seeds took
   22 s, and 500,000,980,000 of a trillion was stopped after 90 s. No real test is that large.

### What README.md calls proved

Two sentences said more than their claims. Each slip below was made in a scratch copy, where
`stet prove` still passed and `stet test` failed. The committed code has neither slip.

- With `optional_tray_columns` set to `["tests"]`, a `test` column is ignored, and every tray counts
  toward test 1.
- With `comparing.is_in` as `(set >> (number - 1)) >= 1`, only the set of all a lot's tests is
  compared, and never a smaller one.

## 2027-01-06, second review, of 84ce060

No new bug was found. The code hasn't changed since the review above, so its Turkish i bug is still
there, and its five gaps are still open. This review looked where that one didn't, and didn't check
README.md's list of what's proved again.

### What was tried

- Bounds at real sizes, against a separate sum in 80 digits: every count out of 400, and random lots
  of up to 100,000 seeds, at six levels. All 3,606 rows matched. So did eight cases in which a tail
  equals its limit exactly.
- The line numbers of mistakes, in 1,500 random files with blank rows, notes of several lines,
  shuffled columns and both line endings. All were right.
- Stray quotes in random cells of 6,000 files. None of the 297 that were accepted lost a tray.
- What spreadsheets, R and pandas export: semicolons, `sep=`, index and empty columns, `90.0`, a row
  of means, extra columns, and padding at the end.
- How names are printed: wide letters, emoji, escape codes, line breaks and right-to-left scripts.
- File names with a dash first, spaces or bytes that aren't UTF-8, a folder, and `-`.
- The retest ticket's steps, read against the code, and the owner's 22 cases, which all match.
- A million trays (1 s, 540 MB), 1,000 lots of nine tests against a `--between` table of 12,928 rows
  (5 s), and lots of a million seeds at 99.999999% (0.2 s each).

### For the owner to decide

None of these is counted as a bug, but each was seen and could hurt a user. The numbers go on from
the list above.

6. **A Hebrew or Arabic lot name can show its row's figures in reverse order.** The text that's
   printed is right, but a viewer that handles right-to-left text takes the numbers after the name
   as part of it. This is `--whole` on two lots with the same counts, as the FriBidi library lays it
   out, with `#` for each letter of `חיטה`. No real terminal or word processor was tried.

       Lot     Trays  Sown  Sprouted  Rate  Lower  Upper   Gap  Allowed  Verdict
       11.00    4.00  93     86     90    360       400   4      7-####  pass
       Wheat       4   400       360    90     86     93  4.00    11.00  pass

   Upper comes before Lower, and no figure is under its heading, so it could be copied wrongly to a
   certificate. Does the lab have such names?
7. **A lot's row of means counts as a tray.** Trays of 90, 80 and 91 out of 100 are NOT COVERED by
   samples/table.csv. With the row `A,mean,100,87` below them, they pass as 4 trays and 400 seeds,
   with narrower bounds and exit code 0. Should a tray named `mean`, `average` or `total` be refused?
8. **A column that's ignored can be the one that matters.** With a `species` column, Oats lot 7
   (trays A and B, 90 and 79) and Rye lot 7 (trays C and D, 85 and 86) become one lot. It passes if 4
   trays may differ by 11 and 2 by 10, though Oats alone is a RETEST. With a first count under
   `sprouted` (40 and 41) and the final one under `sprouted.1` (99 and 70), as pandas renames a
   repeated heading, the lot passes on the first count. Should the program name the columns that it
   ignores? That would also catch gap 1.
9. **More spellings split a lot, as in gap 3, and both halves can pass.** Some come from a change of
   keyboard, with no slip of the hand: full-width `Ｂ－７` and `B-7`, the Persian and Arabic forms of
   yeh or of a digit, and Romanian `ș` and `ş`. Others are close to what NOTES.md says is one name.
   The Japanese `ー` (U+30FC), the hyphen bullet (U+2043) and the small minus U+02D7 don't count as
   dashes. A tab or a line break counts as a space, and not as an invisible control character, so
   `Oats-7` with a line break after its dash is a second lot.
10. **Two ditto marks can still hide a tray, if the line between them ends in a lone CR.** Take a
    note column, trays of 90, 91, 60 and 92, and `"` as the note of the second and third. With a CR
    alone after the second row, the 60 is lost, and the lot passes if the table covers 3 trays. With
    an LF there, the file is refused. So is a file with a lone CR outside quotes, which makes this
    unlikely to happen by accident.
