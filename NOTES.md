# Notes

## Open questions about the spec

- Should a heading typed at full width, `ｔｅｓｔ`, be the `test` column? It is, since full-width
  characters count as ordinary ones wherever names are compared, and ignoring it would merge a lot's
  tests. But the owner also asked that a run that was accepted before that rule keep its report, and
  such a file's can't: the column used to be ignored, and the report now shows its tests. The other
  choice is to refuse that heading.

## Rules that must always hold

1. A lot is marked for a retest if the best and worst trays of its latest test differ by more than
   the table allows. The only other lot that's marked is one whose tests were compared, with no set
   of them agreeing.
2. A lot with a test that the table doesn't cover is never shown as passing.
3. A retested lot passes only if every test is covered, the latest test's trays agree, and the
   reported set includes the latest test and agrees by the lab's table for comparing tests. No other
   row of that lot says "pass".
4. The printed bounds never claim more than their row's counts support: the lower one is the exact
   bound rounded down, and the upper one is the exact bound rounded up. That's so with `--whole`
   too, where only the rate goes to the nearest.
5. When no seeds sprout the lower bound is 0, when all do the upper bound is 100, and the other
   bound is still exact.
6. Every tray counts once, in the row of its own lot and test, even if the result leaves that test
   out. A mistake in a file stops the run, and no lot gets a verdict from part of a file.
7. `--whole` changes no verdict, no choice of tests, no count, and neither the summary nor the exit
   code. Without it, the report has its usual title and two decimals.
8. Spellings that count as one name keep doing so when more are added, and the report prints a name
   as it was written.

## Other rules that a user would notice

- Lots are listed in the order that they first appear, and a lot's rows needn't be together.
- The rate is printed to the nearest 0.01%, halves up. The gap is printed rounded up, and is never
  rounded for the verdict.
- With `--whole`, every row's Rate, Lower and Upper are whole numbers. The rate is rounded once,
  from the counts, with halves up. Gap, Allowed and the title's level keep their decimals.
- At 95%, each bound gets 2.5%. That stays so when no seeds sprout or all of them do.
- A lot that needs a retest, or isn't covered, still gets its rate and bounds.
- Spaces around a cell, blank rows and the case of column names are ignored.
- A lot or a tray whose name has nothing visible in it is refused as blank.
- A row whose tray is named as a summary gets that reason, even if its other cells are blank or
  wrong. A lot may have such a name.
- A tray that's listed twice in a test is refused, and so is a lot whose name is spelled two ways,
  even in different tests. README.md lists the spellings that are one name. Control characters count
  as invisible, apart from tabs and line breaks, which count as spaces.
- A dot above that's typed as a character of its own is ignored on an i, whatever other accents the
  i has.
- Full-width digits count as ordinary ones only in names. A number typed with them is refused.
- Names that a reader can tell apart, such as "01" and "1" or "A-1" and "A1", are different. So are
  those with a look-alike letter from another alphabet, or a curly apostrophe for a straight one. A
  mistyped lot name, or a ditto mark saved as one, makes a second lot with a verdict of its own,
  unless that leaves either lot with a test missing.
- A column headed `test` always holds test numbers, and a file with two is refused. A lot with a
  test missing is refused at the line of its first tray from a later test.
- `--between` with no `test` column is refused at the trays file's header, before any mistake in its
  rows. With that column and no retested lot, the option changes nothing in the report.
- A RETEST on test 9 stands, and there's no tenth test.
- A quoted cell that runs over several lines is refused if it has enough commas for a row: 3 in the
  trays file, with or without a `test` column, and 4 in either table. Two ditto marks (") would
  otherwise hide the rows between them. A line ends at an LF, a CR LF or a CR alone, and at no other
  character. Outside quotes, a CR alone is refused.
- A trays file with no trays is refused. A table with no rows is accepted, and covers nothing.
- A table is refused if two rows for the same number and size of trays, or of tests, share a rate.
- Tests are compared if they have the same number of seeds, even if their trays differ in number.
- A table's row covers only the rates that it lists. A row for 90 to 94 doesn't also cover 6 to 10.
- A test of one tray has a gap of 0, and is covered only if the table has a row for one tray.
- A confidence level below 1 is refused, so that 0.95 isn't taken for 0.95%.
- A lot of more than 10^14 seeds, over all its tests, is refused, since the arithmetic couldn't hold
  it.
