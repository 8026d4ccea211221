# Notes

## Rules that must always hold

1. A lot is marked for a retest if the best and worst trays of its latest test differ by more than
   the table allows. The only other lot that's marked is one whose tests were compared, with no set
   of them agreeing.
2. A lot passes only if the table covers every one of its tests, and the latest test's trays agree.
   If it was retested, the reported set also has to include the latest test and agree by the lab's
   table for comparing tests. Only a lot's last row may say "pass".
3. The printed bounds never claim more than their row's counts support: the lower one is the exact
   bound rounded down, and the upper one is the exact bound rounded up, with `--whole` too. When no
   seeds sprout the lower is 0, when all do the upper is 100, and the other is still exact.
4. Every tray counts once, in the row of its own lot and test, even if the result leaves that test
   out. A mistake in a file stops the run, and no lot gets a verdict from part of a file.
5. `--whole` changes no verdict, no choice of tests, no count, and neither the summary nor the exit
   code.
6. The report prints a name as it was written.

## Other rules that a user would notice

The report:

- Lots are listed in the order that they first appear, and a lot's rows needn't be together.
- A lot that needs a retest, or isn't covered, still gets its rate and bounds.
- Without `--whole`, the rate is printed to the nearest 0.01%, halves up.
- The title's level keeps its decimals with `--whole`.
- At 95%, each bound gets 2.5%. That stays so when no seeds sprout or all of them do.

Any file:

- Blank rows are ignored, and so are spaces around a cell's text. If the cell is in quotes, the
  spaces have to be inside them: a space before the opening quote or after the closing one is
  refused.
- A quoted cell that runs over several lines is refused if it has enough commas for a row: 3 in the
  trays file, with or without a `test` column, and 4 in either table. Two ditto marks (") would
  otherwise hide the rows between them. A line ends at an LF, a CR LF or a CR alone, and at no other
  character. Outside quotes, a CR alone is refused.
- A header that has one of the program's columns twice is refused, even if that's `test`.
- Full-width digits count as ordinary ones only in names. A number typed with them is refused.

Names:

- A lot or a tray whose name has nothing visible in it is refused as blank.
- A row whose tray is named as a summary gets that reason, even if its other cells are blank or
  wrong. A lot may have such a name.
- Control characters count as invisible, apart from tabs and line breaks, which count as spaces.
- A dot above that's typed as a character of its own is ignored on an i, whatever other accents the
  i has.

The tables:

- A table with no rows is accepted, and covers nothing.
- A table is refused if two rows for the same number and size of trays, or of tests, share a rate.
- A table's row covers only the rates that it lists. A row for 90 to 94 doesn't also cover 6 to 10.
- The verdict goes by the exact gap, and not by a rounded one.
- A test of one tray has a gap of 0, and is covered only if the table has a row for one tray.

Retests:

- A lot with a test missing is refused at the line of its first tray from a later test.
- `--between` with no `test` column is refused at the trays file's header, before any mistake in its
  rows. With that column and no retested lot, the option changes nothing in the report.
- Tests are compared if they have the same number of seeds, even if their trays differ in number.
- A RETEST on test 9 stands, and there's no tenth test.
