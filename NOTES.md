# Notes

## Open questions about the spec

- **How is the average rate looked up?** Printed tolerance tables list whole percents, such as 91-92
  and 93-94. So the average is rounded to the nearest whole percent, halves up, before the lookup.
  A lot at 89.5% is covered by a row that starts at 90. The gap is never rounded for the verdict.
- **What if a lot's trays differ in size?** The table takes one size, so it doesn't cover that lot,
  even if only one seed is missing.
- **Are the bounds one-sided or two-sided?** Two-sided (Clopper-Pearson): at 95%, each side gets
  2.5%. That stays so when no seeds sprout or all of them do.
- **Are "01" and "1" the same tray, or "A-1" and "A1" the same lot?** No. Names that a reader can
  tell apart are different, so a mistyped lot name makes a second lot, with a verdict of its own.
  So does a look-alike letter from another alphabet, a curly apostrophe for a straight one, or a
  ditto mark that a spreadsheet has saved as a lot's name. If the table covers both halves, a lot
  that needs a retest can then show as two passes. The alternative is for the lab to give a pattern
  for its lots' names, or the number of trays that every lot has.
- **May a note run over several lines?** Yes, unless it has enough commas to be a row (see below).
  That refuses some real notes, and could miss a row between quotes that are in different columns of
  rows with cells missing. The alternative is to refuse every line break in a cell.
- **Should the limit on a lot's size be tighter?** Lots of up to 10^14 seeds are accepted, but a
  trillion seeds can take so long that the command seems to hang. The alternative is to refuse what
  no lab could sow, such as more than a million.

## Rules that must always hold

1. A lot whose best and worst trays differ by more than the table allows is marked for a retest, and
   no other lot is.
2. A lot that the table doesn't cover is never shown as passing.
3. The printed bounds never claim more than the counts support: the lower one is the exact bound
   rounded down, and the upper one is the exact bound rounded up.
4. When no seeds sprout the lower bound is 0, when all do the upper bound is 100, and the other
   bound is still exact.
5. Every tray counts once, toward its own lot. A mistake in a file stops the run, and no lot gets a
   verdict from part of the data.

## Other rules that a user would notice

- Lots are listed in the order that they first appear, and a lot's rows needn't be together.
- The rate is printed to the nearest 0.01%, halves up. The gap is printed rounded up.
- A lot that needs a retest, or isn't covered, still gets its rate and bounds.
- Spaces around a cell, blank rows and the case of column names are ignored.
- A lot or a tray whose name has nothing visible in it is refused as blank.
- A tray that's listed twice in a lot is refused, and so is a lot whose name is spelled two ways.
  Names that differ only in case, in the kind or number of spaces between words, in the kind of a
  dash, or in invisible characters, control characters included, are taken for one name. So are
  columns' names.
- A quoted cell that runs over several lines is refused if it has enough commas for a row: 3 in the
  trays file, and 4 in the table. Two ditto marks (") would otherwise hide the rows between them.
- A trays file with no trays is refused. A table with no rows is accepted, and covers nothing.
- A table is refused if two rows for the same number and size of trays share a rate.
- A table's row covers only the rates that it lists. A row for 90 to 94 doesn't also cover 6 to 10.
- A lot of one tray has a gap of 0, and is covered only if the table has a row for one tray.
- A confidence level below 1 is refused, so that 0.95 isn't taken for 0.95%.
- A lot of more than 10^14 seeds is refused, since the arithmetic couldn't hold it.
