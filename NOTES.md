# Notes

## Open questions about the spec

- **How is the average rate looked up?** Printed tolerance tables list whole percents, such as 91-92
  and 93-94. So the average is rounded to the nearest whole percent, halves up, before the lookup.
  A lot at 89.5% is covered by a row that starts at 90. The gap is never rounded for the verdict.
- **What if a lot's trays differ in size?** The table takes one size, so it doesn't cover that lot,
  even if only one seed is missing.
- **Are the bounds one-sided or two-sided?** Two-sided (Clopper-Pearson): at 95%, each side gets
  2.5%. That stays so when no seeds sprout or all of them do.

## Rules that must always hold

1. A lot whose best and worst trays differ by more than the table allows is marked for a retest, and
   no other lot is.
2. A lot that the table doesn't cover is never shown as passing.
3. The printed bounds never claim more than the counts support: the lower one is the exact bound
   rounded down, and the upper one is the exact bound rounded up.
4. When no seeds sprout the lower bound is 0, when all do the upper bound is 100, and the other
   bound is still exact.
5. Every tray counts once, toward its own lot. A mistake in a file stops the run, and no lot gets a
   verdict from part of the data.
