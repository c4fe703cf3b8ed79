# Notes

## Open questions
- **What is "the stated order" of rounding?** SPEC.md doesn't state one. The order here is profit,
  taxable income, tax on the bands, surcharge, cess, tax payable. Each scheme says how it rounds at
  each of those steps, but can't reorder them.
- **What else moves when turnover does?** Cash receipts and the cost of goods keep their share of
  turnover. Expenses, other income and deductions stay as entered.
- **Which scheme wins a tie?** The one listed first, so the consultant's order is a preference.
  The advice can therefore change at a point where two schemes cost the same.
- **Must a client declare a real profit that's above the presumed one?** Some laws say so. Here a
  presumptive scheme always taxes the presumed profit.
- **Should a scheme that requires and excludes the same tag be refused?** `like` makes that easy to
  write by accident. Here it's taken as written, so every client is told that they aren't eligible.
- **Is a slow search acceptable where two schemes tie?** Here it's exact however long it takes, which
  README.md gives under Speed. It could instead stop after a while, and say how far it got.
- **Should the working show its rounding?** Here it has no line for that, so taxable income and tax
  payable can differ from the sum of the lines above them.

## Rules that must always hold
1. Every amount matches the plain calculation to the rupee, with rounding done in the stated order.
2. I'm never advised to use a scheme that I'm not eligible for, today or in any outcome.
3. No scheme that I'm eligible for costs less than the one I'm advised to use.
4. Every switching point is confirmed by calculating the tax on both sides of it.
5. If I'm told that a figure can move so far, the advice holds at every rupee on the way.
6. A mistake in a scheme or in my figures is refused, and never read as something else.

## Other rules that a user would notice
- A loss in the books reduces other income. It isn't rounded, and nothing is carried forward.
- Deductions apply under a presumptive scheme too, if it allows them.
- Income has to be above a threshold to pass it. Turnover or a share of cash that's exactly at its
  limit is within it.
- In an outcome, cash receipts and the cost of goods are rounded down to a rupee. A limit on the
  share of cash is always judged by the figures as entered.
- The table of outcomes has 11 turnovers, each with all deductions at 0%, 50%, 100%, 150% and 200% of
  what was entered. A client who claims none gets one column.
- A client with no turnover has none in any outcome.
- A client who can use no scheme is told so, and that isn't an error. A scheme opening or closing
  to them counts as a change of advice.
- Rounding can make the advice flip back and forth near a crossing. Only the first change is given.
- An undeclared tag, an unknown column or any other mistake stops the run before anything is printed.
- Empty lines are skipped. So are rows of empty cells, if they have one for each column.
- A name can't be blank, but two clients may have the same one.
- A clients file of over 16 KB is read twice, to check it and then to report on it. If it's changed
  once printing has begun, the report stops there, with exit code 3.
