# Notes

## Rules that must always hold
1. Every amount matches the plain calculation to the rupee, with rounding done in the stated order.
2. I'm never advised to use a scheme that I'm not eligible for, today or in any outcome, and no scheme
   that I'm eligible for costs less than the one I'm advised to use.
3. Every switching point is confirmed by calculating the tax on both sides of it.
4. Every range in my note has today's figure in it, rounded or not, and the advice holds at every rupee
   of it. This outranks `--round`'s nearest multiple.
5. `--round` changes nothing in my report but the ends of the ranges in "the advice holds from" lines.
6. A mistake in a scheme or in my figures is refused before anything is printed, and is never read as
   something else. That includes an amount with a needless leading zero, and a scheme that requires a
   tag that it also excludes. README.md has the two slips that can't be noticed.
7. In every column of my working, the printed lines above `Taxable income` add up to it exactly, and
   so do those from `Tax on the bands` down to `Tax payable`.
8. If my advised scheme has limits, my note gives every one, and never understates my share of cash.
9. The summary's taxes and cheapest scheme are always the report's, whatever `--worth` is.
10. The decision stands at every rupee of a range in my summary, and fails one rupee beyond each end
    that's printed.

## Other rules that a user would notice
The tax
- A presumptive scheme always taxes the presumed profit, less any deductions that it allows.
- A loss in the books isn't rounded, and nothing is carried forward.
- Income has to be above a threshold to pass it. Turnover or a share of cash that's exactly at its
  limit is within it.

The report
- When turnover moves, cash receipts and the cost of goods keep their share of it, rounded down to a
  rupee, and the other figures stay as entered. A limit on the share of cash is always judged by the
  figures as entered. A client with no turnover has none in any outcome.
- The table of outcomes has 11 turnovers, each with all deductions at 0%, 50%, 100%, 150% and 200% of
  what was entered. A client who claims none gets one column.
- A client who can use no scheme is told so, and that isn't an error. They're still told that their
  present scheme can't be used. A scheme opening or closing to them counts as a change of advice.
- Rounding can make the advice flip back and forth near a crossing. Only the first change is given.
- A change that `--round` finds beyond the spread isn't reported, so "The search stopped at" always
  gives the end of the spread.
- No end of a deduction is rounded to more than 1,000 crore, the most that can be entered.
- A name in the summary is never altered, even if a spreadsheet would take it for a formula.

The files
- An undeclared tag or an unknown column is a mistake. So is a `present scheme` column, if the schemes
  file declares a deduction of that name.
- Empty lines are skipped. So are rows of empty cells, if they have one for each column.
- Two clients may have the same name.
- A present scheme is named as the report prints it, with single spaces between its words. `none` is
  a name like any other there.
- A clients file of over 16 KB is read twice, to check it and then to report on it. If it's changed
  once printing has begun, the report stops there. An edit that keeps the file's size and time isn't
  noticed.
