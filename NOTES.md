# Notes

## Open questions
- **Should "the gap may be wider" also appear when the table shows no loss?** Under the example's
  schemes, `E,resident,30000000,15000000,24900000,1800000,0,,,,` is told only that "#1 is the advice in
  11 of these 11". That's true, but between two rows, at ₹2,00,00,000, #1 costs ₹31,200 more than #2,
  as their note shows.

## Rules that must always hold
1. Every amount matches the plain calculation to the rupee, with rounding done in the stated order.
2. I'm never advised to use a scheme that I'm not eligible for, today or in any outcome.
3. No scheme that I'm eligible for costs less than the one I'm advised to use.
4. Every switching point is confirmed by calculating the tax on both sides of it.
5. If I'm told that a figure can move so far, the advice holds at every rupee on the way. This
   outranks `--round`'s nearest multiple.
6. A mistake in a scheme or in my figures is refused, and never read as something else. README.md has
   the two that can't be noticed.
7. In every column of my working, the printed lines above `Taxable income` add up to it exactly, and
   so do those from `Tax on the bands` down to `Tax payable`.
8. I never get a report from a schemes file in which a scheme requires a tag that it also excludes.
9. The decision stands at every rupee of a range in my summary, and fails one rupee beyond each end
   that's printed.
10. The summary's taxes and cheapest scheme are always the report's.
11. `--round` changes nothing in my report but the ends of the ranges in "the advice holds from" lines.
12. An amount with a needless leading zero is never accepted.
13. If my advised scheme has limits, my note gives every one, and never understates my share of cash.
14. Every range in my note has today's figure in it, rounded or not.

## Other rules that a user would notice
- The order of rounding is README.md's, and a scheme can't reorder it.
- When turnover moves, cash receipts and the cost of goods keep their share of it. The other figures
  stay as entered.
- A tie goes to the scheme that's listed first, so the advice can change where two cost the same. A
  tie never ends a decision in the summary.
- A presumptive scheme always taxes the presumed profit.
- The search stays exact, and never gives up, however long two schemes tie, or one saves just
  `--worth` against another. README.md has to say how long that can take.
- The working has lines for `Unused loss`, `Income rounding` and `Tax rounding`, each left out when
  it's 0 under every scheme in it. Rounding at the other four steps stays in that step's own amount.
- A loss in the books reduces other income. It isn't rounded, and nothing is carried forward.
- Deductions apply under a presumptive scheme too, if it allows them.
- Income has to be above a threshold to pass it. Turnover or a share of cash that's exactly at its
  limit is within it.
- In an outcome, cash receipts and the cost of goods are rounded down to a rupee. A limit on the
  share of cash is always judged by the figures as entered.
- The table of outcomes has 11 turnovers, each with all deductions at 0%, 50%, 100%, 150% and 200% of
  what was entered. A client who claims none gets one column.
- The line under the table gives a loss only if there's one in the table's outcomes.
- A client with no turnover has none in any outcome.
- A client who can use no scheme is told so, and that isn't an error. A scheme opening or closing
  to them counts as a change of advice.
- Rounding can make the advice flip back and forth near a crossing. Only the first change is given.
- An undeclared tag, an unknown column or any other mistake stops the run before anything is printed.
- A rate may begin with 0, and so may `--spread`, which is a percentage. The unit in a `round` setting
  is an amount, so it can't.
- Empty lines are skipped. So are rows of empty cells, if they have one for each column.
- A name can't be blank, but two clients may have the same one.
- A clients file of over 16 KB is read twice, to check it and then to report on it. If it's changed
  once printing has begun, the report stops there, with exit code 3. An edit that keeps the file's
  size and time isn't noticed.
- A present scheme is named as the report prints it, with single spaces between its words. `none` is
  a name like any other there.
- A `present scheme` column is refused if the schemes file declares a deduction of that name.
- A client who is on the advised scheme is told that changing saves nothing. One who can use no scheme
  is still told that their present one can't be used.
- `--worth` changes only the summary's action and ranges, never the advice. Even `--worth 0` is a
  wrong option without `--summary`.
- A name in the summary is never altered, even if a spreadsheet would take it for a formula.
- A change that `--round` finds beyond the spread keeps that end from being rounded outward, but isn't
  reported. "The search stopped at" still gives the end of the spread.
- No end of a deduction is rounded to more than 1,000 crore, the most that can be entered.
- Even `--round 1` is a wrong option with `--summary`.
