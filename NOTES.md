# Notes

## Open questions
- **What is "the stated order" of rounding?** SPEC.md doesn't state one. The order here is profit,
  taxable income, tax on the bands, surcharge, cess, tax payable. Each scheme says how it rounds at
  each of those steps, but can't reorder them.
- **What else moves when turnover does?** Cash receipts and the cost of goods keep their share of
  turnover. Expenses, other income and deductions stay as entered.
- **Which scheme wins a tie?** The one listed first, so the consultant's order is a preference.
  The advice can therefore change at a point where two schemes cost the same.
- **Must a client declare a real profit that's above the presumed one?** Some laws say so. Here a
  presumptive scheme always taxes the presumed profit.

## Rules that must always hold
1. Every amount matches the plain calculation to the rupee, with rounding done in the stated order.
2. I'm never advised to use a scheme that I'm not eligible for, today or in any outcome.
3. No scheme that I'm eligible for costs less than the one I'm advised to use.
4. Every switching point is confirmed by calculating the tax on both sides of it.
5. If I'm told that a figure can move so far, the advice holds at every rupee on the way.
6. A mistake in a scheme or in my figures is refused, and never read as something else.
