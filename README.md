# Two Ways to Be Taxed

`twoways` calculates each client's income tax under every scheme that they can use, advises the
cheapest, and finds the turnover or deductions at which that advice changes.

    stet build -o tmp/twoways
    tmp/twoways examples/schemes.txt examples/clients.csv
    tmp/twoways examples/schemes.txt examples/clients.csv --spread 20

Each client gets a worked comparison, a table of year-end outcomes, and a note like this one.
[examples/report.txt](examples/report.txt) is a whole report.

    Turnover, now ₹2,85,00,000: the advice holds from ₹1,85,58,167 to ₹3,00,00,000.
      After a fall of ₹99,41,834, use #1, which costs the same and is listed first.
        At ₹1,85,58,167: #2 costs ₹0, #1 costs ₹10
        At ₹1,85,58,166: #2 costs ₹0, #1 costs ₹0
      After a rise of ₹15,00,001, use #1.
        At ₹3,00,00,000: #2 costs ₹1,70,780, #1 costs ₹4,76,210
        At ₹3,00,00,001: #2 can't be used, #1 costs ₹4,76,210

The note has the nearest change in each direction, moving one figure at a time. `--spread` is how far
turnover may move either way, from 1 to 100 percent, and is 50 by default. Each deduction is searched
over every amount that can be entered.

The exit code is 1 for a mistake in a file, 2 for a wrong option or a file that can't be read, and 3
if the report couldn't all be written, or the clients file changed while it was.

## The schemes file
Start from [examples/schemes.txt](examples/schemes.txt), which is an illustration and not the law.
Each line is a setting, or a comment that starts with `#`. Semicolons separate a list, and `none` is
an empty one. The file begins by declaring its `tags:` and `deductions:`, if it has any. Then each
`scheme: NAME` is followed by its settings. `profit` and `bands` are required, or else `like`.

| Setting | Meaning |
|-|-|
| `like: NAME` | Start from a copy of an earlier scheme. Each later setting replaces the copied one whole. |
| `requires: resident; senior` | The client needs all of these tags. |
| `excludes: opted-out` | The client can have none of these. |
| `turnover limit: 2,00,00,000; 3,00,00,000 if cash is at most 5%` | The client has to meet one of these. |
| `profit: books` | Turnover, less the cost of goods and expenses. Or `8% of turnover`, or `8% of cash and 6% of digital`. |
| `allows: 80C up to 1,50,000; donations` | The deductions that count, each with a cap or without. |
| `bands: 5% above 4,00,000; 10% above 8,00,000` | Each rate applies up to the next threshold. |
| `rebate: 60,000 if income is at most 12,00,000; with relief` | Comes off the tax. Relief is optional. |
| `surcharge: 10% above 50,00,000; 15% above 1,00,00,000; with relief` | A share of all the tax, once income is above the threshold. Rates can't fall. |
| `cess: 4%` | A share of the tax and surcharge. |
| `round income: nearest 10` | `nearest`, `down` or `up`, to a multiple of 1 to 1,000. The steps are named below. |

Amounts are whole rupees up to 1,000 crore, with or without commas. Rates have up to two decimals.

## The clients file
A CSV file, like [examples/clients.csv](examples/clients.csv), with the columns `name`, `tags`,
`turnover`, `cash receipts`, `cost of goods`, `expenses` and `other income`, and one for each
deduction that anyone claims. Only tags and deductions may be blank.

## The order of calculation
Each step is exact, and is then rounded once: to the nearest rupee, with a half going up, unless the
scheme has the setting in brackets.

1. Count the profit (`round profit`).
2. Add other income, and take off the allowed deductions, down to nothing (`round income`).
3. Add up the tax on the bands (`round band tax`).
4. Take off the rebate, or apply its relief.
5. Add the surcharge (`round surcharge`), and apply its relief.
6. Add the cess (`round cess`).
7. That's the tax payable (`round payable`).

Relief holds the tax at its step down to what it would be at the threshold, plus the income above it.

## How sure the answers are
The tax is calculated in three ways. The *plain* version, in src/tax.stet, defines every amount. A
report uses two faster ones: *whole-number* code for the worked comparison and the switching points,
and *vector* code for the table of outcomes and the search.

**Proved,** for the schemes and figures as they were read:
- The scheme that's chosen on today's figures is one that the client is eligible for, and one is
  chosen whenever there is any. Of the amounts that were calculated, no eligible scheme's is lower.
  The same goes for the comparison on each side of a switching point.
- The plain calculation's taxable income and tax payable follow the formula in src/formula.stet.
- The whole-number code's way of rounding an amount gives what that formula's does.
- By that formula, tax is never negative, never falls as income rises, never rises with a deduction,
  and moves only one way with turnover. The search relies on this to skip ahead.

**Checked on every run,** which stops if a check fails:
- Each amount payable in a worked comparison comes from both the vector and the whole-number code.
- Each switching point is calculated in whole numbers on both sides, a rupee apart. The advice has to
  be today's on one side, and different on the other.

**Only tested:**
- That the whole-number and vector code match the plain version. They share the tables that are
  prepared for a scheme, so the check above can't find a slip in those. The tests compare each with
  the plain version, and whole reports with a slow one that's built on it.
- The choice of scheme in the table of outcomes, and that the client is eligible for it there.
- That the search misses no nearer switching point. It's compared with trying every rupee.
- Reading the two files, and the report's wording.

## Speed
The vector code takes 16 outcomes or points of a search at a time. These are for full reports on four
cores of an AMD EPYC, with AVX-512. With AVX2, the calculation takes about a quarter longer.

| Clients | Schemes | Report | Into a file | Into a pipe | Memory |
|-|-|-|-|-|-|
| 500,000 | The example's six | 1.6 GB | 0.26 s | 0.5 s | 4.2 MB |
| 2,000 | Those and two near copies | 7.8 MB | 3 ms | 4 ms | 3.3 MB |

Memory doesn't grow with the number of clients, unless the file comes from a pipe, or has a mistake
or a line break inside a cell. Then it's held whole. The cores take turns to print, so on a machine
that's short of them, set `STET_CORES` to the number that are free.

The search is slowest when the best two schemes cost the same over a long range, and differ in more
than their deductions. It then has to try nearly every rupee. That's about 0.03 s for each crore
searched, and a minute for the largest turnover with `--spread 100`.
