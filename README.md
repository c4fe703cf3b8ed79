# Two Ways to Be Taxed

`twoways` is a command for a tax consultant whose clients may choose between tax schemes. You describe
the schemes in one file, and give each client's figures in another. It calculates each client's income
tax under every scheme that they can use, and advises the cheapest. It then finds how far their
turnover or deductions can move before that advice changes.

Today's tax under each scheme, and the choice among them, are proved to be right for the files as they
were read. The ranges and the table of outcomes are proved on one assumption. Most of the reading and
printing is only tested. [How sure the answers are](#how-sure-the-answers-are) has the details.

## A first example
[examples/first_schemes.txt](examples/first_schemes.txt) has two schemes. One taxes the profit in the
books, and the other presumes a profit of 8% of turnover.

```
scheme: Books
  profit: books
  bands: 10% above 4,00,000

scheme: Presumptive
  turnover limit: 1,00,00,000
  profit: 8% of turnover
  bands: 10% above 4,00,000
```

[examples/first_client.csv](examples/first_client.csv) has one shopkeeper's figures, in rupees.

```
name,tags,turnover,cash receipts,cost of goods,expenses,other income
Meera Stores,,8000000,2000000,6400000,800000,0
```

From the top of this project, build the program and give it both files.

```sh
stet build -o tmp/twoways
tmp/twoways examples/first_schemes.txt examples/first_client.csv
```

It prints this report.

```
== Meera Stores ==
Advice: #2 Presumptive, with tax of ₹24,000. That's ₹16,000 less than #1.

#1  Books        ₹40,000
#2  Presumptive  ₹24,000

Working, in ₹           #1        #2
Profit            8,00,000  6,40,000
Taxable income    8,00,000  6,40,000
Tax on the bands    40,000    24,000
Tax payable         40,000    24,000

#1 profit: 80,00,000 turnover - 64,00,000 goods - 8,00,000 expenses
#1 bands:  10% of 4,00,000
#2 profit: 8% of 20,00,000 cash + 8% of 60,00,000 digital
#2 bands:  10% of 2,40,000

How far each figure can move, by itself, before the advice changes
Turnover, now ₹80,00,000: the advice holds from ₹66,66,721 to ₹1,00,00,000.
  After a fall of ₹13,33,280, use #1, which costs the same and is listed first.
    At ₹66,66,721: #2 costs ₹13,334, #1 costs ₹13,335
    At ₹66,66,720: #2 costs ₹13,334, #1 costs ₹13,334
  After a rise of ₹20,00,001, use #1.
    At ₹1,00,00,000: #2 costs ₹40,000, #1 costs ₹80,000
    At ₹1,00,00,001: #2 can't be used, #1 costs ₹80,000
  #2 needs turnover of at most ₹1,00,00,000.

Year-end outcomes: the tax in ₹, and the scheme to use
Turnover           100% deductions
40,00,000    -50%             0 #1
48,00,000    -40%             0 #1
56,00,000    -30%             0 #1
64,00,000    -20%         8,000 #1
72,00,000    -10%        17,600 #2
80,00,000     +0%        24,000 #2
88,00,000    +10%        30,400 #2
96,00,000    +20%        36,800 #2
1,04,00,000  +30%        88,000 #1
1,12,00,000  +40%      1,04,000 #1
1,20,00,000  +50%      1,20,000 #1
#2 is the advice in 4 of these 11. It can't be used in 3. In the worst of these where it can be used, it costs ₹4,800 more than the best. Between them, the gap may be wider.
```

So Meera should use the presumptive scheme, which saves her ₹16,000. That stays the advice while her
turnover is from ₹66,66,721 to ₹1,00,00,000. A rupee below that the books cost the same, and above it
she can't use the scheme.

## Running it
The command takes a [schemes file](#the-schemes-file), a [clients file](#the-clients-file) and any
options. The rest of this page uses a fuller example, with six schemes.

    tmp/twoways examples/schemes.txt examples/clients.csv
    tmp/twoways examples/schemes.txt examples/clients.csv --spread 20
    tmp/twoways examples/schemes.txt examples/clients.csv --round 1,00,000
    tmp/twoways examples/schemes.txt examples/present.csv --summary --worth 25,000

`--spread` is how far turnover may move either way, from 1 to 100 percent, and is 50 by default.
`--round` gives the ranges in [round figures](#round-figures), and `--summary` prints
[a row for each client](#the-summary) in place of the report.

The exit code is 1 for a mistake in a file, 2 for a wrong option or a file that can't be read, and 3
if the report couldn't all be written, or the clients file's size or time changed while it was.

## The report
Each client gets the advice, a worked comparison, a note on how far each figure can move, and a table
of year-end outcomes. [examples/report.txt](examples/report.txt) is a whole report. A tie goes to the
scheme that's listed first, so the advice can change where two cost the same, as it does in this note.

    Turnover, now ₹2,85,00,000: the advice holds from ₹1,85,58,167 to ₹3,00,00,000.
      After a fall of ₹99,41,834, use #1, which costs the same and is listed first.
        At ₹1,85,58,167: #2 costs ₹0, #1 costs ₹10
        At ₹1,85,58,166: #2 costs ₹0, #1 costs ₹0
      After a rise of ₹15,00,001, use #1.
        At ₹3,00,00,000: #2 costs ₹1,70,780, #1 costs ₹4,76,210
        At ₹3,00,00,001: #2 can't be used, #1 costs ₹4,76,210
      #2 needs turnover of at most ₹2,00,00,000, or at most ₹3,00,00,000 if cash is at most 5%.
      Cash is 3.51% of turnover, and is taken to keep that share.

The note has the nearest change in each direction, moving one figure at a time. Turnover is searched
over the spread, and each deduction over every amount that can be entered.

If the advised scheme has turnover limits, the note gives them all, in the order written, whether or
not the search reaches one. If one has a condition on cash, and the client has some turnover, it also
gives their share of cash, rounded up to two decimals. A condition of 100% counts as none.

The line under the table gives the most that today's advice loses in the table's own outcomes, if it
loses in any. It may lose more between them. **The advice can lose between two rows even where the
table shows no loss,** so read the note for the nearest change. This client is told that "#1 is the
advice in 11 of these 11", but their note shows #1 costing ₹31,200 more than #2 at ₹2,00,00,000.

    E,resident,30000000,15000000,24900000,1800000,0,,,,

A client with a present scheme also gets one of these lines under the advice.

    Now on #3: changing saves ₹1,21,680.
    Now on #2: changing saves nothing.
    Now on #2, which can't be used.

## Round figures
`--round AMOUNT` shows each end of a "the advice holds from" line as the nearest multiple of that
amount, with a half going up. Everything else stays exact. The amount is at least 1, and the option
can't be used with `--summary`. With `--round 1,00,000`, the first line of the note above becomes
this.

    Turnover, now ₹2,85,00,000: the advice holds from ₹1,86,00,000 to ₹3,00,00,000.

**An end is never rounded to where the advice doesn't hold.** Asha's holds from ₹1,64,00,027, and is
wrong at the nearest lakh, so she's told the next one toward today's figure.

    Turnover, now ₹1,80,00,000: the advice holds from ₹1,65,00,000 to ₹2,00,00,000.

An end of the spread is rounded outward if a further search shows that the advice holds that far, but
never to more than twice today's turnover.

**A range always has today's figure in it.** An end may be rounded to that figure, but stays exact if
it would be rounded past it. This is Chitra's, with `--round 25,00,000`.

    Turnover, now ₹3,20,00,000: the advice holds from ₹3,18,05,737 to ₹3,25,00,000.

## The summary
`--summary` prints CSV in place of the report, with a row for each client. `--worth AMOUNT` is the
largest saving that isn't worth changing for, and is 0 by default. It needs `--summary`. This is the
summary of [examples/present.csv](examples/present.csv), with `--worth 25,000`.

    name,present scheme,present tax,cheapest scheme,cheapest tax,saving,action,turnover from,turnover to,80C from,80C to,80D from,80D to,home loan from,home loan to,donations from,donations to
    Asha Kirana Stores,"New regime, books",99840,"New regime, presumptive",78000,21840,keep,17409636,18253160,,,,,,,,327715
    Bashir Mobiles,"Old regime, presumptive",257400,"New regime, presumptive",151840,105560,change,,30000000,,,,,,,,418475
    Chitra Textiles,"Old regime, books",,"Old regime for seniors, books",1212640,,must change,31668337,34517296,,,,,6526,,6526,
    Deepa Hardware,,,"New regime, books",0,,choose,,9558198,,,,,,,,
    Eastern Exports,"New regime, books",,,,,no scheme,,,,,,,,,,

The cheapest scheme is the report's advice, and the saving is the present tax less the cheapest. A
scheme, tax or saving that doesn't exist is blank. The action is the first of these that applies.

| Action | When | The client is then on |
|-|-|-|
| `no scheme` | They can use none. | Nothing |
| `choose` | They have no present scheme. | The cheapest |
| `must change` | They can't use their present scheme. | The cheapest |
| `change` | The saving is more than `--worth`. | The cheapest |
| `keep` | Otherwise. | Their present scheme |

That decision *stands* wherever they can use that scheme, and none that they can use saves more than
`--worth` against it, so a tie never ends it. `no scheme` stands while they can use none. `from` and
`to` are the ends of the unbroken run around today's figure over which it stands, moving one figure at
a time as the note does. An end is blank if the decision stands as far as the search goes.

So Asha could save ₹21,840, which isn't worth a call. That stays so while her turnover is from
₹1,74,09,636 to ₹1,82,53,160, or while her donations are at most ₹3,27,715.

## The schemes file
Start from [examples/schemes.txt](examples/schemes.txt), which is an illustration and not the law.
Each line is a setting, or a comment that starts with `#`, and ends with LF or CR LF. Semicolons
separate a list, and `none` is an empty one. The file begins by declaring its `tags:` and
`deductions:`, if it has any. Then each `scheme: NAME` is followed by its settings. `profit` and
`bands` are required, or else `like`.

| Setting | Meaning |
|-|-|
| `like: NAME` | Start from a copy of an earlier scheme. Each later setting replaces the copied one whole. |
| `requires: resident; senior` | The client needs all of these tags. |
| `excludes: opted-out` | The client can have none of these. A scheme that ends up requiring one of them too is a mistake. |
| `turnover limit: 2,00,00,000; 3,00,00,000 if cash is at most 5%` | The client has to meet one of these. |
| `profit: books` | Turnover, less the cost of goods and expenses. Or `8% of turnover`, or `8% of cash and 6% of digital`. |
| `allows: 80C up to 1,50,000; donations` | The deductions that count, each with a cap or without. A name can't have `up to` after its first word. |
| `bands: 5% above 4,00,000; 10% above 8,00,000` | Each rate applies up to the next threshold. |
| `rebate: 60,000 if income is at most 12,00,000; with relief` | Comes off the tax. Relief is optional. |
| `surcharge: 10% above 50,00,000; 15% above 1,00,00,000; with relief` | A share of all the tax, once income is above the threshold. Rates can't fall. |
| `cess: 4%` | A share of the tax and surcharge. |
| `round income: nearest 10` | `nearest`, `down` or `up`, to a multiple of 1 to 1,000. The steps are named below. |

Amounts are whole rupees up to 1,000 crore, with or without commas. One whose digits begin with 0,
and that isn't just 0, is a mistake in either file or as an option, and so is such a unit in a `round`
setting. Rates have up to two decimals. A rate may begin with 0, and so may `--spread`.

## The clients file
This is a CSV file, like [examples/clients.csv](examples/clients.csv). It has the columns `name`,
`tags`, `turnover`, `cash receipts`, `cost of goods`, `expenses` and `other income`, and one for each
deduction that anyone claims. It may also have `present scheme`, with a scheme's exact name. Only
tags, deductions and the present scheme may be blank.

An amount with commas needs quotes. Without them it's several cells, and is refused if the row then
has too many, or if one has a leading zero, as in 4,00,000. **Two slips still can't be noticed:**
- An unquoted 1,50,250 that happens to fill the row is read as ₹1, ₹50 and ₹250.
- A file that's cut inside its last amount is read as it stands, so 150000 may become ₹1,500.

## The order of calculation
Each step is exact, and is then rounded once: to the nearest rupee, with a half going up, unless the
scheme has the setting in brackets. A scheme can't change the order.

1. Count the profit (`round profit`).
2. Add other income, and take off the allowed deductions, down to nothing (`round income`).
3. Add up the tax on the bands (`round band tax`).
4. Take off the rebate, or apply its relief.
5. Add the surcharge (`round surcharge`), and apply its relief.
6. Add the cess (`round cess`).
7. That's the tax payable (`round payable`).

Relief holds the tax at its step down to what it would be at the threshold, plus the income above it.

In each column of the working, the lines above `Taxable income` add up to it, and those from
`Tax on the bands` down add up to `Tax payable`. An amount that's taken off has a minus sign.

    Working, in ₹            #1        #2
    Profit            -2,00,000  3,20,004
    Other income         50,000    50,000
    Unused loss        1,50,000         0
    Income rounding           0        -4
    Taxable income            0  3,70,000
    Tax on the bands          0     6,000
    Cess                      0       240
    Tax payable               0     6,240

`Unused loss` is how far profit plus other income is below nothing. `Income rounding` is what
`round income` added or took off, and `Tax rounding`, just before `Tax payable`, is the same for
`round payable`. Each is left out when it's 0 in every column. Rounding at the other four steps stays
in that step's own amount.

## How sure the answers are
A rule that's *proved* holds for every input. One that's *checked* is tested on every run, which stops
if it fails. One that's *only tested* has held on the cases that the tests try.

### What a consultant can rely on
**The working is right to the rupee.** It's proved that every line follows the order of calculation,
and that no rebate or relief adds to the tax. It's also proved that each column adds up exactly, that
the unused loss and each rounding have their own lines, and that a line is left out only if it's 0 in
every column.

**The advice is the cheapest scheme that the client can use.** It's proved that there's advice whenever
they can use any scheme, that they're eligible for it, that no scheme they can use costs less, and that
none listed earlier costs the same. It's also proved that no cell of the table advises a scheme that
they can't use in that outcome.

**Every switching point is confirmed.** Each is checked by calculating both sides, a rupee apart: the
advice has to be today's on one side, and different on the other. It's proved that the taxes and advice
on each side are right, and that they're printed only once the check has passed.

**A range in the note has today's figure in it.** That's checked before the range is rounded, and is
proved to stay so afterward. It's proved that rounding keeps both ends inside the range that it's
given, and moves each by less than `--round`. An end goes to its nearest multiple if that's inside the
range, but stays exact if that's past today's figure.

**The summary agrees with the report.** It's proved that both have the same taxes and cheapest scheme,
that the saving is the present tax less the cheapest, and that the action is the first that applies.
The action never leaves a client on a scheme that they can't use, or against which another saves more
than `--worth`. Each printed end of a range is checked. It's proved that once the check has passed, the
decision stands at that end, fails a rupee beyond it, and has today's figure on the inside.

**The share of cash is never understated.** It's proved that the calculated share is less than 0.01 of
a percentage point too high, and is within a scheme's limit just when the true share is.

**Two kinds of slip are refused.** It's proved that no report is made if a scheme requires a tag that
it also excludes, so every scheme is open at least to a client with the right tags and no turnover.
It's proved that the readers of amounts accept only what the digits say, with no needless leading zero.

### What's proved on one assumption
The table and the search use fast *vector* code, which keeps whole numbers in floats. The prover can't
show that their products are exact. So these three proofs assume that its profit and tax are the
formula's, and are read back unchanged, as src/exact_lanes.stet sets out.
- The advice holds at every rupee of each range in the note, even where `--round` takes it beyond the
  spread.
- The decision stands at every rupee of each range in the summary, and to the end of the search where
  an end is blank.
- Each cell of the table has the first of the cheapest schemes that the client can use there, and the
  formula's tax. It says "no scheme" only if there's none.

The assumption is only tested, up to the largest figures and rates, though every run checks the vector
code against each amount payable in a worked comparison. These three proofs also don't cover a schemes
file with more than 50,000 kinds of deduction, though it isn't refused.

### What's only tested
The proofs are about what's calculated from the schemes, figures and options as they were read. No
proof rules out a run that stops with an error, so it's only tested that the checks always pass. The
same goes for all of these.
- The files and options are read correctly. That covers the settings and their rates, the tags, the
  present scheme, taking each amount from the right cell, sending it through the proved readers, and
  refusing a misplaced comma. A clash of tags is reported with the right line and tag, and only where
  there is one.
- The wording is right, and each scheme, amount and sign is in the right place. The tests compare the
  whole report and summary with slow, plain versions, add up printed workings, and compare a summary of
  20,000 clients with their report.
- A range in the note reaches all the way to its switching point, or to the end of the search.
- `--round` changes nothing but the ends, and rounds the whole range that was found by the amount asked
  for. It rounds an end of the spread outward whenever it can, and shows the right figure when the
  advice doesn't hold at the nearest multiple.
- The note gives every limit of the advised scheme, and prints the share of cash where it should.
- The line under the table, the saving over the next best scheme, the terms under the working, and the
  reason why a scheme can't be used are right.
- Each client is printed once and in order, and nothing is printed if there's a mistake. A report
  that's cut short by a failed read or write ends with an error.

## Speed
The vector code takes 16 outcomes or points of a search at a time. These are for full reports on four
cores of an AMD EPYC, with AVX-512. With AVX2, the calculation takes about a quarter longer.

| Clients | Schemes | Report | Into a file | Into a pipe | Memory |
|-|-|-|-|-|-|
| 500,000 | The example's six | 1.7 GB | 0.26 s | 0.5 s | 4.2 MB |
| 2,000 | Those and two near copies | 7.9 MB | 3 ms | 4 ms | 3.3 MB |

The summary of 500,000 clients under the example's schemes is 47 MB, and takes 0.25 s and 3.5 MB.
`--round` adds about a tenth to the time of a full report.

Memory doesn't grow with the number of clients, unless the file comes from a pipe, or has a mistake
or a line break inside a cell. Then it's held whole. The cores take turns to print, so on a machine
that's short of them, set `STET_CORES` to the number that are free.

The search is slowest when the best two schemes cost the same over a long range, and differ in more
than their deductions, as a scheme and its copy without the rebate do. It then has to try nearly every
rupee, at 0.03 to 0.07 s for each crore searched. That's repeated for each scheme that ties, and for
each deduction that has no cap. One client with a turnover of 100 crore can take 7 s, or 17 s with
three such deductions, and the largest turnover takes ten times as long. The search stays exact, and
never gives up, however long it takes.

A slow tie needs no copied scheme. The example's own #1 and #3 tie over crores of turnover when the
allowed deductions come to ₹7,75,000, as three full caps and donations of ₹4,00,000 do. 2,000 such
clients with a turnover of 8 crore take 11 to 18 s, but 0.2 s with donations of ₹3,99,000.

The summary's search is as slow on such a tie. It's also that slow where a scheme saves just
`--worth` over a long range, or within a few rupees of it. Say that a copy of a scheme allows
₹2,00,000 more, which saves ₹62,400 all through the top band. Then 500,000 clients take 19 s with
`--worth 62,400`, and about a second with `--worth 65,000`.

## For a programmer
src/formula.stet states the tax as a formula, and the *plain* version in src/tax.stet calculates it
directly. A report uses faster *whole-number* code for the worked comparison and the switching points.
Both are proved to follow the formula, and "right" in the proved rules means what the plain version
gives. Keep those two files and the tests' slow models apart from the code that they check.

It's also proved that tax is never negative, never falls as income rises, never rises with a deduction,
and moves only one way with turnover, and that an amount in the report is spelled with its own digits
and Indian commas. Three of the search's shortcuts are proved too. They give the most income on which a
given tax is due and the rise in income that always adds to a tax, and rule out a later scheme with the
same rates, reliefs and rounding on at least as much income.

`stet prove --list-claims` lists every claim. `stet prove --thorough` proves them, and
`stet test --thorough --scripts` runs all the tests.
