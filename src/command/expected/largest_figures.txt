== Largest ==
Advice: #1 New regime, books, with tax of ₹7,79,94,54,000. That's ₹74,90,78,850 less than #3.

#1  New regime, books                    ₹7,79,94,54,000
#2  New regime, presumptive                 not eligible  turnover is above ₹2,00,00,000
#3  Old regime, books                    ₹8,54,85,32,850
#4  Old regime, presumptive                 not eligible  turnover is above ₹2,00,00,000
#5  Old regime for seniors, books           not eligible  isn't tagged senior
#6  Old regime for seniors, presumptive     not eligible  isn't tagged senior

Working, in ₹                  #1               #3
Profit            10,00,00,00,000  10,00,00,00,000
Other income      10,00,00,00,000  10,00,00,00,000
Taxable income    20,00,00,00,000  20,00,00,00,000
Tax on the bands   5,99,95,80,000   5,99,98,12,500
Surcharge          1,49,98,95,000   2,21,99,30,625
Cess                 29,99,79,000     32,87,89,725
Tax payable        7,79,94,54,000   8,54,85,32,850

#1 profit: 10,00,00,00,000 turnover - 0 goods - 0 expenses
#1 bands:  5% of 4,00,000 + 10% of 4,00,000 + 15% of 4,00,000 + 20% of 4,00,000 + 25% of 4,00,000 + 30% of 19,99,76,00,000
#3 profit: 10,00,00,00,000 turnover - 0 goods - 0 expenses
#3 bands:  5% of 2,50,000 + 20% of 5,00,000 + 30% of 19,99,90,00,000

How far each figure can move, by itself, before the advice changes
Turnover, now ₹10,00,00,00,000: the advice holds from ₹2,00,00,001 to ₹20,00,00,00,000.
  After a fall of ₹9,98,00,00,000, use #2.
    At ₹2,00,00,001: #1 costs ₹3,90,72,54,000, #2 can't be used
    At ₹2,00,00,000: #1 costs ₹3,90,72,54,000, #2 costs ₹3,90,00,78,000
  The search stopped at ₹20,00,00,00,000, the end of the spread.
80C, now ₹0: no amount changes the advice.
80D, now ₹0: no amount changes the advice.
home loan, now ₹0: no amount changes the advice.
donations, now ₹0: the advice holds from ₹0 to ₹1,75,24,77,205.
  After a rise of ₹1,75,24,77,206, use #3.
    At ₹1,75,24,77,205: #1 costs ₹7,79,94,54,000, #3 costs ₹7,79,94,54,000
    At ₹1,75,24,77,206: #1 costs ₹7,79,94,54,000, #3 costs ₹7,79,94,53,990

Year-end outcomes: the tax in ₹, and the scheme to use
Turnover                   100% deductions
0                -100%   3,89,94,54,000 #1
2,00,00,00,000    -80%   4,67,94,54,000 #1
4,00,00,00,000    -60%   5,45,94,54,000 #1
6,00,00,00,000    -40%   6,23,94,54,000 #1
8,00,00,00,000    -20%   7,01,94,54,000 #1
10,00,00,00,000    +0%   7,79,94,54,000 #1
12,00,00,00,000   +20%   8,57,94,54,000 #1
14,00,00,00,000   +40%   9,35,94,54,000 #1
16,00,00,00,000   +60%  10,13,94,54,000 #1
18,00,00,00,000   +80%  10,91,94,54,000 #1
20,00,00,00,000  +100%  11,69,94,54,000 #1
#1 is the advice in 11 of these 11.

