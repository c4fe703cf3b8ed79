== Gita ==
Advice: #1 Books, with tax of ₹10,400. No other scheme is open.

#1  Books         ₹10,400
#2  Digital  not eligible  takes too much in cash

Working, in ₹            #1
Profit            12,10,000
Taxable income    12,10,000
Tax on the bands     61,500
Rebate relief       -51,500
Cess                    400
Tax payable          10,400

#1 profit: 90,00,000 turnover - 72,00,000 goods - 5,90,000 expenses
#1 bands:  5% of 4,00,000 + 10% of 4,00,000 + 15% of 10,000

How far each figure can move, by itself, before the advice changes
Turnover, now ₹90,00,000: the advice holds from ₹67,50,000 to ₹1,00,00,000.
  The search stopped at ₹67,50,000, the end of the spread.
  After a rise of ₹10,00,001, no scheme can be used.
    At ₹1,00,00,000: #1 costs ₹95,160
    At ₹1,00,00,001: #1 can't be used
  #1 needs turnover of at most ₹1,00,00,000.

Year-end outcomes: the tax in ₹, and the scheme to use
Turnover           100% deductions
67,50,000    -25%             0 #1
72,00,000    -20%             0 #1
76,50,000    -15%             0 #1
81,00,000    -10%             0 #1
85,50,000     -5%             0 #1
90,00,000     +0%        10,400 #1
94,50,000     +5%        78,000 #1
99,00,000    +10%        92,040 #1
1,03,50,000  +15%        no scheme
1,08,00,000  +20%        no scheme
1,12,50,000  +25%        no scheme
#1 is the advice in 8 of these 11. It can't be used in 3.

