== Hari ==
Advice: #11 At 10%, with tax of ₹100. That's ₹10 less than #10.

#1   At 20%  ₹200
#2   At 19%  ₹190
#3   At 18%  ₹180
#4   At 17%  ₹170
#5   At 16%  ₹160
#6   At 15%  ₹150
#7   At 14%  ₹140
#8   At 13%  ₹130
#9   At 12%  ₹120
#10  At 11%  ₹110
#11  At 10%  ₹100

Working, in ₹        #1     #2     #3     #4     #5     #6     #7     #8     #9    #10    #11
Profit            1,000  1,000  1,000  1,000  1,000  1,000  1,000  1,000  1,000  1,000  1,000
Taxable income    1,000  1,000  1,000  1,000  1,000  1,000  1,000  1,000  1,000  1,000  1,000
Tax on the bands    200    190    180    170    160    150    140    130    120    110    100
Tax payable         200    190    180    170    160    150    140    130    120    110    100

#1 profit: 1,000 turnover - 0 goods - 0 expenses
#1 bands:  20% of 1,000
#2 profit: 1,000 turnover - 0 goods - 0 expenses
#2 bands:  19% of 1,000
#3 profit: 1,000 turnover - 0 goods - 0 expenses
#3 bands:  18% of 1,000
#4 profit: 1,000 turnover - 0 goods - 0 expenses
#4 bands:  17% of 1,000
#5 profit: 1,000 turnover - 0 goods - 0 expenses
#5 bands:  16% of 1,000
#6 profit: 1,000 turnover - 0 goods - 0 expenses
#6 bands:  15% of 1,000
#7 profit: 1,000 turnover - 0 goods - 0 expenses
#7 bands:  14% of 1,000
#8 profit: 1,000 turnover - 0 goods - 0 expenses
#8 bands:  13% of 1,000
#9 profit: 1,000 turnover - 0 goods - 0 expenses
#9 bands:  12% of 1,000
#10 profit: 1,000 turnover - 0 goods - 0 expenses
#10 bands:  11% of 1,000
#11 profit: 1,000 turnover - 0 goods - 0 expenses
#11 bands:  10% of 1,000

How far each figure can move, by itself, before the advice changes
Turnover, now ₹1,000: the advice holds from ₹800 to ₹1,100.
  The search stopped at ₹800, the end of the spread.
  After a rise of ₹101, use #10.
    At ₹1,100: #11 costs ₹110, #10 costs ₹121
    At ₹1,101: #11 can't be used, #10 costs ₹121
  #11 needs turnover of at most ₹1,100.

Year-end outcomes: the tax in ₹, and the scheme to use
Turnover        100% deductions
800       -20%           80 #11
840       -16%           84 #11
880       -12%           88 #11
920        -8%           92 #11
960        -4%           96 #11
1,000      +0%          100 #11
1,040      +4%          104 #11
1,080      +8%          108 #11
1,120     +12%          123 #10
1,160     +16%          128 #10
1,200     +20%          132 #10
#11 is the advice in 8 of these 11. It can't be used in 3.

