== E ==
Advice: #1 New regime, books, with tax of ₹5,92,800. That's ₹2,41,800 less than #3.

#1  New regime, books                       ₹5,92,800
#2  New regime, presumptive              not eligible  turnover is above ₹2,00,00,000
#3  Old regime, books                       ₹8,34,600
#4  Old regime, presumptive              not eligible  turnover is above ₹2,00,00,000
#5  Old regime for seniors, books        not eligible  isn't tagged senior
#6  Old regime for seniors, presumptive  not eligible  isn't tagged senior

Working, in ₹            #1         #3
Profit            33,00,000  33,00,000
Taxable income    33,00,000  33,00,000
Tax on the bands   5,70,000   8,02,500
Cess                 22,800     32,100
Tax payable        5,92,800   8,34,600

#1 profit: 3,00,00,000 turnover - 2,49,00,000 goods - 18,00,000 expenses
#1 bands:  5% of 4,00,000 + 10% of 4,00,000 + 15% of 4,00,000 + 20% of 4,00,000 + 25% of 4,00,000 + 30% of 9,00,000
#3 profit: 3,00,00,000 turnover - 2,49,00,000 goods - 18,00,000 expenses
#3 bands:  5% of 2,50,000 + 20% of 5,00,000 + 30% of 23,00,000

How far each figure can move, by itself, before the advice changes
Turnover, now ₹3,00,00,000: the advice holds from ₹2,00,00,001 to ₹4,50,00,000.
  After a fall of ₹1,00,00,000, use #2.
    At ₹2,00,00,001: #1 costs ₹1,24,800, #2 can't be used
    At ₹2,00,00,000: #1 costs ₹1,24,800, #2 costs ₹93,600
  The search stopped at ₹4,50,00,000, the end of the spread.
80C, now ₹0: no amount changes the advice.
80D, now ₹0: no amount changes the advice.
home loan, now ₹0: no amount changes the advice.
donations, now ₹0: the advice holds from ₹0 to ₹7,75,015.
  After a rise of ₹7,75,016, use #3.
    At ₹7,75,015: #1 costs ₹5,92,800, #3 costs ₹5,92,800
    At ₹7,75,016: #1 costs ₹5,92,800, #3 costs ₹5,92,790

Year-end outcomes: the tax in ₹, and the scheme to use
Turnover           100% deductions
1,50,00,000  -50%             0 #1
1,80,00,000  -40%        62,400 #1
2,10,00,000  -30%      1,60,160 #1
2,40,00,000  -20%      2,80,800 #1
2,70,00,000  -10%      4,33,680 #1
3,00,00,000   +0%      5,92,800 #1
3,30,00,000  +10%      7,51,920 #1
3,60,00,000  +20%      9,11,040 #1
3,90,00,000  +30%     10,70,160 #1
4,20,00,000  +40%     13,52,210 #1
4,50,00,000  +50%     15,27,240 #1
#1 is the advice in 11 of these 11.

