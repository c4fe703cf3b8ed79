== Asha ==
Advice: #2 New regime, presumptive, with tax of ₹78,000. That's ₹21,840 less than #1.

#1  New regime, books                         ₹99,840
#2  New regime, presumptive                   ₹78,000
#3  Old regime, books                       ₹1,99,680
#4  Old regime, presumptive                 ₹1,56,000
#5  Old regime for seniors, books        not eligible  isn't tagged senior
#6  Old regime for seniors, presumptive  not eligible  isn't tagged senior

Working, in ₹            #1         #2         #3         #4
Profit            14,00,000  12,60,000  14,00,000  12,60,000
Other income         40,000     40,000     40,000     40,000
Deductions                0          0  -1,75,000  -1,75,000
Taxable income    14,40,000  13,00,000  12,65,000  11,25,000
Tax on the bands     96,000     75,000   1,92,000   1,50,000
Cess                  3,840      3,000      7,680      6,000
Tax payable          99,840     78,000   1,99,680   1,56,000

#1 profit: 1,80,00,000 turnover - 1,53,00,000 goods - 13,00,000 expenses
#1 bands:  5% of 4,00,000 + 10% of 4,00,000 + 15% of 2,40,000
#2 profit: 8% of 90,00,000 cash + 6% of 90,00,000 digital
#2 bands:  5% of 4,00,000 + 10% of 4,00,000 + 15% of 1,00,000
#3 profit: 1,80,00,000 turnover - 1,53,00,000 goods - 13,00,000 expenses
#3 bands:  5% of 2,50,000 + 20% of 5,00,000 + 30% of 2,65,000
#4 profit: 8% of 90,00,000 cash + 6% of 90,00,000 digital
#4 bands:  5% of 2,50,000 + 20% of 5,00,000 + 30% of 1,25,000

How far each figure can move, by itself, before the advice changes
Turnover, now ₹1,80,00,000: the advice holds from ₹1,65,00,000 to ₹2,00,00,000.
  After a fall of ₹15,99,974, use #1, which costs the same and is listed first.
    At ₹1,64,00,027: #2 costs ₹0, #1 costs ₹10
    At ₹1,64,00,026: #2 costs ₹0, #1 costs ₹0
  After a rise of ₹20,00,001, use #1.
    At ₹2,00,00,000: #2 costs ₹99,840, #1 costs ₹1,53,920
    At ₹2,00,00,001: #2 can't be used, #1 costs ₹1,53,920
  #2 needs turnover of at most ₹2,00,00,000, or at most ₹3,00,00,000 if cash is at most 5%.
  Cash is 50% of turnover, and is taken to keep that share.
80C, now ₹1,50,000: no amount changes the advice.
80D, now ₹25,000: no amount changes the advice.
home loan, now ₹0: no amount changes the advice.
donations, now ₹0: the advice holds from ₹0 to ₹3,00,000.
  After a rise of ₹3,12,526, use #4.
    At ₹3,12,525: #2 costs ₹78,000, #4 costs ₹78,000
    At ₹3,12,526: #2 costs ₹78,000, #4 costs ₹77,990

Year-end outcomes: the tax in ₹, and the scheme to use
Turnover           0% deductions  50% deductions  100% deductions  150% deductions  200% deductions
90,00,000    -50%           0 #1            0 #1             0 #1             0 #1             0 #1
1,08,00,000  -40%           0 #1            0 #1             0 #1             0 #1             0 #1
1,26,00,000  -30%           0 #1            0 #1             0 #1             0 #1             0 #1
1,44,00,000  -20%           0 #1            0 #1             0 #1             0 #1             0 #1
1,62,00,000  -10%           0 #1            0 #1             0 #1             0 #1             0 #1
1,80,00,000   +0%      78,000 #2       78,000 #2        78,000 #2        78,000 #2        78,000 #2
1,98,00,000  +10%      97,660 #2       97,660 #2        97,660 #2        97,660 #2        97,660 #2
2,16,00,000  +20%    2,03,840 #1     2,03,840 #1      2,03,840 #1      2,03,840 #1      2,03,840 #1
2,34,00,000  +30%    2,73,000 #1     2,73,000 #1      2,73,000 #1      2,73,000 #1      2,73,000 #1
2,52,00,000  +40%    3,49,440 #1     3,49,440 #1      3,49,440 #1      3,49,440 #1      3,49,440 #1
2,70,00,000  +50%    4,33,680 #1     4,33,680 #1      4,33,680 #1      4,33,680 #1      4,33,680 #1
#2 is the advice in 10 of these 55. It can't be used in 20.

