== Asha Kirana Stores ==
Advice: #2 New regime, presumptive, with tax of ₹78,000. That's ₹21,840 less than #1.

#1  New regime, books                         ₹99,840
#2  New regime, presumptive                   ₹78,000
#3  Old regime, books                       ₹1,99,680
#4  Old regime, presumptive                 ₹1,56,000
#5  Old regime for seniors, books        not eligible  isn't tagged senior
#6  Old regime for seniors, presumptive  not eligible  isn't tagged senior

Working, in ₹            #1         #2         #3         #4
Profit            14,00,000  12,60,000  14,00,000  12,60,000
Other income         40,000     40,000     40,000     40,000
Deductions                0          0  -1,75,000  -1,75,000
Taxable income    14,40,000  13,00,000  12,65,000  11,25,000
Tax on the bands     96,000     75,000   1,92,000   1,50,000
Cess                  3,840      3,000      7,680      6,000
Tax payable          99,840     78,000   1,99,680   1,56,000

#1 profit: 1,80,00,000 turnover - 1,53,00,000 goods - 13,00,000 expenses
#1 bands:  5% of 4,00,000 + 10% of 4,00,000 + 15% of 2,40,000
#2 profit: 8% of 90,00,000 cash + 6% of 90,00,000 digital
#2 bands:  5% of 4,00,000 + 10% of 4,00,000 + 15% of 1,00,000
#3 profit: 1,80,00,000 turnover - 1,53,00,000 goods - 13,00,000 expenses
#3 bands:  5% of 2,50,000 + 20% of 5,00,000 + 30% of 2,65,000
#4 profit: 8% of 90,00,000 cash + 6% of 90,00,000 digital
#4 bands:  5% of 2,50,000 + 20% of 5,00,000 + 30% of 1,25,000

How far each figure can move, by itself, before the advice changes
Turnover, now ₹1,80,00,000: the advice holds from ₹1,64,00,027 to ₹2,00,00,000.
  After a fall of ₹15,99,974, use #1, which costs the same and is listed first.
    At ₹1,64,00,027: #2 costs ₹0, #1 costs ₹10
    At ₹1,64,00,026: #2 costs ₹0, #1 costs ₹0
  After a rise of ₹20,00,001, use #1.
    At ₹2,00,00,000: #2 costs ₹99,840, #1 costs ₹1,53,920
    At ₹2,00,00,001: #2 can't be used, #1 costs ₹1,53,920
  #2 needs turnover of at most ₹2,00,00,000, or at most ₹3,00,00,000 if cash is at most 5%.
  Cash is 50% of turnover, and is taken to keep that share.
80C, now ₹1,50,000: no amount changes the advice.
80D, now ₹25,000: no amount changes the advice.
home loan, now ₹0: no amount changes the advice.
donations, now ₹0: the advice holds from ₹0 to ₹3,12,525.
  After a rise of ₹3,12,526, use #4.
    At ₹3,12,525: #2 costs ₹78,000, #4 costs ₹78,000
    At ₹3,12,526: #2 costs ₹78,000, #4 costs ₹77,990

Year-end outcomes: the tax in ₹, and the scheme to use
Turnover           0% deductions  50% deductions  100% deductions  150% deductions  200% deductions
90,00,000    -50%           0 #1            0 #1             0 #1             0 #1             0 #1
1,08,00,000  -40%           0 #1            0 #1             0 #1             0 #1             0 #1
1,26,00,000  -30%           0 #1            0 #1             0 #1             0 #1             0 #1
1,44,00,000  -20%           0 #1            0 #1             0 #1             0 #1             0 #1
1,62,00,000  -10%           0 #1            0 #1             0 #1             0 #1             0 #1
1,80,00,000   +0%      78,000 #2       78,000 #2        78,000 #2        78,000 #2        78,000 #2
1,98,00,000  +10%      97,660 #2       97,660 #2        97,660 #2        97,660 #2        97,660 #2
2,16,00,000  +20%    2,03,840 #1     2,03,840 #1      2,03,840 #1      2,03,840 #1      2,03,840 #1
2,34,00,000  +30%    2,73,000 #1     2,73,000 #1      2,73,000 #1      2,73,000 #1      2,73,000 #1
2,52,00,000  +40%    3,49,440 #1     3,49,440 #1      3,49,440 #1      3,49,440 #1      3,49,440 #1
2,70,00,000  +50%    4,33,680 #1     4,33,680 #1      4,33,680 #1      4,33,680 #1      4,33,680 #1
#2 is the advice in 10 of these 55. It can't be used in 20.

== Bashir Mobiles ==
Advice: #2 New regime, presumptive, with tax of ₹1,51,840. That's ₹1,05,560 less than #4.

#1  New regime, books                       ₹4,05,600
#2  New regime, presumptive                 ₹1,51,840
#3  Old regime, books                       ₹5,60,040
#4  Old regime, presumptive                 ₹2,57,400
#5  Old regime for seniors, books        not eligible  isn't tagged senior
#6  Old regime for seniors, presumptive  not eligible  isn't tagged senior

Working, in ₹            #1         #2         #3         #4
Profit            27,00,000  17,30,000  27,00,000  17,30,000
Deductions                0          0  -2,80,000  -2,80,000
Taxable income    27,00,000  17,30,000  24,20,000  14,50,000
Tax on the bands   3,90,000   1,46,000   5,38,500   2,47,500
Cess                 15,600      5,840     21,540      9,900
Tax payable        4,05,600   1,51,840   5,60,040   2,57,400

#1 profit: 2,85,00,000 turnover - 2,42,00,000 goods - 16,00,000 expenses
#1 bands:  5% of 4,00,000 + 10% of 4,00,000 + 15% of 4,00,000 + 20% of 4,00,000 + 25% of 4,00,000 + 30% of 3,00,000
#2 profit: 8% of 10,00,000 cash + 6% of 2,75,00,000 digital
#2 bands:  5% of 4,00,000 + 10% of 4,00,000 + 15% of 4,00,000 + 20% of 1,30,000
#3 profit: 2,85,00,000 turnover - 2,42,00,000 goods - 16,00,000 expenses
#3 bands:  5% of 2,50,000 + 20% of 5,00,000 + 30% of 14,20,000
#4 profit: 8% of 10,00,000 cash + 6% of 2,75,00,000 digital
#4 bands:  5% of 2,50,000 + 20% of 5,00,000 + 30% of 4,50,000

How far each figure can move, by itself, before the advice changes
Turnover, now ₹2,85,00,000: the advice holds from ₹1,85,58,167 to ₹3,00,00,000.
  After a fall of ₹99,41,834, use #1, which costs the same and is listed first.
    At ₹1,85,58,167: #2 costs ₹0, #1 costs ₹10
    At ₹1,85,58,166: #2 costs ₹0, #1 costs ₹0
  After a rise of ₹15,00,001, use #1.
    At ₹3,00,00,000: #2 costs ₹1,70,780, #1 costs ₹4,76,210
    At ₹3,00,00,001: #2 can't be used, #1 costs ₹4,76,210
  #2 needs turnover of at most ₹2,00,00,000, or at most ₹3,00,00,000 if cash is at most 5%.
  Cash is 3.51% of turnover, and is taken to keep that share.
80C, now ₹1,00,000: no amount changes the advice.
80D, now ₹0: no amount changes the advice.
home loan, now ₹1,80,000: no amount changes the advice.
donations, now ₹0: the advice holds from ₹0 to ₹3,38,355.
  After a rise of ₹3,38,356, use #4.
    At ₹3,38,355: #2 costs ₹1,51,840, #4 costs ₹1,51,840
    At ₹3,38,356: #2 costs ₹1,51,840, #4 costs ₹1,51,830

Year-end outcomes: the tax in ₹, and the scheme to use
Turnover           0% deductions  50% deductions  100% deductions  150% deductions  200% deductions
1,42,50,000  -50%           0 #1            0 #1             0 #1             0 #1             0 #1
1,71,00,000  -40%           0 #1            0 #1             0 #1             0 #1             0 #1
1,99,50,000  -30%      11,440 #2       11,440 #2        11,440 #2        11,440 #2        11,440 #2
2,28,00,000  -20%      91,100 #2       91,100 #2        91,100 #2        91,100 #2        91,100 #2
2,56,50,000  -10%    1,18,090 #2     1,18,090 #2      1,18,090 #2      1,18,090 #2      1,18,090 #2
2,85,00,000   +0%    1,51,840 #2     1,51,840 #2      1,51,840 #2      1,51,840 #2      1,51,840 #2
3,13,50,000  +10%    5,39,760 #1     5,39,760 #1      5,39,760 #1      5,39,760 #1      5,39,760 #1
3,42,00,000  +20%    6,73,920 #1     6,73,920 #1      6,73,920 #1      6,73,920 #1      6,73,920 #1
3,70,50,000  +30%    8,08,080 #1     8,08,080 #1      8,08,080 #1      8,08,080 #1      8,08,080 #1
3,99,00,000  +40%    9,42,240 #1     9,42,240 #1      9,42,240 #1      9,42,240 #1      9,42,240 #1
4,27,50,000  +50%   10,76,400 #1    10,76,400 #1     10,76,400 #1     10,76,400 #1     10,76,400 #1
#2 is the advice in 20 of these 55. It can't be used in 25.

== Chitra Textiles ==
Advice: #5 Old regime for seniors, books, with tax of ₹12,12,640. That's ₹35,360 less than #1.

#1  New regime, books                      ₹12,48,000
#2  New regime, presumptive              not eligible  is tagged opted-out
#3  Old regime, books                    not eligible  is tagged senior
#4  Old regime, presumptive              not eligible  is tagged senior
#5  Old regime for seniors, books          ₹12,12,640
#6  Old regime for seniors, presumptive  not eligible  is tagged opted-out

Working, in ₹            #1         #5
Profit            51,00,000  51,00,000
Other income         20,000     20,000
Deductions                0  -6,00,000
Taxable income    51,20,000  45,20,000
Tax on the bands  11,16,000  11,66,000
Surcharge          1,11,600          0
Surcharge relief    -27,600          0
Cess                 48,000     46,640
Tax payable       12,48,000  12,12,640

#1 profit: 3,20,00,000 turnover - 2,40,00,000 goods - 29,00,000 expenses
#1 bands:  5% of 4,00,000 + 10% of 4,00,000 + 15% of 4,00,000 + 20% of 4,00,000 + 25% of 4,00,000 + 30% of 27,20,000
#5 profit: 3,20,00,000 turnover - 2,40,00,000 goods - 29,00,000 expenses
#5 bands:  5% of 2,00,000 + 20% of 5,00,000 + 30% of 35,20,000

How far each figure can move, by itself, before the advice changes
Turnover, now ₹3,20,00,000: the advice holds from ₹3,18,05,737 to ₹3,43,73,696.
  After a fall of ₹1,94,264, use #1, which costs the same and is listed first.
    At ₹3,18,05,737: #5 costs ₹11,97,490, #1 costs ₹11,97,500
    At ₹3,18,05,736: #5 costs ₹11,97,490, #1 costs ₹11,97,490
  After a rise of ₹23,73,697, use #1, which costs the same and is listed first.
    At ₹3,43,73,696: #5 costs ₹14,80,360, #1 costs ₹14,80,370
    At ₹3,43,73,697: #5 costs ₹14,80,370, #1 costs ₹14,80,370
80C, now ₹1,50,000: the advice holds from ₹36,686 up.
  After a fall of ₹1,13,315, use #1, which costs the same and is listed first.
    At ₹36,686: #5 costs ₹12,47,990, #1 costs ₹12,48,000
    At ₹36,685: #5 costs ₹12,48,000, #1 costs ₹12,48,000
80D, now ₹50,000: no amount changes the advice.
home loan, now ₹2,00,000: the advice holds from ₹86,686 up.
  After a fall of ₹1,13,315, use #1, which costs the same and is listed first.
    At ₹86,686: #5 costs ₹12,47,990, #1 costs ₹12,48,000
    At ₹86,685: #5 costs ₹12,48,000, #1 costs ₹12,48,000
donations, now ₹2,00,000: the advice holds from ₹86,686 up.
  After a fall of ₹1,13,315, use #1, which costs the same and is listed first.
    At ₹86,686: #5 costs ₹12,47,990, #1 costs ₹12,48,000
    At ₹86,685: #5 costs ₹12,48,000, #1 costs ₹12,48,000

Year-end outcomes: the tax in ₹, and the scheme to use
Turnover           0% deductions  50% deductions  100% deductions  150% deductions  200% deductions
1,60,00,000  -50%           0 #1            0 #1             0 #1             0 #1             0 #1
1,92,00,000  -40%    1,91,360 #1     1,91,360 #1      1,91,360 #1      1,83,040 #5      1,51,840 #5
2,24,00,000  -30%    4,11,840 #1     4,11,840 #1      4,11,840 #1      4,11,840 #1      4,01,440 #5
2,56,00,000  -20%    6,61,440 #1     6,61,440 #1      6,61,440 #1      6,61,440 #1      6,51,040 #5
2,88,00,000  -10%    9,11,040 #1     9,11,040 #1      9,11,040 #1      9,11,040 #1      9,00,640 #5
3,20,00,000   +0%   12,48,000 #1    12,48,000 #1     12,12,640 #5     11,81,440 #5     11,50,240 #5
3,52,00,000  +10%   15,51,260 #1    15,51,260 #1     15,51,260 #1     15,51,260 #1     14,87,200 #5
3,84,00,000  +20%   18,25,820 #1    18,25,820 #1     18,25,820 #1     18,25,820 #1     18,14,380 #5
4,16,00,000  +30%   21,00,380 #1    21,00,380 #1     21,00,380 #1     21,00,380 #1     20,88,940 #5
4,48,00,000  +40%   23,74,940 #1    23,74,940 #1     23,74,940 #1     23,74,940 #1     23,63,500 #5
4,80,00,000  +50%   26,49,500 #1    26,49,500 #1     26,49,500 #1     26,49,500 #1     26,38,060 #5
#5 is the advice in 13 of these 55. In the worst of these where it can be used, it costs ₹2,63,120 more than the best. Between them, the gap may be wider.

