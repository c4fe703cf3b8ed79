== Asha Kirana Stores ==
Advice: #2 New regime, presumptive, with tax of ₹78,000. That's ₹21,840 less than #1.

#1  New regime, books                         ₹99,840
#2  New regime, presumptive                   ₹78,000
#3  Old regime, books                       ₹1,99,680
#4  Old regime, presumptive                 ₹1,56,000
#5  Old regime for seniors, books        not eligible  isn't tagged senior
#6  Old regime for seniors, presumptive  not eligible  isn't tagged senior

Working, in ₹            #1         #2         #3         #4
Profit            14,00,000  12,60,000  14,00,000  12,60,000
Other income         40,000     40,000     40,000     40,000
Deductions                0          0  -1,75,000  -1,75,000
Taxable income    14,40,000  13,00,000  12,65,000  11,25,000
Tax on the bands     96,000     75,000   1,92,000   1,50,000
Cess                  3,840      3,000      7,680      6,000
Tax payable          99,840     78,000   1,99,680   1,56,000

#1 profit: 1,80,00,000 turnover - 1,53,00,000 goods - 13,00,000 expenses
#1 bands:  5% of 4,00,000 + 10% of 4,00,000 + 15% of 2,40,000
#2 profit: 8% of 90,00,000 cash + 6% of 90,00,000 digital
#2 bands:  5% of 4,00,000 + 10% of 4,00,000 + 15% of 1,00,000
#3 profit: 1,80,00,000 turnover - 1,53,00,000 goods - 13,00,000 expenses
#3 bands:  5% of 2,50,000 + 20% of 5,00,000 + 30% of 2,65,000
#4 profit: 8% of 90,00,000 cash + 6% of 90,00,000 digital
#4 bands:  5% of 2,50,000 + 20% of 5,00,000 + 30% of 1,25,000

== Bashir Mobiles ==
Advice: #2 New regime, presumptive, with tax of ₹1,51,840. That's ₹1,05,560 less than #4.

#1  New regime, books                       ₹4,05,600
#2  New regime, presumptive                 ₹1,51,840
#3  Old regime, books                       ₹5,60,040
#4  Old regime, presumptive                 ₹2,57,400
#5  Old regime for seniors, books        not eligible  isn't tagged senior
#6  Old regime for seniors, presumptive  not eligible  isn't tagged senior

Working, in ₹            #1         #2         #3         #4
Profit            27,00,000  17,30,000  27,00,000  17,30,000
Deductions                0          0  -2,80,000  -2,80,000
Taxable income    27,00,000  17,30,000  24,20,000  14,50,000
Tax on the bands   3,90,000   1,46,000   5,38,500   2,47,500
Cess                 15,600      5,840     21,540      9,900
Tax payable        4,05,600   1,51,840   5,60,040   2,57,400

#1 profit: 2,85,00,000 turnover - 2,42,00,000 goods - 16,00,000 expenses
#1 bands:  5% of 4,00,000 + 10% of 4,00,000 + 15% of 4,00,000 + 20% of 4,00,000 + 25% of 4,00,000 + 30% of 3,00,000
#2 profit: 8% of 10,00,000 cash + 6% of 2,75,00,000 digital
#2 bands:  5% of 4,00,000 + 10% of 4,00,000 + 15% of 4,00,000 + 20% of 1,30,000
#3 profit: 2,85,00,000 turnover - 2,42,00,000 goods - 16,00,000 expenses
#3 bands:  5% of 2,50,000 + 20% of 5,00,000 + 30% of 14,20,000
#4 profit: 8% of 10,00,000 cash + 6% of 2,75,00,000 digital
#4 bands:  5% of 2,50,000 + 20% of 5,00,000 + 30% of 4,50,000

== Chitra Textiles ==
Advice: #1 New regime, books, with tax of ₹12,48,000. That's ₹27,040 less than #5.

#1  New regime, books                      ₹12,48,000
#2  New regime, presumptive              not eligible  is tagged opted-out
#3  Old regime, books                    not eligible  is tagged senior
#4  Old regime, presumptive              not eligible  is tagged senior
#5  Old regime for seniors, books          ₹12,75,040
#6  Old regime for seniors, presumptive  not eligible  is tagged opted-out

Working, in ₹            #1         #5
Profit            51,00,000  51,00,000
Other income         20,000     20,000
Deductions                0  -4,00,000
Taxable income    51,20,000  47,20,000
Tax on the bands  11,16,000  12,26,000
Surcharge          1,11,600          0
Surcharge relief    -27,600          0
Cess                 48,000     49,040
Tax payable       12,48,000  12,75,040

#1 profit: 3,20,00,000 turnover - 2,40,00,000 goods - 29,00,000 expenses
#1 bands:  5% of 4,00,000 + 10% of 4,00,000 + 15% of 4,00,000 + 20% of 4,00,000 + 25% of 4,00,000 + 30% of 27,20,000
#5 profit: 3,20,00,000 turnover - 2,40,00,000 goods - 29,00,000 expenses
#5 bands:  5% of 2,00,000 + 20% of 5,00,000 + 30% of 37,20,000

