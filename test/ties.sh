#!/bin/sh
# Runs the built program, $PROGRAM, on schemes that tie for crores of rupees, which is too far for
# the plain search in the other tests. So the answers here were worked out by hand.
set -e

# The twin costs the same as the usual scheme, but is written differently, so no shortcut applies.
# Its band of no tax is a rupee wide, and the next takes that back: it's cheaper for just one rupee
# of income, at 9,87,65,432.
cat > schemes.txt <<'END'
deductions: gifts

scheme: Usual
  profit: books
  allows: gifts
  bands: 50% above 0
  round band tax: down 1

scheme: Twin
  like: Usual
  bands: 50% above 0; 0% above 9,87,65,431; 100% above 9,87,65,432; 50% above 9,87,65,433
END

cat > clients.csv <<'END'
name,tags,turnover,cash receipts,cost of goods,expenses,other income,gifts
Below,,"6,00,00,000",0,0,0,0,0
Above,,"15,00,00,000",0,0,0,0,0
Far above,,"15,00,00,000",0,0,0,"10,00,00,000",0
END

"$PROGRAM" schemes.txt clients.csv --spread 100 | grep -e '^==' -e ', now ' -e '^    At' > notes
diff - notes <<'END'
== Below ==
Turnover, now ₹6,00,00,000: the advice holds from ₹0 to ₹9,87,65,431.
    At ₹9,87,65,431: #1 costs ₹4,93,82,715, #2 costs ₹4,93,82,715
    At ₹9,87,65,432: #1 costs ₹4,93,82,716, #2 costs ₹4,93,82,715
gifts, now ₹0: no amount changes the advice.
== Above ==
Turnover, now ₹15,00,00,000: the advice holds from ₹9,87,65,433 to ₹30,00,00,000.
    At ₹9,87,65,433: #1 costs ₹4,93,82,716, #2 costs ₹4,93,82,716
    At ₹9,87,65,432: #1 costs ₹4,93,82,716, #2 costs ₹4,93,82,715
gifts, now ₹0: the advice holds from ₹0 to ₹5,12,34,567.
    At ₹5,12,34,567: #1 costs ₹4,93,82,716, #2 costs ₹4,93,82,716
    At ₹5,12,34,568: #1 costs ₹4,93,82,716, #2 costs ₹4,93,82,715
== Far above ==
Turnover, now ₹15,00,00,000: the advice holds from ₹0 to ₹30,00,00,000.
gifts, now ₹0: the advice holds from ₹0 to ₹15,12,34,567.
    At ₹15,12,34,567: #1 costs ₹4,93,82,716, #2 costs ₹4,93,82,716
    At ₹15,12,34,568: #1 costs ₹4,93,82,716, #2 costs ₹4,93,82,715
END

# The spread ends at 9,60,00,000, and the advice holds at the nearest crore too. But it doesn't at
# one rupee between them, so that end goes inward.
head -n 2 clients.csv > below.csv
"$PROGRAM" schemes.txt below.csv --spread 60 --round 1,00,00,000 > report
grep -qx 'Turnover, now ₹6,00,00,000: the advice holds from ₹2,00,00,000 to ₹9,00,00,000.' report
