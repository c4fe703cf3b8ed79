#!/bin/sh
# Runs the built program on the largest income and the largest loss that can be entered.
set -e
. "$(dirname "$0")/helpers.sh"

printf '%s\n' "$header,donations" "Largest,resident,$most,$most,0,0,$most,0" > income.csv
"$PROGRAM" "$schemes" income.csv --spread 100 > income.report

# Under #1, the bands come to 3,00,000 + 30% of 19,99,76,00,000. Surcharge adds 25%, and cess 4%.
grep -q '^Advice: #1 .* with tax of ₹7,79,94,54,000\.' income.report
adds_up income.report 1

"$PROGRAM" "$schemes" income.csv --round $most > rounded.report
grep -qx 'Turnover, now ₹10,00,00,00,000: the advice holds from ₹10,00,00,00,000 to ₹20,00,00,00,000.' rounded.report

printf '%s\n' "$header" "Largest loss,resident,0,0,$most,$most,1" > loss.csv
"$PROGRAM" "$schemes" loss.csv > loss.report
grep -q '^Unused loss  *19,99,99,99,999  *0  *19,99,99,99,999  *0$' loss.report
adds_up loss.report 1
