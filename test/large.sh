#!/bin/sh
# Runs the built program, $PROGRAM, on many clients and on the largest figures. The other tests run
# vector code a lane at a time. Here the real instructions run, and the program itself checks each
# client's amounts and each switching point against the whole-number calculation.
set -e
schemes=$(dirname "$0")/../examples/schemes.txt
header='name,tags,turnover,cash receipts,cost of goods,expenses,other income'

# Checks that the report has this many workings, and that each of their columns adds up.
adds_up() {
  awk -v expected="$1" '
  /^Working, in/ { inside = 1; workings++; next }
  /^$/ { inside = 0 }
  inside {
    text = substr($0, 17)
    gsub(",", "", text)
    count = split(text, amounts, " ")
    for (i = 1; i <= count; i++) {
      if (!/^Taxable income|^Tax payable/) { sums[i] += amounts[i]; continue }
      if (sums[i] != amounts[i] + 0) { print "line " NR " does not add up: " $0; wrong = 1; exit }
      sums[i] = 0
    }
  }
  END { exit wrong || workings != expected }' report
}

awk -v header="$header" 'BEGIN {
  srand(1)
  print header ",80C,80D,home loan,donations"
  split("resident,resident;senior,resident;opted-out", tags, ",")
  for (i = 1; i <= 20000; i++) {
    turnover = int(rand() * 40000000)
    printf "Shop %d,%s,%d,%d,%d,%d,%d,%d,%d,%d,%d\n", i, tags[i % 3 + 1], turnover,
      turnover * rand() * rand(), turnover * (0.7 + rand() * 0.25), rand() * 1500000,
      rand() * 300000, rand() * 200000, rand() * 60000, rand() * 250000, rand() * 100000
  }
}' > many.csv
"$PROGRAM" "$schemes" many.csv > report

# Every client is there once, in order.
sed -n 's/^== Shop \(.*\) ==$/\1/p' report > reported
seq 20000 | diff - reported
adds_up 20000

# A client's report doesn't depend on their lane or their batch.
{ head -n 1 many.csv; tail -n 1 many.csv; } > last.csv
"$PROGRAM" "$schemes" last.csv > alone
sed -n '/^== Shop 20000 ==$/,$p' report | diff alone -

# Round figures change nothing but the ends of the ranges.
without_ends() { sed '/the advice holds from/ { s/from ₹[0-9,]*/from/; s/to ₹[0-9,]*/to/; }' "$1"; }
without_ends report > exact
for unit in 7 1,00,000 1,00,00,000; do
  "$PROGRAM" "$schemes" many.csv --round $unit > rounded
  without_ends rounded | cmp - exact
  if cmp -s rounded report; then exit 1; fi
done

most=10000000000
printf '%s\n' "$header,donations" "Largest,resident,$most,$most,0,0,$most,0" > largest.csv
"$PROGRAM" "$schemes" largest.csv --spread 100 > report

# Under #1, the bands come to 3,00,000 + 30% of 19,99,76,00,000. Surcharge adds 25%, and cess 4%.
grep -q '^Advice: #1 .* with tax of ₹7,79,94,54,000\.' report
adds_up 1

"$PROGRAM" "$schemes" largest.csv --round $most > report
grep -qx 'Turnover, now ₹10,00,00,00,000: the advice holds from ₹10,00,00,00,000 to ₹20,00,00,00,000.' report

printf '%s\n' "$header" "Largest loss,resident,0,0,$most,$most,1" > largest.csv
"$PROGRAM" "$schemes" largest.csv > report
grep -q '^Unused loss  *19,99,99,99,999  *0  *19,99,99,99,999  *0$' report
adds_up 1

# With near copies of two schemes, the report is the one that the program gave before it was tuned,
# when each amount that it printed today or at a switching point came from the plain calculation.
# It didn't have three lines of the working then, so those are checked by adding up. Nor did it
# have the lines on limits and cash, which are checked against the clients file. The loss under
# the table is put back in the words that it had.
{
  cat "$schemes"
  for profit in books presumptive; do
    printf '\nscheme: Home loan, %s\n  like: New regime, %s\n' $profit $profit
    echo '  allows: home loan up to 2,00,000'
  done
} > copies.txt

# Each awk has its own rand(), so this has a generator that they all agree on.
awk -v header="$header" '
function below(n) { seed = seed * 16807 % 2147483647; return seed % n }
function claim(most) { return below(2) ? below(most) : 0 }
BEGIN {
  seed = 1
  print header ",80C,80D,home loan,donations"
  split("resident,resident;senior,resident;opted-out", tags, ",")
  for (i = 1; i <= 20000; i++) {
    hundreds = 20000 + below(380000)
    printf "Shop %d,%s,%d", i, tags[i % 3 + 1], 100 * hundreds + below(100)
    printf ",%d", hundreds * claim(100)
    printf ",%d", hundreds * (65 + below(24))
    printf ",%d", hundreds * (3 + below(8))
    for (k = 0; k < 5; k++) printf ",%d", claim(300000)
    print ""
  }
}' > fixed.csv
"$PROGRAM" copies.txt fixed.csv > report
grep -v -e '^Unused loss ' -e '^Income rounding ' -e '^Tax rounding ' \
  -e '^  #[0-9] needs turnover ' -e '^  Cash is ' report |
  sed -e 's/In the worst of these where it can be used, it costs/Where it can be used, it costs at most/' \
    -e 's/ Between them, the gap may be wider\.$//' > earlier
test "$(cksum < earlier)" = '3119710933 76196470'
adds_up 20000

# It's the presumptive schemes that have limits.
grep '^Advice: ' report > advice
sed 1d fixed.csv | paste -d , - advice | awk -F , '/presumptive/ {
  split($12, words, " ")
  print "  " words[2] " needs turnover of at most ₹2,00,00,000, or at most ₹3,00,00,000 if cash is at most 5%."
  share = int(($4 * 10000 + $3 - 1) / $3)
  print "  Cash is " share / 100 "% of turnover, and is taken to keep that share."
}' > limits
test -s limits
grep -e ' needs turnover ' -e '^  Cash is ' report | diff limits -

# A pipe can only be read once, and gives the same report as a file.
"$PROGRAM" "$schemes" many.csv > report
mkfifo pipe.csv
cat many.csv > pipe.csv &
"$PROGRAM" "$schemes" pipe.csv | cmp - report

# If the file changes while a slow reader holds up the report, the rest isn't printed.
{ "$PROGRAM" "$schemes" many.csv 2> error && echo 0 > code || echo $? > code; } |
  { head -c 1 > /dev/null; echo 'Late,resident,1,0,0,0,0,0,0,0,0' >> many.csv; cat > /dev/null; }
test "$(cat code)" = 3
grep -q 'the report is incomplete' error
