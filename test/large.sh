#!/bin/sh
# Runs the built program on a large clients file. The program itself checks each client's amounts
# and each switching point against the whole-number calculation.
set -e
. "$(dirname "$0")/helpers.sh"

# Unlike those of `shops`, these clients can have next to no turnover, or make a loss.
awk -v header="$header" 'BEGIN {
  srand(1)
  print header ",80C,80D,home loan,donations"
  split("resident,resident;senior,resident;opted-out", tags, ",")
  for (i = 1; i <= 20000; i++) {
    turnover = int(rand() * 40000000)
    printf "Shop %d,%s,%d,%d,%d,%d,%d,%d,%d,%d,%d\n", i, tags[i % 3 + 1], turnover,
      turnover * rand() * rand(), turnover * (0.7 + rand() * 0.25), rand() * 1500000,
      rand() * 300000, rand() * 200000, rand() * 60000, rand() * 250000, rand() * 100000
  }
}' > many.csv
"$PROGRAM" "$schemes" many.csv > many.report

# Every client is there once, in order, with a working that adds up.
sed -n 's/^== Shop \(.*\) ==$/\1/p' many.report > numbers
seq 20000 | diff - numbers
adds_up many.report 20000

# A client's report doesn't depend on who came before them.
{ head -n 1 many.csv; tail -n 1 many.csv; } > last.csv
"$PROGRAM" "$schemes" last.csv > last.report
sed -n '/^== Shop 20000 ==$/,$p' many.report | diff last.report -

# Round figures change nothing but the ends of the ranges.
without_ends() { sed '/the advice holds from/ { s/from ₹[0-9,]*/from/; s/to ₹[0-9,]*/to/; }' "$1"; }
without_ends many.report > all_but_ends
for unit in 7 1,00,000 1,00,00,000; do
  "$PROGRAM" "$schemes" many.csv --round $unit > rounded.report
  without_ends rounded.report | cmp - all_but_ends
  if cmp -s rounded.report many.report; then exit 1; fi
done

# A pipe can only be read once, and gives the same report as a file.
mkfifo pipe.csv
cat many.csv > pipe.csv &
"$PROGRAM" "$schemes" pipe.csv | cmp - many.report

# If the file changes while a slow reader holds up the report, the rest isn't printed.
cp many.csv changing.csv
{ "$PROGRAM" "$schemes" changing.csv 2> error && echo 0 > code || echo $? > code; } |
  { head -c 1 > /dev/null; echo 'Late,resident,1,0,0,0,0,0,0,0,0' >> changing.csv; cat > /dev/null; }
test "$(cat code)" = 3
grep -q 'the report is incomplete' error
