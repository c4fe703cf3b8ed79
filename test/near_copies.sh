#!/bin/sh
# Runs the built program on many clients, with near copies of two schemes, which the search has
# shortcuts for.
set -e
. "$(dirname "$0")/helpers.sh"

{
  cat "$schemes"
  for profit in books presumptive; do
    printf '\nscheme: Home loan, %s\n  like: New regime, %s\n' $profit $profit
    echo '  allows: home loan up to 2,00,000'
  done
} > copies.txt

shops 'resident,resident;senior,resident;opted-out' > shops.csv
"$PROGRAM" copies.txt shops.csv > shops.report

# This pins every byte. If a change to the report is meant, compare the old and new programs' reports
# before taking the checksum again.
test "$(cksum < shops.report)" = '3126131195 79905023'
adds_up shops.report 20000

# The lines on limits and cash follow from the clients file. It's the presumptive schemes that have
# limits.
grep '^Advice: ' shops.report > advice
sed 1d shops.csv | paste -d , - advice | awk -F , '/presumptive/ {
  split($12, words, " ")
  print "  " words[2] " needs turnover of at most ₹2,00,00,000, or at most ₹3,00,00,000 if cash is at most 5%."
  share = int(($4 * 10000 + $3 - 1) / $3)
  print "  Cash is " share / 100 "% of turnover, and is taken to keep that share."
}' > limits
test -s limits
grep -e ' needs turnover ' -e '^  Cash is ' shops.report | diff limits -
