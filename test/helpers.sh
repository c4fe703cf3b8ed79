# What the scripts in this folder share. Each starts in an empty folder, with the built program in
# $PROGRAM. The other tests run vector code a lane at a time, but here the real instructions run.
examples=$(dirname "$0")/../examples
schemes=$examples/schemes.txt
header='name,tags,turnover,cash receipts,cost of goods,expenses,other income'
most=10000000000 # the largest amount that can be entered

# adds_up REPORT COUNT
# Checks that the report has that many workings, and that each of their columns adds up.
adds_up() {
  awk -v expected="$2" '
  /^Working, in/ { inside = 1; workings++; next }
  /^$/ { inside = 0 }
  inside {
    text = substr($0, 17)
    gsub(",", "", text)
    count = split(text, amounts, " ")
    for (i = 1; i <= count; i++) {
      if (!/^Taxable income|^Tax payable/) { sums[i] += amounts[i]; continue }
      if (sums[i] != amounts[i] + 0) { print "line " NR " does not add up: " $0; wrong = 1; exit }
      sums[i] = 0
    }
  }
  END { exit wrong || workings != expected }' "$1"
}

# shops TAGS [SCHEMES]
# Prints a clients file of 20,000 shops, who take turns at the comma-separated TAGS. Given a schemes
# file, most are also on one of its schemes. Each awk has its own rand(), so this has a generator
# that they all agree on.
shops() {
  sed -n 's/^scheme: //p' "${2:-/dev/null}" | awk -v header="$header" -v all_tags="$1" '
  function below(n) { seed = seed * 16807 % 2147483647; return seed % n }
  function claim(most) { return below(2) ? below(most) : 0 }
  { schemes[NR] = $0 }
  END {
    seed = 1
    print header ",80C,80D,home loan,donations" (NR ? ",present scheme" : "")
    kinds = split(all_tags, tags, ",")
    for (i = 1; i <= 20000; i++) {
      hundreds = 20000 + below(380000)
      printf "Shop %d,%s,%d", i, tags[i % kinds + 1], 100 * hundreds + below(100)
      printf ",%d", hundreds * claim(100)
      printf ",%d", hundreds * (65 + below(24))
      printf ",%d", hundreds * (3 + below(8))
      for (k = 0; k < 5; k++) printf ",%d", claim(300000)
      print (NR ? "," schemes[below(NR + 1)] : "")
    }
  }'
}
