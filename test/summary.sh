#!/bin/sh
# Runs the built program, $PROGRAM, for summaries of many clients, of the largest figures and of a
# long tie. The program itself checks each end of a range against the whole-number calculation.
set -e
. "$(dirname "$0")/helpers.sh"

# With no commas in the names, awk can split the summary's rows.
sed '/^ *scheme:/s/,//; /^ *like:/s/,//' "$schemes" > schemes.txt

shops 'resident,resident;senior,resident;opted-out,' schemes.txt > many.csv
"$PROGRAM" schemes.txt many.csv --summary --worth 25,000 > summary

# Every client is there once, in order, with the report's schemes, taxes and saving.
"$PROGRAM" schemes.txt many.csv | tr -d , | sed 's/₹//g' | awk -v OFS=, '
/^== / { name = $2 " " $3; present = best = lowest = saving = ""; split("", taxes) }
/^Advice: #/ { best = $2; lowest = $0; sub(/.* with tax of /, "", lowest); sub(/\..*/, "", lowest) }
/^Now on .* used/ { present = $3 }
/^Now on .* saves/ { present = $3; sub(":", "", present); saving = $NF + 0 }
/^#[0-9]  / { split($0, cells, /  +/); names[$1] = cells[2]; if (!/not eligible/) taxes[$1] = $NF }
/^How far/ { print name, names[present], taxes[present], names[best], lowest, saving }' > reported
test "$(wc -l < reported)" -eq 20000
sed 1d summary | cut -d , -f 1-6 | diff reported -

# A pipe is held whole, and gives the same summary.
mkfifo pipe.csv
cat many.csv > pipe.csv &
"$PROGRAM" schemes.txt pipe.csv --summary --worth 25,000 | cmp - summary

# Half a million clients are those 25 times over.
repeated() { head -n 1 "$1"; for _ in $(seq 25); do sed 1d "$1"; done; }
repeated many.csv > most.csv
"$PROGRAM" schemes.txt most.csv --summary --worth 25,000 > most
repeated summary | cmp - most

# The saving is the whole tax, and passes the largest worth with the first rupee of extra turnover.
printf '%s\n' 'scheme: All' 'profit: books' 'bands: 100% above 0' \
  'scheme: Nothing' 'profit: books' 'bands: none' > extremes.txt
printf '%s\n' "$header,present scheme" "Largest,,$most,0,0,0,0,All" "Above,,$most,0,0,0,1,All" \
  > largest.csv
"$PROGRAM" extremes.txt largest.csv --summary --worth $most --spread 100 | sed 1d > rows
diff - rows <<END
Largest,All,$most,Nothing,0,$most,keep,,$most
Above,All,10000000001,Nothing,0,10000000001,change,,
END

# The twin costs the same as the usual scheme, but for one rupee of income, at 98,76,544.
cat > twins.txt <<'END'
scheme: Usual
  profit: books
  bands: 50% above 0
  round band tax: down 1

scheme: Twin
  like: Usual
  bands: 50% above 0; 0% above 98,76,543; 100% above 98,76,544; 50% above 98,76,545
END

printf '%s\n' "$header,present scheme" 'Below,,7000000,0,0,0,0,Usual' \
  'Above,,12000000,0,0,0,0,Usual' 'On the twin,,7000000,0,0,0,0,Twin' > tied.csv
"$PROGRAM" twins.txt tied.csv --summary | sed 1d > rows
diff - rows <<'END'
Below,Usual,3500000,Usual,3500000,0,keep,,9876543
Above,Usual,6000000,Usual,6000000,0,keep,9876545,
On the twin,Twin,3500000,Usual,3500000,0,keep,,
END
