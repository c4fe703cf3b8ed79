#!/bin/sh
# Runs the built program, $PROGRAM, on the example. It starts in an empty folder.
set -e
. "$(dirname "$0")/helpers.sh"

"$PROGRAM" "$schemes" "$examples/clients.csv" > report
diff "$examples/report.txt" report

"$PROGRAM" "$schemes" "$examples/present.csv" --summary --worth 25,000 > summary
diff "$examples/summary.csv" summary

"$PROGRAM" --help | grep -q usage
