#!/bin/sh
# Runs the built program, $PROGRAM, on the example. It starts in an empty folder.
set -e
examples=$(dirname "$0")/../examples

"$PROGRAM" "$examples/schemes.txt" "$examples/clients.csv" > report
diff "$examples/report.txt" report

"$PROGRAM" "$examples/schemes.txt" "$examples/present.csv" --summary --worth 25,000 > summary
diff "$examples/summary.csv" summary

"$PROGRAM" --help | grep -q usage
