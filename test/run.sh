#!/bin/sh
# Runs the built program, $PROGRAM, on the example. It starts in an empty folder.
set -e
examples=$(dirname "$0")/../examples

"$PROGRAM" "$examples/schemes.txt" "$examples/clients.csv" > report
diff "$examples/report.txt" report

"$PROGRAM" --help | grep -q usage
