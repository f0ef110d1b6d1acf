#!/bin/sh
# Runs the built program, $PROGRAM, on the example report. It runs in an empty folder.
set -eu
report=$(dirname "$0")/../example/report.json

"$PROGRAM" "$report" verdicts.json > out
grep -qF 'Reviewed 0 of 6 survivors.' out
