#!/bin/sh
# Quits a review of the example report, and then resumes it and goes on to the end.
set -eu
report=$(dirname "$0")/../example/report.json

printf 'k\nk\nq\n' | "$PROGRAM" "$report" verdicts.json > out
grep -qF 'Reviewed 2 of 6 survivors.' out

printf 'k\nk\nk\ne\n' | "$PROGRAM" "$report" verdicts.json > out
grep -qF 'Reviewed 6 of 6 survivors.' out
grep -q '^EqualityOperator  *1  *1  *0  *0  *50.0%$' out
