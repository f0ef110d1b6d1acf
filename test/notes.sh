#!/bin/sh
# Writes notes through a real child process, which stands in for the editor.
set -eu
report=$(dirname "$0")/../example/report.json
unset VISUAL
export TMPDIR="$PWD"

# review EDITOR ANSWERS
review() { printf "$2" | EDITOR=$1 "$PROGRAM" "$report" verdicts.json > out 2> err; }

# A note is saved without a verdict, and the next session shows it and opens it again.
review 'echo first >>' 'n\nq\n'
grep -qF 'Saved the note.' out
review 'echo second >>' 'n\nq\n'
grep -qxF '  | first' out
grep -qF '"first\nsecond"' verdicts.json

# An editor that fails changes nothing, and its draft is kept.
cp verdicts.json before.json
review 'fail() { echo draft > "$1"; exit 1; }; fail' 'n\nq\n'
cmp before.json verdicts.json
grep -qF 'left your draft in' err
grep -qx draft .*.md ./*.md 2> /dev/null

# A note that can't be saved is printed.
code=0
review 'echo damaged > verdicts.json; echo precious >' 'n\nq\n' || code=$?
test "$code" = 1
grep -qxF '  | precious' out

# A note in Latin-1 is saved, with a warning.
cp before.json verdicts.json
review 'printf "caf\351\n" >' 'n\nq\n'
grep -qF 'Saved the note.' out
grep -qF 'notes must be saved as UTF-8' err

# Emptying a note removes it.
cp before.json verdicts.json
review ': >' 'n\nq\n'
test "$(grep -c first verdicts.json)" = 0
