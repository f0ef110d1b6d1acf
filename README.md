# survivors

A mutation-testing tool makes small changes to your code, called mutants, and runs your tests on each
one. A mutant that no test catches is a survivor. This program shows you the survivors one at a time,
and saves your verdict on each:

- **equivalent** means that the changed code behaves just like the original, so no test could catch it.
- **killable** means that it behaves differently, so a test is missing.
- **skip** means that you won't decide. The mutant isn't offered again.

Each kind of change is called an operator, and the program estimates what share of each operator's
survivors are equivalent. The estimate is (equivalent + 1) / (equivalent + killable + 2), so it starts
at 50%. You're always shown the mutant whose verdict is expected to move an estimate the most.

## Running a review
Give the program a JSON report as Stryker writes it (mutation-testing-report-schema), and a file for
your verdicts, which is created if it's missing. This example reviews one mutant of
[example/report.json](example/report.json) and quits. Its answers come from a pipe, one on each line,
and `PAGER=` turns the pager off.

    $ stet build -o tmp/survivors
    ...
    $ printf 'killable\nquit\n' | PAGER= tmp/survivors example/report.json tmp/mine.json --context 1
    Reviewed 0 of 6 survivors.

    src/cart.js:5:12 ArithmeticOperator

    4     for (let i = 0; i < items.length; i++) {
    5 -     sum += items[i].price * items[i].count;
      +     sum += items[i].price / items[i].count;
                   ^^^^^^^^^^^^^^^^^^^^^^^^^^^^^^^
    6     }

    Verdict? [e]quivalent, [k]illable, [s]kip, [n]ote, [v]iew again, [q]uit
    Saved as killable. ArithmeticOperator is now at 33.3%. Reviewed 1 of 6 survivors.

    src/cart.js:11:7 ConditionalExpression

    10   export function shipping(items) {
    11 -   if (items.length === 0) {
       +   if (false) {
               ^^^^^
    12       return 0;

    Verdict? [e]quivalent, [k]illable, [s]kip, [n]ote, [v]iew again, [q]uit

    Operator               Equivalent  Killable  Skipped  Left  Estimate
    ArithmeticOperator              0         1        0     0     33.3%
    BlockStatement                  0         0        0     1     50.0%
    ConditionalExpression           0         0        0     2     50.0%
    EqualityOperator                0         0        0     2     50.0%
    Reviewed 1 of 6 survivors.

The `-` row is your code, and the `+` row is the mutant. The `^` marks show the replacement, which you
should read as if it were in parentheses. `--context` sets how many lines are shown on each side of the
change, and the default is 8.

To go on by hand, run `tmp/survivors example/report.json tmp/mine.json`. Each change then opens in your
pager, and a menu asks for the verdict. Use the arrows or type a first letter, and press Enter. `note`
opens a note on the mutant in $VISUAL or $EDITOR, `view again` goes back to the pager, and Esc quits.
Each verdict is saved at once, so you can quit at any time and resume with the same command. Add
`--status` to list your verdicts, notes and estimates without being asked anything.

**Every verdict is final, even a skip.** To take one back, delete its entry from the verdicts file,
where you can find it by its `file` and its `location`.

**Any edit to a source file makes all of its verdicts and notes lapse,** and its survivors are offered
again. Lapsed ones aren't listed or counted. They stay saved, and apply again if that text comes back.

## Carrying verdicts to code that has moved
`--carry` copies lapsed verdicts and notes to the survivors that match them, and asks nothing. A
survivor matches if it's the same change, and its lines and the three on each side are unchanged and
occur only once in the file. It also matches if its file was only renamed, as here:

    $ sed 's/cart.js/basket.js/' example/report.json > tmp/renamed.json
    $ tmp/survivors tmp/renamed.json tmp/mine.json --carry
    killable    src/basket.js:5:12 ArithmeticOperator, from src/cart.js:5:12
    Carried 1 verdict and 0 notes.
    ...

A skip isn't carried, and a survivor that already has a verdict gets nothing. A carried verdict is as
final as any other, and `--status` marks it `(carried)`.

**Matching is a guess from nearby lines.** An edit further away can make a carried verdict untrue, so
first read the preview that `--carry --status` prints. A preview writes nothing.

**A carry can bring back a verdict that you deleted,** unless you first give that mutant a new one.

## Importing from another verdicts file
`--import FILE` copies the verdicts and notes that FILE has for this report's survivors into your
verdicts file, and asks nothing. FILE is only read, and `--status` gives a preview here too. In this
example a colleague reviews two mutants, and disagrees with you about the first:

    $ printf 'equivalent\nskip\nquit\n' | tmp/survivors example/report.json tmp/theirs.json > /dev/null
    $ tmp/survivors example/report.json tmp/mine.json --import tmp/theirs.json
    survivors: src/cart.js:5:12 ArithmeticOperator stays killable, though the other file says equivalent
    skip        src/cart.js:11:7 ConditionalExpression
    Imported 1 verdict and 0 notes.
    ...

If the verdicts differ, yours stands. To take theirs, delete your entry and import again. If the notes
differ, your note ends up with the paragraphs of both.

[NOTES.md](NOTES.md) has the finer rules for all of these commands.

## What's proved, and what's only tested
`stet prove` proves these, assuming that no two source texts have the same SHA-256:

- If a report is accepted, each of its survivors is listed once, and no other mutant is.
- Each estimate is the fraction above, and lies between 0 and 1.
- Going by the verdicts at the latest save, the next mutant is an unreviewed one with the largest
  expected change, and ties always break the same way.
- Your verdict or note is saved only for the mutant that was chosen for you, and nothing is saved after
  an unknown answer in a pipe. An estimate counts a verdict only for the text that it's saved with.
- No save changes or drops a verdict that it finds in the file, or replaces a file that isn't a valid
  verdicts file. What it writes reads back the same. `--status` never saves.
- You're told that something was saved only after the save has succeeded. A review that runs to its
  end reads the file again, and finds any verdict that it called saved and that has gone since.
- A carry copies just what its rules call for, and changes no note. An import gives each survivor the
  verdict that it lacks and FILE has, and loses no paragraph of your note or of FILE's.

These are only tested, by `stet test --scripts`:

- accepting valid reports, and splitting a source into lines and columns;
- the pager, the editor, and passing your keys and words to the review as you gave them;
- what's printed, including pages, listings, previews and warnings, and the exit codes;
- noticing that a saved note has gone;
- reading and saving the files that you named, importing from a file in the program's first format, and
  leaving an import's FILE as it was;
- keeping saves through crashes, power cuts and failing disks, and while several commands share a file;
- time and memory, with up to 100,000 survivors.

A few things are checked as the program runs, and would stop it rather than give a wrong answer. One is
that each verdict is saved with its own mutant's source. Another is that comparing expected changes
doesn't overflow, which would take over 30 million verdicts on one operator.
