# survivors

Walks you through the mutants that survived a mutation-testing run. It shows each change in your
pager, and asks whether it's **equivalent**, **killable** or one to **skip**. The next mutant is the
one whose verdict is expected to move its operator's estimated equivalence rate the most. Each
verdict is saved at once, so you can quit at any time, and run the same command to resume.

    stet build -o tmp/survivors
    tmp/survivors example/report.json tmp/verdicts.json             # review, or resume
    tmp/survivors example/report.json tmp/verdicts.json --status    # verdicts, notes and estimates

The first file is a JSON report as Stryker writes it (mutation-testing-report-schema), like
[example/report.json](example/report.json). The second is created if it's missing. `--context 20`
shows 20 lines on each side of a change, in place of 8.

In the menu, use the arrows or type a first letter, and press Enter. `note` opens a note on the
mutant in $VISUAL or $EDITOR, and `view again` goes back to $PAGER. Esc quits. **Every verdict is
final, even a skip.** To take one back, delete its entry from the verdicts file. Without a terminal,
each line of input is an answer:

    printf 'killable\nskip\nquit\n' | tmp/survivors example/report.json tmp/verdicts.json

An operator's estimate is (equivalent + 1) / (equivalent + killable + 2), so it starts at 50%.
[NOTES.md](NOTES.md) has the finer rules, and the open questions.

## What's proved
- Adding a verdict or a note never changes or drops an earlier verdict. A mutant's first verdict is
  recorded as it was given, and a second is ignored.
- Each estimate is the fraction above, counted from that operator's survivors, and is between 0
  and 1.
- The next mutant is unreviewed, has the largest expected change, and is the first in the list of
  survivors among those that tie. There's none only when every survivor has a verdict.
- The text that's written for the verdicts file always reads back as the same verdicts and notes.

## What's only tested
- Reading a report and putting its survivors in order, the page, the menu, notes, and what's
  printed, including the rounding of percentages.
- That the session saves each answer for the mutant that it showed, and that a resumed session goes
  on as an unbroken one would.
- That a saved verdict survives kills, power cuts, a failing disk and a second session, on a
  simulated machine.
- A review of 100,000 survivors, against an exact model. Each verdict rewrites the whole file, which
  takes about a third of a second at that size.
