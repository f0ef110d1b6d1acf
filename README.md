# survivors

Walks you through the mutants that survived a mutation-testing run. It shows each change in your
pager, and asks whether it's **equivalent**, **killable** or one to **skip**. The next mutant is the
one whose verdict is expected to move its operator's estimated equivalence rate the most. Each
verdict is saved at once, so you can quit at any time, and run the same command to resume.

    stet build -o tmp/survivors
    tmp/survivors example/report.json tmp/verdicts.json             # review, or resume
    tmp/survivors example/report.json tmp/verdicts.json --status    # verdicts, notes and estimates

The first file is a JSON report as Stryker writes it (mutation-testing-report-schema), like
[example/report.json](example/report.json). The second is created if it's missing. `--context 20`
shows 20 lines on each side of a change, in place of 8.

In the menu, use the arrows or type a first letter in either case, and press Enter. If other keys land
on a verdict, it isn't saved, and you're asked again. `note` opens a note on the mutant in $VISUAL or
$EDITOR, and `view again` goes back to $PAGER. Esc quits. **Every verdict is final, even a skip.** To
take one back, delete its entry from the verdicts file. If the input or the output isn't a terminal,
each line of input is an answer:

    printf 'killable\nskip\nquit\n' | tmp/survivors example/report.json tmp/verdicts.json

If the input isn't a terminal, a line that's neither blank nor an answer stops the review with exit
code 1. The verdicts before it stay saved.

**Any edit to a file makes all of its verdicts and notes lapse.** One applies only if the file's name,
the location, the operator and the replacement are the same, and so is the file's whole source, apart
from the kind of line end. Lapsed ones stay saved, aren't listed or counted, and apply again if that
text comes back. Changes to other files, or to mutants' statuses, make nothing lapse. As a review or
`--status` starts, standard error names each file that has survivors, and has verdicts on other texts
but none on this one.

In the verdicts file, each entry has its `file` and its `location`. Its `source` is the SHA-256 of the
text that was judged, which is kept once, under `sources`.

An operator's estimate is (equivalent + 1) / (equivalent + killable + 2), so it starts at 50%.
[NOTES.md](NOTES.md) has the finer rules.

## What's proved
Each point ends with where its proof stops.

- **The survivors.** If a report is accepted, the list has every mutant that it marks `Survived`,
  nothing else, and no repeats. It's in order of file name, location, operator and replacement, and
  each one is known by the SHA-256 of the whole source that the report gives for its file. That valid
  reports are accepted, and how line ends and columns are read, is only tested.
- **The next mutant** is unreviewed, has the largest expected change, and is the first in that order
  among those that tie. There's none only when every survivor has a verdict. A session chooses from
  the verdicts that the file held at its latest save, so another session's may have come since.
- **The estimates.** Every operator with a survivor has one, even with no verdicts or only skips. It's
  the fraction above, counted from that operator's survivors, and is between 0 and 1. The percentage
  for its row of the table, and for the line after a verdict, is that fraction to the nearest tenth,
  from 0.0% to 100.0%. Laying out and printing those lines, and the table's Skipped and Left, are only
  tested.
- **The answer.** The menu gives a verdict only if the typed text starts its name, or if there's no
  text and the last key was an arrow. A session lays out only the mutant that was chosen, in its own
  file's source, and saves a verdict or a note only for that one. The verdict is the latest answer,
  and the note is the editor's latest text. From a pipe, only blank lines are passed over, and nothing
  is saved after an unknown answer. Working out the text and the last key from the terminal's bytes,
  which words are answers, an unknown one's message and exit code, and getting the text from the
  editor are only tested.
- **Saving.** Every save keeps all the verdicts and sources that it read from the file, lapsed or not,
  and all the notes but one that was edited. If the file is missing, it keeps those that the session
  holds. Apart from tying old ones, it adds no verdict but the one that was given, and ignores a
  mutant's second. A source that it adds is under its own SHA-256. An edited note gets the new text,
  and keeps the file's too if that changed meanwhile. A file that can't be read as verdicts isn't
  replaced, and what's written always reads back the same. A verdict or a note is called saved only
  after its save has succeeded. `--status` never saves. Apart from your pager and editor, and the
  editor's draft, nothing else writes a file. That a save goes to the file that you named, that the
  disk keeps it and that sessions take turns is only tested.
- **The text that was judged.** A verdict counts toward the estimates and the next choice only for the
  survivor with its file, place, change and SHA-256, and the verdicts file has a source for every tied
  entry. A file is called changed just when it has survivors, and verdicts on other texts alone. This
  takes it that no two texts have the same SHA-256. Which entries `--status` lists, which note is
  shown, and printing the warning, are only tested.
- **Files in the first format** are read with nothing left out. An old verdict or note is tied just
  when a survivor has its file, place, change and lines, and has none yet. The others are kept as they
  were. Every save does this. A review saves before it chooses its first mutant. That `--status`
  counts old entries is only tested.

## What's checked at run time
- Expected changes are compared in 128 bits. An overflow would stop the program, and not choose the
  wrong mutant. That takes over 30 million verdicts on one operator.
- That a location's columns cut its lines between characters.
- That an entry is saved with its own mutant's source, and that a file that's read has every entry's.

## What's only tested
- The page, the pager, the editor and `--status`'s list, and how control characters are shown.
- That each choice in the menu can be picked, in either case, on a simulated terminal and a real one.
- That every verdict is saved before the next question, and that a resumed session goes on as an
  unbroken one would.
- That a question is asked only where its change was shown, and that on a terminal, an answer that's
  entered before its question is ignored.
- That verdicts and notes lapse, come back and are tied as a model says, over drawn histories of
  reports.
- That a saved verdict or note survives kills, power cuts, a failing disk and a second session, on a
  simulated machine, and that two edits of a note at once are both kept.
- A review of 100,000 survivors, against an exact model. Each verdict rewrites the whole file, which
  takes about a third of a second at that size.
- The time, the memory and the file's size with 16,000 survivors on one line.
