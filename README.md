# survivors

Walks you through the mutants that survived a mutation-testing run. It shows each change in your
pager, and asks whether it's **equivalent**, **killable** or one to **skip**. The next mutant is the
one whose verdict is expected to move its operator's estimated equivalence rate the most. Each
verdict is saved at once, so you can quit at any time, and run the same command to resume.

    stet build -o tmp/survivors
    tmp/survivors example/report.json tmp/verdicts.json             # review, or resume
    tmp/survivors example/report.json tmp/verdicts.json --status    # verdicts, notes and estimates

The first file is a JSON report as Stryker writes it (mutation-testing-report-schema), like
[example/report.json](example/report.json). The second is created if it's missing. `--context 20`
shows 20 lines on each side of a change, in place of 8.

A row of `^` marks the replacement, which is one piece of code however it reads among its neighbors.
This mutant is `(a || b) && c`:

    1 - const ok = a && b && c;
      + const ok = a || b && c;
                   ^^^^^^

The marks count one column for a code point and four for a tab, so wide characters can shift them.

In the menu, use the arrows or type a first letter in either case, and press Enter. If other keys land
on a verdict, it isn't saved, and you're asked again. `note` opens a note on the mutant in $VISUAL or
$EDITOR, and `view again` goes back to $PAGER. Esc quits. **Every verdict is final, even a skip.** To
take one back, delete its entry from the verdicts file. A later carry can bring it back, unless you
first give a new one. If the input or the output isn't a terminal, each line of input is an answer:

    printf 'killable\nskip\nquit\n' | tmp/survivors example/report.json tmp/verdicts.json

If the input isn't a terminal, a line that's neither blank nor an answer stops the review with exit
code 1. The verdicts before it stay saved.

Have your editor save notes as UTF-8. Other bytes become U+FFFD. If an edit leaves a note with more of
those than it had, it's still saved, and standard error says that characters were lost.

**If saved work leaves the verdicts file during a review, you're told as the review ends.** Standard
error names each verdict that it saved and the file no longer has. If a note lacks a paragraph that the
review last saved in it, the saved note is printed there too. Neither is restored, since you may have
deleted it on purpose, and the exit code stays 0.

    survivors: a.js:1:5 BooleanLiteral was saved as killable, but the verdicts file no longer says so

**Any edit to a file makes all of its verdicts and notes lapse.** One applies only if the file's name,
the location, the operator and the replacement are the same, and so is the file's whole source, apart
from the kind of line end. Lapsed ones stay saved, aren't listed or counted, and apply again if that
text comes back. Changes to other files, or to mutants' statuses, make nothing lapse. As a review or
`--status` starts, and after a carry or an import, standard error names each file that has survivors,
and has verdicts on other texts but none on this one.

In the verdicts file, each entry has its `file` and its `location`. Its `source` is the SHA-256 of the
text that was judged, which is kept once, under `sources`. `carried` lists the mutants whose verdicts
were carried, and you needn't touch it when you delete one.

An operator's estimate is (equivalent + 1) / (equivalent + killable + 2), so it starts at 50%.
[NOTES.md](NOTES.md) has the finer rules.

## Carrying verdicts to code that has moved
`--carry` copies lapsed verdicts and notes to the survivors that match them, and asks nothing. Without
it, nothing is ever carried. Add `--status` for a preview, which writes nothing. Here the example's
file is renamed after three verdicts:

    $ printf 'killable\nskip\nequivalent\n' | tmp/survivors example/report.json tmp/cart.json
    ...
    $ sed 's/cart.js/basket.js/' example/report.json > tmp/renamed.json
    $ tmp/survivors tmp/renamed.json tmp/cart.json --carry --status
    killable    src/basket.js:5:12 ArithmeticOperator, from src/cart.js:5:12
    equivalent  src/basket.js:11:27 BlockStatement, from src/cart.js:11:27
    Would carry 2 verdicts and 0 notes.
    ...
    $ tmp/survivors tmp/renamed.json tmp/cart.json --carry
    killable    src/basket.js:5:12 ArithmeticOperator, from src/cart.js:5:12
    equivalent  src/basket.js:11:27 BlockStatement, from src/cart.js:11:27
    Carried 2 verdicts and 0 notes.

    Operator               Equivalent  Killable  Skipped  Left  Estimate
    ArithmeticOperator              0         1        0     0     33.3%
    BlockStatement                  1         0        0     0     66.7%
    ConditionalExpression           0         0        0     2     50.0%
    EqualityOperator                0         0        0     2     50.0%
    Reviewed 2 of 6 survivors.

**Matching is a guess from nearby lines. An edit further away can make a carried verdict untrue,** so
read the preview first. A carried verdict counts like any other, is just as final and can be carried
again. `--status` ends its line with `(carried)`.

- A lapsed mutant's *stretch* is its own lines and up to three on each side, in the text that was
  judged. It matches a survivor with the same file name, operator and replacement, if the stretch
  occurs exactly once in each text, as whole lines, and the survivor has the same place in it.
- A file that isn't in the report was renamed if exactly one file there has its whole judged text. Its
  mutants match that file's survivors with the same location, operator and replacement.
- A survivor that has a verdict, even a skip, gets nothing. If several mutants match one, only that
  whose text entered the verdicts file last counts, and then the first by file name.
- The verdict is copied unless it's a skip, and the note unless the survivor has one. A line starts
  with `note` if that's all that was copied. The originals stay saved, tied to their own text.

A carry needs an existing verdicts file, and may run during a review. Since the originals stay, each
carry makes the file larger, and a save takes about four times the file's size in memory.

## Importing from another verdicts file
`--import FILE` copies the verdicts and notes that `--status` would list for FILE, with this report,
into your verdicts file, and asks nothing. That includes skips, and lapsed entries stay behind. Add
`--status` for a preview, which writes nothing.

    $ printf 'killable\nquit\n' | tmp/survivors example/report.json tmp/mine.json
    ...
    $ printf 'equivalent\nskip\nquit\n' | tmp/survivors example/report.json tmp/theirs.json
    ...
    $ tmp/survivors example/report.json tmp/mine.json --import tmp/theirs.json
    survivors: src/cart.js:5:12 ArithmeticOperator stays killable, though the other file says equivalent
    skip        src/cart.js:11:7 ConditionalExpression
    Imported 1 verdict and 0 notes.
    ...

- What you already have isn't copied or counted again. A line starts with `note` if that's all that
  was copied, and a copied verdict is marked `(carried)` just if it is in FILE.
- **If FILE has a different verdict, yours stands,** and standard error says so. To take FILE's, delete
  your entry and import again.
- **If FILE has a different note, both are kept.** They're compared by paragraphs, taking CR LF as LF:
  1. If yours has every paragraph of FILE's, it's left alone. Their order doesn't count.
  2. Otherwise, if FILE's has all of your paragraphs, together and in order, yours becomes FILE's.
  3. Otherwise the whole of FILE's is added below yours, after an empty line.

FILE is only read, and has to exist. Your file is created if it's missing. An import may run during a
review, but `--import` can't be given twice, or with `--carry`.

## What's proved
Each point ends with where its proof stops. The gaps that several share are listed after them.

- **The survivors.** If a report is accepted, the list has every mutant that it marks `Survived`,
  nothing else, and no repeats. It's in order of file name, location, operator and replacement. That
  valid reports are accepted is only tested.
- **The next mutant** is unreviewed, has the largest expected change, and is the first in that order
  among those that tie. There's none only when every survivor has a verdict. A session chooses from
  the verdicts that the file held at its latest save, so another session's may have come since.
- **The estimates.** Every operator with a survivor has one, even with no verdicts or only skips. It's
  the fraction above, counted from that operator's survivors, and is between 0 and 1. Its percentage is
  that fraction to the nearest tenth. The table's Skipped and Left are only tested.
- **Your answer.** The menu takes a verdict only if you typed the start of its name, or typed nothing
  and last pressed an arrow. A verdict or a note is saved only for the mutant that was chosen and laid
  out for you. From a pipe, nothing is saved after an unknown answer, and only blank lines are passed
  over, though your editor may take lines from that pipe. That your keys, words and editor's text reach
  the session as you gave them is only tested, and so is that Ctrl-C gives no verdict.
- **Saving.**
  - A save keeps every verdict, note and source that's in the file, lapsed or not. Only a note that
    you edit or import changes.
  - If the file is missing, a save keeps what the session holds. If it was replaced, the save goes on
    from the new file, and doesn't bring back what that lacks.
  - A review adds no verdict but the one that you gave, apart from tying old ones (below). It ignores a
    second verdict on a mutant.
  - An edited note gets your text, and keeps the file's too if that changed meanwhile.
  - A file that can't be read as verdicts isn't replaced, and what's written reads back the same.
  - You're told that something was saved, carried or imported only after its save has succeeded.
  - `--status` never saves, so neither does a preview. Nothing but a save writes a file, apart from
    your pager, your editor and its draft.
  - That the disk keeps a save, and that sessions take turns, is only tested.
- **Lost work.** However a review ends, short of being stopped, it reads the file again and finds each
  verdict that it called saved and the file lacks. Of the notes that it remembers saving, it finds just
  those that have lost a paragraph. That it remembers each one's latest text, and nothing that it didn't
  save, is only tested, and so is printing what it finds.
- **The text that was judged.** A verdict counts toward the estimates and the next choice only for the
  survivor with the same file, place, change and whole source. That source is kept in the verdicts
  file. A file is called changed just when it has survivors, and verdicts on other texts alone. This
  takes it that no two texts have the same SHA-256. Which entries `--status` lists, and which note is
  shown, is only tested.
- **Files in the first format,** which kept no source, are read with nothing left out. An old verdict
  or note is tied to a survivor just when that has the same file, place, change and lines, and has none
  yet. The others are kept as they were. Every save does this, and a review saves before it chooses its
  first mutant. That old entries count for `--status`, and in an import's FILE, is only tested.
- **Carrying** happens only with `--carry`. It copies all that the rules above call for, and nothing
  else. It marks just the verdicts that it copies, and changes or removes no verdict or note. A second
  carry copies nothing. That the file keeps its texts in the order that they came is only tested.
- **Importing** happens only with `--import`.
  - A survivor with no verdict gets FILE's, with its `(carried)` mark if it has one. One with no note
    gets FILE's. No verdict of yours changes, and no other mutant gets anything.
  - If both files have a note, yours ends up just as the three rules above say. If it changes, the
    paragraphs of yours and of FILE's are each in it, together and in order.
  - Your note changes only to gain a paragraph of FILE's, and loses none. So notes stop growing when
    files are imported into each other.
  - A second import copies nothing.
  - It's only tested that FILE isn't written, that it's told apart from your own file, and that nothing
    is written if it's missing or damaged.

For all of these, the following are only tested:
- That the files that are read and saved are the ones that you named.
- How a source is split into lines and columns.
- The printed lines, totals, warnings and exit codes, and that a preview prints what the real run would.
- That a second carry or import still copies nothing when it's a new run, which reads the file again.

## What's checked at run time
- Expected changes are compared in 128 bits. An overflow would stop the program, and not choose the
  wrong mutant. That takes over 30 million verdicts on one operator.
- That a location's columns cut its lines between characters.
- That an entry is saved with its own mutant's source, and that a file that's read has every entry's.

## What's only tested
- The page, the pager, the editor and `--status`'s list, and how control characters are shown.
- That you're warned just when an edit adds U+FFFD to a note.
- That a page's marks are under the whole replacement and nothing else, over drawn changes.
- That each choice in the menu can be picked, in either case, on a simulated terminal and a real one.
- That every verdict is saved before the next question, and that a resumed session goes on as an
  unbroken one would.
- That a question is asked only where its change was shown, and that on a terminal, an answer that's
  entered before its question is ignored.
- That verdicts and notes lapse, come back and are tied as a model says, over drawn histories of
  reports.
- That a saved verdict or note survives kills, power cuts, a failing disk and a second session, on a
  simulated machine, and that two edits of a note at once are both kept.
- That a review names just the saved work that its file lacks, in order, over drawn histories in which
  the file is removed, replaced or damaged.
- That carries do what a slow model does, over drawn histories of edits and renames.
- That a carry is saved whole or not at all, whatever fails, and takes turns with a review or another
  carry.
- The time to carry 100,000 verdicts, which is a second or two, and the time and the memory to carry
  16,000 on one line.
- That imports do what a model does, over drawn pairs of files, and over drawn notes that go back and
  forth among three.
- That an import is saved whole or not at all, whatever fails, and takes turns with a review, a carry
  or another import.
- The time to import from a file of 100,000 verdicts, which is a second or two, and the time and the
  memory with 16,000 on one line.
- A review of 100,000 survivors, against an exact model. Each verdict rewrites the whole file, which
  takes about a third of a second at that size.
- The time, the memory and the file's size with 16,000 survivors on one line.
