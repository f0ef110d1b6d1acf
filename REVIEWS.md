# Reviews

## 2027-01-07, at 621e598
One bug, and a small one: it repeats text, and loses none. Six documented gaps are for the owner.

### What I tried
All of it was on the built program, and gave the right answer unless it's listed below.
- 250 drawn histories of reviews, notes, edits, renames, carries and imports between two files, against
  a model of my own. They had CR LF sources, emoji, long lines, previews and second runs.
- FILE as a pipe, a link, a hard link, a folder, the report or my own file. Files that were cut short,
  joined, conflicted or had a byte-order mark, odd file names, and options in other orders.
- 40 imports at once, half of them through a link, and 60 kills during an import.
- 42 key sequences in the menu on a pseudo-terminal, tiny windows, less, more and vim, and pagers and
  editors that fail.
- 100,000 verdicts in either format (0.6 s to import), 100,000 operators, a carry from 365 texts
  (1.2 s), notes of 20,000 paragraphs (1.5 s) and 3,000 piped answers (16 s).

### Bugs
**1. If an editor saves notes with CR LF, an import copies and counts paragraphs that I already have.**

    printf 'one\r\n\r\ntwo\r\n\r\nthree\r\n' > long
    printf 'one\r\n\r\ntwo\r\n' > short
    echo note | VISUAL='cp long' tmp/main example/report.json mine.json
    echo note | VISUAL='cp short' tmp/main example/report.json theirs.json
    tmp/main example/report.json mine.json --import theirs.json
    tmp/main example/report.json mine.json --status

- Right: `Imported 0 verdicts and 0 notes.`, and my note unchanged, as happens with LF. The ticket says
  that what I already have isn't copied or counted again. NOTES.md says that paragraphs lie between
  empty lines, and `--status` shows these lines as empty.
- Seen: `Imported 0 verdicts and 1 note.`, and my note's paragraphs are one, two, three, one, two.
- A note is doubled too if it's the same on both machines but for its line ends: `one\ntwo` in mine,
  and `one\r\ntwo` in FILE.

### For the owner to decide
I saw each of these. README.md or NOTES.md allows it, but it could hurt a user. The worst is first.

1. **An import can cut pieces out of FILE's note, with no warning.** Mine has the paragraphs
   `With count = 1:` and `Same result.` FILE's has `With count = 0:`, `Same result.`, `With count = 2:`
   and `Differs.` What's added is `With count = 0:`, `With count = 2:`, `Differs.`, which says the
   opposite about 0. Likewise, when both notes held a test that ended alike after an empty line, FILE's
   arrived without its assertion. README.md says "both are kept". Should FILE's note come whole?
2. **A file that's replaced during a review loses that review's verdicts, with no warning.** Give two
   verdicts, move another verdicts file over yours, and give a third. The first two are gone, though
   both were called saved and the session still held them. The same happens if the file is removed, and
   an import makes it again before the session's next save. Should the session say so, or restore them?
3. **Importing for an older report makes a later carry pass over my newer verdict.** I say killable on
   text 2 of a file, and import an equivalent for text 1, with text 1's report. A carry to text 3 gives
   equivalent, and doesn't mention mine. If only a note was imported, it carries that note and no
   verdict. Should a carry name the verdicts that it passes over?
4. **An editor that reads a piped answer shifts the rest onto other mutants.** With the answers
   `n`, `k`, `e`, `s` and an editor that reads one line, the first mutant is saved as equivalent and the
   second as skip. vim takes all the remaining answers, so none is saved, and the exit code is 0.
5. **A disagreement doesn't say which mutant it's about,** if two have the same start and operator, as
   when a condition is replaced by both `true` and `false`. The warning is just `src/cart.js:11:7
   ConditionalExpression stays killable, though the other file says equivalent`. README.md's advice is
   to delete that entry, and I could delete the wrong one. Should the warning show the replacement?
6. **An import says nothing of FILE's lapsed verdicts.** If the other branch has one more comment in a
   source file, none of its verdicts on that file come, and I see only `Imported 0 verdicts and 0
   notes.`, as if I had them all. The ticket asks for no warning here. Should there be one?
