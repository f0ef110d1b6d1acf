# Reviews

## 2027-01-07, at 621e598
One bug, and a small one: it repeats text, and loses none. Six documented gaps are for the owner.

### What I tried
All of it was on the built program, and gave the right answer unless it's listed below.
- 250 drawn histories of reviews, notes, edits, renames, carries and imports between two files, against
  a model of my own. They had CR LF sources, emoji, long lines, previews and second runs.
- FILE as a pipe, a link, a hard link, a folder, the report or my own file. Files that were cut short,
  joined, conflicted or had a byte-order mark, odd file names, and options in other orders.
- 40 imports at once, half of them through a link, and 60 kills during an import.
- 42 key sequences in the menu on a pseudo-terminal, tiny windows, less, more and vim, and pagers and
  editors that fail.
- 100,000 verdicts in either format (0.6 s to import), 100,000 operators, a carry from 365 texts
  (1.2 s), notes of 20,000 paragraphs (1.5 s) and 3,000 piped answers (16 s).

### Bugs
**1. If an editor saves notes with CR LF, an import copies and counts paragraphs that I already have.**

    printf 'one\r\n\r\ntwo\r\n\r\nthree\r\n' > long
    printf 'one\r\n\r\ntwo\r\n' > short
    echo note | VISUAL='cp long' tmp/main example/report.json mine.json
    echo note | VISUAL='cp short' tmp/main example/report.json theirs.json
    tmp/main example/report.json mine.json --import theirs.json
    tmp/main example/report.json mine.json --status

- Right: `Imported 0 verdicts and 0 notes.`, and my note unchanged, as happens with LF. The ticket says
  that what I already have isn't copied or counted again. NOTES.md says that paragraphs lie between
  empty lines, and `--status` shows these lines as empty.
- Seen: `Imported 0 verdicts and 1 note.`, and my note's paragraphs are one, two, three, one, two.
- A note is doubled too if it's the same on both machines but for its line ends: `one\ntwo` in mine,
  and `one\r\ntwo` in FILE.

### For the owner to decide
I saw each of these. README.md or NOTES.md allows it, but it could hurt a user. The worst is first.

1. **An import can cut pieces out of FILE's note, with no warning.** Mine has the paragraphs
   `With count = 1:` and `Same result.` FILE's has `With count = 0:`, `Same result.`, `With count = 2:`
   and `Differs.` What's added is `With count = 0:`, `With count = 2:`, `Differs.`, which says the
   opposite about 0. Likewise, when both notes held a test that ended alike after an empty line, FILE's
   arrived without its assertion. README.md says "both are kept". Should FILE's note come whole?
2. **A file that's replaced during a review loses that review's verdicts, with no warning.** Give two
   verdicts, move another verdicts file over yours, and give a third. The first two are gone, though
   both were called saved and the session still held them. The same happens if the file is removed, and
   an import makes it again before the session's next save. Should the session say so, or restore them?
3. **Importing for an older report makes a later carry pass over my newer verdict.** I say killable on
   text 2 of a file, and import an equivalent for text 1, with text 1's report. A carry to text 3 gives
   equivalent, and doesn't mention mine. If only a note was imported, it carries that note and no
   verdict. Should a carry name the verdicts that it passes over?
4. **An editor that reads a piped answer shifts the rest onto other mutants.** With the answers
   `n`, `k`, `e`, `s` and an editor that reads one line, the first mutant is saved as equivalent and the
   second as skip. vim takes all the remaining answers, so none is saved, and the exit code is 0.
5. **A disagreement doesn't say which mutant it's about,** if two have the same start and operator, as
   when a condition is replaced by both `true` and `false`. The warning is just `src/cart.js:11:7
   ConditionalExpression stays killable, though the other file says equivalent`. README.md's advice is
   to delete that entry, and I could delete the wrong one. Should the warning show the replacement?
6. **An import says nothing of FILE's lapsed verdicts.** If the other branch has one more comment in a
   source file, none of its verdicts on that file come, and I see only `Imported 0 verdicts and 0
   notes.`, as if I had them all. The ticket asks for no warning here. Should there be one?

## 2027-01-07, a second review, at c125d4a
The code is the same as above, so that review's bug and gaps still stand. I looked where it didn't, and
found one more small bug, which loses a note's text, and six more gaps for the owner.

### What I tried
All of it was on the built program, and gave the right answer unless it's listed below.
- The programs from before the last two formats (9a96a17 and 4b82b35), built from the history. On 120
  drawn reports, their pages matched today's, and their files read, tied and imported with nothing lost.
- Eight reviews of two texts and four carries on one file at once, with one review killed, ten times.
- In tmux: Ctrl-Z in the menu, less and vim, Ctrl-C in less and an editor, a closed terminal, a resize,
  pastes of up to 50 KB, `| tee`, piped answers with a pager, and quitting a page of 50,000 lines.
- Reports with a byte-order mark, half a surrogate pair, U+2028, an empty source, odd names, deep
  nesting, and a mutant past the last line end. `--context` from 0 to more than 64 bits.
- The verdicts file as a dangling link, a pipe, other JSON, someone else's, and with a name of 255 bytes.
  A limit on file size, a full or closed output, a missing $TMPDIR, and `--status` piped into a review.
- A report of 300 MB (1.1 s for ten verdicts). Carries from 50,000 renamed files, from 50,000 texts and
  in 100,000 repetitive lines (1.5 s at most). The slowest was from 365 texts of a 20,000-line file,
  each with a verdict on the whole of it: 11 s to carry 199 verdicts, in a verdicts file of 148 MB.

### Bugs
**1. A note that isn't in UTF-8 loses its other characters for good, and I'm told that it's saved.**

    echo 'Нужен тест' | iconv -f utf-8 -t cp1251 > typed
    echo note | VISUAL='cp typed' tmp/main example/report.json mine.json
    tmp/main example/report.json mine.json --status

- Right: the text is kept somewhere, or I'm told that it can't be saved. NOTES.md says that no note is
  lost, and that only the blanks at its end are dropped. When the editor fails, the draft is kept.
- Seen: `Saved the note.`, with no warning. The note in the verdicts file is `����� ����`, nine U+FFFD,
  and the draft is deleted. In Latin-1, `café` becomes `caf�`.
- It takes an editor that saves in an older encoding.

### For the owner to decide
I saw each of these. Nothing rules it out, but it could hurt a user. The worst is first.

1. **The page can show code that means something other than the mutant.** In `const ok = a && b && c;`,
   let `a && b` be replaced by `a || b`. The page shows `const ok = a || b && c;`. A tool that swaps
   nodes of the syntax tree ran `(a || b) && c`, which differs when only `a` is true. Nothing on the page
   marks where the replacement ends, so I'd judge the wrong code, and that's final. I believe that
   Stryker works this way, but it isn't here, so I wrote the report by hand. Should the page mark the span?
2. **A verdict that I took back returns with the next carry.** Say equivalent, edit the file, carry, and
   delete the carried entry, as README.md advises. Edit again and carry: it's equivalent again, from the
   first text, and isn't offered. NOTES.md allows this, but README.md's advice doesn't warn of it.
   Should it say to give a new verdict before the next carry?
3. **In an 80 by 24 terminal, two warnings scroll away at once.** With the example report, the next page
   and its menu fill the screen. That hides `… has changed, so its earlier verdicts don't apply`, and
   `Not saved: another session has already said equivalent.` So a refused verdict looks just like a
   saved one, unless I scroll back. Should these be shown beside the menu?
4. **Sorting the verdicts file's keys changes what's carried.** I said equivalent on one text and
   killable on a later one, and a carry to a third previewed killable. After `python3 -m json.tool
   --sort-keys`, it previewed equivalent, with no warning. The order of the keys in `sources` is all that
   says which text is later. README.md invites edits by hand. Should it say to keep that order?
5. **If the file is removed and I then quit, my verdicts are gone.** Give two, remove the file and quit.
   It prints `Reviewed 0 of 6 survivors.` and exits with 0, though the session still held both. NOTES.md
   promises them back only at the next save. Should quitting restore them too?
6. **Nothing tells me when a test disproves an `equivalent`.** If the next report has that mutant as
   `Killed`, with the same source, its verdict drops out of `--status` without a word. That's the one
   sure sign of a wrong verdict. Should it be named?
