# Notes

## Rules that must always hold
**Choosing**

1. Each operator's estimated equivalence rate is between 0 and 1.
2. The mutant that I'm shown next is an unreviewed one with the largest expected change, and ties
   always break the same way.

**Verdicts and notes**

3. No mutant gets two verdicts, and no verdict is ever changed. No verdict or note is lost, even if it
   has lapsed or was saved in the first format.
4. A verdict or a note reaches only the mutant that I was shown, a survivor that it matches in a
   `--carry`, or the mutant that has it in an import's FILE. Once it's tied to a file's text, it never
   applies to any other.
5. No answer that follows an unknown one in a pipe is ever saved.

**Saving**

6. A verdict, a note, a carry or an import is saved whole or not at all, and before I'm told of it. It
   then survives a quit, a crash or a power cut. A preview writes nothing, and FILE is only read.
7. When I resume, I have the same verdicts and estimates as before I quit.
8. If a verdict that a review called saved is gone when it ends, I'm told.

**Carrying and importing**

9. A carry or an import that's repeated straight away copies nothing, and notes stop growing when files
   are imported into each other repeatedly.
10. A carry never changes a note. When an import changes mine, the paragraphs of mine and of FILE's are
    each in it, together and in order.

## Other rules
### The report
- Only the status `Survived` counts. `NoCoverage` mutants aren't offered.
- Mutants that make the same change at the same place, by the same operator, are one mutant.
- A report is refused if a survivor has no replacement, or its location isn't in its source. Columns
  count UTF-16 code units. Lines end as in JavaScript, so U+0085 doesn't end one, though it does in C#.

### Estimates and the next mutant
- A mutant's expected change is how far its verdict would move its operator's estimate, up or down,
  taking the estimate as the chance of "equivalent". So one operator's mutants all tie.
- Ties go by file name, then location, operator and replacement, whatever the report's order. A
  location is ordered by its start and then its end, and text by its UTF-8 bytes.
- A skip moves no estimate, and its mutant isn't offered again.
- A percentage is rounded to a tenth, with halves going up, so it can read 0.0% or 100.0% after
  about 2,000 verdicts that agree.

### The page
- The marks count one column for a code point and four for a tab, so wide characters can shift them.
- A `+` row that has none of the replacement gets no row of marks, so an empty replacement has none.
- Control characters in a report or a note are shown as U+FFFD, and a tab as four spaces.
- If the pager fails, the change is printed.

### Answers
- If the input or the output isn't a terminal, each line of input is an answer. If the input isn't one,
  a line that's neither blank nor an answer stops the review. The verdicts before it stay saved.
- The menu takes a verdict only if what's typed is the start of its name, in either case, or if
  nothing is typed and the last key before Enter was Up or Down. If other keys land on one, it saves
  nothing and asks again. Capitals are shown as small letters. Ctrl-C gives no verdict.
- On a terminal, an answer that's entered before its question is ignored, and I'm told so. If only
  part of one is ignored, I'm asked to press Enter. None from a pipe or a file is ignored.
- A blank line, or a wrong answer that's typed on a terminal, is asked again. An unknown answer in a
  pipe is printed without the blanks around it, and with its control characters escaped.

### Notes
- A note can be written until its mutant has a verdict, and imported even after that. It's saved as
  the editor closes, without the blanks at its end, and an empty one is removed. If the save fails, the
  note is printed.
- Bytes that aren't UTF-8 become U+FFFD. If an edit leaves a note with more of those than it had, it's
  still saved, and standard error says that characters were lost.
- If the editor fails, the review goes on. It shares the program's input, so it may read answers that
  come from a pipe.
- A note's paragraphs are what lies between its empty lines, and a line of blanks isn't empty. A CR at
  a note's very end counts as a line end.

### The verdicts file
- An entry's `source` is the SHA-256 of the text that was judged, which is kept once, under `sources`,
  in the order that the texts came. `carried` lists the mutants whose verdicts were carried, and I
  needn't touch it when I delete one.
- A file that's damaged, empty, has two verdicts for a mutant or lacks an entry's source is refused
  and left alone. A source stays in the file after its last entry is deleted.
- Several sessions, carries and imports may share it. The first verdict on a mutant stands, and a
  session that gives a different one is told so. If a note changes while it's in my editor, both
  versions are kept.
- If it's removed during a session, the session's next save makes it again, with all that it held at
  that session's last save. If it's replaced, the save goes on from the new file, and doesn't bring
  back what that lacks.

### Lost work
- As a review ends, standard error names each verdict that it saved and the file no longer has. If a
  note lacks a paragraph that the review last saved in it, the saved note is printed there too. Neither
  is restored, since I may have deleted it on purpose, and the exit code stays 0.
- It's named even if the review ends with an error, before that error, but not if a signal or a closed
  output stops the program. If the verdicts file can't be read by then, all that the review saved is
  named, and the exit code is 1.
- A lost verdict is named once, even if I've given its mutant another since. A mutant's lost verdicts
  come in the order that I gave them, and then its note. That's the whole note as it was saved, with
  any other version that was kept beside mine.

### Lapsing
- A verdict or a note applies only if the file's name, the location, the operator and the replacement
  are the same, and so is the file's whole source, apart from the kind of line end. Changes to other
  files, or to mutants' statuses, make nothing lapse.
- As a review or `--status` starts, and after a carry or an import, standard error names each file that
  has survivors, and has verdicts on other texts but none on this one.
- A file isn't called changed for lapsed notes or untied verdicts alone. An untied verdict that applies
  counts as one on this text, even for `--status`.

### Carrying
- A lapsed mutant's *stretch* is its own lines and up to three on each side, in the text that was
  judged. It matches a survivor with the same file name, operator and replacement, if the stretch
  occurs exactly once in each text, as whole lines, and the survivor has the same place in it.
- A mutant's own lines run from its start's line to its end's, even if it ends in column 1. An empty
  file has no lines, so its mutants are carried only by a rename.
- A file that isn't in the report was renamed if exactly one file there has its whole judged text,
  counting files with no survivors. Its mutants match that file's survivors with the same location,
  operator and replacement.
- If several mutants match one survivor, only that whose text entered the verdicts file last counts,
  then the first by file name, and then the first by location.
- A note is copied unless the survivor has one, even if its verdict is a skip. The originals stay
  saved, tied to their own text, and a copy can be carried again.
- Nothing is carried by its stretch from a source that was edited by hand, so that it no longer has
  its SHA-256, or from an entry whose location isn't in its source.
- A carried verdict or note that I delete is carried again by the next carry, unless the survivor has
  a verdict by then. A verdict that I give in its place isn't marked as carried.
- A carry needs an existing verdicts file.

### Importing
- It copies what `--status` would list for FILE, so skips come too, and lapsed entries stay behind. A
  copied verdict is marked `(carried)` just if it is in FILE.
- What I already have isn't copied or counted again. As in a carry, a line starts with `note` if that's
  all that was copied.
- A verdict that I already have stands, even if it's a skip or was carried, and the exit code is 0. It
  keeps its own mark, or its lack of one, whatever FILE's has.
- An empty note in FILE isn't imported. Two notes are compared by paragraphs, taking CR LF as LF:
  1. If mine has every paragraph of FILE's, it's left alone. Their order doesn't count.
  2. Otherwise, if FILE's has all of my paragraphs, together and in order, mine becomes FILE's.
  3. Otherwise the whole of FILE's is added below mine, after an empty line.
- FILE has to exist, and my file is created if it's missing. That's so even if nothing is copied, and
  its first-format entries are tied then too. But if FILE is my own file, by any name, nothing is
  imported or written.
- A text enters my file with the first verdict or note that's imported for it, so a later carry takes
  it for the latest, wherever it stood in FILE.

### The first format, which kept no source
- Its verdict or note applies to a survivor with the same file, location, operator, replacement and own
  lines. The first review, carry or import that has such a survivor ties it to that report's text as it
  starts. Until then it's kept under `untied`, and stays there if a merge by hand has given that
  survivor another. One whose mutant is now killed isn't tied.
- An untied entry is never carried. One in an import's FILE stays untied there, and its copy is tied.
- Once a review, a carry or an import has saved the file, the program that wrote the first format
  refuses it, even if nothing was copied. A program from before `--carry` refuses a file with a carried
  verdict.

### Time and memory
- Neither memory nor the verdicts file grows with survivors times line length, though an untied entry
  keeps its lines. Five verdicts among 16,000 survivors on one line take under 2 seconds and 200 MB.
- Carrying 100,000 verdicts takes under ten seconds. So do 16,000 on one line, and their first carry
  takes under 200 MB.
- Each save rewrites the whole verdicts file, and takes about four times its size in memory. Each carry
  makes the file larger, since the originals stay.

### Exit codes
- The exit code is 0 after a quit, 1 if a file can't be read or saved or a piped answer is unknown, and
  2 for a wrong command line. If the output's pipe is closed, as by `| head`, it's 1 or 141.
- It's a wrong command line to give `--import` twice, or with `--carry`.
