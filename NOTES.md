# Notes

## Open questions
- **Is a skip final?** SPEC.md lists skip among the verdicts, and says that no mutant gets two. So a
  skip is saved like the others and the mutant isn't offered again. It moves no estimate. If a skip
  was meant as "ask me later", this has to change.
- **Which estimate?** SPEC.md names none. It's (equivalent + 1) / (equivalent + killable + 2), over
  an operator's survivors. A mutant's expected change is how far its verdict would move that, up or
  down, taking the estimate as the chance of "equivalent". So one operator's mutants all tie.
- **Which input?** SPEC.md names no format. It's the JSON report of the Stryker tools
  (mutation-testing-report-schema), which holds both the mutants and their source.

## Rules that must always hold
1. No mutant gets two verdicts, and a verdict that I gave is never changed or dropped.
2. Each operator's estimated equivalence rate is between 0 and 1.
3. The mutant that I'm shown next is an unreviewed one with the largest expected change, and ties
   always break the same way.
4. Once I'm told that a verdict or a note is saved, it survives a quit, a crash or a power cut.
5. When I resume, I have the same verdicts and estimates as before I quit.
6. A verdict stays with the change that I was shown, and never moves to another mutant.
