#!/usr/bin/env python3
"""Measures the built program as it imports as many verdicts as it's meant to carry."""
from support import (
    in_another_process, lines_of, many_files, one_line, plus_sign, printed_line, run_within,
    saved_mutants, write_report, write_verdicts,
)


def many_lines():
    return {"a.js": ("a + b\n" * 100_000, [plus_sign(n) for n in range(1, 100_001)])}


def judge_in_two_files(codebase):
    """The other file has judged every survivor. Mine has a quarter, and disagrees on half of those."""
    write_report(codebase)
    mutants, sources = saved_mutants(codebase)
    mine = [[mutant, "skip" if at % 2 else "killable"] for at, mutant in enumerate(mutants[::4])]
    write_verdicts("verdicts.json", mine, [[mutant, "mine"] for mutant in mutants[::8]], sources)
    theirs = [[mutant, "killable"] for mutant in mutants]
    write_verdicts("other.json", theirs, [[mutant, "theirs"] for mutant in mutants[::4]], sources)


for make, count, megabytes in (many_files, 100_000, None), (many_lines, 100_000, None), (one_line, 16_000, 200):
    in_another_process(lambda: judge_in_two_files(make()))
    for verdicts, notes in (count * 3 // 4, count // 4), (0, 0):
        run_within("--import", "other.json", seconds=10, megabytes=megabytes)
        assert printed_line("Imported") == f"Imported {verdicts:,} verdicts and {notes:,} notes.\n"

        # Each disagreement is named, both times.
        assert sum(1 for _ in lines_of("warned")) == count // 8
