#!/usr/bin/env python3
"""Measures the built program as it carries the most verdicts that it's meant to."""
import random

from support import (
    in_another_process, many_files, one_line, plus_sign, printed_line, run_within, saved_mutants, span,
    write_report, write_verdicts,
)

rng = random.Random(1)


def block(first, last):
    return span((first, 3), (last, 4))


def distinct_lines():
    """Some mutants are blocks, of many different lengths."""
    text = "".join(f"a + {n}\n" for n in range(101_000))
    return {"a.js": (text, [block(n, n + (n % 997 if n % 10 == 0 else 0)) for n in range(1, 100_001)])}


def repeated_lines():
    """There are only eight different lines, but every stretch with a mutant is unique."""
    lines = [f"a + {rng.randrange(8)}\n" for _ in range(120_000)]
    places = {}
    for n in range(4, len(lines) - 3):
        places.setdefault("".join(lines[n - 4:n + 3]), []).append(n)
    unique = [found[0] for found in places.values() if len(found) == 1]
    return {"a.js": ("".join(lines), [plus_sign(n) for n in unique[:100_000]])}


def two_kinds_of_line():
    text = "".join(f"a + {rng.randrange(2)}\n" for _ in range(101_000))
    return {"a.js": (text, [block(n, n + 40) for n in range(1, 100_001)])}


def nested_blocks():
    text = "".join(f"a + {n}\n" for n in range(200_000))
    return {"a.js": (text, [block(n, 200_001 - n) for n in range(1, 100_001)])}


def renamed(codebase):
    return {f"lib/{name}": file for name, file in codebase.items()}


def edited(codebase):
    """Adds a line at the top of each file."""
    def one_line_down(location):
        return {edge: {**position, "line": position["line"] + 1} for edge, position in location.items()}

    return {
        name: ("import x\n" + text, [one_line_down(location) for location in locations])
        for name, (text, locations) in codebase.items()
    }


def judge_and_change(codebase, change):
    mutants, sources = saved_mutants(codebase)
    write_verdicts("verdicts.json", [[mutant, "killable"] for mutant in mutants], [], sources)
    write_report(change(codebase))


# Each has the judged files, what happens to them, their verdicts and the limit in megabytes.
CASES = [
    (many_files, renamed, 100_000, None),
    (many_files, edited, 100_000, None),
    (distinct_lines, edited, 100_000, None),
    (repeated_lines, edited, 100_000, None),
    (two_kinds_of_line, edited, 100_000, None),
    (nested_blocks, edited, 100_000, None),
    (one_line, edited, 16_000, 200),
]

for make, change, count, megabytes in CASES:
    in_another_process(lambda: judge_and_change(make(), change))
    for carried in count, 0:
        run_within("--carry", seconds=10, megabytes=megabytes)
        assert printed_line("Carried") == f"Carried {carried:,} verdicts and 0 notes.\n"
