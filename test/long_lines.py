#!/usr/bin/env python3
"""Measures the built program on thousands of survivors that share a line."""
import json
import os

from support import lines_of, plus_sign, run_within, span, survivor, write_json

SURVIVORS = 16_000


def run(*options, answers=""):
    """Runs the program within the limits, and returns what it printed."""
    run_within(*options, seconds=2, megabytes=200, answers=answers)
    return "".join(lines_of("printed"))


def units(text):
    return len(text.encode("utf-16-le")) // 2


def along_a_line(statement):
    """Repeats the statement on one line, with a survivor at each copy's plus sign."""
    first = units(statement.partition("+")[0]) + 1
    columns = range(first, units(statement) * SURVIVORS, units(statement))
    return statement * SURVIVORS, [(plus_sign(1, column), "-") for column in columns]


def across_two_lines():
    """Every survivor replaces the plus sign and the line feed between two long lines."""
    line = "xy = a * b; " * SURVIVORS
    location = span((1, len(line) + 1), (2, 1))
    return f"{line}+\n{line}", [(location, f"- {number} -") for number in range(SURVIVORS)]


for source, changes in along_a_line("xy = a + b; "), along_a_line("é = 😀 + 語; "), across_two_lines():
    mutants = [survivor(location, replacement) for location, replacement in changes]
    write_json("report.json", {"files": {"a.js": {"source": source, "mutants": mutants}}})

    # The file has room for the source once, and a little for each verdict.
    assert run(answers="k\n" * 5).endswith("Reviewed 5 of 16,000 survivors.\n")
    assert os.path.getsize("verdicts.json") < len(source.encode()) + 5 * 1000

    # The limits still hold when every survivor has a verdict.
    with open("verdicts.json", encoding="utf-8") as file:
        saved = json.load(file)
    mutant, verdict = saved["verdicts"][0]
    saved["verdicts"] = [[{**mutant, "location": at, "replacement": new}, verdict] for at, new in changes]
    write_json("verdicts.json", saved)
    assert run().endswith("Reviewed 16,000 of 16,000 survivors.\n")
    assert run("--status").count(" Math: + -> -") == SURVIVORS
    os.remove("verdicts.json")
