#!/usr/bin/env python3
"""Measures the built program on thousands of survivors that share a line."""
import json
import os
import subprocess

SURVIVORS = 16_000


def run(*options, answers=""):
    """Runs the program within the limits, and returns what it printed."""
    with open("answers", "w") as file:
        file.write(answers)
    with open("answers") as stdin, open("printed", "w") as stdout:
        command = [os.environ["PROGRAM"], "report.json", "verdicts.json", *options]
        _, status, usage = os.wait4(subprocess.Popen(command, stdin=stdin, stdout=stdout).pid, 0)

    # Processor time doesn't depend on what else the machine is doing.
    seconds, megabytes = usage.ru_utime + usage.ru_stime, usage.ru_maxrss / 1000
    assert status == 0 and seconds < 2 and megabytes < 200, (status, seconds, megabytes)
    with open("printed", encoding="utf-8") as file:
        return file.read()


def units(text):
    return len(text.encode("utf-16-le")) // 2


def span(start, end):
    return {"start": {"line": start[0], "column": start[1]}, "end": {"line": end[0], "column": end[1]}}


def along_a_line(statement):
    """Repeats the statement on one line, with a survivor at each copy's plus sign."""
    first = units(statement.partition("+")[0]) + 1
    columns = range(first, units(statement) * SURVIVORS, units(statement))
    return statement * SURVIVORS, [(span((1, column), (1, column + 1)), "-") for column in columns]


def across_two_lines():
    """Every survivor replaces the plus sign and the line feed between two long lines."""
    line = "xy = a * b; " * SURVIVORS
    location = span((1, len(line) + 1), (2, 1))
    return f"{line}+\n{line}", [(location, f"- {number} -") for number in range(SURVIVORS)]


for source, changes in along_a_line("xy = a + b; "), along_a_line("é = 😀 + 語; "), across_two_lines():
    mutants = [
        {"mutatorName": "Math", "status": "Survived", "location": location, "replacement": replacement}
        for location, replacement in changes
    ]
    with open("report.json", "w") as file:
        json.dump({"files": {"a.js": {"source": source, "mutants": mutants}}}, file)

    # The file has room for the source once, and a little for each verdict.
    assert run(answers="k\n" * 5).endswith("Reviewed 5 of 16,000 survivors.\n")
    assert os.path.getsize("verdicts.json") < len(source.encode()) + 5 * 1000

    # The limits still hold when every survivor has a verdict.
    with open("verdicts.json", encoding="utf-8") as file:
        saved = json.load(file)
    mutant, verdict = saved["verdicts"][0]
    saved["verdicts"] = [[{**mutant, "location": at, "replacement": new}, verdict] for at, new in changes]
    with open("verdicts.json", "w") as file:
        json.dump(saved, file)
    assert run().endswith("Reviewed 16,000 of 16,000 survivors.\n")
    assert run("--status").count(" Math: + -> -") == SURVIVORS
    os.remove("verdicts.json")
