#!/usr/bin/env python3
"""Measures the built program on thousands of survivors that share a line."""
import json
import os
import subprocess

SURVIVORS = 16_000


def run(*options, answers=""):
    """Runs the program within the limits, and returns what it printed."""
    with open("answers", "w") as file:
        file.write(answers)
    with open("answers") as stdin, open("printed", "w") as stdout:
        command = [os.environ["PROGRAM"], "report.json", "verdicts.json", *options]
        _, status, usage = os.wait4(subprocess.Popen(command, stdin=stdin, stdout=stdout).pid, 0)

    # Processor time doesn't depend on what else the machine is doing.
    seconds, megabytes = usage.ru_utime + usage.ru_stime, usage.ru_maxrss / 1000
    assert status == 0 and seconds < 2 and megabytes < 200, (status, seconds, megabytes)
    with open("printed", encoding="utf-8") as file:
        return file.read()


def write_report(statement):
    """Repeats the statement on one line, with a survivor at each copy's plus sign."""
    mutants = []
    for number in range(SURVIVORS):
        column = number * len(statement) + statement.index("+") + 1
        location = {"start": {"line": 1, "column": column}, "end": {"line": 1, "column": column + 1}}
        mutants.append({"mutatorName": "Math", "replacement": "-", "status": "Survived", "location": location})
    with open("report.json", "w") as file:
        json.dump({"files": {"a.js": {"source": statement * SURVIVORS, "mutants": mutants}}}, file)


write_report("xy = a + b; ")
assert run(answers="k\n" * 5).endswith("Reviewed 5 of 16,000 survivors.\n")
