"""What the Python scripts share. It has no #! line, so it isn't run as one of them."""
import hashlib
import json
import os
import subprocess
import sys

# A codebase maps each file's name to its text and the locations of its survivors.


def span(start, end):
    """Each of the two is a line and a column."""
    return {"start": {"line": start[0], "column": start[1]}, "end": {"line": end[0], "column": end[1]}}


def plus_sign(line, column=3):
    return span((line, column), (line, column + 1))


def many_files():
    return {f"{n}.js": (f"a + {n}\n", [plus_sign(1)]) for n in range(100_000)}


def one_line():
    return {"a.js": ("é = a + 語; " * 16_000, [plus_sign(1, 7 + 11 * n) for n in range(16_000)])}


def write_json(path, value):
    with open(path, "w") as out:
        out.write(json.dumps(value))


def survivor(location, replacement="-"):
    return {"mutatorName": "Math", "status": "Survived", "replacement": replacement, "location": location}


def write_report(codebase):
    write_json("report.json", {"files": {
        name: {"source": text, "mutants": [survivor(location) for location in locations]}
        for name, (text, locations) in codebase.items()
    }})


def saved_mutants(codebase):
    """Returns the survivors as a verdicts file names them, and its `sources` for them."""
    mutants, sources = [], {}
    for name, (text, locations) in codebase.items():
        digest = hashlib.sha256(text.encode()).hexdigest()
        sources[digest] = text
        mutant = {"file": name, "operator": "Math", "replacement": "-", "source": digest}
        mutants += [{**mutant, "location": location} for location in locations]
    return mutants, sources


def write_verdicts(path, verdicts, notes, sources):
    untied = {"verdicts": [], "notes": []}
    write_json(path, {"verdicts": verdicts, "notes": notes, "untied": untied, "sources": sources})


def in_another_process(work):
    """A child starts with its parent's peak memory, so large files are built by another process."""
    if os.fork() == 0:
        work()
        os._exit(0)
    assert os.wait()[1] == 0


def run_within(*options, seconds, megabytes=None, answers=""):
    """Runs the program on report.json and verdicts.json, and checks that it succeeds within the limits.

    Its output is left in the files `printed` and `warned`.
    """
    with open("answers", "w") as file:
        file.write(answers)
    with open("answers") as stdin, open("printed", "w") as stdout, open("warned", "w") as stderr:
        command = [os.environ["PROGRAM"], "report.json", "verdicts.json", *options]
        child = subprocess.Popen(command, stdin=stdin, stdout=stdout, stderr=stderr)
        _, status, usage = os.wait4(child.pid, 0)

    # Processor time doesn't depend on what else the machine is doing.
    time, memory = usage.ru_utime + usage.ru_stime, usage.ru_maxrss / 1000
    print(f"{time:.1f} s, {memory:.0f} MB", file=sys.stderr)
    assert status == 0, (status, list(lines_of("warned"))[-1:])
    assert time < seconds and (megabytes is None or memory < megabytes)


def lines_of(path):
    """Reads a line at a time, so that a long output doesn't add to the next run's peak memory."""
    with open(path, encoding="utf-8") as file:
        yield from file


def printed_line(start):
    return next(line for line in lines_of("printed") if line.startswith(start))
