#!/usr/bin/env python3
"""Measures the built program as it carries the most verdicts that it's meant to."""
import hashlib
import json
import os
import random
import subprocess
import sys

rng = random.Random(1)


def span(first, last, column=3):
    return {"start": {"line": first, "column": column}, "end": {"line": last, "column": column + 1}}


def many_files():
    return {f"{n}.js": (f"a + {n}\n", [(1, 1, 3)]) for n in range(100_000)}


def distinct_lines():
    """Some mutants are blocks, of many different lengths."""
    text = "".join(f"a + {n}\n" for n in range(101_000))
    return {"a.js": (text, [(n, n + (n % 997 if n % 10 == 0 else 0), 3) for n in range(1, 100_001)])}


def repeated_lines():
    """There are only eight different lines, but every stretch with a mutant is unique."""
    lines = [f"a + {rng.randrange(8)}\n" for _ in range(120_000)]
    places = {}
    for n in range(4, len(lines) - 3):
        places.setdefault("".join(lines[n - 4:n + 3]), []).append(n)
    unique = [found[0] for found in places.values() if len(found) == 1]
    return {"a.js": ("".join(lines), [(n, n, 3) for n in unique[:100_000]])}


def two_kinds_of_line():
    text = "".join(f"a + {rng.randrange(2)}\n" for _ in range(101_000))
    return {"a.js": (text, [(n, n + 40, 3) for n in range(1, 100_001)])}


def nested_blocks():
    text = "".join(f"a + {n}\n" for n in range(200_000))
    return {"a.js": (text, [(n, 200_001 - n, 3) for n in range(1, 100_001)])}


def one_line():
    return {"a.js": ("é = a + 語; " * 16_000, [(1, 1, 7 + 11 * n) for n in range(16_000)])}


# Each has the judged files, whether they're renamed or else edited, and the limit in megabytes.
CASES = [
    (many_files, True, None), (many_files, False, None), (distinct_lines, False, None),
    (repeated_lines, False, None), (two_kinds_of_line, False, None), (nested_blocks, False, None),
    (one_line, False, 200),
]


def write_files(judged, is_renamed):
    files, verdicts, sources = {}, [], {}
    for name, (text, places) in judged.items():
        digest = hashlib.sha256(text.encode()).hexdigest()
        sources[digest] = text
        mutants, shift = [], 0 if is_renamed else 1
        for first, last, column in places:
            mutant = {"file": name, "operator": "Math", "replacement": "-", "source": digest}
            verdicts.append([{**mutant, "location": span(first, last, column)}, "killable"])
            location = span(first + shift, last + shift, column)
            mutants.append({"mutatorName": "Math", "status": "Survived", "replacement": "-", "location": location})
        files[f"lib/{name}" if is_renamed else name] = {"source": "import x\n" * shift + text, "mutants": mutants}

    with open("report.json", "w") as out:
        out.write(json.dumps({"files": files}))
    with open("verdicts.json", "w") as out:
        untied = {"verdicts": [], "notes": []}
        out.write(json.dumps({"verdicts": verdicts, "notes": [], "untied": untied, "sources": sources}))


def carry(megabyte_limit):
    with open("printed", "w") as stdout:
        command = [os.environ["PROGRAM"], "report.json", "verdicts.json", "--carry"]
        _, status, usage = os.wait4(subprocess.Popen(command, stdout=stdout).pid, 0)

    # Processor time doesn't depend on what else the machine is doing.
    seconds, megabytes = usage.ru_utime + usage.ru_stime, usage.ru_maxrss / 1000
    print(f"{seconds:.1f} s, {megabytes:.0f} MB", file=sys.stderr)
    assert status == 0 and seconds < 10 and (megabyte_limit is None or megabytes < megabyte_limit)
    with open("printed") as file:
        return next(line for line in file if line.startswith("Carried"))


for make, is_renamed, megabyte_limit in CASES:
    # A child starts with its parent's peak memory, so another process builds the files.
    if os.fork() == 0:
        write_files(make(), is_renamed)
        os._exit(0)
    assert os.wait()[1] == 0

    count = "16,000" if make is one_line else "100,000"
    assert carry(megabyte_limit) == f"Carried {count} verdicts and 0 notes.\n"
    assert carry(megabyte_limit) == "Carried 0 verdicts and 0 notes.\n"
