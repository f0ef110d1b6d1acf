#!/usr/bin/env python3
"""Measures the built program as it imports as many verdicts as it's meant to carry."""
import hashlib
import json
import os
import subprocess
import sys


def many_files():
    return {f"{n}.js": (f"a + {n}\n", [(1, 3)]) for n in range(100_000)}


def many_lines():
    return {"a.js": ("a + b\n" * 100_000, [(n, 3) for n in range(1, 100_001)])}


def one_line():
    return {"a.js": ("é = a + 語; " * 16_000, [(1, 7 + 11 * n) for n in range(16_000)])}


def write(path, value):
    with open(path, "w") as out:
        out.write(json.dumps(value))


def write_files(judged):
    """The other file has judged every survivor. Mine has a quarter, and disagrees on half of those."""
    files, keys, sources = {}, [], {}
    for name, (text, places) in judged.items():
        digest = hashlib.sha256(text.encode()).hexdigest()
        sources[digest] = text
        files[name] = {"source": text, "mutants": []}
        for line, column in places:
            location = {"start": {"line": line, "column": column}, "end": {"line": line, "column": column + 1}}
            change = {"replacement": "-", "location": location}
            files[name]["mutants"].append({**change, "mutatorName": "Math", "status": "Survived"})
            keys.append({**change, "file": name, "operator": "Math", "source": digest})

    rest = {"untied": {"verdicts": [], "notes": []}, "sources": sources}
    mine = [[key, "skip" if at % 2 else "killable"] for at, key in enumerate(keys[::4])]
    write("report.json", {"files": files})
    write("verdicts.json", {"verdicts": mine, "notes": [[key, "mine"] for key in keys[::8]], **rest})
    write("other.json", {
        "verdicts": [[key, "killable"] for key in keys], "notes": [[key, "theirs"] for key in keys[::4]], **rest,
    })


def run_import(megabyte_limit):
    """Returns the totals, and how many disagreements were named."""
    with open("printed", "w") as stdout, open("warned", "w") as stderr:
        command = [os.environ["PROGRAM"], "report.json", "verdicts.json", "--import", "other.json"]
        _, status, usage = os.wait4(subprocess.Popen(command, stdout=stdout, stderr=stderr).pid, 0)

    # Processor time doesn't depend on what else the machine is doing.
    seconds, megabytes = usage.ru_utime + usage.ru_stime, usage.ru_maxrss / 1000
    print(f"{seconds:.1f} s, {megabytes:.0f} MB", file=sys.stderr)
    assert status == 0 and seconds < 10 and (megabyte_limit is None or megabytes < megabyte_limit)
    with open("printed") as printed, open("warned") as warned:
        return next(line for line in printed if line.startswith("Imported")), sum(1 for _ in warned)


for make, count, megabyte_limit in [(many_files, 100_000, None), (many_lines, 100_000, None), (one_line, 16_000, 200)]:
    # A child starts with its parent's peak memory, so another process builds the files.
    if os.fork() == 0:
        write_files(make())
        os._exit(0)
    assert os.wait()[1] == 0

    totals = f"Imported {count * 3 // 4:,} verdicts and {count // 4:,} notes.\n"
    assert run_import(megabyte_limit) == (totals, count // 8)
    assert run_import(megabyte_limit) == ("Imported 0 verdicts and 0 notes.\n", count // 8)
