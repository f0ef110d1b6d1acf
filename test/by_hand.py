#!/usr/bin/env python3
"""Finds a verdict and its source in the verdicts file, and takes the verdict back."""
import hashlib
import json
import os
import subprocess

from support import write_json

EXAMPLE = os.path.join(os.path.dirname(__file__), "../example/report.json")
RENAMED = "renamed.json"


def review(report, answers, *options):
    command = [os.environ["PROGRAM"], report, "verdicts.json", *options]
    return subprocess.run(command, input=answers, capture_output=True, text=True, check=True).stdout


def load(path):
    with open(path) as file:
        return json.load(file)


review(EXAMPLE, "k\ne\n")
saved, source = load("verdicts.json"), load(EXAMPLE)["files"]["src/cart.js"]["source"]
[entry] = [
    [mutant, verdict] for mutant, verdict in saved["verdicts"]
    if mutant["file"] == "src/cart.js" and mutant["location"]["start"]["line"] == 5
]
assert entry[0]["source"] == hashlib.sha256(source.encode()).hexdigest() and entry[1] == "killable"
assert saved["sources"] == {entry[0]["source"]: source}

saved["verdicts"].remove(entry)
write_json("verdicts.json", saved)
assert review(EXAMPLE, "").startswith("Reviewed 1 of 6 survivors.\n\nsrc/cart.js:5:12 ")

# A carried verdict is taken back in the same way, and the next one for its mutant isn't marked.
renamed = load(EXAMPLE)
renamed["files"]["src/moved.js"] = renamed["files"].pop("src/cart.js")
write_json(RENAMED, renamed)
assert "Carried 1 verdict and 0 notes." in review(RENAMED, "", "--carry")
assert review(RENAMED, "", "--status").count(" (carried)\n") == 1

saved = load("verdicts.json")
saved["verdicts"] = [entry for entry in saved["verdicts"] if entry[0]["file"] != "src/moved.js"]
write_json("verdicts.json", saved)
assert review(RENAMED, "k\n" * 6).count("Saved as killable.") == 6
assert "(carried)" not in review(RENAMED, "", "--status")
