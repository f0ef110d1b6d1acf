#!/usr/bin/env python3
"""Finds a verdict and its source in the verdicts file, and takes the verdict back."""
import hashlib
import json
import os
import subprocess

REPORT = os.path.join(os.path.dirname(__file__), "../example/report.json")


def review(answers):
    command = [os.environ["PROGRAM"], REPORT, "verdicts.json"]
    return subprocess.run(command, input=answers, capture_output=True, text=True, check=True).stdout


def load(path):
    with open(path) as file:
        return json.load(file)


review("k\ne\n")
saved, source = load("verdicts.json"), load(REPORT)["files"]["src/cart.js"]["source"]
[entry] = [
    [mutant, verdict] for mutant, verdict in saved["verdicts"]
    if mutant["file"] == "src/cart.js" and mutant["location"]["start"]["line"] == 5
]
assert entry[0]["source"] == hashlib.sha256(source.encode()).hexdigest() and entry[1] == "killable"
assert saved["sources"] == {entry[0]["source"]: source}

saved["verdicts"].remove(entry)
with open("verdicts.json", "w") as file:
    json.dump(saved, file)
assert review("").startswith("Reviewed 1 of 6 survivors.\n\nsrc/cart.js:5:12 ")
