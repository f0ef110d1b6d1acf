#!/usr/bin/env python3
"""Finds a verdict and its source in the verdicts file, and takes the verdict back."""
import hashlib
import json
import os
import subprocess

REPORT = os.path.join(os.path.dirname(__file__), "../example/report.json")


def review(answers, *options):
    command = [os.environ["PROGRAM"], REPORT, "verdicts.json", *options]
    return subprocess.run(command, input=answers, capture_output=True, text=True, check=True).stdout


def load(path):
    with open(path) as file:
        return json.load(file)


review("k\ne\n")
saved, source = load("verdicts.json"), load(REPORT)["files"]["src/cart.js"]["source"]
[entry] = [
    [mutant, verdict] for mutant, verdict in saved["verdicts"]
    if mutant["file"] == "src/cart.js" and mutant["location"]["start"]["line"] == 5
]
assert entry[0]["source"] == hashlib.sha256(source.encode()).hexdigest() and entry[1] == "killable"
assert saved["sources"] == {entry[0]["source"]: source}

saved["verdicts"].remove(entry)
with open("verdicts.json", "w") as file:
    json.dump(saved, file)
assert review("").startswith("Reviewed 1 of 6 survivors.\n\nsrc/cart.js:5:12 ")

# A carried verdict is taken back in the same way, and the next one for its mutant isn't marked.
report = load(REPORT)
report["files"]["src/moved.js"] = report["files"].pop("src/cart.js")
REPORT = "renamed.json"
with open(REPORT, "w") as file:
    json.dump(report, file)
assert "Carried 1 verdict and 0 notes." in review("", "--carry")
assert review("", "--status").count(" (carried)\n") == 1

saved = load("verdicts.json")
saved["verdicts"] = [entry for entry in saved["verdicts"] if entry[0]["file"] != "src/moved.js"]
with open("verdicts.json", "w") as file:
    json.dump(saved, file)
assert review("k\n" * 6).count("Saved as killable.") == 6
assert "(carried)" not in review("", "--status")
