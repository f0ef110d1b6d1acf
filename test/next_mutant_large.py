#!/usr/bin/env python3
"""Reviews a large report with the built program, and compares each choice with an exact model."""
import os
import random
import re
import subprocess
from collections import Counter
from fractions import Fraction

from support import plus_sign, write_json

FILES, LINES, ANSWERS = 200, 500, 12
ORIGINAL = {"before": "a ", "inside": "+", "after": " b"}
rng = random.Random(1)

# Nine in ten of the 100,000 survivors have a verdict already.
files, verdicts, left, counts = {}, [], [], Counter()
for name in (f"src/{number}.js" for number in range(FILES)):
    mutants = []
    for line in range(1, LINES + 1):
        operator = f"Op{rng.randrange(15)}"
        change = {"location": plus_sign(line), "replacement": "-"}
        mutants.append({"id": f"{name}{line}", "mutatorName": operator, "status": "Survived", **change})
        if rng.random() < 0.9:
            verdict = rng.choice(["equivalent", "killable", "skip"])
            verdicts.append([{"file": name, "operator": operator, "original": ORIGINAL, **change}, verdict])
            counts[operator, verdict] += 1
        else:
            left.append((name, line, operator))
    rng.shuffle(mutants)
    files[name] = {"source": "a + b\n" * LINES, "mutants": mutants}

write_json("report.json", {"files": files})
write_json("verdicts.json", {"verdicts": verdicts, "notes": []})


def expected_change(operator):
    equivalent = counts[operator, "equivalent"]
    judged = equivalent + counts[operator, "killable"]
    rate = Fraction(equivalent + 1, judged + 2)
    rise = Fraction(equivalent + 2, judged + 3) - rate
    fall = rate - Fraction(equivalent + 1, judged + 3)
    return rate * rise + (1 - rate) * fall


answers = [rng.choice(["equivalent", "killable", "skip"]) for _ in range(ANSWERS)]
expected = []
for answer in answers:
    changes = {operator: expected_change(operator) for operator in {mutant[2] for mutant in left}}
    name, line, operator = min(left, key=lambda mutant: (-changes[mutant[2]], mutant))
    left.remove((name, line, operator))
    counts[operator, answer] += 1
    expected.append(f"{name}:{line}:3 {operator}")

printed = subprocess.run(
    [os.environ["PROGRAM"], "report.json", "verdicts.json"],
    input="\n".join(answers), capture_output=True, text=True, check=True,
).stdout
shown = re.findall(r"^src/.*", printed, re.MULTILINE)
assert shown[:-1] == expected, (shown, expected)
assert printed.endswith(f"Reviewed {len(verdicts) + ANSWERS:,} of {FILES * LINES:,} survivors.\n")
