#!/usr/bin/env python3
# Recommends from a report of 1,000 sizes and 200 thresholds, and checks the figures with Python's.
import json
import os
import statistics
import subprocess

sizes, thresholds = range(1, 1001), range(5, 1001, 5)


def times(ns):
    return {"rounds_ns": [ns] * 6, "overhead_ns": 1}


# Recursion pays from 40 limbs, where schoolbook takes 1000 ns.
def hybrid_ns(limbs, threshold):
    return 1300 if limbs < 40 else 300 + threshold // 2 + limbs % 7


rows = [
    {
        "limbs": limbs,
        "schoolbook": times(1000),
        "karatsuba": times(2000),
        "hybrids": [{"threshold": t, "times": times(hybrid_ns(limbs, t))} for t in thresholds],
    }
    for limbs in sizes
]
with open("large.json", "w") as report:
    json.dump({"runs": [{"seed": 1, "rows": rows}]}, report)

expected = [f"t={t}: slower at {t} limbs" for t in thresholds if t < 40]
for t in range(40, 1000, 5):
    ratios = [1000 / hybrid_ns(limbs, t) for limbs in sizes if limbs >= t]
    average = statistics.geometric_mean(ratios + [1] * (t - 1))
    expected.append(f"t={t}: {average:.2f} on average, {min(ratios):.2f} at worst")
expected += [
    "t=1000: not reliably faster",
    "",
    "Change threshold 500 to 40.",
    "To look for a better one, measure with --thresholds 36..44.",
]

command = [os.environ["PROGRAM"], "recommend", "large.json"]
command += ["--sizes", f"1..{2**46}", "--current", "500"]
result = subprocess.run(command, capture_output=True, text=True, timeout=60)
assert result.returncode == 5, (result.returncode, result.stderr)
lines = result.stdout.splitlines()
assert lines == expected, [pair for pair in zip(lines, expected) if pair[0] != pair[1]]

header = subprocess.run(command + ["--define", "T"], capture_output=True, text=True, timeout=60)
assert (header.returncode, header.stdout, header.stderr) == (0, "#define T 40\n", ""), header
