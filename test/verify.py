#!/usr/bin/env python3
# Compares the built program's products with Python's, on operands of up to 10,000 limbs.
import os
import random
import subprocess
import sys

if hasattr(sys, "set_int_max_str_digits"):
    sys.set_int_max_str_digits(0)
rng = random.Random(1)


def operand(size):
    """Has runs of full and empty limbs, which make long chains of carries."""
    choices = rng.choice([[None], [2**64 - 1], [0, 2**64 - 1], [0, 1, 2**64 - 1, None]])
    picks = (rng.choice(choices) for _ in range(size))
    limbs = (rng.getrandbits(64) if pick is None else pick for pick in picks)
    return int.from_bytes(b"".join(limb.to_bytes(8, "little") for limb in limbs), "little")


sizes = [(a, b) for a in range(50) for b in range(50)]
sizes += [(size, size) for size in range(2, 140) for _ in range(8)]
sizes += [(rng.randrange(1000), rng.randrange(1000)) for _ in range(100)]
sizes += [(10_000, 10_000), (10_000, 5_001), (3, 10_000)]
pairs = [(operand(a), operand(b)) for a, b in sizes]

with open("numbers", "w") as file:
    file.writelines(f"{a} {b:#x}\n" for a, b in pairs)
command = [os.environ["PROGRAM"], "verify", "numbers", "--thresholds", "1..5,16,33"]
lines = subprocess.run(command, check=True, stdout=subprocess.PIPE, text=True).stdout.splitlines()

assert len(lines) == len(pairs)
for size, (a, b), line in zip(sizes, pairs, lines):
    assert line == f"{a:#x} * {b:#x} = {a * b:#x}", f"wrong product for sizes {size}"
