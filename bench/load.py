#!/usr/bin/env python3
# Prints the 64 MB of numbers that verify is tuned on, from the shortest lines to the longest.
# With --shuffled, the same lines come in a random order.
import random
import sys

if hasattr(sys, "set_int_max_str_digits"):
    sys.set_int_max_str_digits(0)
rng = random.Random(5)


def operand(size):
    return rng.randrange(2 ** (64 * (size - 1)), 2 ** (64 * size))


sizes = [(rng.randint(8, 128),) * 2 for _ in range(20_000)]
sizes += [(rng.randint(1, 2_000), rng.randint(1, 2_000)) for _ in range(500)]
sizes += [(10_000, 10_000)] * 4

lines = []
for index, (a_size, b_size) in enumerate(sizes):
    a, b = operand(a_size), operand(b_size)
    lines.append(f"{a} {b}\n" if index % 4 == 0 else f"{a:#x} {b:#x}\n")
if sys.argv[1:] == ["--shuffled"]:
    rng.shuffle(lines)
sys.stdout.writelines(lines)
