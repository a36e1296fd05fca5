#!/usr/bin/env python3
"""Checks that a mobile's number still grows the very same PDF, since it's printed on the guide.

The digests come from the program as it was before it was tuned.
"""
import hashlib
import os
import subprocess


def digest(runs):
    """Returns a digest of all that these runs print and save."""
    total = hashlib.sha256()
    for seed, count, paper in runs:
        options = ["--seed", str(seed), "-n", str(count), "--paper", paper]
        total.update(subprocess.check_output([os.environ["PROGRAM"], "same.pdf", *options]))
        with open("same.pdf", "rb") as file:
            total.update(file.read())
    return total.hexdigest()[:32]


CASES = {
    "a whole school": ([(seed, 12, "a4") for seed in range(1, 501)], "61c077756f65cf28f60d1c715c79aa1e"),
    "small mobiles": ([(2**64 - count, count, "letter") for count in range(1, 15)], "26d1b85dde61c50a4eaae49412e956ba"),
    "a large mobile": ([(0, 1500, "a4")], "276e68e6c5fa732f34a5f526f41da22c"),
}

for name, (runs, expected) in CASES.items():
    found = digest(runs)
    assert found == expected, f"{name} has the digest {found}"

# /dev/null is saved to in another way than a file is.
summary = subprocess.check_output([os.environ["PROGRAM"], "/dev/null", "--seed", "1"])
assert summary == b"Mobile 1 has 12 creatures on 5 sticks.\n"
