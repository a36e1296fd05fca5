#!/usr/bin/env python3
"""Checks that a mobile's number, which is printed on the guide, still grows the same mobile."""
import hashlib
import os
import re
import subprocess


def digest(runs):
    """Returns a digest of all that these runs print and save."""
    total = hashlib.sha256()
    for seed, count, paper in runs:
        options = ["--seed", str(seed), "-n", str(count), "--paper", paper]
        total.update(subprocess.check_output([os.environ["PROGRAM"], "same.pdf", *options]))
        with open("same.pdf", "rb") as file:
            total.update(file.read())
    return total.hexdigest()[:32]


def digest_of_templates(seeds, options):
    """Returns a digest of the names, outlines, markings and holes of these mobiles' creatures."""
    total = hashlib.sha256()
    for seed in seeds:
        subprocess.check_output([os.environ["PROGRAM"], "same.pdf", "--seed", str(seed), *options.split()])
        with open("same.pdf", "rb") as file:
            total.update(b"".join(re.findall(rb"\(Cut along .*?endstream", file.read(), re.S)))
    return total.hexdigest()[:32]


# A number keeps its creatures from one version to the next, so this digest is the first version's.
# These are the mobiles up to 60 in which no line under 2 mm shuts off over 10 square millimeters.
KEPT = [2, 6, 8, 10, 11, 12, 15, 19, 20, 22, 24, 29, 34, 35, 40, 43, 45, 52, 54, 55, 57, 58]
for materials in "", "--stick-length 190 --ten-sticks 300 --card-weight 200":
    found = digest_of_templates(KEPT, materials)
    assert found == "62fa6413b379c59047de96a304371702", f"creatures have changed, and have the digest {found}"

# Within one version, the same options give the same bytes.
CASES = {
    "a whole school": ([(seed, 12, "a4") for seed in range(1, 501)], "352e2fd56b1e0e759e3ba5b42c26e961"),
    "small mobiles": ([(2**64 - count, count, "letter") for count in range(1, 15)], "d247ad800f1ec0a927c50269bceca8e4"),
    "a large mobile": ([(0, 1500, "a4")], "8a5fd42490c0750b9f79467da41473af"),
}

for name, (runs, expected) in CASES.items():
    found = digest(runs)
    assert found == expected, f"{name} has the digest {found}"

SUMMARIES = {
    "m.pdf --seed 89": "Mobile 89 has 12 creatures on 5 sticks.",
    "m.pdf --seed 191 --paper letter": "Mobile 191 has 12 creatures on 5 sticks.",
    "m.pdf --seed 135 -n 5": "Mobile 135 has 5 creatures on 2 sticks.",
    "m.pdf --seed 2": "Mobile 2 has 12 creatures on 5 sticks.",
    "m.pdf --seed 0 -n 1500": "Mobile 0 has 1,500 creatures on 600 sticks.",
    "m.pdf --seed 1263": "Mobile 1263 has 12 creatures on 5 sticks.",
    "m.pdf --seed 2027": "Mobile 2027 has 12 creatures on 5 sticks.",
    "m.pdf --seed 2027 --ten-sticks 11 --card-weight 520": "Mobile 2027 has 12 creatures on 5 sticks.",
    "m.pdf --seed 89 --stick-length 600 --ten-sticks 300 --card-weight 200 --paper letter":
        "Mobile 89 has 12 creatures on 5 sticks.",
    "m.pdf --seed 3 -n 2 --stick-length 190 --ten-sticks 0 --card-weight 1500": "Mobile 3 has 2 creatures on 1 stick.",
    "m.pdf --seed 3 -n 1 --stick-length 200": "Mobile 3 has 1 creature on 1 stick.",
    "m.pdf --seed 0 -n 1500 --stick-length 450 --ten-sticks 60": "Mobile 0 has 1,500 creatures on 600 sticks.",
    # /dev/null is saved to in another way than a file is.
    "/dev/null --seed 1": "Mobile 1 has 12 creatures on 5 sticks.",
}

for options, summary in SUMMARIES.items():
    assert subprocess.check_output([os.environ["PROGRAM"], *options.split()], text=True) == summary + "\n"
