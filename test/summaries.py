#!/usr/bin/env python3
"""Checks the line that the command prints once it has saved a mobile."""
from program import run

# Each case is a mobile's number, its other options, and what the summary says that it has.
CASES = [
    # With the usual options, a dozen takes five sticks.
    *[(seed, "", "12 creatures on 5 sticks") for seed in (2, 89, 189, 1263, 2027, 3592)],
    *[(seed, "--paper letter", "12 creatures on 5 sticks") for seed in (191, 2027)],

    # Other counts, from the singular to the thousands.
    (3, "-n 1 --stick-length 200", "1 creature on 1 stick"),
    (7, "--creatures 4", "4 creatures on 2 sticks"),
    (135, "-n 5", "5 creatures on 2 sticks"),
    (13, "-n 13", "13 creatures on 5 sticks"),
    (0, "-n 1500", "1,500 creatures on 600 sticks"),

    # Of the materials, only short sticks can change the count.
    (189, "--ten-sticks 30", "12 creatures on 5 sticks"),
    (2027, "--ten-sticks 11 --card-weight 520", "12 creatures on 5 sticks"),
    (89, "--stick-length 600 --ten-sticks 300 --card-weight 200 --paper letter", "12 creatures on 5 sticks"),
    (0, "-n 1500 --stick-length 450 --ten-sticks 60", "1,500 creatures on 600 sticks"),
    (3, "-n 2 --stick-length 190 --ten-sticks 0 --card-weight 1500", "2 creatures on 1 stick"),
    (8276, "--stick-length 190 --ten-sticks 0", "12 creatures on 7 sticks"),

    # A punch works with the other options, and the summary keeps its form.
    (17, "--eye-punch 6", "12 creatures on 5 sticks"),
    (3592, "--eye-punch 3", "12 creatures on 5 sticks"),
    (56, "--eye-punch 3 --paper letter", "12 creatures on 5 sticks"),
    (25, "-n 1 --eye-punch 4", "1 creature on 1 stick"),
    (25, "--eye-punch 5 -n 10 --stick-length 450 --ten-sticks 20 --card-weight 520", "10 creatures on 4 sticks"),

    # A mobile's number has no commas, however large it is.
    (
        2**64 - 1,
        "-n 1500 --stick-length 600 --ten-sticks 300 --card-weight 1500 --eye-punch 6 --paper letter",
        "1,500 creatures on 600 sticks",
    ),
]

for seed, options, contents in CASES:
    summary = run(f"m.pdf --seed {seed} {options}").decode()
    assert summary == f"Mobile {seed} has {contents}.\n", f"'{options}' gave: {summary}"

# /dev/null is saved to in another way than a file is.
assert run("/dev/null --seed 1") == b"Mobile 1 has 12 creatures on 5 sticks.\n"
