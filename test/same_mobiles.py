#!/usr/bin/env python3
"""Checks that a mobile's number, which is printed on the guide, still grows the same mobile."""
import hashlib
import re

from program import grow


def creatures_in(pdf):
    """Returns each template's drawing and label, without its place on the page or its balance cross."""
    templates = re.findall(rb"q 0.0440972 .*? cm\n(.*?)BT .*?\((.*?)\)", pdf[pdf.index(b"(Cut along"):], re.S)
    balance_cross = rb"0.55 0.55 0.55 RG \S+ w\n(?:\S+ \S+ m \S+ \S+ l S\n){2}"
    return b"".join(re.sub(balance_cross, b"", drawing) + label for drawing, label in templates)


def sticks_in(pdf):
    """Returns the guide's notes on each stick: its length, its marks and its threads."""
    return b"".join(re.findall(rb"\((?:Stick \d+:|Hang it by|\d+ mm:) .*\)", pdf))


def digest_of(parts):
    digest = hashlib.sha256()
    for part in parts:
        digest.update(part)
    return digest.hexdigest()[:32]


# A number keeps its creatures from one version to the next, so these are the first version's.
# They're the mobiles up to 60 in which no line under 2 mm shuts off over 10 square millimeters.
KEPT = [2, 6, 8, 10, 11, 12, 15, 19, 20, 22, 24, 29, 34, 35, 40, 43, 45, 52, 54, 55, 57, 58]
for materials in "", "--stick-length 190 --ten-sticks 300 --card-weight 200":
    found = digest_of(creatures_in(grow(f"--seed {seed} {materials}").pdf) for seed in KEPT)
    assert found == "db137bb24f31074450aab7cce26a7f45", f"creatures have changed, and have the digest {found}"

# The pages' words and layout may change, but the same options keep their creatures and sticks.
MOBILES = {
    "": "8e3f5d9ed7fd31e21c190dd304a5c299",
    "-n 13 --paper letter --ten-sticks 30": "f64d811c16e7835d0b6a0cc85bf4a228",
    "--eye-punch 3": "ca29aff592006175b97b94ef9bb1da78",
    "-n 31 --stick-length 190 --ten-sticks 0 --card-weight 1500 --eye-punch 6": "a3cc57fe04bb7fcd4ba8b8948e7ff438",
}

for options, expected in MOBILES.items():
    pdfs = (grow(f"--seed {seed} {options}").pdf for seed in [*range(50), 189, 2027, 3592, 2**64 - 1])
    found = digest_of(creatures_in(pdf) + sticks_in(pdf) for pdf in pdfs)
    assert found == expected, f"the mobiles for '{options}' have changed, and have the digest {found}"

# Within one version, the same options print and save the same bytes.
WHOLE_RUNS = {
    "481cd17e32df2bdadb33314ea2d13d5e": [f"--seed {seed} -n 12 --paper a4" for seed in range(1, 501)],
    "56daf25d881ddd59c2017f859e830d68": [f"--seed {2**64 - count} -n {count} --paper letter" for count in range(1, 15)],
    "12e21cac82c3c730dbf0b3e0af31ccb6": ["--seed 0 -n 1500 --paper a4"],
}

for expected, runs in WHOLE_RUNS.items():
    found = digest_of(mobile.summary + mobile.pdf for mobile in map(grow, runs))
    assert found == expected, f"the runs that start with '{runs[0]}' have the digest {found}"
