#!/usr/bin/env python3
"""Runs the built program, and measures what its PDF would put on paper."""
import math

from measure.geometry import PIXEL, center_of
from measure.guide import read_sticks
from measure.printout import Materials, Printout, check_mobile, check_plans


def regrown_for(punch, seed):
    """Compares a dozen with the one without a punch, and returns the labels of the creatures that differ."""
    drawn, punched = Printout(seed), Printout(seed, punch=punch)
    check_mobile(drawn)
    check_mobile(punched)
    regrown = []
    for before, after in zip(drawn.templates, punched.templates, strict=True):
        assert after.label == before.label
        if after.outline != before.outline:
            regrown.append(after.label)
        for eye, circle in zip(before.drawn_eyes, after.dashed_eyes, strict=True):
            assert after.label in regrown or math.dist(eye, center_of(circle)) < PIXEL, "an eye has moved"
    return regrown


for count in (1, 2, 3, 4, 7):
    check_mobile(Printout(count, count, "a4"))
for seed in (0, 2027, 2**64 - 1):
    check_mobile(Printout(seed, 12, "a4"))
check_mobile(Printout(5, 120, "letter"))

# The first sketch of a creature in each of these has a gap that's too narrow for scissors.
check_mobile(Printout(89, 12, "a4"))
check_mobile(Printout(191, 12, "letter"))
check_mobile(Printout(135, 5, "a4"))

# Creature 9's reach is just over a whole millimeter, and its stick gives it no room to spare.
check_mobile(Printout(1263, 12, "a4"))

check_mobile(Printout(2027, 12, "a4", Materials(ten_sticks=11, card_weight=520)))
check_mobile(Printout(89, 12, "letter", Materials(600, 300, 200)))
check_mobile(Printout(3, 2, "a4", Materials(190, 0, 1500)))
check_mobile(Printout(3, 1, "a4", Materials(200)))
check_mobile(Printout(7, 15, "a4", Materials(191)))
for ten_sticks in (0, 300):
    check_mobile(Printout(4, 12, "letter", Materials(190, ten_sticks, 200)))

# This is one of the few dozens whose knots only have room on seven sticks.
check_mobile(Printout(8276, 12, "a4", Materials(190, 0)))

check_mobile(Printout(17, 12, "a4", punch=6))
check_mobile(Printout(56, 12, "letter", punch=3))
check_mobile(Printout(25, 1, "a4", punch=4))
check_mobile(Printout(25, 10, "a4", Materials(450, 20, 520), punch=5))
check_mobile(Printout(4, 12, "letter", Materials(190, 0, 1500), punch=6))
check_mobile(Printout(5, 70, "a4", punch=6))
for punch, seed, regrown in (6, 17, ["3. Noodet"]), (3, 56, []), (4, 25, []), (5, 25, []):
    assert regrown_for(punch, seed) == regrown

# Creature 9 balances near the middle of a spot.
for punch in None, 3:
    printout = Printout(3592, punch=punch)
    check_mobile(printout)
    uncrossed = [number for number, template in enumerate(printout.templates, 1) if not template.crosses]
    assert uncrossed == [9], "a spot looks like the hole for the thread"

# In each of these, a creature balances within a tenth of a pixel of a spot's edge: in, out, in and out.
for seed, punch in (2190, None), (8420, None), (5710, 6), (5248, 3):
    check_mobile(Printout(seed, 12, "a4", punch=punch))

# A large mobile has longer numbers, and most names, of which Scrimbington is the widest. Most of its
# sticks are tied at the mark that the next one hangs from.
for paper, materials in ("a4", Materials()), ("letter", Materials(450, 60)):
    printout = Printout(0, 1500, paper, materials)
    check_plans(printout)
    guide = printout.guide
    assert "Scrimbington" in guide and " 1500. " in guide
    assert any(at == stick.tie for stick in read_sticks(guide) for at, _, _ in stick.knots)

# These options give the longest footers, and a long line of materials on each page of strips.
check_plans(Printout(2**64 - 1, 1500, "letter", Materials(600, 300, 1500), punch=6))
