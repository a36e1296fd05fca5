#!/usr/bin/env python3
"""Measures printed mobiles whose eyes are to be punched."""
import math

from measure.geometry import PIXEL, center_of
from measure.printout import Materials, Printout, check_mobile


def regrown_for(seed, punch):
    """Checks a dozen with and without a punch, and returns the labels of the creatures that differ."""
    drawn, punched = Printout(seed), Printout(seed, punch=punch)
    check_mobile(drawn)
    check_mobile(punched)
    regrown = []
    for before, after in zip(drawn.templates, punched.templates, strict=True):
        assert after.label == before.label
        if after.outline != before.outline:
            regrown.append(after.label)
        for eye, circle in zip(before.drawn_eyes, after.dashed_eyes, strict=True):
            assert after.label in regrown or math.dist(eye, center_of(circle)) < PIXEL, "an eye has moved"
    return regrown


# With each size of punch, only a creature that can't take it is regrown.
assert regrown_for(56, punch=3) == []
assert regrown_for(25, punch=4) == []
assert regrown_for(25, punch=5) == []
assert regrown_for(17, punch=6) == ["3. Noodet"]

# A punch works with the other paper, with a lone creature and with other materials.
check_mobile(Printout(56, paper="letter", punch=3))
check_mobile(Printout(25, count=1, punch=4))
check_mobile(Printout(25, count=10, materials=Materials(stick_length=450, ten_sticks=20, card_weight=520), punch=5))

# The eyes count for most with the largest punch, the heaviest cardboard and sticks that weigh nothing.
materials = Materials(stick_length=190, ten_sticks=0, card_weight=1500)
check_mobile(Printout(4, paper="letter", materials=materials, punch=6))

# This has ten creatures of each kind, with the punch that leaves the least cardboard around an eye.
check_mobile(Printout(5, count=70, punch=6))
