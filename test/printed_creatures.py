#!/usr/bin/env python3
"""Measures printed mobiles that were picked for their creatures' shapes."""
from measure.printout import Printout, check_mobile

# Ordinary dozens, with the lowest number, README.md's and the highest.
for seed in 0, 2027, 2**64 - 1:
    check_mobile(Printout(seed))

# Twenty full pages of templates, on the shorter paper, try many shapes in every place on a page.
check_mobile(Printout(5, count=120, paper="letter"))

# The first sketch of a creature in each of these has a gap that's too narrow for scissors.
check_mobile(Printout(89))
check_mobile(Printout(191, paper="letter"))
check_mobile(Printout(135, count=5))

# Creature 9 balances near the middle of a spot.
for punch in None, 3:
    printout = Printout(3592, punch=punch)
    check_mobile(printout)
    uncrossed = [number for number, template in enumerate(printout.templates, 1) if not template.crosses]
    assert uncrossed == [9], "a spot looks like the hole for the thread"

# In each of these, a creature balances within a tenth of a pixel of a spot's edge: in, out, in and out.
for seed, punch in (2190, None), (8420, None), (5710, 6), (5248, 3):
    check_mobile(Printout(seed, punch=punch))
