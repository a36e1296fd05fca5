#!/usr/bin/env python3
"""Measures printed mobiles that were picked for their sticks and materials."""
from measure.printout import Materials, Printout, check_mobile

# A lone creature, one stick of two and of three, the first mobile with two sticks, and the first
# with two pages of templates.
for count in 1, 2, 3, 4, 7:
    check_mobile(Printout(seed=count, count=count))

# Creature 9's reach is just over a whole millimeter, and its stick gives it no room to spare.
check_mobile(Printout(1263))

# Weights like those that a kitchen scale would give.
check_mobile(Printout(2027, materials=Materials(ten_sticks=11, card_weight=520)))

# The longest and heaviest sticks, with the lightest cardboard, and then the other way around.
check_mobile(Printout(89, paper="letter", materials=Materials(stick_length=600, ten_sticks=300, card_weight=200)))
check_mobile(Printout(3, count=2, materials=Materials(stick_length=190, ten_sticks=0, card_weight=1500)))

# Sticks that weren't weighed go by their length. Ten of 191 mm aren't a whole number of grams, and
# with over twelve creatures, the top stick's tie needs no room.
check_mobile(Printout(3, count=1, materials=Materials(stick_length=200)))
check_mobile(Printout(7, count=15, materials=Materials(stick_length=191)))

# The shortest sticks have the least room for knots, whether they weigh nothing or the most.
for ten_sticks in 0, 300:
    materials = Materials(stick_length=190, ten_sticks=ten_sticks, card_weight=200)
    check_mobile(Printout(4, paper="letter", materials=materials))

# This is one of the few dozens whose knots only have room on seven sticks.
check_mobile(Printout(8276, materials=Materials(stick_length=190, ten_sticks=0)))
