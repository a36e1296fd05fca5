#!/usr/bin/env python3
"""Measures the guides and strips of large mobiles, whose words take the most room."""
from measure.guide import read_sticks
from measure.printout import Materials, Printout, check_plans

# A large mobile has longer numbers, and most names, of which Scrimbington is the widest. Most of its
# sticks are tied at the mark that the next one hangs from.
for paper, materials in ("a4", Materials()), ("letter", Materials(stick_length=450, ten_sticks=60)):
    printout = Printout(0, count=1500, paper=paper, materials=materials)
    check_plans(printout)
    assert "Scrimbington" in printout.guide and " 1500. " in printout.guide
    assert any(at == stick.tie for stick in read_sticks(printout.guide) for at, _, _ in stick.knots)

# These options give the longest footers, and a long line of materials on each page of strips.
heaviest = Materials(stick_length=600, ten_sticks=300, card_weight=1500)
check_plans(Printout(2**64 - 1, count=1500, paper="letter", materials=heaviest, punch=6))
