#!/usr/bin/env python3
"""Runs the built program, and measures what its PDF would put on paper.

It shares nothing with the program: areas and balance points come from the printed polygons.
"""
import math
import os
import re
import subprocess
from dataclasses import dataclass
from itertools import chain

from measure.frame import check_bar, check_layout
from measure.geometry import PIXEL, center_of
from measure.guide import check_sticks, read_guide
from measure.pdf import MM_PER_POINT, read_page
from measure.strips import check_strips, read_strips
from measure.templates import balance_crosses, check_templates, dashed_eyes, drawn_eyes

PAPERS = {"a4": (210, 297), "letter": (215.9, 279.4)}


@dataclass
class Materials:
    """An option that's None isn't given."""

    stick_length: int = None
    ten_sticks: int = None
    card_weight: int = None

    def options(self):
        return [f"--{name.replace('_', '-')}={value}" for name, value in vars(self).items() if value is not None]

    def assumed(self):
        length = self.stick_length or 300
        ten_sticks = 10 * 5 * length / 1000 if self.ten_sticks is None else self.ten_sticks
        return Materials(length, ten_sticks, self.card_weight or 450)


def pages_of(seed, count, paper, materials=Materials(), punch=None):
    """Runs the program, and yields the paths and the lines of text of each page, once its layout is checked.

    The footer is checked too, and is left out.
    """
    command = ["out.pdf", "--seed", str(seed), "-n", str(count), "--paper", paper, *materials.options()]
    command += ["--eye-punch", str(punch)] if punch else []
    subprocess.run([os.environ["PROGRAM"], *command], check=True)
    with open("out.pdf", encoding="ascii") as file:
        pdf = file.read()

    size = re.search(r"/MediaBox \[0 0 (\S+) (\S+)\]", pdf).groups()
    width, height = (round(float(points) * MM_PER_POINT, 1) for points in size)
    assert (width, height) == PAPERS[paper]

    streams = re.findall(r"/Length (\d+) >>\nstream\n(.*?)\nendstream", pdf, re.S)
    for number, (length, content) in enumerate(streams, 1):
        assert int(length) == len(content)
        paths, texts = read_page(content)
        check_layout(paths, texts, width, height)
        assert texts.pop().words == f"Mobile {seed}, page {number} of {len(streams)}"
        yield paths, texts


def check_plans(pages):
    """Checks the strips against the guide. Returns the guide, how many pages the strips take, and the pages after."""
    guide, strips, sheets = "", [], 0
    for paths, texts in pages:
        if texts[0].words.startswith("Creature mobile"):
            assert not strips and not any(path.is_dashed for path in paths)
            guide += "".join(text.words + "\n" for text in texts)
        elif texts[1].words.startswith("Lay each stick"):
            check_bar(paths, texts)
            read_strips(paths, texts, strips)
            sheets += 1
        else:
            check_strips(strips, read_guide(guide))
            return guide, sheets, chain([(paths, texts)], pages)


def check_mobile(seed, count, paper, materials=Materials(), punch=None):
    guide, sheets, templates = check_plans(pages_of(seed, count, paper, materials, punch))
    assert set(re.findall("Creature mobile (.*)", guide)) == {str(seed)}
    assert sheets == 1 or count > 12 or materials != Materials()

    figures = {}
    for paths, texts in templates:
        check_bar(paths, texts)
        for words in guide, texts[1].words:
            assert re.search(f"Punch .*eye.* a {punch} mm punch", words) if punch else "eye" not in words
            assert not re.search("(each|every|all).{0,9} balance point", words), "some have no cross"
        figures.update(zip([text.words for text in texts[2:]], check_templates(paths, punch), strict=True))
    assert len(figures) == count
    check_sticks(guide, figures, materials.assumed())


def creatures_of(seed, count, punch):
    """Yields each creature's label, its outline and the centers of its eyes."""
    for paths, texts in check_plans(pages_of(seed, count, "a4", punch=punch))[2]:
        for label, outline in zip(texts[2:], [path.points for path in paths if path.is_closed], strict=True):
            eyes = map(center_of, dashed_eyes(outline, paths)) if punch else drawn_eyes(outline, paths)
            yield label.words, outline, list(eyes)


def regrown_for(punch, seed, count):
    """Compares a mobile with the one without a punch, and returns the labels of the creatures that differ."""
    regrown = []
    for before, after in zip(creatures_of(seed, count, None), creatures_of(seed, count, punch), strict=True):
        (label, outline, eyes), (new_label, new_outline, circles) = before, after
        assert new_label == label and len(circles) == len(eyes)
        if new_outline == outline:
            assert all(math.dist(*pair) < PIXEL for pair in zip(eyes, circles)), "an eye has moved"
        else:
            regrown.append(label)
    return regrown


def uncrossed(seed, punch):
    """Returns the numbers of a dozen's creatures that have no balance cross."""
    templates = check_plans(pages_of(seed, 12, "a4", punch=punch))[2]
    crosses = [balance_crosses(path.points, paths) for paths, _ in templates for path in paths if path.is_closed]
    return [number for number, centers in enumerate(crosses, 1) if not centers]


for count in (1, 2, 3, 4, 7):
    check_mobile(count, count, "a4")
for seed in (0, 2027, 2**64 - 1):
    check_mobile(seed, 12, "a4")
check_mobile(5, 120, "letter")

# The first sketch of a creature in each of these has a gap that's too narrow for scissors.
check_mobile(89, 12, "a4")
check_mobile(191, 12, "letter")
check_mobile(135, 5, "a4")

# Creature 9's reach is just over a whole millimeter, and its stick gives it no room to spare.
check_mobile(1263, 12, "a4")

check_mobile(2027, 12, "a4", Materials(ten_sticks=11, card_weight=520))
check_mobile(89, 12, "letter", Materials(600, 300, 200))
check_mobile(3, 2, "a4", Materials(190, 0, 1500))
check_mobile(3, 1, "a4", Materials(200))
check_mobile(7, 15, "a4", Materials(191))
for ten_sticks in (0, 300):
    check_mobile(4, 12, "letter", Materials(190, ten_sticks, 200))

# This is one of the few dozens whose knots only have room on seven sticks.
check_mobile(8276, 12, "a4", Materials(190, 0))

check_mobile(17, 12, "a4", punch=6)
check_mobile(56, 12, "letter", punch=3)
check_mobile(25, 1, "a4", punch=4)
check_mobile(25, 10, "a4", Materials(450, 20, 520), punch=5)
check_mobile(4, 12, "letter", Materials(190, 0, 1500), punch=6)
check_mobile(5, 70, "a4", punch=6)
for punch, seed, regrown in (6, 17, ["3. Noodet"]), (3, 56, []), (4, 25, []), (5, 25, []):
    assert regrown_for(punch, seed, 12) == regrown

# Creature 9 balances near the middle of a spot.
for punch in None, 3:
    assert uncrossed(3592, punch) == [9], "a spot looks like the hole for the thread"

# In each of these, a creature balances within a tenth of a pixel of a spot's edge: in, out, in and out.
for seed, punch in (2190, None), (8420, None), (5710, 6), (5248, 3):
    check_mobile(seed, 12, "a4", punch=punch)

# A large mobile has longer numbers, and most names, of which Scrimbington is the widest. Most of its
# sticks are tied at the mark that the next one hangs from.
for paper, materials in ("a4", Materials()), ("letter", Materials(450, 60)):
    guide, _, _ = check_plans(pages_of(0, 1500, paper, materials))
    assert "Scrimbington" in guide and " 1500. " in guide
    assert any(at == stick.tie for stick in read_guide(guide) for at, _, _ in stick.knots)

# These options give the longest footers, and a long line of materials on each page of strips.
check_plans(pages_of(2**64 - 1, 1500, "letter", Materials(600, 300, 1500), punch=6))
