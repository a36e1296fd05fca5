#!/usr/bin/env python3
"""Runs the built program, and measures what its PDF would put on paper.

It shares nothing with the program: areas and balance points come from the printed polygons.
"""
import math
import os
import re
import subprocess
from dataclasses import dataclass
from itertools import chain, permutations

from measure.geometry import PIXEL, are_apart, box, center_of, most_shut_off, room_around
from measure.pdf import BLACK, GRAY, MM_PER_POINT, RED, read_page

PAPERS = {"a4": (210, 297), "letter": (215.9, 279.4)}


@dataclass
class Figure:
    area: float  # what's left once it's punched, in square millimeters
    reach: float  # how far it extends from its hole, sideways,
    above: float  # up
    below: float  # and down


@dataclass
class Stick:
    length: float
    tie: float
    knots: list  # each is a mark, what hangs there and its thread's length


@dataclass
class Materials:
    """An option that's None isn't given."""

    stick_length: int = None
    ten_sticks: int = None
    card_weight: int = None

    def options(self):
        return [f"--{name.replace('_', '-')}={value}" for name, value in vars(self).items() if value is not None]

    def assumed(self):
        length = self.stick_length or 300
        ten_sticks = 10 * 5 * length / 1000 if self.ten_sticks is None else self.ten_sticks
        return Materials(length, ten_sticks, self.card_weight or 450)


def check_layout(paths, texts, width, height):
    """Checks that all is inside the margins, and that each line of text is clear of all else."""
    left, bottom, right, top = box([point for path in paths for point in path.points])
    assert min(left, bottom, width - right, height - top) >= 10, "a printer would clip this"

    taken = [box(path.points) for path in paths]
    for text in texts:
        left, bottom, right, top = text.box
        assert min(left, bottom, width - right, height - top) >= 10, f"a printer would clip {text}"
        assert all(are_apart(text.box, other) for other in taken), f"something runs into {text}"
        taken.append(text.box)


def check_eyes(outline, hole, hole_radius, eyes, punch):
    """Checks the size of each circle to punch, and the cardboard around it."""
    for at, eye in enumerate(eyes):
        center = center_of(eye)
        assert len(eye) == 5 and all(abs(2 * math.dist(center, point) - punch) < 0.01 for point in eye)
        assert room_around(center, outline) - punch / 2 >= 1, "an eye is too near the edge"
        assert math.dist(center, hole) - punch / 2 - hole_radius >= 4, "an eye is too near the hole"
        assert all(math.dist(center, center_of(other)) - punch >= 1 for other in eyes[:at]), "two eyes would join"


def check_cross(outline, paths, balance_point):
    """Checks that the balance point has a cross just when that wouldn't be inside a circle of any kind."""
    circles = [circle.points for circle in circles_on(outline, paths)]

    def clearance(point):
        return min(math.dist(point, center_of(circle)) - math.dist(circle[0], center_of(circle)) for circle in circles)

    # The program weighs circles of pixels and not true ones, which moves the point very slightly.
    crosses, slack = balance_crosses(outline, paths), PIXEL / 20
    if crosses:
        (cross,) = crosses
        assert math.dist(cross, balance_point) < slack, "a cross isn't at the balance point"
        assert clearance(cross) > 0, "a creature has a second crossed circle"
    else:
        assert clearance(balance_point) < slack, "a creature has lost its cross"


def check_creature(outline, circle, eyes, punch, paths):
    """Checks the gaps, the hole, the eyes and the balance cross, and returns the creature's figure."""
    # Each end of a line under 1 mm long may be up to a pixel from the ends that are tried.
    waste = most_shut_off(outline, 1 + 2 * PIXEL)
    assert waste <= 10, f"scissors can't get at {waste:.0f} square millimeters of waste"

    left, bottom, right, top = box(circle)
    hole_x, hole_y, radius = (left + right) / 2, (bottom + top) / 2, (right - left) / 2
    assert 1 <= radius <= 1.02
    assert room_around((hole_x, hole_y), outline) - radius >= 4, "the hole is too near the edge"
    check_eyes(outline, (hole_x, hole_y), radius, eyes, punch)

    # With the origin at the hole, punching it takes away area but no moment.
    points = [(x - hole_x, y - hole_y) for x, y in outline]
    area = moment_x = moment_y = 0
    for (x1, y1), (x0, y0) in zip(points, points[1:] + points[:1]):
        cross = x0 * y1 - x1 * y0
        area += cross / 2
        moment_x += (x0 + x1) * cross / 6
        moment_y += (y0 + y1) * cross / 6
    area -= math.pi * radius**2
    for x, y in map(center_of, eyes):
        gone = math.pi * punch**2 / 4
        area, moment_x, moment_y = area - gone, moment_x - gone * (x - hole_x), moment_y - gone * (y - hole_y)

    assert abs(moment_x / area) <= PIXEL, "the hole isn't in line with the balance point"
    assert moment_y / area <= -8, "the hole isn't well above the balance point"
    check_cross(outline, paths, (hole_x + moment_x / area, hole_y + moment_y / area))
    left, bottom, right, top = box(points)
    return Figure(area, max(-left, right), top, -bottom)


def check_bar(paths, texts):
    """Checks that a page has a bar of 100 mm, with its label beside it."""
    (label,) = [text.box for text in texts if text.words == "This bar is 100 mm long at actual size."]
    left, bottom, right, top = box(paths[0].points)
    assert abs(right - left - 100) < 0.01 and bottom == top
    assert 0 < label[0] - right < 3 and label[1] < top < label[3]


def circles_on(outline, paths):
    around = box(outline)
    return [path for path in paths if len(path.points) == 5 and not are_apart(box(path.points), around)]


def dashed_eyes(outline, paths):
    return [circle.points for circle in circles_on(outline, paths) if circle.is_dashed and circle.color == BLACK]


def drawn_eyes(outline, paths):
    """Returns the center of each eye that's drawn, as a gray circle with a pupil."""
    centers = [center_of(circle.points) for circle in circles_on(outline, paths) if circle.color == GRAY]
    return [center for center, after in zip(centers, centers[1:]) if math.dist(center, after) < 0.001]


def balance_crosses(outline, paths):
    """Returns the center of each gray cross."""
    lines = [path.points for path in paths if path.color == GRAY and len(path.points) == 2]
    centers = [center_of(line) for line in lines if not are_apart(box(line), box(outline))]
    assert all(math.dist(*arms) < 0.001 for arms in zip(centers[::2], centers[1::2], strict=True))
    return centers[::2]


def check_templates(paths, punch):
    """Returns the figures of a page's creatures."""
    outlines = [path.points for path in paths if path.is_closed]
    circles = [path.points for path in paths if path.color == RED and len(path.points) == 5]
    assert len(outlines) == len(circles)
    boxes = [box(outline) for outline in outlines]
    for index, a in enumerate(boxes):
        assert all(are_apart(a, b) for b in boxes[:index]), "templates overlap"

    # Nothing else is dashed, so an eye can be told from a hole or a spot without color.
    eyes = [dashed_eyes(outline, paths) for outline in outlines]
    assert sum(map(len, eyes)) == sum(path.is_dashed for path in paths)
    for outline, punched in zip(outlines, eyes):
        drawn = drawn_eyes(outline, paths)
        used, unused = (punched, drawn) if punch else (drawn, punched)
        assert len(used) in (1, 2) and not unused
    return [check_creature(*creature, punch, paths) for creature in zip(outlines, circles, eyes)]


def check_room_to_turn(knots, figures):
    """Checks one stick's knots, each of which is a mark, what hangs there and its thread's length."""
    for knot, other in permutations(knots, 2):
        (at, name, drop), (other_at, other_name, other_drop) = knot, other
        if name not in figures:
            continue
        room = abs(other_at - at) - figures[name].reach
        if other_name in figures:
            assert room - figures[other_name].reach >= 10, f"{name} would bump {other_name}"
        else:
            assert room >= 10, f"{name} would bump the thread to {other_name}"
            assert other_drop - drop - figures[name].below >= 10, f"{name} would bump {other_name}"
    assert all(drop - figures[name].above >= 10 for _, name, drop in knots if name in figures)


def check_room_for_knots(length, tie, marks, is_tie_excused):
    assert all(10 <= mark <= length - 10 for mark in [tie, *marks]), "a knot would slip off"
    spaced = marks if is_tie_excused else [tie, *marks]
    assert all(abs(a - b) >= 5 for a, b in permutations(spaced, 2)), "a knot has no room to slide"


def read_guide(guide):
    sticks = []
    pattern = r"Stick (\d+): (\d+) mm long\nHang it by the (\d+) mm mark((?:\n\d+ mm: .*)+)"
    for number, length, tie, lines in re.findall(pattern, guide):
        notes = re.findall(r"(\d+) mm: (.*), thread (\d+) mm", lines)
        sticks.append(Stick(int(length), int(tie), [(int(at), name, int(drop)) for at, name, drop in notes]))
        assert int(number) == len(sticks)
    return sticks


def check_sticks(guide, figures, materials):
    """Follows the guide from the lowest stick up, and weighs the printed areas and lengths in grams."""
    unhung = {name: figure.area * materials.card_weight / 1e6 for name, figure in figures.items()}
    sticks = read_guide(guide)
    assert re.search(f"You need {len(sticks):,} sticks? of {materials.stick_length} mm,", guide)
    assert f"sticks that weigh {materials.ten_sticks:g} g, and cardboard of {materials.card_weight} g per" in guide
    if materials.stick_length >= 300:
        assert len(sticks) == len(figures) // 5 * 2 + (0, 1, 1, 1, 2)[len(figures) % 5]
    assert len(figures) != 12 or len(sticks) <= 7

    carried = 0
    for number, stick in reversed(list(enumerate(sticks, 1))):
        length, tie, knots = stick.length, stick.tie, stick.knots
        check_room_to_turn(knots, figures)
        own = sum(name in figures for _, name, _ in knots)
        assert own in (2, 3) or own == 1 and (len(figures) == 1 or materials.stick_length < 300)
        carried += own
        check_room_for_knots(length, tie, [at for at, _, _ in knots], len(figures) == 1 or carried > 12)

        loads = [(at, unhung.pop(name)) for at, name, _ in knots]
        loads.append((length / 2, length / materials.stick_length * materials.ten_sticks / 10))
        weight = sum(grams for _, grams in loads)
        balance_point = sum(at * grams for at, grams in loads) / weight
        # A true circle is 9 pixels larger than the hole that the program weighs.
        assert abs(balance_point - tie) <= 0.501, f"stick {number} would tilt"
        assert length <= materials.stick_length, f"stick {number} is too long"
        unhung[f"stick {number}"] = weight
    assert list(unhung) == ["stick 1"]


def add_piece(stick, lines, texts, is_first, is_last):
    """Measures one piece of a strip, and adds it to the end of the stick."""
    boxes = [(path.color, *box(path.points)) for path in lines]
    (left, band_top, right), lower_edge = [(x0, y0, x1) for _, x0, y0, x1, y1 in boxes if y0 == y1]
    band_bottom = lower_edge[1]
    assert lower_edge == (left, band_bottom, right)

    uprights = sorted((x0, color, y0, y1) for color, x0, y0, x1, y1 in boxes if x0 == x1)
    assert all(low <= band_bottom and band_top <= high for _, _, low, high in uprights)
    start, *ticks, end = uprights
    assert start[:2] == (left, BLACK if is_first else GRAY) and end[:2] == (right, BLACK if is_last else GRAY)
    assert all(left + 3.1 < x < right - 3.1 for x, *_ in ticks), "a tick is too near a join"
    assert all(left < text.box[0] and (is_last or text.box[2] < right) for text in texts), "a join cuts words"

    ends = {text.words: text.box for text in texts if band_bottom < text.box[1] < band_top}
    assert list(ends) == ["LEFT"] * is_first + ["CUT"] * is_last
    assert not is_first or ends["LEFT"][0] - left < 1
    assert not is_last or 0 < right - ends["CUT"][2] < 1

    above = [text for text in texts if text.box[1] > band_top]
    for x, label in zip([x for x, color, *_ in ticks if color == RED], above, strict=True):
        assert label.words == "hang the stick by this" and label.box[0] < x < label.box[2]
        assert stick.tie is None
        stick.tie = stick.length + x - left

    below = [text for text in texts if text.box[3] < band_bottom]
    pointers = {path.points[0]: path.points[1] for path in lines if path.points[0][1] < band_bottom}
    feet = [(x, low) for x, color, low, _ in ticks if color != RED]
    for foot, name, thread in zip(feet, below[::2], below[1::2], strict=True):
        assert 0 < pointers.get(foot, foot)[0] - name.box[0] < 2, f"{name} is away from its tick"
        assert thread.box[0] == name.box[0]
        drop = int(re.fullmatch(r"thread (\d+) mm", thread.words)[1])
        stick.knots.append((stick.length + foot[0] - left, name.words, drop))
    stick.length += right - left


def read_strips(paths, texts, sticks):
    """Measures a page's strips, and adds them to the sticks. A piece reaches down to the next heading."""
    headings = [text for text in texts if text.words.startswith("Stick ")]
    tops = [heading.box[3] for heading in headings]
    piece = count = 0
    for heading, top, bottom in zip(headings, tops, tops[1:] + [0]):
        if piece == count:
            sticks.append(Stick(0, None, []))
            piece, count = 0, int(heading.words.partition(" of ")[2] or 1)
        piece += 1
        assert heading.words == f"Stick {len(sticks)}" + f", piece {piece} of {count}" * (count > 1)
        lines = [path for path in paths if bottom < box(path.points)[1] < top]
        words = [text for text in texts if bottom < text.box[1] < top and text is not heading]
        add_piece(sticks[-1], lines, words, piece == 1, piece == count)
    assert piece == count > 0, "a strip goes on to another page"


def check_strips(strips, sticks):
    for strip, stick in zip(strips, sticks, strict=True):
        assert abs(strip.length - stick.length) <= 0.1 and abs(strip.tie - stick.tie) <= 0.1, (strip, stick)
        for tick, knot in zip(strip.knots, stick.knots, strict=True):
            assert abs(tick[0] - knot[0]) <= 0.1 and tick[1:] == knot[1:], (tick, knot)


def pages_of(seed, count, paper, materials=Materials(), punch=None):
    """Runs the program, and yields the paths and the lines of text of each page, once its layout is checked.

    The footer is checked too, and is left out.
    """
    command = ["out.pdf", "--seed", str(seed), "-n", str(count), "--paper", paper, *materials.options()]
    command += ["--eye-punch", str(punch)] if punch else []
    subprocess.run([os.environ["PROGRAM"], *command], check=True)
    with open("out.pdf", encoding="ascii") as file:
        pdf = file.read()

    size = re.search(r"/MediaBox \[0 0 (\S+) (\S+)\]", pdf).groups()
    width, height = (round(float(points) * MM_PER_POINT, 1) for points in size)
    assert (width, height) == PAPERS[paper]

    streams = re.findall(r"/Length (\d+) >>\nstream\n(.*?)\nendstream", pdf, re.S)
    for number, (length, content) in enumerate(streams, 1):
        assert int(length) == len(content)
        paths, texts = read_page(content)
        check_layout(paths, texts, width, height)
        assert texts.pop().words == f"Mobile {seed}, page {number} of {len(streams)}"
        yield paths, texts


def check_plans(pages):
    """Checks the strips against the guide. Returns the guide, how many pages the strips take, and the pages after."""
    guide, strips, sheets = "", [], 0
    for paths, texts in pages:
        if texts[0].words.startswith("Creature mobile"):
            assert not strips and not any(path.is_dashed for path in paths)
            guide += "".join(text.words + "\n" for text in texts)
        elif texts[1].words.startswith("Lay each stick"):
            check_bar(paths, texts)
            read_strips(paths, texts, strips)
            sheets += 1
        else:
            check_strips(strips, read_guide(guide))
            return guide, sheets, chain([(paths, texts)], pages)


def check_mobile(seed, count, paper, materials=Materials(), punch=None):
    guide, sheets, templates = check_plans(pages_of(seed, count, paper, materials, punch))
    assert set(re.findall("Creature mobile (.*)", guide)) == {str(seed)}
    assert sheets == 1 or count > 12 or materials != Materials()

    figures = {}
    for paths, texts in templates:
        check_bar(paths, texts)
        for words in guide, texts[1].words:
            assert re.search(f"Punch .*eye.* a {punch} mm punch", words) if punch else "eye" not in words
            assert not re.search("(each|every|all).{0,9} balance point", words), "some have no cross"
        figures.update(zip([text.words for text in texts[2:]], check_templates(paths, punch), strict=True))
    assert len(figures) == count
    check_sticks(guide, figures, materials.assumed())


def creatures_of(seed, count, punch):
    """Yields each creature's label, its outline and the centers of its eyes."""
    for paths, texts in check_plans(pages_of(seed, count, "a4", punch=punch))[2]:
        for label, outline in zip(texts[2:], [path.points for path in paths if path.is_closed], strict=True):
            eyes = map(center_of, dashed_eyes(outline, paths)) if punch else drawn_eyes(outline, paths)
            yield label.words, outline, list(eyes)


def regrown_for(punch, seed, count):
    """Compares a mobile with the one without a punch, and returns the labels of the creatures that differ."""
    regrown = []
    for before, after in zip(creatures_of(seed, count, None), creatures_of(seed, count, punch), strict=True):
        (label, outline, eyes), (new_label, new_outline, circles) = before, after
        assert new_label == label and len(circles) == len(eyes)
        if new_outline == outline:
            assert all(math.dist(*pair) < PIXEL for pair in zip(eyes, circles)), "an eye has moved"
        else:
            regrown.append(label)
    return regrown


def uncrossed(seed, punch):
    """Returns the numbers of a dozen's creatures that have no balance cross."""
    templates = check_plans(pages_of(seed, 12, "a4", punch=punch))[2]
    crosses = [balance_crosses(path.points, paths) for paths, _ in templates for path in paths if path.is_closed]
    return [number for number, centers in enumerate(crosses, 1) if not centers]


for count in (1, 2, 3, 4, 7):
    check_mobile(count, count, "a4")
for seed in (0, 2027, 2**64 - 1):
    check_mobile(seed, 12, "a4")
check_mobile(5, 120, "letter")

# The first sketch of a creature in each of these has a gap that's too narrow for scissors.
check_mobile(89, 12, "a4")
check_mobile(191, 12, "letter")
check_mobile(135, 5, "a4")

# Creature 9's reach is just over a whole millimeter, and its stick gives it no room to spare.
check_mobile(1263, 12, "a4")

check_mobile(2027, 12, "a4", Materials(ten_sticks=11, card_weight=520))
check_mobile(89, 12, "letter", Materials(600, 300, 200))
check_mobile(3, 2, "a4", Materials(190, 0, 1500))
check_mobile(3, 1, "a4", Materials(200))
check_mobile(7, 15, "a4", Materials(191))
for ten_sticks in (0, 300):
    check_mobile(4, 12, "letter", Materials(190, ten_sticks, 200))

# This is one of the few dozens whose knots only have room on seven sticks.
check_mobile(8276, 12, "a4", Materials(190, 0))

check_mobile(17, 12, "a4", punch=6)
check_mobile(56, 12, "letter", punch=3)
check_mobile(25, 1, "a4", punch=4)
check_mobile(25, 10, "a4", Materials(450, 20, 520), punch=5)
check_mobile(4, 12, "letter", Materials(190, 0, 1500), punch=6)
check_mobile(5, 70, "a4", punch=6)
for punch, seed, regrown in (6, 17, ["3. Noodet"]), (3, 56, []), (4, 25, []), (5, 25, []):
    assert regrown_for(punch, seed, 12) == regrown

# Creature 9 balances near the middle of a spot.
for punch in None, 3:
    assert uncrossed(3592, punch) == [9], "a spot looks like the hole for the thread"

# In each of these, a creature balances within a tenth of a pixel of a spot's edge: in, out, in and out.
for seed, punch in (2190, None), (8420, None), (5710, 6), (5248, 3):
    check_mobile(seed, 12, "a4", punch=punch)

# A large mobile has longer numbers, and most names, of which Scrimbington is the widest. Most of its
# sticks are tied at the mark that the next one hangs from.
for paper, materials in ("a4", Materials()), ("letter", Materials(450, 60)):
    guide, _, _ = check_plans(pages_of(0, 1500, paper, materials))
    assert "Scrimbington" in guide and " 1500. " in guide
    assert any(at == stick.tie for stick in read_guide(guide) for at, _, _ in stick.knots)

# These options give the longest footers, and a long line of materials on each page of strips.
check_plans(pages_of(2**64 - 1, 1500, "letter", Materials(600, 300, 1500), punch=6))
