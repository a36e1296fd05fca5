"""Measures points, boxes and outlines. A box is its left, bottom, right and top."""
import math
from collections import defaultdict
from itertools import groupby, product

PIXEL = 25.4 / 576


def box(points):
    xs, ys = zip(*points)
    return min(xs), min(ys), max(xs), max(ys)


def are_apart(a, b):
    return a[2] < b[0] or b[2] < a[0] or a[3] < b[1] or b[3] < a[1]


def most_shut_off(outline, mouth):
    """Returns the most waste, in square millimeters, that a line shorter than `mouth` shuts off.

    Its ends are tried a pixel apart. It may skip a loop that's under 10 mm long, which can't
    enclose even 8 square millimeters.
    """
    points, swept = [outline[0]], [0]
    for (x0, y0), (x1, y1) in zip(outline, outline[1:] + outline[:1]):
        count = round((abs(x1 - x0) + abs(y1 - y0)) / PIXEL)
        for done in range(1, count + 1):
            x, y = x0 + (x1 - x0) * done / count, y0 + (y1 - y0) * done / count
            swept.append(swept[-1] + (points[-1][0] * y - points[-1][1] * x) / 2)
            points.append((x, y))

    # The cut goes clockwise around cardboard, and so the other way around waste.
    assert swept[-1] < 0
    most, visits = 0, defaultdict(list)
    for (column, row), run in groupby(range(len(points)), lambda at: tuple(n // mouth for n in points[at])):
        run = list(run)
        for cell in product((column - 1, column, column + 1), (row - 1, row, row + 1)):
            for earlier in visits[cell]:
                if (run[-1] - earlier[0]) * PIXEL < 10 - mouth:
                    continue
                for start, end in product(earlier, run):
                    (x0, y0), (x1, y1) = points[start], points[end]
                    if math.hypot(x1 - x0, y1 - y0) < mouth:
                        most = max(most, swept[end] - swept[start] + (x1 * y0 - y1 * x0) / 2)
        visits[column, row].append(run)
    return most


def center_of(points):
    left, bottom, right, top = box(points)
    return (left + right) / 2, (bottom + top) / 2


def room_around(center, outline):
    """Returns how far a point is from the cut, which has to go around it."""
    points = [(x - center[0], y - center[1]) for x, y in outline]
    room, crossings = math.inf, 0
    for (x1, y1), (x0, y0) in zip(points, points[1:] + points[:1]):
        crossings += (y0 < 0) != (y1 < 0) and x0 > 0
        assert x0 == x1 or y0 == y1
        room = min(room, math.hypot(sorted((x0, 0, x1))[1], sorted((y0, 0, y1))[1]))
    assert crossings % 2 == 1, "a circle is outside the creature"
    return room
