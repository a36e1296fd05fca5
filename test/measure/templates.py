"""Measures the creatures on the pages to cut out."""
import math
from dataclasses import dataclass
from itertools import combinations

from .frame import body_of
from .geometry import PIXEL, are_apart, box, center_of, most_shut_off, room_around
from .pdf import BLACK, GRAY, RED


@dataclass
class Figure:
    area: float  # what's left once it's punched, in square millimeters
    reach: float  # how far it extends from its hole, sideways,
    above: float  # up
    below: float  # and down


@dataclass
class Template:
    """One creature's drawing. An outline or a circle is a list of its points."""

    label: str
    outline: list
    hole: list  # the circle for the thread
    circles: list  # of every kind
    dashed_eyes: list
    drawn_eyes: list  # the center of each gray circle that has a pupil
    crosses: list  # the center of each gray cross


def is_circle(path):
    return len(path.points) == 5


def read_template(label, outline, hole, paths):
    paths = [path for path in paths if not are_apart(path.box, outline.box)]
    circles = [path for path in paths if is_circle(path)]
    centers = [center_of(circle.points) for circle in circles if circle.color == GRAY]
    arms = [center_of(path.points) for path in paths if path.color == GRAY and len(path.points) == 2]
    assert all(math.dist(*pair) < 0.001 for pair in zip(arms[::2], arms[1::2], strict=True))
    return Template(
        label.words,
        outline.points,
        hole.points,
        circles=[circle.points for circle in circles],
        dashed_eyes=[circle.points for circle in circles if circle.is_dashed and circle.color == BLACK],
        drawn_eyes=[center for center, after in zip(centers, centers[1:]) if math.dist(center, after) < 0.001],
        crosses=arms[::2],
    )


def read_templates(page):
    outlines = [path for path in page.paths if path.is_closed]
    holes = [path for path in page.paths if path.color == RED and is_circle(path)]
    assert all(are_apart(a.box, b.box) for a, b in combinations(outlines, 2)), "templates overlap"
    templates = [read_template(*parts, page.paths) for parts in zip(body_of(page), outlines, holes, strict=True)]

    # Nothing else is dashed, so an eye can be told from a hole or a spot without color.
    assert sum(len(template.dashed_eyes) for template in templates) == sum(path.is_dashed for path in page.paths)
    return templates


def check_eyes(template, hole, hole_radius, punch):
    """Checks that the eyes are all drawn or all punched, and the size and the rim of each circle to punch."""
    outline, eyes = template.outline, template.dashed_eyes
    used, unused = (eyes, template.drawn_eyes) if punch else (template.drawn_eyes, eyes)
    assert len(used) in (1, 2) and not unused
    for at, eye in enumerate(eyes):
        center = center_of(eye)
        assert len(eye) == 5 and all(abs(2 * math.dist(center, point) - punch) < 0.01 for point in eye)
        assert room_around(center, outline) - punch / 2 >= 1, "an eye is too near the edge"
        assert math.dist(center, hole) - punch / 2 - hole_radius >= 4, "an eye is too near the hole"
        assert all(math.dist(center, center_of(other)) - punch >= 1 for other in eyes[:at]), "two eyes would join"


def check_cross(template, balance_point):
    """Checks that the balance point has a cross just when that wouldn't be inside a circle of any kind."""
    circles = template.circles

    def clearance(point):
        return min(math.dist(point, center_of(circle)) - math.dist(circle[0], center_of(circle)) for circle in circles)

    # The program weighs circles of pixels and not true ones, which moves the point very slightly.
    crosses, slack = template.crosses, PIXEL / 20
    if crosses:
        (cross,) = crosses
        assert math.dist(cross, balance_point) < slack, "a cross isn't at the balance point"
        assert clearance(cross) > 0, "a creature has a second crossed circle"
    else:
        assert clearance(balance_point) < slack, "a creature has lost its cross"


def check_creature(template, punch):
    """Checks the gaps, the hole, the eyes and the balance cross, and returns the creature's figure."""
    outline = template.outline

    # Each end of a line under 1 mm long may be up to a pixel from the ends that are tried.
    waste = most_shut_off(outline, 1 + 2 * PIXEL)
    assert waste <= 10, f"scissors can't get at {waste:.0f} square millimeters of waste"

    left, bottom, right, top = box(template.hole)
    hole_x, hole_y, radius = (left + right) / 2, (bottom + top) / 2, (right - left) / 2
    assert 1 <= radius <= 1.02
    assert room_around((hole_x, hole_y), outline) - radius >= 4, "the hole is too near the edge"
    check_eyes(template, (hole_x, hole_y), radius, punch)

    # With the origin at the hole, punching it takes away area but no moment.
    points = [(x - hole_x, y - hole_y) for x, y in outline]
    area = moment_x = moment_y = 0
    for (x1, y1), (x0, y0) in zip(points, points[1:] + points[:1]):
        cross = x0 * y1 - x1 * y0
        area += cross / 2
        moment_x += (x0 + x1) * cross / 6
        moment_y += (y0 + y1) * cross / 6
    area -= math.pi * radius**2
    for x, y in map(center_of, template.dashed_eyes):
        gone = math.pi * punch**2 / 4
        area, moment_x, moment_y = area - gone, moment_x - gone * (x - hole_x), moment_y - gone * (y - hole_y)

    assert abs(moment_x / area) <= PIXEL, "the hole isn't in line with the balance point"
    assert moment_y / area <= -8, "the hole isn't well above the balance point"
    check_cross(template, (hole_x + moment_x / area, hole_y + moment_y / area))
    left, bottom, right, top = box(points)
    return Figure(area, max(-left, right), top, -bottom)
