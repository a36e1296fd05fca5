"""Measures the creatures on the pages to cut out."""
import math
from dataclasses import dataclass

from .geometry import PIXEL, are_apart, box, center_of, most_shut_off, room_around
from .pdf import BLACK, GRAY, RED


@dataclass
class Figure:
    area: float  # what's left once it's punched, in square millimeters
    reach: float  # how far it extends from its hole, sideways,
    above: float  # up
    below: float  # and down


def check_eyes(outline, hole, hole_radius, eyes, punch):
    """Checks the size of each circle to punch, and the cardboard around it."""
    for at, eye in enumerate(eyes):
        center = center_of(eye)
        assert len(eye) == 5 and all(abs(2 * math.dist(center, point) - punch) < 0.01 for point in eye)
        assert room_around(center, outline) - punch / 2 >= 1, "an eye is too near the edge"
        assert math.dist(center, hole) - punch / 2 - hole_radius >= 4, "an eye is too near the hole"
        assert all(math.dist(center, center_of(other)) - punch >= 1 for other in eyes[:at]), "two eyes would join"


def check_cross(outline, paths, balance_point):
    """Checks that the balance point has a cross just when that wouldn't be inside a circle of any kind."""
    circles = [circle.points for circle in circles_on(outline, paths)]

    def clearance(point):
        return min(math.dist(point, center_of(circle)) - math.dist(circle[0], center_of(circle)) for circle in circles)

    # The program weighs circles of pixels and not true ones, which moves the point very slightly.
    crosses, slack = balance_crosses(outline, paths), PIXEL / 20
    if crosses:
        (cross,) = crosses
        assert math.dist(cross, balance_point) < slack, "a cross isn't at the balance point"
        assert clearance(cross) > 0, "a creature has a second crossed circle"
    else:
        assert clearance(balance_point) < slack, "a creature has lost its cross"


def check_creature(outline, circle, eyes, punch, paths):
    """Checks the gaps, the hole, the eyes and the balance cross, and returns the creature's figure."""
    # Each end of a line under 1 mm long may be up to a pixel from the ends that are tried.
    waste = most_shut_off(outline, 1 + 2 * PIXEL)
    assert waste <= 10, f"scissors can't get at {waste:.0f} square millimeters of waste"

    left, bottom, right, top = box(circle)
    hole_x, hole_y, radius = (left + right) / 2, (bottom + top) / 2, (right - left) / 2
    assert 1 <= radius <= 1.02
    assert room_around((hole_x, hole_y), outline) - radius >= 4, "the hole is too near the edge"
    check_eyes(outline, (hole_x, hole_y), radius, eyes, punch)

    # With the origin at the hole, punching it takes away area but no moment.
    points = [(x - hole_x, y - hole_y) for x, y in outline]
    area = moment_x = moment_y = 0
    for (x1, y1), (x0, y0) in zip(points, points[1:] + points[:1]):
        cross = x0 * y1 - x1 * y0
        area += cross / 2
        moment_x += (x0 + x1) * cross / 6
        moment_y += (y0 + y1) * cross / 6
    area -= math.pi * radius**2
    for x, y in map(center_of, eyes):
        gone = math.pi * punch**2 / 4
        area, moment_x, moment_y = area - gone, moment_x - gone * (x - hole_x), moment_y - gone * (y - hole_y)

    assert abs(moment_x / area) <= PIXEL, "the hole isn't in line with the balance point"
    assert moment_y / area <= -8, "the hole isn't well above the balance point"
    check_cross(outline, paths, (hole_x + moment_x / area, hole_y + moment_y / area))
    left, bottom, right, top = box(points)
    return Figure(area, max(-left, right), top, -bottom)


def circles_on(outline, paths):
    around = box(outline)
    return [path for path in paths if len(path.points) == 5 and not are_apart(box(path.points), around)]


def dashed_eyes(outline, paths):
    return [circle.points for circle in circles_on(outline, paths) if circle.is_dashed and circle.color == BLACK]


def drawn_eyes(outline, paths):
    """Returns the center of each eye that's drawn, as a gray circle with a pupil."""
    centers = [center_of(circle.points) for circle in circles_on(outline, paths) if circle.color == GRAY]
    return [center for center, after in zip(centers, centers[1:]) if math.dist(center, after) < 0.001]


def balance_crosses(outline, paths):
    """Returns the center of each gray cross."""
    lines = [path.points for path in paths if path.color == GRAY and len(path.points) == 2]
    centers = [center_of(line) for line in lines if not are_apart(box(line), box(outline))]
    assert all(math.dist(*arms) < 0.001 for arms in zip(centers[::2], centers[1::2], strict=True))
    return centers[::2]


def check_templates(paths, punch):
    """Returns the figures of a page's creatures."""
    outlines = [path.points for path in paths if path.is_closed]
    circles = [path.points for path in paths if path.color == RED and len(path.points) == 5]
    assert len(outlines) == len(circles)
    boxes = [box(outline) for outline in outlines]
    for index, a in enumerate(boxes):
        assert all(are_apart(a, b) for b in boxes[:index]), "templates overlap"

    # Nothing else is dashed, so an eye can be told from a hole or a spot without color.
    eyes = [dashed_eyes(outline, paths) for outline in outlines]
    assert sum(map(len, eyes)) == sum(path.is_dashed for path in paths)
    for outline, punched in zip(outlines, eyes):
        drawn = drawn_eyes(outline, paths)
        used, unused = (punched, drawn) if punch else (drawn, punched)
        assert len(used) in (1, 2) and not unused
    return [check_creature(*creature, punch, paths) for creature in zip(outlines, circles, eyes)]
