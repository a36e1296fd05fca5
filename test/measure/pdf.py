"""Reads the lines and the text on a PDF's pages."""
import re
from dataclasses import dataclass
from functools import cached_property

from .geometry import box

MM_PER_POINT = 25.4 / 72
BLACK, GRAY, RED = (0, 0, 0), (0.55, 0.55, 0.55), (0.85, 0.1, 0.1)

# Helvetica's standard measurements, in thousandths of the font's size.
ASCENT, DESCENT = 729, 220
WIDTHS = {
    "/Plain": {
        222: "'ijl", 278: " ,.:Ift", 333: "r", 500: "Jcksvxyz", 556: "0123456789Labdeghnopqu",
        611: "FTZ", 667: "ABEKPSVXY", 722: "CDHNRUw", 778: "GOQ", 833: "Mm", 944: "W",
    },
    "/Bold": {
        278: " ,.Iijl", 333: ":ft", 389: "r", 500: "z", 556: "0123456789Jaceksvxy",
        611: "FLTZbdghnopqu", 667: "EPSVXY", 722: "ABCDHKNRU", 778: "GOQw", 833: "M", 889: "m", 944: "W",
    },
}
WIDTH_OF = {
    (font, letter): width for font in WIDTHS for width, letters in WIDTHS[font].items() for letter in letters
}

# The parts of a line that vary, and the widest that each can be. All digits are equally wide.
LONGEST = {
    r"\d+\. \w+(?=, thread|$)": "100000. Scrimbington",
    r"(?<=[Ss]tick )\d+": "40000",
    r"\d+(?= mm)": "300",
    r"(?<=You need )[\d,]+ sticks?": "100,000 sticks",
    r"[\d.]+(?= g,)": "29.95",
    r"\d+(?= g per)": "1500",
    r"(?<=[Mm]obile )\d+": str(2**64 - 1),
    r"(?<=page )\d+ of \d+": "100000 of 100000",
}


@dataclass
class Path:
    color: tuple
    points: list  # in millimeters from the page's bottom left corner
    is_closed: bool
    is_dashed: bool

    @cached_property
    def box(self):
        return box(self.points)


@dataclass
class Text:
    words: str
    box: tuple  # its left, bottom, right and top


@dataclass
class Page:
    """A page is only read once it's looked at, since a large mobile has too many templates to read."""

    number: int
    size: tuple  # its width and height
    content: str

    @cached_property
    def paths_and_texts(self):
        return read_content(self.content)

    @property
    def paths(self):
        paths, _ = self.paths_and_texts
        return paths

    @property
    def texts(self):
        _, texts = self.paths_and_texts
        return texts


def read_pages(pdf):
    pdf = pdf.decode("ascii")
    media_box = re.search(r"/MediaBox \[0 0 (\S+) (\S+)\]", pdf).groups()
    size = tuple(round(float(points) * MM_PER_POINT, 1) for points in media_box)

    pages = []
    for number, stream in enumerate(re.finditer(r"/Length (\d+) >>\nstream\n", pdf), 1):
        content = pdf[stream.end():pdf.index("\nendstream", stream.end())]
        assert len(content) == int(stream[1])
        pages.append(Page(number, size, content))
    return pages


def width_of(words, font):
    """Returns the width that a line would have with the longest name and numbers that any mobile has."""
    widest = words
    for pattern, longest in LONGEST.items():
        widest = re.sub(pattern, longest, widest)
    actual, most = (sum(WIDTH_OF[font, letter] for letter in line) for line in (words, widest))
    assert actual <= most, f"{words} is wider than {widest}"
    return most


def read_content(content):
    """Returns a page's paths and its lines of text, each with the room that it needs at its widest."""
    paths, texts, numbers, points, saved = [], [], [], [], []
    (sx, sy, tx, ty), color, is_dashed = (MM_PER_POINT, MM_PER_POINT, 0, 0), (0, 0, 0), False
    for token in re.findall(r"\((?:\\.|[^\\)])*\)|\S+", content):
        if token[0] in "-0123456789":
            numbers.append(float(token))
            continue
        if token[0] == "(":
            words = token[1:-1]
            length = width_of(words, font)
            corners = (x, y + size * DESCENT / 1000), (x + size * length / 1000, y - size * ASCENT / 1000)
            texts.append(Text(words, box([(sx * x + tx, sy * y + ty) for x, y in corners])))
        elif token in WIDTHS:
            font = token
        elif token == "Tf":
            (size,) = numbers
        elif token == "Tm":
            *turn, x, y = numbers
            assert turn == [1, 0, 0, -1]
        elif token == "q":
            saved.append((sx, sy, tx, ty, color, is_dashed))
        elif token == "Q":
            sx, sy, tx, ty, color, is_dashed = saved.pop()
        elif token == "cm":
            a, b, c, d, e, f = numbers
            assert b == c == 0
            sx, sy, tx, ty = sx * a, sy * d, tx + sx * e, ty + sy * f
        elif token == "RG":
            color = tuple(numbers)
        elif token == "]":
            is_dashed = bool(numbers)
        elif token in ("m", "l", "c"):
            assert len(numbers) == (6 if token == "c" else 2)
            points.append((sx * numbers[-2] + tx, sy * numbers[-1] + ty))
        elif token in ("S", "s"):
            paths.append(Path(color, points, token == "s", is_dashed))
            points = []
        else:
            assert token in ("w", "J", "j", "BT", "ET", "Tj", "[", "d"), token
        numbers = []
    assert not saved and not points
    return paths, texts
