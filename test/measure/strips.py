"""Measures the full-size strips, and checks them against the guide."""
import re

from .frame import body_of
from .guide import Stick
from .pdf import BLACK, GRAY, RED


def add_piece(stick, lines, texts, is_first, is_last):
    """Measures one piece of a strip, and adds it to the end of the stick."""
    boxes = [(path.color, *path.box) for path in lines]
    (left, band_top, right), lower_edge = [(x0, y0, x1) for _, x0, y0, x1, y1 in boxes if y0 == y1]
    band_bottom = lower_edge[1]
    assert lower_edge == (left, band_bottom, right)

    uprights = sorted((x0, color, y0, y1) for color, x0, y0, x1, y1 in boxes if x0 == x1)
    assert all(low <= band_bottom and band_top <= high for _, _, low, high in uprights)
    start, *ticks, end = uprights
    assert start[:2] == (left, BLACK if is_first else GRAY) and end[:2] == (right, BLACK if is_last else GRAY)
    assert all(left + 3.1 < x < right - 3.1 for x, *_ in ticks), "a tick is too near a join"
    assert all(left < text.box[0] and (is_last or text.box[2] < right) for text in texts), "a join cuts words"

    ends = {text.words: text.box for text in texts if band_bottom < text.box[1] < band_top}
    assert list(ends) == ["LEFT"] * is_first + ["CUT"] * is_last
    assert not is_first or ends["LEFT"][0] - left < 1
    assert not is_last or 0 < right - ends["CUT"][2] < 1

    above = [text for text in texts if text.box[1] > band_top]
    for x, label in zip([x for x, color, *_ in ticks if color == RED], above, strict=True):
        assert label.words == "hang the stick by this" and label.box[0] < x < label.box[2]
        assert stick.tie is None
        stick.tie = stick.length + x - left

    below = [text for text in texts if text.box[3] < band_bottom]
    pointers = {path.points[0]: path.points[1] for path in lines if path.points[0][1] < band_bottom}
    feet = [(x, low) for x, color, low, _ in ticks if color != RED]
    for foot, name, thread in zip(feet, below[::2], below[1::2], strict=True):
        assert 0 < pointers.get(foot, foot)[0] - name.box[0] < 2, f"{name} is away from its tick"
        assert thread.box[0] == name.box[0]
        drop = int(re.fullmatch(r"thread (\d+) mm", thread.words)[1])
        stick.knots.append((stick.length + foot[0] - left, name.words, drop))
    stick.length += right - left


def add_strips(sticks, page):
    """Measures a page's strips, and adds them to the sticks. A piece reaches down to the next heading."""
    texts = body_of(page)
    headings = [text for text in texts if text.words.startswith("Stick ")]
    tops = [heading.box[3] for heading in headings]
    piece = count = 0
    for heading, top, bottom in zip(headings, tops, tops[1:] + [0]):
        if piece == count:
            sticks.append(Stick(0, None, []))
            piece, count = 0, int(heading.words.partition(" of ")[2] or 1)
        piece += 1
        assert heading.words == f"Stick {len(sticks)}" + f", piece {piece} of {count}" * (count > 1)
        lines = [path for path in page.paths if bottom < path.box[1] < top]
        words = [text for text in texts if bottom < text.box[1] < top and text is not heading]
        add_piece(sticks[-1], lines, words, piece == 1, piece == count)
    assert piece == count > 0, "a strip goes on to another page"


def read_strips(pages):
    """Returns the sticks that someone would make by these pages."""
    sticks = []
    for page in pages:
        add_strips(sticks, page)
    return sticks


def check_strips(strips, sticks):
    for strip, stick in zip(strips, sticks, strict=True):
        assert abs(strip.length - stick.length) <= 0.1 and abs(strip.tie - stick.tie) <= 0.1, (strip, stick)
        for tick, knot in zip(strip.knots, stick.knots, strict=True):
            assert abs(tick[0] - knot[0]) <= 0.1 and tick[1:] == knot[1:], (tick, knot)
