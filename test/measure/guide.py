"""Reads the guide's sticks, and checks that the printed creatures would hang from them."""
import re
from dataclasses import dataclass
from itertools import permutations


@dataclass
class Stick:
    length: float
    tie: float
    knots: list  # each is a mark, what hangs there and its thread's length


def check_room_to_turn(knots, figures):
    """Checks one stick's knots, each of which is a mark, what hangs there and its thread's length."""
    for knot, other in permutations(knots, 2):
        (at, name, drop), (other_at, other_name, other_drop) = knot, other
        if name not in figures:
            continue
        room = abs(other_at - at) - figures[name].reach
        if other_name in figures:
            assert room - figures[other_name].reach >= 10, f"{name} would bump {other_name}"
        else:
            assert room >= 10, f"{name} would bump the thread to {other_name}"
            assert other_drop - drop - figures[name].below >= 10, f"{name} would bump {other_name}"
    assert all(drop - figures[name].above >= 10 for _, name, drop in knots if name in figures)


def check_room_for_knots(length, tie, marks, is_tie_excused):
    assert all(10 <= mark <= length - 10 for mark in [tie, *marks]), "a knot would slip off"
    spaced = marks if is_tie_excused else [tie, *marks]
    assert all(abs(a - b) >= 5 for a, b in permutations(spaced, 2)), "a knot has no room to slide"


def words_of(pages):
    """Returns the guide's lines of text, without the footers."""
    lines = []
    for page in pages:
        *body, _footer = page.texts
        lines += [text.words + "\n" for text in body]
    return "".join(lines)


def read_sticks(guide):
    sticks = []
    pattern = r"Stick (\d+): (\d+) mm long\nHang it by the (\d+) mm mark((?:\n\d+ mm: .*)+)"
    for number, length, tie, lines in re.findall(pattern, guide):
        notes = re.findall(r"(\d+) mm: (.*), thread (\d+) mm", lines)
        sticks.append(Stick(int(length), int(tie), [(int(at), name, int(drop)) for at, name, drop in notes]))
        assert int(number) == len(sticks)
    return sticks


def check_sticks(guide, figures, materials):
    """Follows the guide from the lowest stick up, and weighs the printed areas and lengths in grams."""
    unhung = {name: figure.area * materials.card_weight / 1e6 for name, figure in figures.items()}
    sticks = read_sticks(guide)
    assert re.search(f"You need {len(sticks):,} sticks? of {materials.stick_length} mm,", guide)
    assert f"sticks that weigh {materials.ten_sticks:g} g, and cardboard of {materials.card_weight} g per" in guide
    if materials.stick_length >= 300:
        assert len(sticks) == len(figures) // 5 * 2 + (0, 1, 1, 1, 2)[len(figures) % 5]
    assert len(figures) != 12 or len(sticks) <= 7

    carried = 0
    for number, stick in reversed(list(enumerate(sticks, 1))):
        length, tie, knots = stick.length, stick.tie, stick.knots
        check_room_to_turn(knots, figures)
        own = sum(name in figures for _, name, _ in knots)
        assert own in (2, 3) or own == 1 and (len(figures) == 1 or materials.stick_length < 300)
        carried += own
        check_room_for_knots(length, tie, [at for at, _, _ in knots], len(figures) == 1 or carried > 12)

        loads = [(at, unhung.pop(name)) for at, name, _ in knots]
        loads.append((length / 2, length / materials.stick_length * materials.ten_sticks / 10))
        weight = sum(grams for _, grams in loads)
        balance_point = sum(at * grams for at, grams in loads) / weight
        # A true circle is 9 pixels larger than the hole that the program weighs.
        assert abs(balance_point - tie) <= 0.501, f"stick {number} would tilt"
        assert length <= materials.stick_length, f"stick {number} is too long"
        unhung[f"stick {number}"] = weight
    assert list(unhung) == ["stick 1"]
