"""Checks what the pages share: the margins, the header and the footer."""
from .geometry import are_apart, box


def check_layout(paths, texts, width, height):
    """Checks that all is inside the margins, and that each line of text is clear of all else."""
    left, bottom, right, top = box([point for path in paths for point in path.points])
    assert min(left, bottom, width - right, height - top) >= 10, "a printer would clip this"

    taken = [box(path.points) for path in paths]
    for text in texts:
        left, bottom, right, top = text.box
        assert min(left, bottom, width - right, height - top) >= 10, f"a printer would clip {text}"
        assert all(are_apart(text.box, other) for other in taken), f"something runs into {text}"
        taken.append(text.box)


def check_bar(paths, texts):
    """Checks that a page has a bar of 100 mm, with its label beside it."""
    (label,) = [text.box for text in texts if text.words == "This bar is 100 mm long at actual size."]
    left, bottom, right, top = box(paths[0].points)
    assert abs(right - left - 100) < 0.01 and bottom == top
    assert 0 < label[0] - right < 3 and label[1] < top < label[3]
