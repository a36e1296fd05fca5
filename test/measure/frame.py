"""Checks what the pages share: the margins, the header and the footer."""
from .geometry import are_apart


def check_layout(page):
    """Checks that all is inside the margins, and that each line of text is clear of all else."""
    width, height = page.size

    def is_inside_margins(left, bottom, right, top):
        return min(left, bottom, width - right, height - top) >= 10

    taken = [path.box for path in page.paths]
    assert taken and all(is_inside_margins(*box) for box in taken), "a printer would clip a line"
    for text in page.texts:
        assert is_inside_margins(*text.box), f"a printer would clip {text}"
        assert all(are_apart(text.box, other) for other in taken), f"something runs into {text}"
        taken.append(text.box)


def check_footer(page, seed, page_count):
    *_, footer = page.texts
    assert footer.words == f"Mobile {seed}, page {page.number} of {page_count}"


# The rest is for the pages that have a header, which are those of strips and of templates.


def advice_of(page):
    """Returns the header's line that says what to do with the page."""
    _bar_label, advice, *_ = page.texts
    return advice.words


def body_of(page):
    """Returns the lines of text between the header and the footer."""
    _bar_label, _advice, *body, _footer = page.texts
    return body


def check_bar(page):
    """Checks that a page has a bar of 100 mm, with its label beside it."""
    (label,) = [text.box for text in page.texts if text.words == "This bar is 100 mm long at actual size."]
    bar, *_ = page.paths
    left, bottom, right, top = bar.box
    assert abs(right - left - 100) < 0.01 and bottom == top
    assert 0 < label[0] - right < 3 and label[1] < top < label[3]
