"""Prints a mobile, sorts its pages by kind, and checks them against each other."""
import re
from dataclasses import dataclass
from functools import cached_property
from itertools import takewhile

from program import grow

from .frame import advice_of, check_bar, check_footer, check_layout
from .guide import check_sticks, read_sticks, words_of
from .pdf import read_pages
from .strips import check_strips, read_strips
from .templates import check_creature, read_templates

PAPERS = {"a4": (210, 297), "letter": (215.9, 279.4)}


@dataclass
class Materials:
    """An option that's None isn't given."""

    stick_length: int = None
    ten_sticks: int = None
    card_weight: int = None

    def options(self):
        given = {name: value for name, value in vars(self).items() if value is not None}
        return " ".join(f"--{name.replace('_', '-')}={value}" for name, value in given.items())

    def assumed(self):
        length = self.stick_length or 300
        ten_sticks = 10 * 5 * length / 1000 if self.ten_sticks is None else self.ten_sticks
        return Materials(length, ten_sticks, self.card_weight or 450)


def is_guide(page):
    title, *_ = page.texts
    return title.words.startswith("Creature mobile")


def has_strips(page):
    return advice_of(page).startswith("Lay each stick")


class Printout:
    """The pages that the program saves for these options."""

    def __init__(self, seed, count=12, paper="a4", materials=Materials(), punch=None):
        self.seed, self.count, self.paper, self.materials, self.punch = seed, count, paper, materials, punch
        options = f"--seed {seed} -n {count} --paper {paper} {materials.options()}"
        options += f" --eye-punch {punch}" if punch else ""
        print(options)  # If a check fails, this shows which mobile it was.
        self.pages = read_pages(grow(options).pdf)

        self.guide_pages = list(takewhile(is_guide, self.pages))
        after_guide = self.pages[len(self.guide_pages):]
        self.strip_pages = list(takewhile(has_strips, after_guide))
        self.template_pages = after_guide[len(self.strip_pages):]
        self.guide = words_of(self.guide_pages)

    @cached_property
    def templates(self):
        return [template for page in self.template_pages for template in read_templates(page)]


def check_frames(printout, pages):
    for page in pages:
        assert page.size == PAPERS[printout.paper]
        check_layout(page)
        check_footer(page, printout.seed, len(printout.pages))


def check_plans(printout):
    """Checks the guide and the strips, and the frame of the first page after them. That's quick for any mobile."""
    check_frames(printout, [*printout.guide_pages, *printout.strip_pages, printout.template_pages[0]])
    assert set(re.findall("Creature mobile (.*)", printout.guide)) == {str(printout.seed)}
    assert not any(path.is_dashed for page in printout.guide_pages for path in page.paths)

    for page in printout.strip_pages:
        check_bar(page)
    check_strips(read_strips(printout.strip_pages), read_sticks(printout.guide))
    assert len(printout.strip_pages) == 1 or printout.count > 12 or printout.materials != Materials()


def check_words_on_templates(words, punch):
    assert re.search(f"Punch .*eye.* a {punch} mm punch", words) if punch else "eye" not in words
    assert not re.search("(each|every|all).{0,9} balance point", words), "some have no cross"


def check_mobile(printout):
    """Checks every page, and that the creatures which are cut out would hang as the guide says."""
    check_plans(printout)
    check_frames(printout, printout.template_pages)
    check_words_on_templates(printout.guide, printout.punch)
    for page in printout.template_pages:
        check_bar(page)
        check_words_on_templates(advice_of(page), printout.punch)

    figures = {template.label: check_creature(template, printout.punch) for template in printout.templates}
    assert len(figures) == printout.count
    check_sticks(printout.guide, figures, printout.materials.assumed())
