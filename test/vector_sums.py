#!/usr/bin/env python3
"""Checks that the built program sums areas and balance moments with vector instructions.

A plain loop would print the same PDF, so this reads the machine code. `measure` has a copy for each
kind of processor, and in each, most of every innermost loop has to work on vectors.
"""
import re
import subprocess
from pathlib import Path

# $PROGRAM may be a development build, which has no vector code at all.
project, program = Path(__file__).resolve().parent.parent, Path("optimized").resolve()
subprocess.run(["stet", "build", "src/main.stet", "-o", program], cwd=project, check=True)
listing = subprocess.check_output(["stet", "asm", "measure", program, "-v"], cwd=project, text=True)
copies = re.split(r"^(?=measure \(src/moments\.stet:)", listing, flags=re.M)[1:]
assert copies, f"there's no code for `measure` in:\n{listing}"

for copy in copies:
    title = copy.splitlines()[0]

    # A loop's heading is indented by how deep it is, and the next line counts its own instructions.
    loops = re.findall(r"^( *)(\S+\.stet:\d+) .*\n *- (\d+) instructions?(.*)", copy, re.M)
    assert loops, f"{title} has no loop"
    next_indents = [indent for indent, *_ in loops[1:]] + [""]
    for (indent, line, total, kinds), next_indent in zip(loops, next_indents):
        if len(next_indent) <= len(indent):
            on_vectors = sum(map(int, re.findall(r"(\d+) on \d+-bit vectors", kinds)))
            assert 2 * on_vectors > int(total), f"{title}: the loop at {line} has {total} instructions{kinds}"
