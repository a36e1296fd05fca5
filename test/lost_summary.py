#!/usr/bin/env python3
"""Checks that a mobile that was saved isn't called a failure because its summary can't be printed."""
import os
import subprocess
from pathlib import Path

COMMAND = [os.environ["PROGRAM"], "-n", "1", "--seed", "7"]


def closed_pipe():
    reader, writer = os.pipe()
    os.close(reader)
    return os.fdopen(writer, "wb")


subprocess.run([*COMMAND, "expected.pdf"], check=True)
outputs = {"a closed pipe": closed_pipe(), "a file that's only open to read": open("expected.pdf", "rb")}
if os.path.exists("/dev/full"):
    outputs["a full disk"] = open("/dev/full", "wb")

for name, output in outputs.items():
    Path("old.pdf").write_text("old")
    run = subprocess.run([*COMMAND, "old.pdf"], stdout=output, stderr=subprocess.PIPE, text=True)
    assert Path("old.pdf").read_bytes() == Path("expected.pdf").read_bytes(), name
    assert run.returncode == 0, f"with {name}, it replaced the file and exited with {run.returncode}"
    assert run.stderr.startswith("mobile: saved mobile 7, but couldn't print its summary: "), run.stderr
