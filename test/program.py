"""Runs the built program, for the scripts in this folder."""
import os
import subprocess
from collections import namedtuple
from pathlib import Path

Mobile = namedtuple("Mobile", "summary pdf")


def run(arguments):
    """Returns what the program prints. It has to succeed, with nothing on standard error."""
    done = subprocess.run([os.environ["PROGRAM"], *arguments.split()], capture_output=True)
    assert (done.returncode, done.stderr) == (0, b""), done
    return done.stdout


def grow(options):
    """Returns the bytes that the program prints and saves."""
    summary = run(f"mobile.pdf {options}")
    return Mobile(summary, Path("mobile.pdf").read_bytes())
