#!/usr/bin/env python3
"""Checks that the first frame in README.md is the example's, and prints just what's shown."""
import os
import pathlib
import subprocess
import textwrap

PROJECT = pathlib.Path(__file__).resolve().parent.parent
README = (PROJECT / "README.md").read_text(encoding="utf-8")
FRAME = "examples/stereo.frame"


def is_shown(text):
    return "\n\n" + textwrap.indent(text, "    ") + "\n" in README


assert is_shown((PROJECT / FRAME).read_text(encoding="utf-8"))
assert is_shown(f"tmp/passchart {FRAME} --text\n")
assert is_shown(subprocess.run([os.environ["PROGRAM"], FRAME, "--text"], cwd=PROJECT, check=True,
                               stdout=subprocess.PIPE, encoding="utf-8", timeout=60).stdout)
