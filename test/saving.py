#!/usr/bin/env python3
"""Checks that the built program saves anywhere but over its description, however that reached it."""
import itertools
import os
import pathlib
import subprocess
import tempfile

DESCRIPTION = b"pass sky writes color\noutput color\n"
ROUTES = [
    "{run} in", "{run} link", "{run} < in", "{run} - < in", "{run} <> in", "{run} /dev/stdin < in",
    "cat in | {run}", "{run} <(cat in)", "(cat in; echo '# Below.') | {run}",
    "{run} <(echo '# Above.'; cat in)",
]


def run(route, out):
    """Returns the finished run, and what each regular file holds afterward."""
    with tempfile.TemporaryDirectory(dir=".") as name:
        folder = pathlib.Path(name)
        (folder / "in").write_bytes(DESCRIPTION)
        (folder / "same_size").write_bytes(DESCRIPTION.upper())
        (folder / "earlier").write_bytes(b"an earlier chart")
        (folder / "link").symlink_to("in")
        os.link(folder / "in", folder / "hard_link")
        command = route.format(run=f'"$PROGRAM" -o {out}')
        done = subprocess.run(["bash", "-c", command], cwd=folder, capture_output=True, timeout=60)
        return done, {file.name: file.read_bytes() for file in folder.iterdir()}


printed, untouched = run("{run} in", "-")
chart = printed.stdout
assert chart.startswith(b"<svg")

unrefused = []
for route, out in itertools.product(ROUTES, ["in", "./in", '"$PWD/in"', "link", "hard_link"]):
    done, files = run(route, out)
    if (done.returncode, files) != (2, untouched) or b"would overwrite" not in done.stderr:
        unrefused.append(route.format(run=f"passchart -o {out}"))
assert not unrefused, f"{len(unrefused)} weren't refused: {unrefused}"

for route, out in itertools.product(ROUTES, ["new", "earlier", "same_size"]):
    done, files = run(route, out)
    assert (done.returncode, files) == (0, {**untouched, out: chart}), (route, out, done)

for route, out in itertools.product(ROUTES, ["-", "/dev/stdout", ">(cat)"]):
    done, files = run(route, out)
    assert (done.returncode, done.stdout, files) == (0, chart, untouched), (route, out, done)
