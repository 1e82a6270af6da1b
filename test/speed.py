#!/usr/bin/env python3
"""Checks that the built program charts frames of up to a few hundred passes in a few seconds."""
import os
import resource
import subprocess


def chart(lines, seconds):
    """Returns the chart as text. The limit is on CPU time, since other scripts run beside this."""
    before = resource.getrusage(resource.RUSAGE_CHILDREN)
    run = subprocess.run([os.environ["PROGRAM"], "--text"], input="\n".join(lines), text=True,
                         stdout=subprocess.PIPE, check=True, timeout=120)
    after = resource.getrusage(resource.RUSAGE_CHILDREN)
    took = after.ru_utime + after.ru_stime - before.ru_utime - before.ru_stime
    assert took <= seconds, f"took {took:.1f} s: {run.stdout.splitlines()[1]}"
    return run.stdout


def windows(count):
    """Each window comes in as an input, and is compressed to a layer."""
    for n in range(1, count + 1):
        pixels = f"{1280 + 64 * n}x{720 + 36 * n}"
        yield from [f"input window{n}", f"output layer{n}",
                    f"pass compress{n} reads window{n} writes layer{n}",
                    f"size {pixels}x4 window{n}", f"size {pixels} layer{n}"]


assert "Most crowded: 170.34 MiB" in chart(windows(20), seconds=2)
assert "Most crowded: 399.65 MiB" in chart(windows(32), seconds=5)
