#!/usr/bin/env python3
"""Checks that the built program charts frames of up to a few hundred passes in a few seconds."""
import hashlib
import os
import random
import re
import resource
import subprocess

FEW_SECONDS = 5


def chart(lines, seconds):
    """Returns the chart as text. The limit is on CPU time, since other scripts run beside this."""
    before = resource.getrusage(resource.RUSAGE_CHILDREN)
    run = subprocess.run([os.environ["PROGRAM"], "--text"], input="\n".join(lines), text=True,
                         stdout=subprocess.PIPE, check=True, timeout=120)
    after = resource.getrusage(resource.RUSAGE_CHILDREN)
    took = after.ru_utime + after.ru_stime - before.ru_utime - before.ru_stime
    assert took <= seconds, f"took {took:.1f} s: {run.stdout.splitlines()[1]}"
    return run.stdout


def windows(count):
    """Each window comes in as an input, and is compressed to a layer."""
    for n in range(1, count + 1):
        pixels = f"{1280 + 64 * n}x{720 + 36 * n}"
        yield from [f"input window{n}", f"output layer{n}",
                    f"pass compress{n} reads window{n} writes layer{n}",
                    f"size {pixels}x4 window{n}", f"size {pixels} layer{n}"]


def jobs(rng, count, length):
    """Chains that can run in any order, which is what makes a search wide.

    They may start from inputs and use scratch buffers, and one pass may gather their results.
    """
    input_count, scratch_count = rng.choice([0, 1, 1, 2, 3]), rng.choice([0, 0, 1, 2])
    results = []
    for job in range(count):
        reads = [f"in{job}_{n}" for n in range(rng.randint(min(1, input_count), input_count))]
        for name in reads:
            yield from [f"input {name}", f"size {rng.randint(2**24, 2**26)} {name}"]
        for stage in range(length):
            writes = [f"b{job}_{stage}_{n}" for n in range(1 + rng.randint(0, scratch_count))]
            read_part = " reads " + " ".join(reads) if reads else ""
            yield f"pass p{job}_{stage}{read_part} writes " + " ".join(writes)
            yield from (f"size {rng.randint(1, 2**24)} {name}" for name in writes)
            reads = writes[:1]
        results += reads
    if rng.random() < 0.3:
        yield from [f"pass warp reads {' '.join(results)} writes panel", "size 2064x2208x4 panel"]
        results = ["panel"]
    yield "output " + " ".join(results)
    if results != ["panel"] and rng.random() < 0.3:
        yield f"last p0_{length - 1}"


assert "Most crowded: 170.34 MiB" in chart(windows(20), seconds=2)
assert "Most crowded: 399.65 MiB" in chart(windows(32), FEW_SECONDS)

# The peaks, in MiB, and the digest came from the last version whose searches could take a minute.
# Speed mustn't cost a higher peak, or any change to a chart without sizes.
JOB_FRAMES = [
    (16, 1, 941.27), (18, 1, 811.34), (19, 1, 187.11), (20, 1, 786.31), (21, 1, 694.25),
    (22, 1, 1659.03), (24, 1, 2092.79), (28, 1, 1199.30), (40, 1, 1636.70), (100, 1, 5833.82),
    (400, 1, 31578.58), (10, 2, 601.13), (12, 2, 739.97), (16, 2, 656.01), (24, 2, 217.72),
    (50, 2, 1937.81), (150, 2, 6311.16), (8, 3, 511.20), (12, 3, 470.26), (30, 3, 275.26),
    (100, 3, 4189.33), (6, 5, 253.75), (12, 5, 520.19), (60, 5, 2479.89),
]
unsized_charts = hashlib.sha256()
for seed, (count, length, old_peak) in enumerate(JOB_FRAMES):
    lines = list(jobs(random.Random(seed), count, length))
    peak = float(re.search(r"Most crowded: (\S+)", chart(lines, FEW_SECONDS))[1])
    assert peak <= old_peak, (seed, peak)
    unsized = [line for line in lines if not line.startswith("size")]
    unsized_charts.update(chart(unsized, FEW_SECONDS).encode())
assert unsized_charts.hexdigest() == "af0439dfb01ba470bdbf69fd2afad489d14ec88c4cfdb168141aa483c4ec2a99"
