#!/usr/bin/env python3
"""Runs the built program on random frames, and checks the rules on the picture itself.

It reads only what a person would see: where the heads, bars, dots and numbers are.
"""
import itertools
import os
import random
import subprocess
import xml.etree.ElementTree as ElementTree

SVG = "{http://www.w3.org/2000/svg}"


def twin(name):
    return name[:-1] + {"L": "R", "R": "L"}[name[-1]] if name[-2:] in (".L", ".R") else name


def random_frame(rng, stages, slip_rate, overdraw_rate=0):
    """Returns the passes, as a name for each (reads, writes), then the inputs and the outputs."""
    inputs = {"lens", "camera.L", "camera.R"}
    passes, buffers = {}, ["lens", "camera.L"]
    depths = []  # Buffers that passes draw over, and never read.
    for stage in range(stages):
        recent = buffers[-6:] + buffers[:1]
        reads = set(rng.sample(recent, rng.randint(1, 3)))
        eye = rng.choice(["", ".L", ".L"])
        writes = {f"b<{stage}&{n}{eye}" for n in range(rng.randint(1, 2))}
        buffers += sorted(writes)
        if overdraw_rate and rng.random() < overdraw_rate:
            depths.append(f"depth{stage}")
            writes.add(rng.choice(depths[-4:]) + eye)
        if not eye:
            passes[f"p{stage}"] = (reads | set(map(twin, reads)), writes)
            continue
        passes[f"p{stage}.L"] = (reads, writes)
        if rng.random() < slip_rate:
            reads = reads ^ {"lens"}
        passes[f"p{stage}.R"] = (set(map(twin, reads)), set(map(twin, writes)))
    return passes, inputs, {buffers[-1], twin(buffers[-1])}


def describe(passes, inputs, outputs):
    lines = ["input " + " ".join(sorted(inputs)), "output " + " ".join(sorted(outputs))]
    for name, (reads, writes) in passes.items():
        read_part = " reads " + " ".join(sorted(reads)) if reads else ""
        lines.append(f"pass {name}{read_part} writes " + " ".join(sorted(writes)))
    return "\n".join(lines)


def can_stay_under(limit, dots, draws, inputs, outputs):
    """Whether any order of the chart's columns keeps fewer than `limit` buffers alive."""
    uses = {buffer: {x for _, x in marks} for buffer, marks in dots.items()}
    earlier = {x: set() for xs in uses.values() for x in xs}
    for buffer, marks in dots.items():
        for turn, writer in enumerate(draws.get(buffer, [])):
            for x in draws[buffer][turn + 1:] + [x for kind, x in marks if kind == "read"]:
                earlier[x].add(writer)

    def alive(done, x):
        return sum((buffer in inputs or x in xs or not xs.isdisjoint(done))
                   and (buffer in outputs or not xs <= done) for buffer, xs in uses.items())

    beginnings = {frozenset()}
    for _ in earlier:
        beginnings = {done | {x} for done in beginnings for x in earlier
                      if x not in done and earlier[x] <= done and alive(done, x) < limit}
    return bool(beginnings)


def check(passes, inputs, outputs, options, try_all_orders=True):
    """Returns how many folded passes the chart has."""
    run = subprocess.run(
        [os.environ["PROGRAM"], *options], input=describe(passes, inputs, outputs).encode(),
        stdout=subprocess.PIPE, check=True, timeout=120)
    chart = ElementTree.fromstring(run.stdout)
    groups = lambda kind: chart.findall(f"{SVG}g[@class='{kind}']")
    names = lambda group: group.find(SVG + "title").text.split(" and ")
    pass_x = {n: int(g.find(SVG + "circle").get("cx")) for g in groups("pass") for n in names(g)}
    columns = sorted(set(pass_x.values()))
    assert len(columns) == len(groups("pass"))

    wanted, needed = set(outputs), set()
    for name, (reads, writes) in reversed(passes.items()):
        if writes & wanted:
            needed.add(name)
            wanted |= reads | writes
    assert set(pass_x) == needed, "the wrong passes were removed"

    dots = {}
    for name in needed:
        for kind, buffers in zip(("read", "write"), passes[name]):
            for buffer in buffers:
                dots.setdefault(buffer, set()).add((kind, pass_x[name]))

    draws = {}  # The columns that write each buffer, in the order described.
    for name, (_, writes) in passes.items():
        if name in needed:
            for buffer in writes:
                assert draws.get(buffer, [0])[-1] < pass_x[name], "drawn in the wrong order"
                draws.setdefault(buffer, []).append(pass_x[name])

    pairs = [names(group) for group in groups("pass") if len(names(group)) == 2]
    for one, other in pairs:
        assert twin(one) == other
        assert tuple(set(map(twin, side)) for side in passes[one]) == passes[other], "a bad fold"

    assert sorted(n for group in groups("buffer") for n in names(group)) == sorted(dots)
    tracks, alive = {}, dict.fromkeys(columns, 0)
    for group in groups("buffer"):
        circles, strands = group.findall(SVG + "circle"), group.findall(SVG + "rect")
        assert len(strands) == len(names(group))
        left = int(strands[0].get("x"))
        right = left + int(strands[0].get("width"))
        tracks.setdefault(circles[0].get("cy"), []).append((left, right))
        covered = [x for x in columns if left <= x <= right]
        for name in names(group):
            assert {(c.get("class"), int(c.get("cx"))) for c in circles} == dots[name]
            uses = [x for _, x in dots[name]]
            assert all(w < r for a, w in dots[name] if a == "write" for b, r in dots[name] if b == "read")
            assert covered[0] == (columns[0] if name in inputs else min(uses))
            assert covered[-1] == (columns[-1] if name in outputs else max(uses))
            for x in covered:
                alive[x] += 1

    for bars in tracks.values():
        bars.sort()
        assert all(a[1] < b[0] for a, b in zip(bars, bars[1:])), "bars overlap on a track"

    numbers = [group.find(SVG + "text") for group in groups("alive")]
    assert {int(number.get("x")): int(number.text) for number in numbers} == alive
    mark = chart.find(f"{SVG}rect[@class='crowded']")
    assert int(mark.get("x")) + int(mark.get("width")) // 2 == max(columns, key=alive.get)

    peak, heading = max(alive.values()), chart.find(f"{SVG}text[@class='alarm']").text
    assert heading.startswith(f"Most crowded: {peak} buffer")
    if try_all_orders:
        assert heading.endswith("No order of these steps needs fewer.")
        assert not can_stay_under(peak, dots, draws, inputs, outputs), "another order needs fewer"
        assert can_stay_under(peak + 1, dots, draws, inputs, outputs)
    return len(pairs)


folded = 0
for seed, overdraw_rate in itertools.product(range(150), (0, 0.9)):
    frame = random_frame(random.Random(seed), 1 + seed % 25, 0.1, overdraw_rate)
    folded += check(*frame, [])
    assert check(*frame, ["--no-fold"]) == 0
assert folded > 100, folded

# The search keeps its sets of steps as bits, and half of these have more than fit in one word.
for seed in range(12):
    check(*random_frame(random.Random(seed), 110, 0.02), [])

# Far larger than any real frame. The last is too large to search at all.
for stages, overdraw_rate in itertools.product((150, 1000, 6000), (0, 0.9)):
    check(*random_frame(random.Random(stages), stages, 0.02, overdraw_rate), [], try_all_orders=False)
