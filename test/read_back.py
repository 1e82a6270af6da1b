#!/usr/bin/env python3
"""Runs the built program on random frames, and checks the rules on the picture itself.

It reads only what a person would see: where the heads, bars, dots and numbers are.
"""
import collections
import hashlib
import itertools
import os
import random
import subprocess
import xml.etree.ElementTree as ElementTree

SVG = "{http://www.w3.org/2000/svg}"
MIB = 2**20
Bar = collections.namedtuple("Bar", "size xs named_at y")
unsized_charts, sized_charts = hashlib.sha256(), hashlib.sha256()


def twin(name):
    return name[:-1] + {"L": "R", "R": "L"}[name[-1]] if name[-2:] in (".L", ".R") else name


def random_frame(rng, stages, slip_rate, overdraw_rate=0):
    """Returns the passes, as a name for each (reads, writes), then the inputs and the outputs."""
    inputs = {"lens", "camera.L", "camera.R"}
    passes, buffers = {}, ["lens", "camera.L"]
    depths = []  # Buffers that passes draw over, and never read.
    for stage in range(stages):
        recent = buffers[-6:] + buffers[:1]
        reads = set(rng.sample(recent, rng.randint(1, 3)))
        eye = rng.choice(["", ".L", ".L"])
        writes = {f"b<{stage}&{n}{eye}" for n in range(rng.randint(1, 2))}
        buffers += sorted(writes)
        if overdraw_rate and rng.random() < overdraw_rate:
            depths.append(f"depth{stage}")
            writes.add(rng.choice(depths[-4:]) + eye)
        if not eye:
            passes[f"p{stage}"] = (reads | set(map(twin, reads)), writes)
            continue
        passes[f"p{stage}.L"] = (reads, writes)
        if rng.random() < slip_rate:
            reads = reads ^ {"lens"}
        passes[f"p{stage}.R"] = (set(map(twin, reads)), set(map(twin, writes)))
    return passes, inputs, {buffers[-1], twin(buffers[-1])}


def add_endings(rng, passes, outputs):
    """Adds passes that nothing relies on, and returns their names. Some contribute nothing."""
    buffers = sorted(set().union(*(reads for reads, _ in passes.values())) | outputs)
    endings = []
    for names in (["warp.L", "warp.R"], ["mirror"], ["meter"]):
        source, is_wanted = rng.choice(buffers).replace(".R", ".L"), rng.random() < 0.85
        for name, eye_source in zip(names, (source, twin(source))):
            reads = {eye_source} if len(names) == 2 else {source, twin(source)}
            passes[name] = (reads, {f"from_{name}", f"scratch_{name}"})
            if is_wanted:
                outputs.add(f"from_{name}")
        endings += names
    return endings


def random_sizes(rng, passes, inputs):
    """Many are equal or a byte apart, and a few twins differ."""
    choices = [1, 4096, MIB, MIB + 1, 2 * MIB, 2064 * 2208 * 8, 2**rng.choice([23, 30, 36])]
    choices += [rng.randint(1, 64 * MIB) for _ in range(4)]
    sizes = {}
    for name in sorted(inputs.union(*(writes for _, writes in passes.values()))):
        is_like_twin = twin(name) in sizes and rng.random() < 0.95
        sizes[name] = sizes[twin(name)] if is_like_twin else rng.choice(choices)
    return sizes


def in_mib(size):
    return "%d.%02d MiB" % divmod(-(-size * 100 // MIB), 100)


def describe(passes, inputs, outputs, sizes):
    lines = ["input " + " ".join(sorted(inputs)), "output " + " ".join(sorted(outputs))]
    for name, (reads, writes) in passes.items():
        read_part = " reads " + " ".join(sorted(reads)) if reads else ""
        lines.append(f"pass {name}{read_part} writes " + " ".join(sorted(writes)))
    return "\n".join(lines + [f"size {size} {name}" for name, size in sizes.items()])


def can_stay_under(limit, dots, draws, inputs, outputs, weights, final=None):
    """Whether any order of the chart's columns keeps the weight that's alive under `limit`.

    If a `final` column is given, the order has to end with it.
    """
    uses = {buffer: {x for _, x in marks} for buffer, marks in dots.items()}
    earlier = {x: set() for xs in uses.values() for x in xs}
    for buffer, marks in dots.items():
        for turn, writer in enumerate(draws.get(buffer, [])):
            for x in draws[buffer][turn + 1:] + [x for kind, x in marks if kind == "read"]:
                earlier[x].add(writer)
    if final is not None:
        earlier[final] = set(earlier) - {final}

    def alive(done, x):
        return sum(weights[buffer] for buffer, xs in uses.items()
                   if (buffer in inputs or x in xs or not xs.isdisjoint(done))
                   and (buffer in outputs or not xs <= done))

    beginnings = {frozenset()}
    for _ in earlier:
        beginnings = {done | {x} for done in beginnings for x in earlier
                      if x not in done and earlier[x] <= done and alive(done, x) < limit}
    return bool(beginnings)


def check_labels(chart):
    """No label leaves the page or touches another."""
    boxes, slanted = [], []
    for text in chart.iter(SVG + "text"):
        font = 20 if text.get("class") == "title" else 12
        width = len(text.text) * font * 0.61
        if text.get("transform"):
            x, y = map(int, text.get("transform").split("(")[1].split(")")[0].split())
            slanted.append((y - (width + font) * 0.71, y + 3, x - font, x + width * 0.71 + 3))
            continue
        anchor = {None: 0, "middle": 0.5, "end": 1}[text.get("text-anchor")]
        left = int(text.get("x")) - width * anchor
        boxes.append((int(text.get("y")) - font, int(text.get("y")) + 3, left, left + width))

    # The passes' names are parallel, so one box around them all will do.
    boxes.append(tuple(pick(sides) for pick, sides in zip((min, max, min, max), zip(*slanted))))
    to_the_left = []
    for box in sorted(boxes, key=lambda box: box[2]):
        top, bottom, left, right = box
        assert 0 <= top and bottom <= int(chart.get("height")), "a label is off the page"
        assert 0 <= left and right <= int(chart.get("width")), "a label is off the page"
        to_the_left = [other for other in to_the_left if other[3] > left]
        assert all(other[1] <= top or bottom <= other[0] for other in to_the_left), "labels collide"
        to_the_left.append(box)


def check_tracks(chart, bars):
    """Places the bars again, and returns the bytes that the tracks take."""
    labels = {int(text.get("y")) - 4: text.text for text in chart.findall(SVG + "text")}
    rows = sorted({bar.y for bar in bars})
    taken, largest = {y: set() for y in rows}, dict.fromkeys(rows, 0)
    for bar in sorted(bars, key=lambda bar: (-bar.size, bar.xs[0], -len(bar.xs), bar.named_at)):
        assert bar.y == next(y for y in rows if taken[y].isdisjoint(bar.xs)), "the wrong track"
        taken[bar.y].update(bar.xs)
        largest[bar.y] = max(largest[bar.y], bar.size)
    assert all(labels[y] == in_mib(largest[y]) for y in rows)
    return sum(largest.values())


def check(passes, inputs, outputs, options, try_all_orders=True, sizes={}, budget=None, last=None):
    """Returns how many folded passes the chart has."""
    description = describe(passes, inputs, outputs, sizes) + (f"\nlast {last}" if last else "")
    run = subprocess.run(
        [os.environ["PROGRAM"], *options, *(["--budget", str(budget)] if budget else [])],
        input=description.encode(), stdout=subprocess.PIPE, timeout=120)
    chart = ElementTree.fromstring(run.stdout)
    groups = lambda kind: chart.findall(f"{SVG}g[@class='{kind}']")
    names = lambda group: group.find(SVG + "title").text.split(" and ")
    pass_x = {n: int(g.find(SVG + "circle").get("cx")) for g in groups("pass") for n in names(g)}
    columns = sorted(set(pass_x.values()))
    assert len(columns) == len(groups("pass"))

    wanted, needed = set(outputs), set()
    for name, (reads, writes) in reversed(passes.items()):
        if writes & wanted:
            needed.add(name)
            wanted |= reads | writes
    assert set(pass_x) == needed, "the wrong passes were removed"
    assert last not in needed or pass_x[last] == columns[-1], "the last pass isn't last"

    dots = {}
    for name in needed:
        for kind, buffers in zip(("read", "write"), passes[name]):
            for buffer in buffers:
                dots.setdefault(buffer, set()).add((kind, pass_x[name]))

    draws = {}  # The columns that write each buffer, in the order described.
    for name, (_, writes) in passes.items():
        if name in needed:
            for buffer in writes:
                assert draws.get(buffer, [0])[-1] < pass_x[name], "drawn in the wrong order"
                draws.setdefault(buffer, []).append(pass_x[name])

    pairs = [names(group) for group in groups("pass") if len(names(group)) == 2]
    for one, other in pairs:
        assert twin(one) == other
        assert tuple(set(map(twin, side)) for side in passes[one]) == passes[other], "a bad fold"

    assert sorted(n for group in groups("buffer") for n in names(group)) == sorted(dots)
    tracks, alive = {}, dict.fromkeys(columns, 0)
    weights, memory, sized_bars = sizes or dict.fromkeys(dots, 1), dict.fromkeys(columns, 0), []
    named_at = {word: at for at, word in reversed(list(enumerate(description.split())))}
    for group in groups("buffer"):
        circles, strands = group.findall(SVG + "circle"), group.findall(SVG + "rect")
        assert len(strands) == len(names(group))
        left = int(strands[0].get("x"))
        right = left + int(strands[0].get("width"))
        tracks.setdefault(circles[0].get("cy"), []).append((left, right))
        covered = [x for x in columns if left <= x <= right]
        for name in names(group):
            assert {(c.get("class"), int(c.get("cx"))) for c in circles} == dots[name]
            uses = [x for _, x in dots[name]]
            assert all(w < r for a, w in dots[name] if a == "write" for b, r in dots[name] if b == "read")
            assert covered[0] == (columns[0] if name in inputs else min(uses))
            assert covered[-1] == (columns[-1] if name in outputs else max(uses))
            for x in covered:
                alive[x] += 1
                memory[x] += weights[name]
        if sizes:
            size = sum(map(sizes.get, names(group)))
            assert group.find(SVG + "text").text.endswith(", " + in_mib(size))
            first_named = min(map(named_at.get, names(group)))
            sized_bars.append(Bar(size, covered, first_named, int(circles[0].get("cy"))))

    for bars in tracks.values():
        bars.sort()
        assert all(a[1] < b[0] for a, b in zip(bars, bars[1:])), "bars overlap on a track"

    crowded = max(columns, key=memory.get)
    peak = memory[crowded]
    assert len(groups("alive")) == len(columns)
    for x, group in zip(columns, groups("alive")):
        count = f"{alive[x]} buffer" + "s" * (alive[x] != 1)
        caption = [in_mib(memory[x]), count] if sizes else [str(alive[x])]
        shown = [(int(text.get("x")), text.text) for text in group.findall(SVG + "text")]
        assert shown == [(x, line) for line in caption]
        column = group.find(SVG + "rect")
        assert (column.get("class") == "peak") == (memory[x] == peak)
        assert int(column.get("height")) == -(-64 * memory[x] // peak)
    mark = chart.find(f"{SVG}rect[@class='crowded']")
    assert int(mark.get("x")) + int(mark.get("width")) // 2 == crowded
    check_labels(chart)

    is_over = False
    if sizes:
        total = check_tracks(chart, sized_bars)
        assert peak <= total
        is_over = budget is not None and total > budget * MIB
        side = "over" if is_over else "within"
        verdict = f", {side} the budget of {budget} MiB" if budget else ""
        sentence = chart.findall(SVG + "text")[3]
        assert sentence.text == f"The tracks take {in_mib(total)}{verdict}."
        assert (sentence.get("class") == "alarm") == is_over
        sized_charts.update(run.stdout)
    else:
        unsized_charts.update(run.stdout)
    assert run.returncode == (3 if is_over else 0)

    heading = chart.find(f"{SVG}text[@class='alarm']").text
    amount = f"{in_mib(peak)} in " if sizes else ""
    assert heading.startswith(f"Most crowded: {amount}{alive[crowded]} buffer")
    if try_all_orders:
        model = (dots, draws, inputs, outputs, weights)
        assert not can_stay_under(peak, *model, pass_x.get(last)), "not the best order"
        assert can_stay_under(peak + 1, *model, pass_x.get(last))
        last_raises_peak = last in needed and can_stay_under(peak, *model)
        verdict = "another order may need" if last_raises_peak else "No order of these steps needs"
        assert heading.endswith(f"{verdict} {'less' if sizes else 'fewer'}.")
    return len(pairs)


folded = 0
for seed, overdraw_rate in itertools.product(range(150), (0, 0.9)):
    frame = random_frame(random.Random(seed), 1 + seed % 25, 0.1, overdraw_rate)
    folded += check(*frame, [])
    assert check(*frame, ["--no-fold"]) == 0
assert folded > 100, folded

# The search keeps its sets of steps as bits, and half of these have more than fit in one word.
for seed in range(12):
    check(*random_frame(random.Random(seed), 110, 0.02), [])

# Far larger than any real frame. The last is too large to search at all.
for stages, overdraw_rate in itertools.product((150, 1000, 6000), (0, 0.9)):
    check(*random_frame(random.Random(stages), stages, 0.02, overdraw_rate), [], try_all_orders=False)

# This came from the last version that had no sizes. Change it only to redraw such charts.
assert unsized_charts.hexdigest() == "e932db4de5f55497638c39f29130355f975f1baa4be17a9a2b70a50fd2ea53cd"

folded = 0
for seed in range(300):
    rng = random.Random(seed)
    frame = random_frame(rng, 1 + seed % 25, 0.05, seed % 2 * 0.9)
    sizes = random_sizes(rng, *frame[:2])
    folded += check(*frame, [], sizes=sizes, budget=2**rng.randint(4, 14))
    check(*frame, ["--no-fold"], sizes=sizes)
assert folded > 100, folded

for stages in (110, 1000, 6000):
    rng = random.Random(stages)
    frame = random_frame(rng, stages, 0.02)
    check(*frame, [], try_all_orders=stages == 110, sizes=random_sizes(rng, *frame[:2]))

# This came from the last version that had no `last` lines. Change it only to redraw such charts.
assert sized_charts.hexdigest() == "19f94ed66fdfc0d3fb8fc68eb7efb86dcd2e807fe3734132dfeb30fe27e60881"

for seed, stages in enumerate([1 + n % 15 for n in range(150)] + [1000, 6000]):
    rng = random.Random(seed)
    passes, inputs, outputs = random_frame(rng, stages, 0.05, seed % 2 * 0.9)
    last = rng.choice(add_endings(rng, passes, outputs))
    options = [] if seed % 4 else ["--no-fold"]
    sizes = random_sizes(rng, passes, inputs)
    check(passes, inputs, outputs, options, stages < 1000, last=last)
    check(passes, inputs, outputs, options, stages < 1000, sizes, 2**rng.randint(4, 14), last)
