#!/usr/bin/env python3
"""Runs the built program on random frames, and checks the rules on the picture itself.

It reads only what a person would see: where the heads, bars, dots and numbers are.
"""
import collections
import dataclasses
import hashlib
import itertools
import os
import random
import subprocess
import xml.etree.ElementTree as ElementTree

SVG = "{http://www.w3.org/2000/svg}"
MIB = 2**20

# These came from the last version that had no sizes, and the last that had no `last` lines. Change
# one only to redraw such charts.
UNSIZED_DIGEST = "e932db4de5f55497638c39f29130355f975f1baa4be17a9a2b70a50fd2ea53cd"
SIZED_DIGEST = "19f94ed66fdfc0d3fb8fc68eb7efb86dcd2e807fe3734132dfeb30fe27e60881"

# `left` and `right` are a bar's ends, and `xs` are the columns that it covers.
Bar = collections.namedtuple("Bar", "names caption strands dots left right xs y")


@dataclasses.dataclass
class Frame:
    passes: dict  # Each name's (reads, writes), in the order that they're listed.
    inputs: set
    outputs: set
    sizes: dict = dataclasses.field(default_factory=dict)
    last: str = None

    def weight(self, buffer):
        return self.sizes[buffer] if self.sizes else 1

    def describe(self):
        lines = ["input " + " ".join(sorted(self.inputs)),
                 "output " + " ".join(sorted(self.outputs))]
        for name, (reads, writes) in self.passes.items():
            read_part = " reads " + " ".join(sorted(reads)) if reads else ""
            lines.append(f"pass {name}{read_part} writes " + " ".join(sorted(writes)))
        lines += [f"size {size} {name}" for name, size in self.sizes.items()]
        return "\n".join(lines + ([f"last {self.last}"] if self.last else []))


class Chart:
    """What the program draws for a frame."""

    def __init__(self, frame, fold=True, budget=None):
        options = ([] if fold else ["--no-fold"]) + (["--budget", str(budget)] if budget else [])
        run = subprocess.run([os.environ["PROGRAM"], *options], input=frame.describe().encode(),
                             stdout=subprocess.PIPE, timeout=120)
        self.budget, self.exit_code, self.svg = budget, run.returncode, run.stdout
        self.page = ElementTree.fromstring(run.stdout)
        self.crowding_sentence = self.page.find(f"{SVG}text[@class='alarm']").text
        self.pass_x = {name: int(group.find(SVG + "circle").get("cx"))
                       for group in self.groups("pass") for name in names_in(group)}
        self.pairs = [names for names in map(names_in, self.groups("pass")) if len(names) == 2]
        self.columns = sorted(set(self.pass_x.values()))
        self.bars = [self.read_bar(group) for group in self.groups("buffer")]

    def groups(self, kind):
        return self.page.findall(f"{SVG}g[@class='{kind}']")

    def read_bar(self, group):
        circles, strands = group.findall(SVG + "circle"), group.findall(SVG + "rect")
        left = int(strands[0].get("x"))
        right = left + int(strands[0].get("width"))
        return Bar(
            names=names_in(group), caption=group.find(SVG + "text").text, strands=len(strands),
            dots={(circle.get("class"), int(circle.get("cx"))) for circle in circles},
            left=left, right=right, xs=[x for x in self.columns if left <= x <= right],
            y=int(circles[0].get("cy")))


def names_in(group):
    return group.find(SVG + "title").text.split(" and ")


def twin(name):
    return name[:-1] + {"L": "R", "R": "L"}[name[-1]] if name[-2:] in (".L", ".R") else name


def random_frame(rng, stages, slip_rate, overdraw_rate=0):
    inputs = {"lens", "camera.L", "camera.R"}
    passes, buffers = {}, ["lens", "camera.L"]
    depths = []  # Buffers that passes draw over, and never read.
    for stage in range(stages):
        recent = buffers[-6:] + buffers[:1]
        reads = set(rng.sample(recent, rng.randint(1, 3)))
        eye = rng.choice(["", ".L", ".L"])
        writes = {f"b<{stage}&{n}{eye}" for n in range(rng.randint(1, 2))}
        buffers += sorted(writes)
        if overdraw_rate and rng.random() < overdraw_rate:
            depths.append(f"depth{stage}")
            writes.add(rng.choice(depths[-4:]) + eye)
        if not eye:
            passes[f"p{stage}"] = (reads | set(map(twin, reads)), writes)
            continue
        passes[f"p{stage}.L"] = (reads, writes)
        if rng.random() < slip_rate:
            reads = reads ^ {"lens"}
        passes[f"p{stage}.R"] = (set(map(twin, reads)), set(map(twin, writes)))
    return Frame(passes, inputs, {buffers[-1], twin(buffers[-1])})


def add_endings(rng, frame):
    """Adds passes that nothing relies on, and returns their names. Some contribute nothing."""
    buffers = sorted(set().union(*(reads for reads, _ in frame.passes.values())) | frame.outputs)
    endings = []
    for names in (["warp.L", "warp.R"], ["mirror"], ["meter"]):
        source, is_wanted = rng.choice(buffers).replace(".R", ".L"), rng.random() < 0.85
        for name, eye_source in zip(names, (source, twin(source))):
            reads = {eye_source} if len(names) == 2 else {source, twin(source)}
            frame.passes[name] = (reads, {f"from_{name}", f"scratch_{name}"})
            if is_wanted:
                frame.outputs.add(f"from_{name}")
        endings += names
    return endings


def random_sizes(rng, frame):
    """Many are equal or a byte apart, and a few twins differ."""
    choices = [1, 4096, MIB, MIB + 1, 2 * MIB, 2064 * 2208 * 8, 2**rng.choice([23, 30, 36])]
    choices += [rng.randint(1, 64 * MIB) for _ in range(4)]
    sizes = {}
    for name in sorted(frame.inputs.union(*(writes for _, writes in frame.passes.values()))):
        is_like_twin = twin(name) in sizes and rng.random() < 0.95
        sizes[name] = sizes[twin(name)] if is_like_twin else rng.choice(choices)
    return sizes


def in_mib(size):
    return "%d.%02d MiB" % divmod(-(-size * 100 // MIB), 100)


def dots_of(frame, chart):
    """The dots that each kept buffer should have, given the columns that its passes are in."""
    dots = {}
    for name, x in chart.pass_x.items():
        for kind, buffers in zip(("read", "write"), frame.passes[name]):
            for buffer in buffers:
                dots.setdefault(buffer, set()).add((kind, x))
    return dots


def draws_of(frame, chart):
    """The columns that write each buffer, in the order described."""
    draws = {}
    for name, (_, writes) in frame.passes.items():
        if name in chart.pass_x:
            for buffer in writes:
                draws.setdefault(buffer, []).append(chart.pass_x[name])
    return draws


def total_by_column(chart, weight):
    """For each column, the weight of the buffers whose bars cover it."""
    totals = dict.fromkeys(chart.columns, 0)
    for bar in chart.bars:
        bar_weight = sum(map(weight, bar.names))
        for x in bar.xs:
            totals[x] += bar_weight
    return totals


def can_stay_under(limit, frame, chart, final=None):
    """Whether any order of the chart's columns keeps the weight that's alive under `limit`.

    If a `final` column is given, the order has to end with it.
    """
    dots, draws = dots_of(frame, chart), draws_of(frame, chart)
    uses = {buffer: {x for _, x in marks} for buffer, marks in dots.items()}
    earlier = {x: set() for xs in uses.values() for x in xs}
    for buffer, marks in dots.items():
        for turn, writer in enumerate(draws.get(buffer, [])):
            for x in draws[buffer][turn + 1:] + [x for kind, x in marks if kind == "read"]:
                earlier[x].add(writer)
    if final is not None:
        earlier[final] = set(earlier) - {final}

    def alive(done, x):
        return sum(frame.weight(buffer) for buffer, xs in uses.items()
                   if (buffer in frame.inputs or x in xs or not xs.isdisjoint(done))
                   and (buffer in frame.outputs or not xs <= done))

    beginnings = {frozenset()}
    for _ in earlier:
        beginnings = {done | {x} for done in beginnings for x in earlier
                      if x not in done and earlier[x] <= done and alive(done, x) < limit}
    return bool(beginnings)


def check_removal(frame, chart):
    wanted, needed = set(frame.outputs), set()
    for name, (reads, writes) in reversed(frame.passes.items()):
        if writes & wanted:
            needed.add(name)
            wanted |= reads | writes
    assert set(chart.pass_x) == needed, "the wrong passes were removed"


def check_order(frame, chart):
    assert len(chart.columns) == len(chart.groups("pass"))
    if frame.last in chart.pass_x:
        assert chart.pass_x[frame.last] == chart.columns[-1], "the last pass isn't last"
    for xs in draws_of(frame, chart).values():
        assert all(a < b for a, b in zip([0] + xs, xs)), "drawn in the wrong order"
    for dots in dots_of(frame, chart).values():
        assert all(w < r for a, w in dots if a == "write" for b, r in dots if b == "read")


def check_folds(frame, chart):
    for one, other in chart.pairs:
        assert twin(one) == other
        mirrored = tuple(set(map(twin, side)) for side in frame.passes[one])
        assert mirrored == frame.passes[other], "a bad fold"


def check_bars(frame, chart):
    """Each kept buffer has one bar, with its dots, that covers just its lifetime."""
    dots = dots_of(frame, chart)
    assert sorted(name for bar in chart.bars for name in bar.names) == sorted(dots)
    for bar in chart.bars:
        assert bar.strands == len(bar.names)
        for name in bar.names:
            assert bar.dots == dots[name]
            uses = [x for _, x in dots[name]]
            assert bar.xs[0] == (chart.columns[0] if name in frame.inputs else min(uses))
            assert bar.xs[-1] == (chart.columns[-1] if name in frame.outputs else max(uses))

    in_rows = sorted(chart.bars, key=lambda bar: (bar.y, bar.left))
    for a, b in zip(in_rows, in_rows[1:]):
        assert a.y != b.y or a.right < b.left, "bars overlap on a track"


def check_crowding(frame, chart):
    """The columns, the mark and the heading agree with the bars."""
    alive, memory = total_by_column(chart, lambda _: 1), total_by_column(chart, frame.weight)
    crowded = max(chart.columns, key=memory.get)
    peak = memory[crowded]
    assert len(chart.groups("alive")) == len(chart.columns)
    for x, group in zip(chart.columns, chart.groups("alive")):
        count = f"{alive[x]} buffer" + "s" * (alive[x] != 1)
        caption = [in_mib(memory[x]), count] if frame.sizes else [str(alive[x])]
        shown = [(int(text.get("x")), text.text) for text in group.findall(SVG + "text")]
        assert shown == [(x, line) for line in caption]
        column = group.find(SVG + "rect")
        assert (column.get("class") == "peak") == (memory[x] == peak)
        assert int(column.get("height")) == -(-64 * memory[x] // peak)

    mark = chart.page.find(f"{SVG}rect[@class='crowded']")
    assert int(mark.get("x")) + int(mark.get("width")) // 2 == crowded
    amount = f"{in_mib(peak)} in " if frame.sizes else ""
    assert chart.crowding_sentence.startswith(f"Most crowded: {amount}{alive[crowded]} buffer")


def check_labels(chart):
    """No label leaves the page or touches another."""
    boxes, slanted = [], []
    for text in chart.page.iter(SVG + "text"):
        font = 20 if text.get("class") == "title" else 12
        width = len(text.text) * font * 0.61
        if text.get("transform"):
            x, y = map(int, text.get("transform").split("(")[1].split(")")[0].split())
            slanted.append((y - (width + font) * 0.71, y + 3, x - font, x + width * 0.71 + 3))
            continue
        anchor = {None: 0, "middle": 0.5, "end": 1}[text.get("text-anchor")]
        left = int(text.get("x")) - width * anchor
        boxes.append((int(text.get("y")) - font, int(text.get("y")) + 3, left, left + width))

    # The passes' names are parallel, so one box around them all will do.
    boxes.append(tuple(pick(sides) for pick, sides in zip((min, max, min, max), zip(*slanted))))
    to_the_left = []
    for box in sorted(boxes, key=lambda box: box[2]):
        top, bottom, left, right = box
        assert 0 <= top and bottom <= int(chart.page.get("height")), "a label is off the page"
        assert 0 <= left and right <= int(chart.page.get("width")), "a label is off the page"
        to_the_left = [other for other in to_the_left if other[3] > left]
        assert all(other[1] <= top or bottom <= other[0] for other in to_the_left), "labels collide"
        to_the_left.append(box)


def check_sized_tracks(frame, chart):
    """Places the bars again, and returns the bytes that the tracks take."""
    named_at = {word: at for at, word in reversed(list(enumerate(frame.describe().split())))}
    size = lambda bar: sum(map(frame.weight, bar.names))
    turn = lambda bar: (-size(bar), bar.xs[0], -len(bar.xs), min(map(named_at.get, bar.names)))
    rows = sorted({bar.y for bar in chart.bars})
    taken, largest = {y: set() for y in rows}, dict.fromkeys(rows, 0)
    for bar in sorted(chart.bars, key=turn):
        assert bar.caption.endswith(", " + in_mib(size(bar)))
        assert bar.y == next(y for y in rows if taken[y].isdisjoint(bar.xs)), "the wrong track"
        taken[bar.y].update(bar.xs)
        largest[bar.y] = max(largest[bar.y], size(bar))

    labels = {int(text.get("y")) - 4: text.text for text in chart.page.findall(SVG + "text")}
    assert all(labels[y] == in_mib(largest[y]) for y in rows)
    return sum(largest.values())


def check_allocation(frame, chart, total):
    """The tracks' `total` is enough for any step, and decides the heading and the exit code."""
    assert max(total_by_column(chart, frame.weight).values()) <= total
    is_over = chart.budget is not None and total > chart.budget * MIB
    side = "over" if is_over else "within"
    verdict = f", {side} the budget of {chart.budget} MiB" if chart.budget else ""
    sentence = chart.page.findall(SVG + "text")[3]
    assert sentence.text == f"The tracks take {in_mib(total)}{verdict}."
    assert (sentence.get("class") == "alarm") == is_over
    assert chart.exit_code == (3 if is_over else 0)


def check_best_order(frame, chart):
    """Tries all orders, which is too slow for a large frame."""
    peak = max(total_by_column(chart, frame.weight).values())
    final = chart.pass_x.get(frame.last)
    assert not can_stay_under(peak, frame, chart, final), "not the best order"
    assert can_stay_under(peak + 1, frame, chart, final)
    last_raises_peak = final is not None and can_stay_under(peak, frame, chart)
    verdict = "another order may need" if last_raises_peak else "No order of these steps needs"
    assert chart.crowding_sentence.endswith(f"{verdict} {'less' if frame.sizes else 'fewer'}.")


def checked_chart(frame, fold=True, budget=None, try_all_orders=True):
    chart = Chart(frame, fold, budget)
    check_removal(frame, chart)
    check_order(frame, chart)
    check_folds(frame, chart)
    check_bars(frame, chart)
    check_crowding(frame, chart)
    check_labels(chart)
    if frame.sizes:
        check_allocation(frame, chart, check_sized_tracks(frame, chart))
    else:
        assert chart.exit_code == 0
    if try_all_orders:
        check_best_order(frame, chart)
    return chart


def charts_without_sizes():
    folded_count = 0
    for seed, overdraw_rate in itertools.product(range(150), (0, 0.9)):
        frame = random_frame(random.Random(seed), 1 + seed % 25, 0.1, overdraw_rate)
        folded, unfolded = checked_chart(frame), checked_chart(frame, fold=False)
        folded_count += len(folded.pairs)
        assert not unfolded.pairs
        yield from (folded, unfolded)
    assert folded_count > 100, folded_count

    # The search keeps its sets of steps as bits, and half of these have more than fit in one word.
    for seed in range(12):
        yield checked_chart(random_frame(random.Random(seed), 110, 0.02))

    # Far larger than any real frame. The last is too large to search at all.
    for stages, overdraw_rate in itertools.product((150, 1000, 6000), (0, 0.9)):
        frame = random_frame(random.Random(stages), stages, 0.02, overdraw_rate)
        yield checked_chart(frame, try_all_orders=False)


def charts_with_sizes():
    folded_count = 0
    for seed in range(300):
        rng = random.Random(seed)
        frame = random_frame(rng, 1 + seed % 25, 0.05, seed % 2 * 0.9)
        frame.sizes = random_sizes(rng, frame)
        folded = checked_chart(frame, budget=2**rng.randint(4, 14))
        folded_count += len(folded.pairs)
        yield from (folded, checked_chart(frame, fold=False))
    assert folded_count > 100, folded_count

    for stages in (110, 1000, 6000):
        rng = random.Random(stages)
        frame = random_frame(rng, stages, 0.02)
        frame.sizes = random_sizes(rng, frame)
        yield checked_chart(frame, try_all_orders=stages == 110)


def check_last_lines():
    for seed, stages in enumerate([1 + n % 15 for n in range(150)] + [1000, 6000]):
        rng = random.Random(seed)
        frame = random_frame(rng, stages, 0.05, seed % 2 * 0.9)
        frame.last = rng.choice(add_endings(rng, frame))
        fold, is_small = seed % 4 != 0, stages < 1000
        checked_chart(frame, fold, try_all_orders=is_small)
        frame.sizes = random_sizes(rng, frame)
        checked_chart(frame, fold, budget=2**rng.randint(4, 14), try_all_orders=is_small)


def digest(charts):
    return hashlib.sha256(b"".join(chart.svg for chart in charts)).hexdigest()


assert digest(charts_without_sizes()) == UNSIZED_DIGEST
assert digest(charts_with_sizes()) == SIZED_DIGEST
check_last_lines()
