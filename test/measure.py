#!/usr/bin/env python3
"""Checks the rules by measuring the SVG files that the built program saves.

It shares no code with the program, and finds the scale of a sheet from its printed numbers.
"""
import itertools
import math
import os
import re
import subprocess
from pathlib import Path
from xml.etree import ElementTree

TABLE = Path(__file__).parent.parent / "tables" / "ueb.txt"
STEP = 0.2  # Lines are followed in steps of at most this many millimeters.


def follow(points):
    steps = [points[0]]
    for a, b in zip(points, points[1:]):
        count = math.ceil(abs(b - a) / STEP)
        steps += [a + (b - a) * (i + 1) / count for i in range(count)]
    return steps


def near(points, reach):
    """Returns a test for being within reach of the points, which are complex numbers."""
    grid = {}
    for point in points:
        grid.setdefault((point.real // reach, point.imag // reach), []).append(point)
    return lambda point: any(
        abs(point - other) < reach
        for x, y in itertools.product((0, -1, 1), repeat=2)
        for other in grid.get((point.real // reach + x, point.imag // reach + y), [])
    )


def longest_run(points, test):
    longest = run = 0
    for a, b in zip(points, points[1:]):
        run = run + abs(b - a) if test(a) and test(b) else 0
        longest = max(longest, run)
    return longest


def center(circle):
    return complex(float(circle.get("cx")), float(circle.get("cy")))


def read_sheet(path):
    """Returns the lines as lists of points, and the labels as their print and their dots."""
    assert "transform" not in path.read_text()
    root = ElementTree.parse(path).getroot()
    assert root.get("viewBox") == f"0 0 {root.get('width')} {root.get('height')}".replace("mm", "")
    _, ink, braille = root
    lines = [
        [complex(*map(float, pair.split(","))) for pair in line.get("points").split()]
        if line.get("points")
        else [center(line[0])]
        for line in ink
    ]
    assert all(dot.get("r") == "0.75" for label in braille for dot in label[1:])
    return lines, [(label[0].text, [center(dot) for dot in label[1:]]) for label in braille]


def check_braille(lines, labels, gap, width):
    is_near_line = near([p for line in lines for p in follow(line)], gap + width / 2 + 0.7499)
    for text, dots in labels:
        assert dots and not any(map(is_near_line, dots)), f"a line crowds {text}"
        for dot in dots:
            offset = (dot - dots[0]) * 1000
            assert round(offset.real) % 6000 in (0, 2500, 3500), text
            assert abs(round(offset.imag)) in (0, 2500, 5000), text


def read_axes(lines, labels):
    """Returns the ink of the axes, and a function that places a sample by their numbers."""
    corner = lines[0][1]
    ticks = [t for t in lines[1:] if corner.real == t[0].real or corner.imag == t[0].imag]
    numbered = [(float(text), tick[0]) for (text, _), tick in zip(labels[2:], ticks)]
    across = [(value, root.real) for value, root in numbered if root.imag == corner.imag]
    up = [(value, root.imag) for value, root in numbered if root.real == corner.real]

    def along(axis, value):
        (low, start), (high, end) = axis[0], axis[-1]
        return start + (end - start) * (value - low) / (high - low)

    ink = (lines[0], ticks, labels[: 2 + len(ticks)])
    return ink, lambda x, y: complex(along(across, x), along(up, y))


def check_curves(marks, curves, spacing):
    """Every mark is on a curve and clear of the others' ink, and every curve can be followed."""
    is_on = {name: near(points, STEP) for name, points in curves.items()}
    ink = {name: [] for name in curves}
    for mark in map(follow, marks):
        owners = [name for name in curves if all(map(is_on[name], mark))]
        assert owners, f"the ink at {mark[0]} is on no curve"
        ink[owners[0]] += mark
    for name, points in curves.items():
        is_inked = near(ink[name], STEP)
        assert longest_run(points, lambda p: not is_inked(p)) <= 5 * spacing, f"{name} is lost"
    for a, b in itertools.permutations(curves, 2):
        assert not any(map(near(ink[b], spacing), ink[a])), f"{a} crowds {b}"
        assert longest_run(curves[a], near(curves[b], spacing)) <= 5 * spacing, f"{a} follows {b}"


def check_graph(functions, low, high, gap, width, paper):
    """Returns the number of sheets."""
    xs = [low + (high - low) * i / 300 for i in range(301)]
    rows = [["x", *functions]] + [[x] + [f(x) for f in functions.values()] for x in xs]
    Path("in.csv").write_text("".join(",".join(map(str, row)) + "\n" for row in rows))
    options = f"--line-gap {gap} --braille-gap {gap} --line-width {width} --paper {paper}"
    command = [os.environ["PROGRAM"], "in.csv", "-t", TABLE, "-o", "out", *options.split()]
    subprocess.run(command, check=True, stdout=subprocess.DEVNULL)

    entries = []
    for path in Path("out").glob("key-*.svg"):
        lines, labels = read_sheet(path)
        check_braille(lines, labels, gap, width)
        prints = [text for text, _ in labels[1:] if text]
        entries += zip(prints[::2], prints[1::2])
    key = dict(entries)
    assert len(key) == len(entries), "an abbreviation has two entries"

    first_axes, _ = read_axes(*read_sheet(Path("out/sheet-1.svg")))
    sheets, drawn = list(Path("out").glob("sheet-*.svg")), []
    for path in sheets:
        lines, labels = read_sheet(path)
        check_braille(lines, labels, gap, width)
        axes, place = read_axes(lines, labels)
        assert axes == first_axes, f"{path} has other axes"
        _, ticks, axis_labels = axes
        number, *texts = [text for text, _ in labels[len(axis_labels) :]]
        entry = re.compile(f"(.*), sheet {number}")
        names = [text if text in functions else entry.fullmatch(key[text])[1] for text in texts]
        curves = {name: follow([place(x, functions[name](x)) for x in xs]) for name in names}
        check_curves(lines[1 + len(ticks) :], curves, gap + width)
        drawn += names
    assert sorted(drawn) == sorted(functions)
    return len(sheets)


CHEBYSHEV = {f"T{n}": lambda x, n=n: math.cos(n * math.acos(x)) for n in range(6)}
WAVES = {f"shifted wave {n}": lambda x, n=n: math.sin(x + n * n / 10) for n in range(8)}
POWERS = {f"x to the {n}": lambda x, n=n: x**n for n in (0, 0.5, 1, 2, 3, 9)}

for sizes in [(3, 1, "a4"), (1.5, 0.6, "letter --portrait"), (6, 2, "a3")]:
    for family, low, high in [(CHEBYSHEV, -1, 1), (WAVES, -1, 6), (POWERS, 0, 1)]:
        assert 1 < check_graph(family, low, high, *sizes) < len(family)
