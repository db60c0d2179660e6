#!/usr/bin/env python3
"""Checks the rules by measuring the SVG files that the built program saves.

It shares no code with the program, and reads every label from its dots.
"""
import itertools
import math
import os
import re
import subprocess
from pathlib import Path

from reading import TABLE, Axes, read_key, read_sheet

STEP = 0.2  # Lines are followed in steps of at most this many millimeters.


def follow(points):
    steps = [points[0]]
    for a, b in zip(points, points[1:]):
        count = math.ceil(abs(b - a) / STEP)
        steps += [a + (b - a) * (i + 1) / count for i in range(count)]
    return steps


def near(points, reach):
    """Returns a test for being within reach of the points, which are complex numbers."""
    grid = {}
    for point in points:
        grid.setdefault((point.real // reach, point.imag // reach), []).append(point)
    return lambda point: any(
        abs(point - other) < reach
        for x, y in itertools.product((0, -1, 1), repeat=2)
        for other in grid.get((point.real // reach + x, point.imag // reach + y), [])
    )


def longest_run(points, test):
    longest = run = 0
    for a, b in zip(points, points[1:]):
        run = run + abs(b - a) if test(a) and test(b) else 0
        longest = max(longest, run)
    return longest


def check_braille(lines, labels, gap, width):
    is_near_line = near([p for line in lines for p in follow(line)], gap + width / 2 + 0.7499)
    for label in labels:
        assert not any(map(is_near_line, label.dots)), f"a line crowds {label.text}"
    for a, b in itertools.combinations(labels, 2):
        nearest = min(abs(dot - other) for dot in a.dots for other in b.dots)
        assert nearest > gap + 1.4999, f"{a.text} crowds {b.text}"


def numbered(prefix):
    count = len(list(Path("out").glob(f"{prefix}-*.svg")))
    return [Path(f"out/{prefix}-{number + 1}.svg") for number in range(count)]


def check_curves(marks, curves, spacing):
    """Every mark is on a curve and clear of the others' ink, and every curve can be followed."""
    is_on = {name: near(points, STEP) for name, points in curves.items()}
    ink = {name: [] for name in curves}
    for mark in map(follow, marks):
        owners = [name for name in curves if all(map(is_on[name], mark))]
        assert owners, f"the ink at {mark[0]} is on no curve"
        ink[owners[0]] += mark
    for name, points in curves.items():
        is_inked = near(ink[name], STEP)
        assert longest_run(points, lambda p: not is_inked(p)) <= 5 * spacing, f"{name} is lost"
    for a, b in itertools.permutations(curves, 2):
        assert not any(map(near(ink[b], spacing), ink[a])), f"{a} crowds {b}"
        assert longest_run(curves[a], near(curves[b], spacing)) <= 5 * spacing, f"{a} follows {b}"


def check_graph(functions, low, high, gap, width, paper):
    """Returns the number of sheets."""
    xs = [low + (high - low) * i / 300 for i in range(301)]
    rows = [["x", *functions]] + [[x] + [f(x) for f in functions.values()] for x in xs]
    Path("in.csv").write_text("".join(",".join(map(str, row)) + "\n" for row in rows))
    options = f"--line-gap {gap} --braille-gap {gap} --line-width {width} --paper {paper}"
    command = [os.environ["PROGRAM"], "in.csv", "-t", TABLE, "-o", "out", *options.split()]
    subprocess.run(command, check=True, stdout=subprocess.DEVNULL)

    key_pages = [read_sheet(path, width) for path in numbered("key")]
    sheets = [read_sheet(path, width) for path in numbered("sheet")]
    for lines, labels in key_pages + sheets:
        check_braille(lines, labels, gap, width)
    entries = read_key(key_pages)
    key = {abbreviation: meaning for abbreviation, meaning, _ in entries}
    assert len(key) == len(entries), "an abbreviation has two entries"

    first_axes, drawn = Axes(*sheets[0]), []
    for number, (lines, labels) in enumerate(sheets, 1):
        axes = Axes(lines, labels)
        assert vars(axes) == vars(first_axes), f"sheet {number} has other axes"
        assert labels[:2] == sheets[0][1][:2], f"sheet {number} has other captions"
        y_name, x_name, sheet, *texts = [label.text for label in labels if label not in axes.labels]
        assert (y_name, x_name, sheet) == ("y", "x", str(number))
        entry = re.compile(f"(.*), sheet {number}")
        names = [text if text in functions else entry.fullmatch(key[text])[1] for text in texts]
        curves = {name: follow([axes.place(x, functions[name](x)) for x in xs]) for name in names}
        check_curves(lines[len(axes.lines) :], curves, gap + width)
        drawn += names
    assert sorted(drawn) == sorted(functions)
    return len(sheets)


CHEBYSHEV = {f"T{n}": lambda x, n=n: math.cos(n * math.acos(x)) for n in range(6)}
WAVES = {f"shifted wave {n}": lambda x, n=n: math.sin(x + n * n / 10) for n in range(8)}
POWERS = {f"x to the {n}": lambda x, n=n: x**n for n in (0, 0.5, 1, 2, 3, 9)}

for sizes in [(3, 1, "a4"), (1.5, 0.6, "letter --portrait"), (6, 2, "a3")]:
    for family, low, high in [(CHEBYSHEV, -1, 1), (WAVES, -1, 6), (POWERS, 0, 1)]:
        assert 1 < check_graph(family, low, high, *sizes) < len(family)
