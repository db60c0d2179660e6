#!/usr/bin/env python3
"""Checks reference lines by drawing each graph with and without them, and measuring the files.

Meetings are worked out again in exact fractions. An argument says how many random graphs to try.
"""
import itertools
import math
import random
import re
import sys
from fractions import Fraction
from pathlib import Path
from xml.etree import ElementTree

from curves import CHEBYSHEV, GRAZES, POLES, SHAPES, graph_of, random_curve, random_dots
from drawing import SIZES, Sizes, draw, numbered
from reading import Axes, read_line, read_sheet
from tracing import STEP, TOLERANCE, Part, course_of, follow, is_on_axis, longest_run, near
from tracing import near_edge, parts_of, limits_of

ROUNDING = 0.4  # Nearness is rounded toward wider gaps, by up to this many millimeters.
ADDED_TO_GUIDE = "Reference lines|There's no room|It meets|It doesn't meet|Warning: the line"


class Line:
    """A reference line. `axis` is the index, in a sample, of the coordinate that it fixes."""

    def __init__(self, axis, written, is_numbered, axes):
        self.axis, self.value, self.is_numbered = axis, float(written), is_numbered
        self.name = f"{'xy'[axis]} = {written}"
        self.ticks, self.other_ticks = [(axes.across, axes.up), (axes.up, axes.across)][axis]
        at, (top, corner, right) = axes.place(self.value, self.value), axes.lines[0]
        self.start = complex(corner.real, at.imag) if axis else complex(at.real, corner.imag)
        self.heading, self.length = (1, abs(right - corner)) if axis else (-1j, abs(top - corner))

    def take(self, pieces):
        """Takes its own pieces from the list, and says how far along it each starts and ends."""
        spans = []
        for piece in list(pieces):
            start, end = ((point - self.start) / self.heading for point in piece)
            if max(abs(start.imag), abs(end.imag)) < TOLERANCE:
                pieces.remove(piece)
                spans.append((start.real, end.real))
        return spans

    def between(self, start, end):
        return follow([self.start + self.heading * start, self.start + self.heading * end])


def lines_of(options, axes):
    """The lines that are within the axes, with the numbered ones in the guide's order."""
    lines = {}
    for axis, option, ticks in (1, "y_lines", axes.up), (0, "x_lines", axes.across):
        items = options[option].split(",")
        asked = [(item, True) for item in items if item != "ticks"]
        asked += [(f"{value:g}", False) for value, _ in ticks if "ticks" in items]
        for written, is_numbered in asked:
            if ticks[0][0] <= float(written) <= ticks[-1][0]:
                lines.setdefault((axis, float(written)), Line(axis, written, is_numbered, axes))
    return list(lines.values())


def drawn_parts(samples, axes, sizes):
    """The unbroken parts of a curve. A value that's a rounding error outside goes on the edge."""

    def snapped(value, ticks):
        return min(max(value, ticks[0][0]), ticks[-1][0]) if is_on_axis(value, ticks) else value

    samples = [each and tuple(map(snapped, each, (axes.across, axes.up))) for each in samples]
    return [Part(points, sizes) for points in parts_of(samples, axes)]


def check_gaps(line, spans, course, dots, sizes, width):
    """The line keeps both gaps, and has ink wherever the rules don't call for a break."""
    to_curve = sizes.line_gap + width / 2
    to_dot = sizes.braille_gap + width / 2 + 0.7499
    is_near_curve, is_near_dot = near_edge(course, to_curve), near(dots, to_dot)
    for start, end in spans:
        assert -TOLERANCE < start and end < line.length + TOLERANCE, f"{line.name} is too long"
        assert end - start > sizes.spacing - TOLERANCE, f"{line.name} has a scrap"
        assert not any(map(is_near_curve, line.between(start, end))), f"{line.name} crowds a curve"
        assert not any(map(is_near_dot, line.between(start, end))), f"{line.name} crowds braille"
    for (_, end), (start, _) in zip(spans, spans[1:]):
        assert start - end - width > sizes.dash_gap - TOLERANCE, f"{line.name} has a short break"

    # A label's cells go beyond its raised dots, by up to a blank cell and two rows.
    may_be_curve = near_edge(course, to_curve + ROUNDING + STEP)
    may_be_braille = near(dots, math.hypot(to_dot + 6, to_dot + 5) + ROUNDING)
    edges = [0, *itertools.chain(*spans), line.length]
    for start, end in zip(edges[::2], edges[1::2]):
        if end - start > TOLERANCE:
            points = line.between(start, end)
            is_clear = [not may_be_curve(point) and not may_be_braille(point) for point in points]
            assert not is_clear[0] or start == 0, f"{line.name} stops too soon"
            assert not all(is_clear), f"{line.name} has a break for nothing"

            # A break may be lengthened so that it's felt, and then take in a scrap.
            longest = longest_run(points, dict(zip(points, is_clear)).get)
            assert longest < sizes.dash_spacing + sizes.spacing, f"{line.name} has a hole"


def meetings_of(samples, line):
    """Gives the places and the words of each meeting, by looking at one sample at a time."""
    reach = Fraction(line.ticks[-1][0] - line.ticks[0][0]) / 10**12
    low, high = line.other_ticks[0][0], line.other_ticks[-1][0]
    lowest, highest = limits_of(line.other_ticks)
    going = {1: ["going right", "going up"][line.axis], -1: ["going left", "going down"][line.axis]}
    for is_joined, part in itertools.groupby(samples, bool):
        part = [sample for sample, _ in itertools.groupby(part)] if is_joined else []
        offsets = [Fraction(sample[line.axis]) - Fraction(line.value) for sample in part]
        places = [Fraction(sample[1 - line.axis]) for sample in part]
        sides = [0 if abs(offset) <= reach else 1 if offset > 0 else -1 for offset in offsets]
        stretch, heading = None, 0
        for i, (before, side, after) in enumerate(zip([None, *sides], sides, [*sides[1:], None])):
            place, word = places[i], None
            if side == 0 == before:
                pair = places[i - 1 : i + 1]
                ends = [min(max(end, low), high) for end in pair]
                step = pair[1] - pair[0]
                if stretch and step * heading < 0:
                    yield stretch, "along it"
                    stretch = None
                heading = step or (heading if stretch else 0)
                if min(pair) <= highest and max(pair) >= lowest:
                    stretch = [(stretch or ends)[0], ends[1]]
                if stretch and (after != 0 or not lowest <= place <= highest):
                    yield stretch, "along it"
                    stretch = None
            elif side == 0 and after != 0 and None in (before, after):
                word = "at an end"
            elif side == 0 and after != 0:
                word = "touching" if before == after else going[after]
            elif side != 0 and before == -side:
                place -= (place - places[i - 1]) * offsets[i] / (offsets[i] - offsets[i - 1])
                word = going[side]
            if word and lowest <= place <= highest:
                yield [place], word


def check_meetings(section, samples, lines):
    sentences = re.findall(r"^It (?:meets|doesn't meet) .*", section, re.M)
    lines = [line for line in lines if line.is_numbered]
    assert len(sentences) == len(lines), section
    for sentence, line in zip(sentences, lines):
        meetings = list(meetings_of(samples, line))
        told = ", ".join(" to ".join([r"(\S+)"] * len(at)) + " " + word for at, word in meetings)
        name = re.escape(line.name)
        pattern = f"meets {name} at {told}" if told else f"doesn't meet {name} within the axes"
        said = re.fullmatch(rf"It {pattern}\.", sentence)
        assert said, f"{sentence} should give {meetings}"
        step = line.other_ticks[1][0] - line.other_ticks[0][0]
        for number, place in zip(said.groups(), [place for at, _ in meetings for place in at]):
            assert abs(float(number) - place) < step * 0.0051, f"{sentence} should give {meetings}"


def check_lines(curves, sizes, x_lines, y_lines, width=None, **options):
    draw(curves, sizes, options)
    plain_files = {path: path.read_text() for path in Path("out").iterdir()}
    sheets = [read_sheet(path, sizes.line_width, sizes.dot_size) for path in numbered("sheet")]
    options |= {"x_lines": x_lines, "y_lines": y_lines}
    draw(curves, sizes, options | ({"reference_width": str(width)} if width else {}))
    width = width or sizes.line_width / 2

    assert set(Path("out").iterdir()) == set(plain_files)
    added = f'stroke-width="{width:g}"|^({ADDED_TO_GUIDE})'
    for path, plain in plain_files.items():
        rest = [row for row in path.read_text().splitlines() if row and not re.search(added, row)]
        assert rest == [row for row in plain.splitlines() if row], f"the lines changed {path}"

    axes = Axes(*sheets[0])
    lines = lines_of(options, axes)
    opening, *parts = re.split(r"\nSheet \d+, in ", Path("out/guide.txt").read_text())
    assert sorted(re.findall(r"[xy] = [-\d.]*\d", opening)) == sorted(line.name for line in lines)
    for path, (_, labels), part in zip(numbered("sheet"), sheets, parts, strict=True):
        heading, *sections = part.split("\n\n")
        drawn = []
        for name, samples in curves.items():
            for section in [text for text in sections if text.startswith(f"{name}: ")]:
                check_meetings(section, samples, lines)
                drawn += drawn_parts(samples, axes, sizes)
        thin = ElementTree.parse(path).findall(f".//*[@stroke-width='{width:g}']")
        pieces = [read_line(element, width) for element in thin]
        dots = [dot for label in labels for dot in label.dots]
        course = course_of(drawn)
        for line in lines:
            spans = line.take(pieces)
            check_gaps(line, spans, course, dots, sizes, width)
            no_room = f"There's no room here for {line.name}."
            assert heading.splitlines().count(no_room) == (not spans)
        assert not pieces, f"the ink at {pieces[0]} is on no line"


def random_walk(chance):
    """Its samples are often on a line, repeated or outside the axes."""
    samples = [(chance.randrange(11), chance.randrange(11))]
    for _ in range(chance.randrange(16)):
        x, y = (chance.choice([old, old, 0, 5, chance.randrange(-4, 15)]) for old in samples[-1])
        error = chance.choice([0, 0, 0, 5e-12, 2e-11])
        samples += [None] * (chance.random() < 0.15) + [(x, y + error)]
    return samples


def check_lines_among_curves(seed):
    chance = random.Random(seed)
    curves = {name: random_curve(chance) for name in ("a long name", "f")}
    curves |= {name: random_walk(chance) for name in "gh"}
    gaps = [chance.choice(choices) for choices in [(0.5, 1.5, 3, 5), (1, 3, 5), (1, 2, 6)]]
    sizes = Sizes(*gaps, chance.choice([0.4, 1, 2]), chance.choice(["a4", "a3 --portrait"]))
    items = ["0", "5", "5.0", "10", "3", "8", "-2", "ticks"]
    lists = [",".join(chance.choices(items, k=chance.randrange(1, 6))) for _ in "xy"]
    width = chance.choice([None, 0.1, 0.39])
    check_lines(curves, sizes, *lists, width, x_range="0:10", y_range="0:10")


def check_lines_among_dots(seed):
    chance = random.Random(seed)
    curves = {name: random_dots(chance) for name in "pqr"}
    sizes = Sizes(chance.choice([0.5, 3]), 3, 2, 1, "a4", chance.choice([2, 5, 10]))
    check_lines(curves, sizes, "ticks", "0,5,10", x_range="0:10", y_range="0:10")


def bessel(n):
    angles = [math.pi * (i + 0.5) / 100 for i in range(100)]
    return graph_of(lambda x: sum(math.cos(n * t - x * math.sin(t)) for t in angles) / 100, 0, 20)


if __name__ == "__main__":
    for sizes in SIZES:
        check_lines({f"J{n}": bessel(n) for n in range(4)}, sizes, "ticks", "0")
        check_lines(CHEBYSHEV, sizes, "-1,0,1", "ticks,1,0")
        check_lines(POLES, sizes, "0,-4", "3,0,7", x_range="-4:4", y_range="-3:3", title="Poles")
        check_lines(SHAPES, sizes, "2,4,9", "5,8,3", width=0.3)
        check_lines(GRAZES, sizes, "ticks", "0,9")
    for seed in range(int(sys.argv[1]) if sys.argv[1:] else 40):
        print("random graph", seed)
        check_lines_among_curves(seed)
        check_lines_among_dots(seed)
