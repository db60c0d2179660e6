#!/usr/bin/env python3
"""Checks the rules by measuring the files that the built program saves.

It shares no code with the program, and reads every label from its dots. An argument says how many
random graphs to try.
"""
import itertools
import math
import random
import re
import sys
from dataclasses import replace
from pathlib import Path

from curves import CHEBYSHEV, DOTS, GRAZES, POLES, POWERS, SCRAPS, SHAPES, TERMS, WAVES
from curves import random_curve, random_dots
from drawing import SIZES, Sizes, draw, numbered
from reading import Axes, Dot, read_key, read_sheet
from tracing import STEP, TOLERANCE, Trace, course_of, cuts_of, follow, is_outside, length_of
from tracing import longest_run, near_edge, parts_of, places_within

PLACE = r"\(([-\d.e]+), ([-\d.e]+)\)"
LONG = "A Title of 2 or 3 rows that goes on (for α = 0.5) until no paper is wide enough for it"


def check_braille(lines, labels, sizes):
    ink = {}
    for line in lines:
        width = line.size if isinstance(line, Dot) else sizes.line_width
        ink.setdefault(width, []).extend(follow(line))
    is_near_line = near_edge(ink, sizes.braille_gap + 0.7499)
    for label in labels:
        assert not any(map(is_near_line, label.dots)), f"a line crowds {label.text}"
    for a, b in itertools.combinations(labels, 2):
        nearest = min(abs(dot - other) for dot in a.dots for other in b.dots)
        assert nearest > sizes.braille_gap + 1.4999, f"{a.text} crowds {b.text}"


def crowds(ink, other, gap):
    return any(any(map(near_edge(other, gap + width / 2), points)) for width, points in ink.items())


def check_curves(traces, axes, sizes):
    """Every curve can be followed, and is clear of the axes and of the others' ink."""
    frame = {sizes.line_width: [point for line in axes.lines for point in follow(line)]}
    for trace in traces:
        assert not crowds(trace.ink, frame, sizes.line_gap - 1e-6), f"{trace.name} crowds the axes"
        for part in trace.parts:
            first, *inner, last = part.spaces() if part.marks else [math.inf] * 2
            breaks = [first, last] + [space for space in inner if space >= 2 * sizes.dash_spacing]
            assert max(breaks) < sizes.long_stretch + TOLERANCE, f"{trace.name} is lost"
    for a, b in itertools.permutations(traces, 2):
        assert not crowds(a.ink, b.ink, sizes.line_gap), f"{a.name} crowds {b.name}"
        is_near = near_edge(b.course, sizes.line_gap + sizes.line_width / 2)
        longest = max(longest_run(part.course, is_near) for part in a.parts)
        assert longest <= sizes.long_stretch, f"{a.name} follows {b.name}"


def texture_of(trace, earlier, sizes):
    """Names a texture by the marks on both sides of its spaces, and measures those spaces."""
    crossed = course_of(part for other in earlier for part in other.parts)
    reach = sizes.line_gap + sizes.line_width / 2
    is_break, may_be_break = near_edge(crossed, reach), near_edge(crossed, reach + 0.5)
    sure, unsure = set(), set()
    for part in trace.parts:
        for (a, b), (c, d) in zip(part.spans, part.spans[1:]):
            assert c - b > sizes.dash_spacing - TOLERANCE, f"{trace.name} has a space of {c - b}"
            if not any(map(may_be_break, part.between(b, c))):
                assert c - b < 2 * sizes.dash_spacing + TOLERANCE, f"{trace.name} has a hole"
                sure.add(texture_beside(b - a, d - c))
            elif not any(map(is_break, part.between(b, c))):
                unsure.add(texture_beside(b - a, d - c))
    assert len(sure) <= 1, f"{trace.name} is {sure}"
    return min(sure or unsure or {"solid"})


def texture_beside(*lengths):
    return ["dashed", "dash-dot", "dotted"][sum(length < TOLERANCE for length in lengths)]


def check_textures(traces, samples, guide, sizes):
    """Each curve feels unlike the others, and as the guide and its sample in the key say."""
    textures = set()
    for rank, trace in enumerate(traces):
        texture = texture_of(trace, traces[:rank], sizes)
        lengths = [length_of(mark) for mark in samples.get(trace.name, [])]
        if trace.is_only_dots():
            description = f"\n{trace.name}: no line, just {len(trace.marks)} dot"
            assert description in guide and not lengths, f"{trace.name} is called a line"
        else:
            assert f"\n{trace.name}: {texture} line.\n" in guide
        if lengths:
            assert texture == (texture_beside(*lengths[:2]) if lengths[1:] else "solid")
        if not trace.is_one_dot():
            feels = {texture, "dotted"} if trace.is_only_dots() else {texture}
            assert not feels & textures, f"{trace.name} is {texture} too"
            textures |= feels


def check_labels(labels, traces, sizes):
    """A label's raised dots are nearer to its own curve's ink than to another, by a line gap."""
    for label, trace in zip(labels, traces):
        ink = [(point, width) for width, points in trace.ink.items() for point in points]
        own = min(abs(dot - point) - width / 2 for dot in label.dots for point, width in ink)
        rivals = course_of(part for other in traces if other is not trace for part in other.parts)
        is_near_rival = near_edge(rivals, own + sizes.line_gap - STEP / 10)
        assert not any(map(is_near_rival, label.dots)), f"{label.text} could label another curve"


def section_on(name, guide):
    [section] = [text for text in guide.split("\n\n") if text.startswith(f"{name}: ")]
    return section


def check_course(name, samples, axes, guide):
    """The guide gives each place where a curve is cut off, and no peak for one that goes on."""
    section = section_on(name, guide)
    note = re.search(r"^Some of it is outside the axes\.$(\nIt's cut off at .*)?", section, re.M)
    if not any(is_outside(sample, axes) for sample in samples if sample):
        assert not re.search("the axes|cut off", section), f"{name} is all there"
        return
    assert note, f"nothing says that {name} goes on"
    assert not re.search("It's (highest|level)", section), f"{name} may be higher elsewhere"
    assert re.search("^(Within the axes, it's (highest|level)|It's a single dot)", section, re.M)
    said, cuts = re.findall(PLACE, note[0]), cuts_of(samples, axes)
    assert section.count("cut off") == bool(cuts), f"{name} is cut off at {cuts}"
    assert len(said) == len(cuts) and all(map(axes.names, said, cuts)), f"{name} is cut at {cuts}"


def check_heights(name, samples, axes, guide):
    """The guide names the first highest and lowest places, unless no finger could feel a rise."""
    places, section = list(places_within(samples, axes)), section_on(name, guide)
    extremes = [choose(places, key=lambda place: place[1]) for choose in (max, min)]
    top, bottom = (axes.place(*place) for place in extremes)
    [said] = re.findall("t's ((?:level|highest|a single dot).*)", section)
    wrong = f"{name} is {said} Its extremes are {[(float(x), float(y)) for x, y in extremes]}."
    if said.startswith("a single dot"):
        assert abs(top - bottom) < 0.1, wrong
    elif extremes[0][1] == extremes[1][1]:
        assert said == "level.", wrong
    elif said == "level at this scale.":
        assert bottom.imag - top.imag < 0.1, wrong
    else:
        numbers = re.fullmatch(rf"highest at {PLACE} and lowest at {PLACE}\.", said)
        assert numbers, wrong
        assert axes.names(numbers.groups()[:2], top), wrong
        assert axes.names(numbers.groups()[2:], bottom), wrong


def check_dots(trace, axes, guide, sizes):
    """There's one warning if any two of a curve's lone dots lack the dash gap, and it gives one."""
    dots = [part.marks[0][0] for part in trace.parts if part.is_dot]
    spacing = sizes.dash_gap + (sizes.dot_size or sizes.line_width)
    pairs = itertools.permutations(dots, 2)
    merged = [a for a, b in pairs if abs(a - b) < spacing - 1e-9]
    said = re.findall(f'^Warning: "{re.escape(trace.name)}" .*dots.* {PLACE}', guide, re.M)
    assert len(said) == bool(merged), f"{trace.name} has {len(merged)} merged dots"
    assert all(any(axes.names(place, dot) for dot in merged) for place in said)


def check_dot_list(trace, axes, guide):
    """A curve that has lines too has all its lone dots listed, straight after its heights."""
    dots = [part.marks[0][0] for part in trace.parts if part.is_dot]
    section = section_on(trace.name, guide)
    if not dots or trace.is_only_dots():
        assert "lone dot" not in section, f"{trace.name} needs no list of dots"
        return
    count = f"{len(dots)} lone dot" + "s" * (len(dots) > 1)
    said = re.search(rf"t's (?:highest|level).*\nIt has {count}, at (.*)\.$", section, re.M)
    assert said, f"nothing says that {trace.name} has {count}"
    for numbers, dot in zip(re.findall(PLACE, said[1]), dots, strict=True):
        assert axes.names(numbers, dot), f"{trace.name} has no dot at {numbers}"


def check_dot_sizes(trace, path):
    """Each lone dot is one circle of her size, clear of the margins. Other dots keep theirs."""
    width, height = map(float, re.search(r'viewBox="0 0 (\S+) (\S+)"', path.read_text()).groups())
    for part in trace.parts:
        dots = [mark for mark in part.marks if isinstance(mark, Dot)]
        assert all(dot.has_size(part.width) for dot in dots), f"{trace.name} has a wrong size"
        if part.is_dot:
            [[center]] = dots
            room = min(center.real, center.imag, width - center.real, height - center.imag)
            assert room - part.width / 2 >= 10, f"a printer would cut a dot of {trace.name}"


def without_sheet(meaning):
    return re.sub(r", sheet \d+$", "", meaning)


def check_key(curves, guide, sizes):
    """Returns what each abbreviation means, and the marks of the sample beside each name."""
    pages = [read_sheet(path, sizes.line_width) for path in numbered("key")]
    for lines, labels in pages:
        check_braille(lines, labels, sizes)
    entries = read_key(pages)
    key = {abbreviation: meaning for abbreviation, meaning, _ in entries}
    assert len(key) == len(entries), "an abbreviation has two entries"
    assert not key.keys() & curves.keys(), "an abbreviation is a curve's name"
    in_guide = re.findall(r"^(\S+) \(\S+\) means (.*)\.$", guide, re.M)
    assert in_guide == [(short, without_sheet(long)) for short, long in key.items()]
    return key, {without_sheet(meaning): sample for _, meaning, sample in entries}


def check_frame(number, sheet, first_sheet, key, options):
    """A sheet has its number, and the first one's axes and captions. Returns its other labels."""
    captions = [options.get("title"), options.get("y_name", "y"), options.get("x_name", "x")]
    captions = [caption for caption in captions if caption]
    axes, labels = Axes(*sheet), sheet[1]
    assert vars(axes) == vars(Axes(*first_sheet)), f"sheet {number} has other axes"
    assert labels[: len(captions)] == first_sheet[1][: len(captions)]
    labels = [label for label in labels if label not in axes.labels]
    meanings = [key.get(label.text, label.text) for label in labels]
    assert meanings[: len(captions) + 1] == [*captions, str(number)]
    return labels[len(captions) + 1 :]


def name_of(label, number, key):
    """The curve that a label names. If it's in the key, that has to give this sheet."""
    if label.text not in key:
        return label.text
    return re.fullmatch(f"(.*), sheet {number}", key[label.text])[1]


def traces_of(names, curves, lines, axes, sizes):
    """Shares out a sheet's ink among the named curves, which have to account for all of it."""
    marks = lines[len(axes.lines) :]
    traces = [Trace(name, curves[name], axes, marks, sizes) for name in names]
    assert not marks, f"the ink at {marks[0][0]} is on no curve"
    return traces


def check_section(trace, samples, axes, guide, sizes):
    """What the guide says of one curve is true."""
    check_course(trace.name, samples, axes, guide)
    check_heights(trace.name, samples, axes, guide)
    check_dots(trace, axes, guide, sizes)
    check_dot_list(trace, axes, guide)


def check_graph(curves, sizes, **options):
    """Returns the number of sheets."""
    draw(curves, sizes, options)
    guide, paths = Path("out/guide.txt").read_text(), numbered("sheet")
    key, samples = check_key(curves, guide, sizes)
    sheets = [read_sheet(path, sizes.line_width, sizes.dot_size) for path in paths]
    axes, drawn = Axes(*sheets[0]), []
    for number, (path, (lines, labels)) in enumerate(zip(paths, sheets), 1):
        check_braille(lines, labels, sizes)
        curve_labels = check_frame(number, (lines, labels), sheets[0], key, options)
        names = [name_of(label, number, key) for label in curve_labels]
        traces = traces_of(names, curves, lines, axes, sizes)
        for trace in traces:
            check_section(trace, curves[trace.name], axes, guide, sizes)
            check_dot_sizes(trace, path)
        check_curves(traces, axes, sizes)
        check_textures(traces, samples, guide, sizes)
        check_labels(curve_labels, traces, sizes)
        drawn += names
    assert sorted(drawn) == sorted(name for name in curves if parts_of(curves[name], axes))
    return len(sheets)


def check_random_graph(seed):
    chance = random.Random(seed)
    names = chance.sample(["α", "αx", "β(x)", "a", "Q", "-1", "x'", "a long name", "al", "Λ 2"], 6)
    curves = {name: random_curve(chance) for name in names} | {"base": [(0, 5), (10, 5)]}
    gaps = [chance.choice(choices) for choices in [(0.5, 1.5, 3, 5), (1, 3, 5), (1, 2, 6)]]
    paper = chance.choice(["a4", "a3 --portrait", "letter", "tabloid"])
    sizes = Sizes(*gaps, chance.choice([0.3, 1, 1.5]), paper)
    check_graph(curves, sizes, **chance.choice([{}, {"x_range": "1:9", "y_range": "2:8"}]))


def check_random_scatter(seed):
    """Two curves have lone dots in the same square, in no order. One of them has a line too."""
    chance = random.Random(seed)
    curves = {"p": [(0, 0), (10, 0)], "q": [(0, 10)]}
    for samples in curves.values():
        for _ in range(chance.randrange(2, 30)):
            samples += [None, (chance.uniform(4, 7), chance.uniform(4, 7))]
    check_graph(curves, Sizes(3, 3, chance.choice([0.5, 2, 4]), chance.choice([0.3, 1, 2]), "a4"))


def check_random_dots(seed):
    chance = random.Random(seed)
    curves = {name: random_dots(chance) for name in ("p", "Q", "a long name", "r")}
    curves["f"] = random_curve(chance)
    gaps = [chance.choice(choices) for choices in [(0.5, 1.5, 3, 5), (0.5, 3, 5), (1, 2, 6)]]
    paper = chance.choice(["a4", "letter --portrait"])
    sizes = Sizes(*gaps, chance.choice([0.3, 1, 2]), paper, chance.choice([2, 3.5, 6, 10]))
    check_graph(curves, sizes, x_range="0:10", y_range="0:10", title="Dots", y_name="a long name")


def check_random_plateaus(seed):
    """Heights often tie, or differ by less than the paper can show, inside or on an edge."""
    chance = random.Random(seed)
    curves = {"base": [(1, 2), (9, 8)]}
    for name in "fghpq":
        levels = chance.choices([2, 3.3, 4.1, 8], k=2) + chance.choice([[], [], [0.1], [9.7]])
        rise, samples = chance.choice([0, 1e-12, 1e-7]), []
        for x in sorted(chance.sample([-2, 0.1, 1, 2.5, 4, 5, 6, 7.5, 9, 9.9, 12], 5)):
            y = chance.choice(levels)
            samples += [None] * (chance.random() < 0.1)
            samples += [(x, round(y + rise * chance.randrange(3) * (1 if y < 5 else -1), 12))]
        curves[name] = samples[:: chance.choice([1, -1])]
    draw(curves, SIZES[0], {"x_range": "1:9", "y_range": "2:8"})
    axes, guide = Axes(*read_sheet(numbered("sheet")[0], 1)), Path("out/guide.txt").read_text()
    for name, samples in curves.items():
        if any(places_within(samples, axes)):
            check_heights(name, samples, axes, guide)


def check_random_formula(seed):
    """Each row of the key is read afresh, so it has to hold whole numbers and whole signs."""
    chance = random.Random(seed)
    terms = [f"{chance.random():.{chance.randrange(20)}f}" for _ in range(12)] + list("xhAQαΛ") * 2
    name = "".join(chance.choice(terms) + chance.choice("+*/=(^") for _ in range(30))
    sizes = Sizes(3, 3, chance.choice([1, 2, 6]), 1, chance.choice(["a4", "a4 --portrait", "a3"]))
    draw({name: [(0, 0), (1, 1)]}, sizes, {})
    pages = [read_sheet(path, sizes.line_width, row_pitch=10) for path in numbered("key")]
    [(_, meaning, _)] = read_key(pages)
    felt, given = (re.findall(r"[\d.]+|\S", text) for text in (meaning, f"{name}, sheet 1"))
    assert felt == given, f"the key gives {meaning} for {name}"


if __name__ == "__main__":
    for sizes in SIZES:
        for family in CHEBYSHEV, WAVES, POWERS:
            assert 1 < check_graph(family, sizes) < len(family)
        assert check_graph(POLES, sizes, x_range="-4:4", y_range="-3:3", title="Poles") < 5
        assert check_graph(SHAPES, sizes, title=LONG, x_name=LONG.lower(), y_name=LONG) < 7
        check_graph(GRAZES, sizes)
        check_graph(SCRAPS, sizes)
        assert check_graph(DOTS, sizes) == 2
        for family, dot_size in itertools.product([TERMS, SHAPES, SCRAPS, DOTS], [3, 10]):
            check_graph(family, replace(sizes, dot_size=dot_size))
    check_graph(WAVES, Sizes(3, 3, 18, 1, "a4 --portrait"))
    for seed in range(int(sys.argv[1]) if sys.argv[1:] else 40):
        print("random graph", seed)
        check_random_graph(seed)
        check_random_scatter(seed)
        check_random_dots(seed)
        check_random_plateaus(seed)
        check_random_formula(seed)
