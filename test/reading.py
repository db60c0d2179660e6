"""Reads a saved sheet as a finger would: labels come from the dots, and scales from the labels.

Points are complex numbers, in millimeters.
"""
from dataclasses import dataclass
from pathlib import Path
from xml.etree import ElementTree

TABLE = Path(__file__).parent.parent / "tables" / "ueb.txt"
SIGNS = {
    tuple(dots.split("-")): name
    for name, dots in (
        line.split() for line in TABLE.read_text().splitlines() if line and line[:2] != "//"
    )
    if not name.isdigit()
} | {("",): " "}
DIGITS = dict(zip("abcdefghij", "1234567890"))


def cells_of(dots, row_pitch):
    """Returns each cell's dot numbers. Fails unless they're on an upright, full-size grid.

    The highest dot is taken for the top of a cell, unless the page is in rows from its margin.
    """
    left, top = min(dot.real for dot in dots), min(dot.imag for dot in dots)
    if row_pitch:
        top -= (top - 10.75) % row_pitch
    places = [(round((dot.real - left) * 1000), round((dot.imag - top) * 1000)) for dot in dots]
    if any(across % 6000 == 3500 for across, _ in places):  # It starts in a right-hand column.
        places = [(across + 2500, down) for across, down in places]
    cells = [""] * (max(across for across, _ in places) // 6000 + 1)
    for across, down in sorted(places):
        column, row = (0, 2500).index(across % 6000), (0, 2500, 5000).index(down)
        cells[across // 6000] += str(3 * column + row + 1)
    return cells


def back_translate(cells):
    text, is_number, is_capital = "", False, False
    while cells:
        size = 2 if tuple(cells[:2]) in SIGNS else 1
        name, cells = SIGNS[tuple(cells[:size])], cells[size:]
        is_number = name == "number" or (is_number and (name in DIGITS or name in ".,"))
        if len(name) == 1:
            text += DIGITS.get(name, name) if is_number else name.upper() if is_capital else name
        is_capital = name == "capital"
    return text.replace("−", "-")


@dataclass
class Label:
    dots: list
    text: str

    @property
    def middle(self):
        across, down = [dot.real for dot in self.dots], [dot.imag for dot in self.dots]
        return complex(min(across) + max(across), min(down) + max(down)) / 2


def center(circle):
    return complex(float(circle.get("cx")), float(circle.get("cy")))


class Dot(list):
    """A line of one point, with its diameter."""

    def __init__(self, circle):
        super().__init__([center(circle)])
        self.size = 2 * float(circle.get("r"))

    def has_size(self, size):
        return abs(self.size - size) < 0.002


def read_line(element, width, dot_size=None):
    if element.get("points") is None:
        dot = Dot(element[0])
        assert dot.has_size(width) or (dot_size and dot.has_size(dot_size))
        return dot
    assert float(element.get("stroke-width")) == width
    return [complex(*map(float, pair.split(","))) for pair in element.get("points").split()]


def read_label(element, row_pitch):
    title, *circles = element
    assert all(circle.get("r") == "0.75" for circle in circles)
    dots = [center(circle) for circle in circles]
    text = back_translate(cells_of(dots, row_pitch))

    # A screen reader speaks the title. A name that wraps has all of it on its first row.
    assert (title.text or text).startswith(text), f"the dots of {title.text} say {text}"
    return Label(dots, text)


def read_sheet(path, width, dot_size=None, row_pitch=None):
    """Returns the lines, as lists of points, and the labels."""
    assert "transform" not in path.read_text()
    root = ElementTree.parse(path).getroot()
    assert root.get("viewBox") == f"0 0 {root.get('width')} {root.get('height')}".replace("mm", "")
    _title, _style, ink, braille = root
    labels = [read_label(label, row_pitch) for label in braille]
    return [read_line(line, width, dot_size) for line in ink], labels


def read_key(pages):
    """Returns a list of each abbreviation, its meaning and the marks of its sample line.

    Abbreviations are the labels at the left margin, which is at 10 mm.
    """
    entries = []
    for number, (lines, (heading, *labels)) in enumerate(pages, 1):
        assert heading.text == f"key {number}"
        for label in labels:
            if label.dots[0].real < 16:
                sample = [line for line in lines if abs(line[0].imag - label.middle.imag) < 3]
                entries.append((label.text, [], sample))
            else:
                entries[-1][1].append(label.text)
    return [(abbreviation, " ".join(rows), sample) for abbreviation, rows, sample in entries]


class Axes:
    """The axes of a sheet. A tick's number is the first label that it points at."""

    def __init__(self, lines, labels):
        corner = lines[0][1]
        ticks = [t for t in lines[1:] if corner.real == t[0].real or corner.imag == t[0].imag]
        self.lines = [lines[0], *ticks]
        self.across, self.up, self.labels = [], [], []
        for root, tip in ticks:
            outward = (tip - root) / abs(tip - root)
            offsets = [((label.middle - root) / outward, label) for label in labels]
            in_line = [(z.real, label) for z, label in offsets if z.real > 0 and abs(z.imag) < 2]
            _, number = min(in_line, key=lambda pair: pair[0])
            self.labels.append(number)
            if root.imag == corner.imag:
                self.across.append((float(number.text), root.real))
            else:
                self.up.append((float(number.text), root.imag))
        for axis in self.across, self.up:
            assert all(abs(along(axis, value) - at) < 0.002 for value, at in axis), "uneven ticks"

    def place(self, x, y):
        return complex(along(self.across, x), along(self.up, y))

    def names(self, numbers, point):
        """Whether numbers from the guide give a point, to a hundredth of the step between ticks."""
        error = self.place(*map(float, numbers)) - point
        return all(
            abs(part) < abs(ticks[1][1] - ticks[0][1]) / 200 + 0.01
            for part, ticks in [(error.real, self.across), (error.imag, self.up)]
        )


def along(axis, value):
    (low, start), (high, end) = axis[0], axis[-1]
    return start + (end - start) * (value - low) / (high - low)
