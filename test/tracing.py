"""Works out where a curve should be on the paper, and which parts of it have ink."""
import bisect
import itertools
import math
from fractions import Fraction
from types import SimpleNamespace

STEP = 0.2  # Lines are followed in steps of at most this many millimeters.
TOLERANCE = 0.01  # Ink may be this far from where the numbers put it.


def follow(points):
    steps = [points[0]]
    for a, b in zip(points, points[1:]):
        count = math.ceil(abs(b - a) / STEP)
        steps += [a + (b - a) * (i + 1) / count for i in range(count)]
    return steps


def length_of(points):
    return sum(abs(b - a) for a, b in zip(points, points[1:]))


def longest_run(points, test):
    longest = run = 0
    for a, b in zip(points, points[1:]):
        run = run + abs(b - a) if test(a) and test(b) else 0
        longest = max(longest, run)
    return longest


def near(points, reach):
    """Returns a test for being within reach of the points."""
    grid = {}
    for point in points:
        grid.setdefault((point.real // reach, point.imag // reach), []).append(point)
    return lambda point: any(
        abs(point - other) < reach
        for x, y in itertools.product((0, -1, 1), repeat=2)
        for other in grid.get((point.real // reach + x, point.imag // reach + y), [])
    )


def near_edge(points_by_width, reach):
    """Returns a test for being within reach of the edge of ink that's centered on the points."""
    tests = [near(points, reach + width / 2) for width, points in points_by_width.items()]
    return lambda point: any(test(point) for test in tests)


def by_width(parts, points_of):
    points = {}
    for part in parts:
        points.setdefault(part.width, []).extend(points_of(part))
    return points


def ink_of(parts):
    return by_width(parts, lambda part: [point for mark in part.marks for point in follow(mark)])


def course_of(parts):
    return by_width(parts, lambda part: part.course)


def visible_shares(a, b, axes):
    """How far from sample a to sample b a segment enters the axes, and how far it leaves them."""
    enters, leaves = 0, 1
    for start, end, ticks in zip(a, b, (axes.across, axes.up)):
        low, high = ticks[0][0], ticks[-1][0]
        if start != end:
            first, last = sorted((edge - start) / (end - start) for edge in (low, high))
            enters, leaves = max(enters, first), min(leaves, last)
        elif not low <= start <= high:
            return 1, 0
    return enters, leaves


def parts_of(samples, axes):
    """The unbroken parts of a curve that are within the axes. A sample of None lifts the pen."""
    parts, is_joined = [], False
    for previous, sample in zip([None, *samples], samples):
        enters, leaves = visible_shares(previous or sample, sample, axes) if sample else (1, 0)
        if enters <= leaves:
            a, b = axes.place(*(previous or sample)), axes.place(*sample)
            if not is_joined:
                parts.append([a + (b - a) * enters])
            parts[-1].append(a + (b - a) * leaves)
        is_joined = enters <= leaves == 1
    return parts


def limits_of(ticks):
    """The lowest and highest values that count as on an axis, allowing for rounding errors."""
    low, high = ticks[0][0], ticks[-1][0]
    allowance = (high - low) / 100_000
    return low - allowance, high + allowance


def is_on_axis(value, ticks):
    low, high = limits_of(ticks)
    return low <= value <= high


def is_outside(sample, axes):
    return not all(map(is_on_axis, sample, (axes.across, axes.up)))


def cuts_of(samples, axes):
    """The ends of a curve's parts that its line goes on from. A part of no length has one end."""
    cuts = []
    for is_joined, branch in itertools.groupby(samples, bool):
        if is_joined:
            branch = list(branch)
            parts = parts_of(branch, axes)
            for part in parts:
                ends = [part[0]] if part is not parts[0] or is_outside(branch[0], axes) else []
                ends += [part[-1]] if part is not parts[-1] or is_outside(branch[-1], axes) else []
                cuts += ends if length_of(part) > TOLERANCE else ends[:1]
    return cuts


def places_within(samples, axes):
    """The samples within the axes and the places where the curve is cut off, as exact fractions."""

    def exact(pairs):
        return [pair and tuple(Fraction(str(value)) for value in pair) for pair in pairs]

    samples, axes = exact(samples), SimpleNamespace(across=exact(axes.across), up=exact(axes.up))
    for previous, sample in zip([None, *samples], samples):
        if previous and sample:
            enters, leaves = visible_shares(previous, sample, axes)
            for end, share in (previous, enters), (sample, leaves):
                if enters <= leaves and is_outside(end, axes):
                    yield tuple(a + (b - a) * share for a, b in zip(previous, sample))
        if sample and not is_outside(sample, axes):
            yield sample


class Part:
    """An unbroken part of a curve. `spans` says how far along it each mark starts and ends."""

    def __init__(self, points, sizes):
        self.points, self.marks, self.spans = points, [], []
        self.distances = [0, *itertools.accumulate(abs(b - a) for a, b in zip(points, points[1:]))]
        self.length = self.distances[-1]
        self.course = follow(points)
        self.is_dot = self.length < TOLERANCE
        self.width = (self.is_dot and sizes.dot_size) or sizes.line_width

    def locate(self, point, after, segment):
        """Returns the first distance after this one that's at the point, with its segment."""
        for index in range(segment, len(self.points) - 1):
            a, b = self.points[index : index + 2]
            heading = (b - a) / abs(b - a) if a != b else 1
            along = min(max(((point - a) / heading).real, 0), abs(b - a))
            distance = self.distances[index] + along
            if abs(a + heading * along - point) < TOLERANCE and distance > after - TOLERANCE:
                return distance, index

    def take(self, marks, space):
        """Takes marks from the front of the list, for as long as they lie along this part.

        At a hairpin a point is on both legs, so a mark is first sought a full space after the last.
        """
        place = 0, 0
        while marks:
            expected = self.spans[-1][1] + space if self.spans else 0
            start = self.locate(marks[0][0], expected, place[1]) or self.locate(marks[0][0], *place)
            place = start
            for point in marks[0][1:]:
                place = place and self.locate(point, *place)
            if not place or abs(place[0] - start[0] - length_of(marks[0])) > 10 * TOLERANCE:
                return
            self.marks.append(marks.pop(0))
            self.spans.append((start[0], place[0]))
            if place[0] > self.length - TOLERANCE:
                return

    def between(self, start, end):
        """Points along the part, from one distance to another."""
        for distance in follow([start, end]):
            index = min(bisect.bisect(self.distances, distance), len(self.points) - 1)
            a, b = self.points[index - 1 : index + 1]
            yield a + (b - a) * (distance - self.distances[index - 1]) / (abs(b - a) or 1)

    def spaces(self):
        """The lengths with no ink: before the first mark, between marks, and after the last."""
        edges = [0, *itertools.chain(*self.spans), self.length]
        return [end - start for start, end in zip(edges[::2], edges[1::2])]


class Trace:
    """A curve on a sheet. It takes its own marks from the front of the sheet's list."""

    def __init__(self, name, samples, axes, marks, sizes):
        self.name = name
        self.parts = [Part(points, sizes) for points in parts_of(samples, axes)]
        for part in self.parts:
            part.take(marks, sizes.dash_spacing)
        self.marks = [mark for part in self.parts for mark in part.marks]
        self.ink, self.course = ink_of(self.parts), course_of(self.parts)

    def is_only_dots(self):
        return all(part.is_dot for part in self.parts)

    def is_one_dot(self):
        return len(self.parts) == 1 and self.is_only_dots()
