"""The curves that the scripts draw. Each is a list of samples, in which None lifts the pen."""
import math


def sampled(function, low, high, count=300):
    return [function(low + (high - low) * i / count) for i in range(count + 1)]


def graph_of(function, low, high):
    return sampled(lambda x: (x, function(x)), low, high)


def circle(x, y, radius):
    return sampled(lambda t: (x + radius * math.cos(t), y + radius * math.sin(t)), 0, math.tau, 90)


def random_curve(chance):
    x, y, size, rate = (chance.uniform(*ends) for ends in [(0, 10), (0, 10), (0.1, 5), (0.2, 2)])
    corners = [(chance.randrange(11), chance.randrange(11)) for _ in range(chance.randrange(1, 6))]
    lifted = [step for corner in corners for step in [corner] + [None] * chance.randrange(2)]
    wave = sampled(lambda t: (t, y + size * math.sin(x + rate * t)), 0, 10, 60)
    return chance.choice([corners, lifted, wave, wave, circle(x, y, size + 0.5)])


def random_dots(chance):
    """A few lone dots, often on an edge or near the middle, and perhaps a line."""
    samples = chance.choice([[], [], random_curve(chance)])
    for _ in range(chance.choice([1, 1, 1, 2, 6])):
        places = [0, 10, chance.uniform(0, 10), chance.uniform(4, 6), chance.uniform(4, 6)]
        samples += [None, (chance.choice(places), chance.choice(places))]
    return samples


CHEBYSHEV = {f"T{n}": graph_of(lambda x: math.cos(n * math.acos(x)), -1, 1) for n in range(6)}
WAVES = {f"shifted wave {n}": graph_of(lambda x: math.sin(x + n * n / 10), -1, 6) for n in range(8)}
POWERS = {f"x to the {n}": graph_of(lambda x: x**n, 0, 1) for n in (0, 0.5, 1, 2, 3, 9)}

# These lift the pen, and leave the axes on every side.
POLES = {
    "1/x": graph_of(lambda x: 1 / x, -9, -0.01) + [None] + graph_of(lambda x: 1 / x, 0.01, 9),
    "floor": [sample for n in range(-6, 6) for sample in [(n, n), (n + 1, n), None]],
    "tall wave": graph_of(lambda x: 9 * math.sin(x), -9, 9),
    "asymptote": [(0, -99), (0, 99)],
    "outside": [(-9, 7), (9, 8)],
    "edge": [(-9, 3), (9, 3)],
}
SHAPES = {
    "circle": circle(4, 5, 3),
    "square": [(5, 3), (9, 3), (9, 7), (5, 7), (5, 3)],
    "upright": [(2, 0), (2, 10)],
    "figure eight": sampled(lambda t: (5 + 5 * math.sin(t), 5 + 5 * math.sin(2 * t)), 0, math.tau),
    "center": [(4, 5)],
    "on the circle": [(4, 8)],
    "corners": [(0, 0), None, (10, 0), None, (10, 10), None, (0, 10)],
}

# Each bump comes a little nearer to the level line, so that some only graze the gap around it.
GRAZES = {
    "level": [(0, 0), (10, 0)],
    "bumps": [sample for n in range(10) for sample in [(n, 9), (n + 0.5, 0.55 - n / 25)]],
}

# No part of these is long enough for dashes.
SCRAPS = {
    "line": [(0, 0), (10, 0)],
    "ticks": [sample for n in range(10) for sample in [(n, 3), (n + 0.2, 3), None]],
    "scatter": [sample for n in range(10) for sample in [(n, 6 + n % 2), None]],
    "more scatter": [sample for n in range(10) for sample in [(n, 9 + n % 2), None]],
}

# The second line would be dotted, like the row.
DOTS = {
    "row": [sample for n in range(21) for sample in [(n / 2, 9), None]],
    "low": [(0, 0), (10, 1)],
    "middle": [(0, 4), (10, 5)],
}
TERMS = {"a": [sample for n in range(1, 21) for sample in [(n, 1 + (-1) ** n / n), None]]}
