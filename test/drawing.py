"""Runs the built program on some curves, with a reader's sizes, and finds the files it saved."""
import itertools
import os
import subprocess
from dataclasses import dataclass
from pathlib import Path

from reading import TABLE


@dataclass
class Sizes:
    line_gap: float
    braille_gap: float
    dash_gap: float
    line_width: float
    paper: str
    dot_size: float = None

    @property
    def spacing(self):
        return self.line_gap + self.line_width

    @property
    def dash_spacing(self):
        return self.dash_gap + self.line_width

    @property
    def long_stretch(self):
        return 5 * self.spacing


SIZES = [
    Sizes(3, 3, 2, 1, "a4"),
    Sizes(1.5, 1.5, 2, 0.6, "letter --portrait"),
    Sizes(6, 6, 2, 2, "a3"),
]


def draw(curves, sizes, options):
    for index, (name, samples) in enumerate(curves.items()):
        lifts = itertools.cycle(["", "0,", "  "])
        rows = ["{},{}".format(*sample) if sample else next(lifts) for sample in samples]
        Path(f"{index}.csv").write_text("\n".join([f"x,{name}", *rows, ""]))
    command = [os.environ["PROGRAM"], "-t", TABLE, "-o", "out"]
    command += [f"{index}.csv" for index in range(len(curves))]
    for option, value in vars(sizes).items():
        command += ["--" + option.replace("_", "-"), *str(value).split()] if value else []
    for option, value in options.items():
        command += ["--" + option.replace("_", "-"), value]
    run = subprocess.run(command, capture_output=True, text=True)
    assert run.returncode == 0, run.stderr


def numbered(prefix):
    count = len(list(Path("out").glob(f"{prefix}-*.svg")))
    return [Path(f"out/{prefix}-{number + 1}.svg") for number in range(count)]
