#!/usr/bin/env python3
"""Prints saved sheets from Chromium with its default settings, and measures the PDFs.

Points are complex numbers, in millimeters from the paper's top left.
"""
import os
import re
import shutil
import subprocess
import sys
import zlib
from pathlib import Path

from reading import TABLE, read_sheet

MM_PER_POINT = 25.4 / 72
PAPERS = {"A4": (210, 297), "A3": (297, 420), "Letter": (215.9, 279.4), "Tabloid": (279.4, 431.8)}


def print_to_pdf(sheet):
    pdf = Path("printed.pdf").absolute()
    pdf.unlink(missing_ok=True)
    command = ["chromium", "--headless", f"--user-data-dir={Path('profile').absolute()}"]
    command += ["--no-sandbox"] * (os.geteuid() == 0)  # As root, it won't start otherwise.
    command += [f"--print-to-pdf={pdf}", sheet.absolute().as_uri()]
    subprocess.run(command, check=True, capture_output=True, timeout=120)
    return pdf.read_bytes()


def page_sizes(pdf):
    boxes = re.findall(rb"/MediaBox \[0 0 (\S+) (\S+)\]", pdf)
    return [complex(float(width), float(height)) * MM_PER_POINT for width, height in boxes]


def filled_shapes(pdf):
    """The top left and bottom right corners of each filled shape on the first page."""
    content = zlib.decompress(re.search(rb"stream\n(.*?)\nendstream", pdf, re.S)[1]).decode()
    height = page_sizes(pdf)[0].imag
    matrices, saved, path = [], [], []
    for *operands, operator in map(str.split, content.splitlines()):
        if operator == "q":
            saved.append(matrices)
        elif operator == "Q":
            matrices = saved.pop()
        elif operator == "cm":
            matrices = [list(map(float, operands)), *matrices]
        elif operator in ("m", "l", "c"):
            x, y = map(float, operands[-2:])
            for a, b, c, d, e, f in matrices:
                x, y = a * x + c * y + e, b * x + d * y + f
            path.append((x * MM_PER_POINT, height - y * MM_PER_POINT))
        elif operator == "BT":
            raise AssertionError("the browser added text, such as a header")
        elif operator in ("f", "S", "n"):
            if operator == "f":
                across, down = zip(*path)
                yield complex(min(across), min(down)), complex(max(across), max(down))
            path = []


def check_print(sheet, paper):
    """Chromium rounds the paper to its pixels, by under a thousandth of either side."""
    pdf = print_to_pdf(sheet)
    pages = page_sizes(pdf)
    assert len(pages) == 1, f"{sheet} takes {len(pages)} pages"
    assert abs(pages[0] - paper) < abs(paper) / 1000, f"{sheet} is on {pages[0]}, not {paper}"

    dots = [dot for label in read_sheet(sheet, 1)[1] for dot in label.dots]
    for dot, (first, last) in zip(dots, filled_shapes(pdf), strict=True):
        assert abs((last - first) / (1.5 + 1.5j) - 1) < 0.001, f"a dot is {last - first} in size"
        assert abs((first + last) / 2 / dot - 1) < 0.001, f"the dot at {dot} has moved"


def check_paper(options, paper, advice):
    Path("c.csv").write_text("x,rising line\n0,0\n4,4\n")
    command = [os.environ["PROGRAM"], "c.csv", "-t", TABLE, "-o", "out", *options]
    subprocess.run(command, check=True, capture_output=True)
    for name in "sheet-1.svg", "key-1.svg":
        check_print(Path("out", name), paper)
    assert Path("out/guide.txt").read_text().splitlines()[1] == (
        f"Print on {advice}, at 100 percent, with no margins. Fit to page would shrink the braille."
    )


if __name__ == "__main__":
    if not shutil.which("chromium"):
        Path(os.environ["SKIP_FILE"]).write_text("Chromium isn't installed")
        sys.exit()
    for name, (short, long) in PAPERS.items():
        options = ["--paper", name.lower()]
        check_paper(options, complex(long, short), f"{name} paper, landscape")
        check_paper([*options, "--portrait"], complex(short, long), f"{name} paper, portrait")
