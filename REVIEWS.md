# Reviews

## 2027-01-08, at 0362ad8

One bug was found. Each command below also had `-t tables/ueb.txt -o tmp/graph`.

### Bug: the guide puts a curve's highest or lowest point in the wrong place

It happens where a curve is nearly flat around that point. There's no warning, and the exit code
is 0.

    awk 'BEGIN { print "x,f"; for (i = -100; i <= 100; i++) print i / 10 "," (i / 10) ^ 4 }' > f.csv
    tmp/main f.csv --y-lines 0

- **Right answer:** "lowest at (0, 0)". That's a sample, and every other sample is higher. The guide
  says that it gives places to a hundredth of the step between ticks, which here is 0.05.
- **What it did:** "It's highest at (-10, 10000) and lowest at (-0.4, 0)." That's four samples away,
  and makes an even function seem lopsided. The next line says "It meets y = 0 at 0 touching."

It does the same for these:

| Samples | Right answer | The guide says |
|-|-|-|
| e^-x, from 0 to 20 by 0.1 | lowest at (20, 0) | lowest at (12.6, 0) |
| 1 - 2^-n as lone dots, n from 0 to 30 | highest at (30, 1) | highest at (19, 1) |
| tanh x, from -10 to 10 by 0.01 | highest at (10, 1) | highest at (6.25, 1) |
| (x - 3)², with e^x, from 0 to 10 by 0.1 | lowest at (3, 0) | lowest at (2.7, 0) |

The first three only fall or only rise, but the guide tells her of a dip or a peak partway along.
The sheet is flat there, so her fingers can't correct it.

### For the owner to decide

None of these gets a warning.

1. **A large dot can close a jump.** This is the open question in NOTES.md. Take the rows `0,2`
   `5,2`, blank, `5,2.2`, blank, `5,2.4` `10,2.4`, with `--y-range 0:10 --dot-size 6`. The dot
   touches both lines, so the sheet has one unbroken shape. The guide says "in 3 separate parts".
2. **A line that ends on the plot's edge, from outside, becomes a large dot.** Take the step `-5,0`
   `0,0`, blank, `0,1` `5,1`, with `--x-range 0:5 --dot-size 5`. There's a 5 mm dot at (0, 0), which
   feels like the value at the jump, though that sample is joined to another. NOTES.md allows it,
   and the guide does say "It's cut off at (0, 0)."
3. **One short line lets a row of dots share a sheet with a dotted line.** Take 59 lone dots and
   then one line 4 mm long as one curve, followed by two level lines. The third curve is dotted, on
   the same sheet, and feels much like the first. The guide calls the first a "solid line".
4. **"It's level" is said of a curve that's only too small to show.** It's said of sin x, when that's
   drawn with e^x from 0 to 20. Should the guide say "level at this scale"?
5. **A repeated option drops the earlier one.** `--y-lines 0 --y-lines 1` draws only y = 1. README.md
   does ask for one list.

### What was tried, and was sound

- 6,000 random graphs, mixing lines, dots, long names, ranges, reference lines, papers, and sizes
  from 0.1 to 15 mm. None panicked, crowded braille, had ink in the margins or took over 5 s.
  test/measure.py passed with 100 seeds and test/references.py with 150. Three sheets were looked at.
- CSV with odd line ends, a byte order mark, quoted blank lines, -0, nan, 1e308, 1e-320 and
  timestamps. The same file twice, a pipe, and the program's own files as input. The limits of
  `--dot-size`.
- Saving through a link, over foreign, hidden and linked files, over the input's folder, and six runs
  at once. Nothing was lost.
- Size: four million rows took 2 s, 100 random walks of 10,000 steps 9 s, 20 columns of noise with
  5,000 rows 25 s, and 500 curves 30 s.

## 2027-01-08, a second review, at 12e9eec

Two more bugs were found, and the one above is still open. Each tmp/main command below also had
`-t tables/ueb.txt -o tmp/graph`.

### Bug: printed from Chromium as the guide says, the braille is shrunk

    tmp/main examples/waves.csv --y-range -2:2 --paper letter --portrait
    chromium --headless --no-pdf-header-footer --print-to-pdf=sheet.pdf tmp/graph/sheet-1.svg

That prints on Letter paper, portrait, at 100 percent, which is all that the guide and README.md ask.

- **Right answer:** 2.5 mm from dot to dot, and 6 mm from cell to cell. SPEC.md says that braille is
  never scaled.
- **What it did:** the PDF has the sheet at 90.9 percent, so those are 2.27 and 5.46 mm, and her 3 mm
  gap is 2.73 mm. An A4 landscape sheet, with the scale set to exactly 100 percent, came out at 93.5
  percent and took two pages.

The sizes in the SVG are right, and it prints at full size if the browser's margins are set to none,
but nothing tells her to do that. A copy of the sheet that stated its own page size and margins also
printed at full size. This was measured in PDFs, with no printer and no other browser.

### Bug: no warning that a curve runs too close to itself, if its parts are short

This is x mod 1, with the pen lifted at each jump as README.md asks:

    awk 'BEGIN { print "x,f"; for (n = 0; n < 200; n++) print n ",0\n" n + 1 ",1\n" }' > f.csv
    tmp/main f.csv --y-range 0:10

- **Right answer:** the warning that "f" runs too close to itself, which NOTES.md promises. Its lines
  have under 0.2 mm of white between them, right across the plot, and her gap is 3 mm.
- **What it did:** it drew what's nearly a solid bar, 236 by 15 mm, with no warning and exit code 0.
  The guide says "solid line" and "in 200 separate parts".

The same rows do get the warning without the blank lines, or with `--y-range 0:5`.

### For the owner to decide

Only the last of these gets a message.

1. **Nothing says whose lone dot is whose.** Take `x,u,v`, then `0,1,2` `5,1,2`, blank, `5,4,5`,
   blank, `5,7,8` `10,7,8`, with `--dot-size 3`. Both values at the jump are on one sheet, as equal
   dots with no label. Change `5,4,5` to `5,5,4`, and both the ink and the guide are exactly the same.
2. **A near miss is told as a meeting.** Take `x,f,g`, then `-3,-3,3.1` `0,0,0.1` `3,-3,3.1`. The
   curves never meet, but the guide says "Where two curves meet, the one that's listed later has a
   break", and then "It has 1 break, at (0, 0.1)." If g is lowered by 0.2, so that they cross twice,
   it also has one break.
3. **A pen lift can leave no gap.** Take sin x / x from -10 to 10 by 0.02, with an empty cell at 0.
   The two ends overlap, so the line is unbroken. The guide says "in 2 separate parts", but not where.
4. **The label "a" feels like one more term.** Draw the ticket's twenty terms under the name a, with
   `--dot-size 1.5`. The label is one dot of just that size, 5 mm from the last term.
5. **A curve is said to lie along its asymptote.** e^(-x²) from -10 to 10 by 0.05, with
   `--y-lines 0`, "meets y = 0 at -10 to -5.3 along it, 5.3 to 10 along it", though every sample is
   positive. That follows from the limit of 1e-12 in README.md.
6. **The order of the files decides whether dots share a sheet.** The twenty terms and then the level
   line y = 1.8, far above them, share one. With the line first they take two, and the guide gives no
   reason. NOTES.md allows it.
7. **`inf` or `nan` lifts the pen only as a y value.** For x = 1/y, the row `inf,0` is refused with
   exit code 2. A test expects that, but README.md says that such a cell lifts the pen.

### What was tried, and was sound

- 5,000 random graphs with values from 1e-300 to 1e300, many of them far from zero. The ticks were
  read from their dots, and the guide's ends, breaks and crossings were worked out again. All agreed,
  apart from 217 that were refused for lack of room for the x axis's numbers.
- Tables with Nemeth or French digits, tabs and CRLF, or a missing indicator. A key of 700 entries on
  54 pages, read back from its dots.
- Odd values of the options, saving under a limit on file size, and 25 runs that were sent a signal
  as they saved. The folder always held the whole of the old graph or of the new one.
- Ten seconds of stereo sound, which is 441,000 rows, took 5 s.
