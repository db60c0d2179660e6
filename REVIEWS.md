# Reviews

## 2027-01-08, at 0362ad8

One bug was found. Each command below also had `-t tables/ueb.txt -o tmp/graph`.

### Bug: the guide puts a curve's highest or lowest point in the wrong place

It happens where a curve is nearly flat around that point. There's no warning, and the exit code
is 0.

    awk 'BEGIN { print "x,f"; for (i = -100; i <= 100; i++) print i / 10 "," (i / 10) ^ 4 }' > f.csv
    tmp/main f.csv --y-lines 0

- **Right answer:** "lowest at (0, 0)". That's a sample, and every other sample is higher. The guide
  says that it gives places to a hundredth of the step between ticks, which here is 0.05.
- **What it did:** "It's highest at (-10, 10000) and lowest at (-0.4, 0)." That's four samples away,
  and makes an even function seem lopsided. The next line says "It meets y = 0 at 0 touching."

It does the same for these:

| Samples | Right answer | The guide says |
|-|-|-|
| e^-x, from 0 to 20 by 0.1 | lowest at (20, 0) | lowest at (12.6, 0) |
| 1 - 2^-n as lone dots, n from 0 to 30 | highest at (30, 1) | highest at (19, 1) |
| tanh x, from -10 to 10 by 0.01 | highest at (10, 1) | highest at (6.25, 1) |
| (x - 3)², with e^x, from 0 to 10 by 0.1 | lowest at (3, 0) | lowest at (2.7, 0) |

The first three only fall or only rise, but the guide tells her of a dip or a peak partway along.
The sheet is flat there, so her fingers can't correct it.

### For the owner to decide

None of these gets a warning.

1. **A large dot can close a jump.** This is the open question in NOTES.md. Take the rows `0,2`
   `5,2`, blank, `5,2.2`, blank, `5,2.4` `10,2.4`, with `--y-range 0:10 --dot-size 6`. The dot
   touches both lines, so the sheet has one unbroken shape. The guide says "in 3 separate parts".
2. **A line that ends on the plot's edge, from outside, becomes a large dot.** Take the step `-5,0`
   `0,0`, blank, `0,1` `5,1`, with `--x-range 0:5 --dot-size 5`. There's a 5 mm dot at (0, 0), which
   feels like the value at the jump, though that sample is joined to another. NOTES.md allows it,
   and the guide does say "It's cut off at (0, 0)."
3. **One short line lets a row of dots share a sheet with a dotted line.** Take 59 lone dots and
   then one line 4 mm long as one curve, followed by two level lines. The third curve is dotted, on
   the same sheet, and feels much like the first. The guide calls the first a "solid line".
4. **"It's level" is said of a curve that's only too small to show.** It's said of sin x, when that's
   drawn with e^x from 0 to 20. Should the guide say "level at this scale"?
5. **A repeated option drops the earlier one.** `--y-lines 0 --y-lines 1` draws only y = 1. README.md
   does ask for one list.

### What was tried, and was sound

- 6,000 random graphs, mixing lines, dots, long names, ranges, reference lines, papers, and sizes
  from 0.1 to 15 mm. None panicked, crowded braille, had ink in the margins or took over 5 s.
  test/measure.py passed with 100 seeds and test/references.py with 150. Three sheets were looked at.
- CSV with odd line ends, a byte order mark, quoted blank lines, -0, nan, 1e308, 1e-320 and
  timestamps. The same file twice, a pipe, and the program's own files as input. The limits of
  `--dot-size`.
- Saving through a link, over foreign, hidden and linked files, over the input's folder, and six runs
  at once. Nothing was lost.
- Size: four million rows took 2 s, 100 random walks of 10,000 steps 9 s, 20 columns of noise with
  5,000 rows 25 s, and 500 curves 30 s.
