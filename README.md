# Graphs for the Fingertips

Redraws sampled curves as tactile graphs, for paper that raises black ink. Each curve gets a texture
and a full-size braille label, and one of two crossing lines gets a small break. Curves that run too
close go on separate sheets with the same axes, and long names move into a key.

## Build and run

    stet build
    tmp/main examples/waves.csv --table tables/ueb.txt --out tmp/waves --y-range -2:2 --title "Waves"

That saves a folder, and prints the names of its files:

- sheet-1.svg, sheet-2.svg and so on are the graph.
- key-1.svg and so on are the key in braille, if anything was abbreviated.
- guide.txt says in plain text what's on each sheet, where the labels and breaks are, and which
  curves ran too close. It says where the axes cut a curve off, and has the key too.

Print the sheets and the key on the paper that the guide names, at 100 percent, with no margins. Fit
to page would shrink the braille. Each file states its paper and orientation, so Chromium prints it
as one page, at full size, with its default settings.

An earlier graph in that folder is replaced, and any edits that you made to its files can be lost.
Keep edited copies somewhere else.

Give the smallest gaps that you can feel, in millimeters of white between ink and ink. By default
they're 3 between lines, 3 around braille and 2 between dashes. `--help` lists every option.

    tmp/main examples/waves.csv -t tables/ueb.txt -o tmp/waves --y-range -2:2 --paper a3 \
      --line-gap 5 --braille-gap 4 --dash-gap 2.5 --line-width 1.2

The exit code is 1 if the graph can't be drawn, 2 for a bad option or file, and 3 if saving failed.
Warnings go on standard error and in the guide, and leave it at 0.

## Curves

Curves are CSV. The first row has names, the first column is x, and each other column is a curve.

    x,sin x,1/x
    0,0,
    0.5,0.479,2
    1,0.841,1

Rows are joined in order by straight lines, so x may turn back, as it does for a circle. An empty
cell, `nan` or `inf` lifts the pen, so put one at each pole or jump. A line that's empty, or has
only spaces, lifts it for every curve in the file, so a double-spaced file gives dots. Before the
first sample or after the last, such a line changes nothing.

Curves that were sampled at different values of x go in separate files, and you name them all in one
command. They share one x axis, which takes the first file's heading. If the headings differ in more
than their spacing, as "seconds" and "milliseconds" do, a warning lists them. Nothing is converted.
With `--x-name` there's no warning.

The guide says where each curve is highest and lowest. It goes by the values that you gave, among the
samples within the axes and the places where the curve is cut off, and of equal ones it takes the
first drawn. A curve is "level" if those values are all equal, and "level at this scale" if they
differ but it's drawn flat.

Values that agree to twelve digits, such as timestamps in nanoseconds, are drawn as a constant.
Subtract a common start from them first.

A curve gets one warning if it runs too close to itself, since another sheet wouldn't help. That's
when an unbroken part of it stays within your line gap of what was drawn before it for more than a
long stretch (`--long-stretch`, 20 mm with the default sizes). Short lines count too. Take each line
of the curve that's within your line gap of the curve's other lines along its whole length. If their
lengths add up to more than a long stretch, you get the warning, with a place on one of them.

## Lone dots

A sample that's joined to no other is a round, solid dot, as wide as a line. `--dot-size` gives
those dots another diameter, from the line width to 10 mm, and the guide then says what it is.

    tmp/main terms.csv -t tables/ueb.txt -o tmp/terms --dot-size 3

It applies to every lone dot, also in a curve that has lines, such as the value at a jump. Lines,
braille and the dots of dotted and dash-dot lines keep their sizes. Your gaps are measured from a
dot's edge, so larger dots can lengthen a break, move a label or a curve, or bring a warning that
they're too close to feel apart. If one is near the plot's edge, the plot shrinks a little.

A curve that has a line gets its label beside one of its lines. Only if there's no room there does
it go by a dot or in the margin.

A dot has no texture to say whose it is. So for a curve that has both lines and lone dots, the guide
lists the dots in the order drawn, as in "It has 2 lone dots, at (7, 1), (10, 9)." There's no
warning just because a large dot touches its own curve's line, so one can mark a step's closed end.

## Reference lines

`--y-lines` draws level lines, and `--x-lines` upright ones. Give each one list of numbers, with
commas between them and no spaces. The word `ticks` means every tick of that axis.

    tmp/main examples/waves.csv -t tables/ueb.txt -o tmp/waves --y-range -2:2 \
      --y-lines -1,0,1 --x-lines ticks

Each line runs from its axis across the plot, on every sheet of curves, with no label. It's solid,
and half as wide as a curve unless you give `--reference-width`, which has to be less than the line
width. It stops your gaps short of curves and braille, and moves neither. If nothing is left of it
on a sheet, the guide says so. A value outside the axes gets a warning. Parallel lines with less
than your line gap between them are refused, with exit code 1.

For each line that you gave by number, the guide says where each curve meets it within the axes:

    It meets y = 0 at 1 going up, 3 going down, 5 touching, 7 to 8 along it, 10 at an end.
    It doesn't meet x = 2 within the axes.

- "going up", "down", "right" or "left" is a passage from one side of the line to the other.
- "touching" is a sample on the line whose neighbors are both on one side.
- "at an end" is a sample on the line where the pen goes down or is lifted.
- "along it" is consecutive samples on the line, from the first to the last. Each turn starts a new
  stretch, so a curve that goes through 2, 8 and 5 gets "2 to 8 along it, 8 to 5 along it".

These come from your samples and the straight lines that join them, so a peak that falls between two
samples may not meet a line that the function itself touches. A sample is on a line if it's within
1e-12 of the axis's range from it, so sin x meets zero at 2π, but only if you write enough digits.

## The braille table

Each line has a character and its dots, with a hyphen between cells. Three words name the
indicators: `capital`, `number`, and `letter`, which ends a number. tables/ueb.txt is a starting
point, which no transcriber has checked.

    // A comment
    number 3456
    a 1
    ( 5-126

Unicode braille in a name, such as ⠭⠘⠆, is printed as it is, so you can write contractions or Nemeth
yourself. A character that the table lacks is an error. Besides your names, the table has to cover
the numbers on the axes, and for a key, the words "key" and "sheet" and a comma.

## What's proved, and what isn't

The proofs about ink begin once your curves are plotted, as lines and lone dots on the paper.
Getting there is only tested: reading your files and options, matching each name to its curve,
placing the samples, lifting the pen and cutting curves off at the axes. So are writing the pages as
SVG and saving them.

A "long stretch" below is the length that `--long-stretch` gives. It's 20 mm with the default sizes.

Proved, for every graph that's drawn:

- Each braille dot is centered on an upright, full-size grid, with 2.5 mm from dot to dot and 6 mm
  from cell to cell. Just the dots that a cell has are raised.
- Two curves never share a sheet if an unbroken part of one stays within your line gap of the other
  for more than a long stretch. That curves aren't parted without need is only tested.
- There's more than your line gap of white between any two curves on a sheet, at every point of
  their ink, however large their dots. Their gap from the axes is only tested. A curve keeps no gap
  from itself, so its dots can touch each other or its own line.
- Until reference lines are added, a sheet's only lines are its axes and ink that runs along its
  curves.
- Every part of a curve has some ink. No break or space in it is longer than a long stretch, or
  twice the dash gap plus twice the line width if that's more.
- Each lone dot of a plotted curve is on that curve's sheet as a whole dot of your size, centered on
  its point. All other ink along a curve has the line width. That a dot is clear of the paper's
  margins is only tested.
- Adding reference lines to the finished sheets leaves all their other ink and braille as it was.
- There's more than your line gap of white between a reference line and the whole course of each
  curve on its sheet, including lone dots, breaks and the spaces between dashes. That the line is in
  the right place, is whole elsewhere and keeps your gap from parallel ones is only tested.
- Each curve that has a part within the axes is on exactly one sheet, and its label is there too.
- The curves on a sheet are assigned different textures. A curve that's only dots, two or more,
  never shares a sheet with a line that's assigned the dotted one. That each line is drawn in its
  texture, and that you can feel it, is only tested.
- Each sheet of curves is the same page of axes with more ink added.
- A curve's label is its name, or an abbreviation with exactly one entry in the key, which gives
  that name. No two curves' labels have the same cells. No abbreviation has the cells of another, or
  of a curve's name that's spelled out. These rules are only tested for the title and the axes' names.
- The key sheets have each abbreviation exactly once at the left margin, followed by every cell of
  its name that has dots. The name's spaces, where its rows end, its sample and its sheet number are
  only tested.
- The guide's section on the key has one line for each entry, with its abbreviation and its name.
- For a curve that has a line, a sentence is written that gives the place of each of its lone dots.
  Their order and count, and turning a place into numbers, are only tested. So is putting the guide
  together from that sentence, the key's section and the rest.

Checked on every call that adds ink: no line and no other label comes within your gap of any
braille. If one did, the graph would be refused. The check is proved to let nothing through, along
the whole of each line. That the key sheets are checked with the gap that you gave is only tested.

Your dash gap is only tested: most of a curve's spaces keep nine tenths of it in white, and breaks
are no shorter. A space at a bend can have less. What's proved is one step: when a line is cut into
dashes, each space is from one to two times the length asked for, measured along the line.

Where a curve is highest and lowest is proved in part. No sample that counts as within the axes is
higher than the place that's chosen as highest, or lower than the one chosen as lowest. That those
places are on the curve and are the first of their height is only tested. So are which samples count
as within the axes, the height where a curve is cut off, the word "level" and writing the sentence.

Where a curve meets a reference line is proved in part. Given which side of the line each sample is
on, every run of samples on it and every step across it is found, once and in order, and nothing
else is. Deciding the sides, working out the place and the word, finding the turns, keeping to the
axes and writing the sentence are only tested.

Also only tested: that a label's raised dots are nearest to its own curve, that it's beside a line
if there's room, the numbers on the axes, translation, the warnings, what the guide says of where a
curve is cut off, and that a graph which fits is drawn and not refused.

test/measure.py checks the rules again by measuring the saved files, and shares no code with the
program. It reads each label from its dots, and follows each mark along its curve. It draws smooth,
broken, cut-off, upright and closed curves, lone points, and 40 each of random graphs, scatters,
graphs with large dots, nearly level curves and long formulas. To try more of those, run it in an
empty folder with a count as its argument, and the built program's path in PROGRAM.

test/references.py is run in the same way. It draws each graph with and without reference lines,
compares the files, measures the lines' gaps and breaks, and works out each meeting again in exact
fractions.

That sheets print at full size is only tested. test/printing.py prints a sheet and a key from
Chromium to PDF, on every paper and both ways up, and measures each braille dot. It's skipped if
Chromium isn't installed. No printer or other program has been tried.
