# Graphs for the Fingertips

This command redraws numerical curves as graphs that can be read by touch. It's for a blind reader
who prints at home, on paper that raises black ink. You give it your curves as CSV files, a braille
table, and the smallest gaps that your fingers can feel. It saves SVG sheets to print, and a guide
to them in plain text.

Each curve gets a texture and a full-size braille label, and one of two crossing lines gets a small
break. Curves that run too close go on separate sheets with the same axes, and long names move into
a key.

## Draw a graph

The program is written in Stet. From the top of this project, build it and draw the example:

    stet build
    tmp/main examples/waves.csv --table tables/ueb.txt --out tmp/waves --y-range -2:2 --title Waves

That saves the folder tmp/waves, and prints the names of its files:

- sheet-1.svg and sheet-2.svg are the graph. Its five curves need two sheets.
- key-1.svg is the key in braille. There's only a key if something was abbreviated.
- guide.txt says what's on each sheet, where the labels and breaks are, and which curves ran too
  close. It says where the axes cut a curve off, and has the key too.

Here's a part of that guide:

    Sheet 1, in sheet-1.svg, has 3 curves.

    sin x: solid line.
    Its label, sin x, is in the right margin, level with -0.28.
    It runs from (0, 0) to (6, -0.28).
    It's highest at (1.55, 1) and lowest at (4.7, -1).
    It runs too close to share a sheet with: Taylor cubic.

Print the sheets and the key on the paper that the guide names, at 100 percent, with no margins. Fit
to page would shrink the braille. Each file states its paper and orientation, so Chromium prints it
as one page, at full size, with its default settings.

An earlier graph in that folder is replaced, and any edits that you made to its files can be lost.
Keep edited copies somewhere else.

Give the smallest gaps that you can feel, in millimeters of white between ink and ink. By default
they're 3 between lines, 3 around braille and 2 between dashes. `--help` lists every option.

    tmp/main examples/waves.csv -t tables/ueb.txt -o tmp/waves --y-range -2:2 --paper a3 \
      --line-gap 5 --braille-gap 4 --dash-gap 2.5 --line-width 1.2

The exit code is 1 if the graph can't be drawn, 2 for a bad option or file, and 3 if saving failed.
Warnings go on standard error and in the guide, and leave it at 0.

## Curves

Curves are CSV. The first row has names, the first column is x, and each other column is a curve.

    x,sin x,1/x
    0,0,
    0.5,0.479,2
    1,0.841,1

Rows are joined in order by straight lines, so x may turn back, as it does for a circle. An empty
cell, `nan` or `inf` in a curve's column lifts the pen, so put one at each pole or jump. They only
do that there. As the x of a sample, they're refused, with exit code 2.

A line that's empty, or has only spaces, lifts the pen for every curve in the file, so a
double-spaced file gives dots. Before the first sample or after the last, such a line changes
nothing.

Curves that were sampled at different values of x go in separate files, and you name them all in one
command. They share one x axis, which takes the first file's heading. If the headings differ in more
than their spacing, as "seconds" and "milliseconds" do, a warning lists them. Nothing is converted.
With `--x-name` there's no warning.

The guide says where each curve is highest and lowest. It goes by the values that you gave, among
the samples within the axes and the places where the curve is cut off, and of equal ones it takes
the first drawn. A curve is "level" if those values are all equal, and "level at this scale" if they
differ but it's drawn flat.

Values that agree to twelve digits, such as timestamps in nanoseconds, are drawn as a constant.
Subtract a common start from them first.

A curve gets one warning if it runs too close to itself, since another sheet wouldn't help. That's
when an unbroken part of it stays within your line gap of what was drawn before it for more than a
long stretch (`--long-stretch`, 20 mm with the default sizes). Short lines count too. Take each line
of the curve that's within your line gap of the curve's other lines along its whole length. If their
lengths add up to more than a long stretch, you get the warning, with a place on one of them.

## Lone dots

A sample that's joined to no other is a round, solid dot, as wide as a line. `--dot-size` gives
those dots another diameter, from the line width to 10 mm, and the guide then says what it is.
This draws twenty terms of a sequence, from a double-spaced file:

    tmp/main examples/terms.csv -t tables/ueb.txt -o tmp/terms --dot-size 3

The size applies to every lone dot, also in a curve that has lines, such as the value at a jump.
Lines, braille and the dots of dotted and dash-dot lines keep their sizes. Your gaps are measured
from a dot's edge, so larger dots can lengthen a break, move a label or a curve, or bring a warning
that they're too close to feel apart. If one is near the plot's edge, the plot shrinks a little.

A curve that has a line gets its label beside one of its lines. Only if there's no room there does
it go by a dot or in the margin.

A dot has no texture to say whose it is. So for a curve that has both lines and lone dots, the guide
lists the dots in the order drawn, as in "It has 2 lone dots, at (7, 1), (10, 9)." There's no
warning just because a large dot touches its own curve's line, so one can mark a step's closed end.

## Reference lines

`--y-lines` draws level lines, and `--x-lines` upright ones. Give each one list of numbers, with
commas between them and no spaces. The word `ticks` means every tick of that axis.

    tmp/main examples/waves.csv -t tables/ueb.txt -o tmp/waves --y-range -2:2 \
      --y-lines -1,0,1 --x-lines ticks

Each line runs from its axis across the plot, on every sheet of curves, with no label. It's solid,
and half as wide as a curve unless you give `--reference-width`, which has to be less than the line
width. It stops your gaps short of curves and braille, and moves neither. If nothing is left of it
on a sheet, the guide says so. A value outside the axes gets a warning. Parallel lines with less
than your line gap between them are refused, with exit code 1.

For each line that you gave by number, the guide says where each curve meets it within the axes.
For sin x, the command above gives:

    It doesn't meet y = -1 within the axes.
    It meets y = 0 at 0 at an end, 3.14 going down.
    It doesn't meet y = 1 within the axes.

Each place comes with one of these words:

- "going up", "down", "right" or "left" is a passage from one side of the line to the other.
- "touching" is a sample on the line whose neighbors are both on one side.
- "at an end" is a sample on the line where the pen goes down or is lifted.
- "along it" is consecutive samples on the line, from the first to the last. Each turn starts a new
  stretch, so a curve that goes through 2, 8 and 5 gets "2 to 8 along it, 8 to 5 along it".

These come from your samples and the straight lines that join them, so a peak that falls between two
samples may not meet a line that the function itself touches. A sample is on a line if it's within
1e-12 of the axis's range from it, so sin x meets zero at 2π, but only if you write enough digits.

## The braille table

Each line has a character and its dots, with a hyphen between cells. Three words name the
indicators: `capital`, `number`, and `letter`, which ends a number. tables/ueb.txt is a starting
point, which no transcriber has checked.

    // A comment
    number 3456
    a 1
    ( 5-126

Unicode braille in a name, such as ⠭⠘⠆, is printed as it is, so you can write contractions or Nemeth
yourself. A character that the table lacks is an error. Besides your names, the table has to cover
the numbers on the axes, and for a key, the words "key" and "sheet" and a comma.

## What's proved

The compiler proves these for every graph that's drawn. The proofs about ink begin once your curves
are plotted, as lines and lone dots on the paper, and they end before the pages are written as SVG.
A "long stretch" is the length that `--long-stretch` gives, which is 20 mm with the default sizes.

### Braille and the key

- Each braille dot is centered on an upright, full-size grid, with 2.5 mm from dot to dot and 6 mm
  from cell to cell. Just the dots that a cell has are raised.
- The gap around braille is checked on every call that adds ink. If a line or another label came
  within it, the graph would be refused. That check is proved to let nothing through, along the
  whole of each line.
- A curve's label is its name, or an abbreviation with exactly one entry in the key, which gives
  that name. No two curves' labels have the same cells. No abbreviation has the cells of another, or
  of a curve's name that's spelled out.
- The key sheets have each abbreviation exactly once at the left margin, followed by every cell of
  its name that has dots.

### Sheets and curves

- Each curve that has a part within the axes is on exactly one sheet, and its label is there too.
- Each sheet of curves is the same page of axes with more ink added. Until reference lines are
  added, its only lines are its axes and ink that runs along its curves.
- Two curves never share a sheet if an unbroken part of one stays within your line gap of the other
  for more than a long stretch.
- There's more than your line gap of white between any two curves on a sheet, at every point of
  their ink, however large their dots. A curve keeps no gap from itself, so its dots can touch each
  other or its own line.
- Every part of a curve has some ink. No break or space in it is longer than a long stretch, or
  twice the dash gap plus twice the line width if that's more.
- The curves on a sheet are assigned different textures. A curve that's only dots, two or more,
  never shares a sheet with a line that's assigned the dotted one.
- In the step that cuts a line into dashes, each space is from one to two times the length asked
  for, measured along the line.
- Each lone dot of a plotted curve is on that curve's sheet as a whole dot of your size, centered on
  its point. All other ink along a curve has the line width.

### Reference lines

- Adding reference lines to the finished sheets leaves all their other ink and braille as it was.
- There's more than your line gap of white between a reference line and the whole course of each
  curve on its sheet, including lone dots, breaks and the spaces between dashes.
- Given which side of a line each sample is on, every run of samples on it and every step across it
  is found, once and in order, and nothing else is.

### The guide

- No sample that counts as within the axes is higher than the place that's chosen as highest, or
  lower than the one chosen as lowest.
- For a curve that has a line, a sentence is written that gives the place of each of its lone dots.
- The section on the key has one line for each entry, with its abbreviation and its name.

## What's only tested

Nothing else is proved. These things have been tried on examples and on random graphs, but no proof
says that they hold for every graph.

### From your files to the paper

- Your files and options are read correctly, and each name is matched to its curve and translated.
- Samples are put in the right places, the pen is lifted, and curves are cut off at the axes, which
  have the right numbers.
- A graph that fits is drawn and not refused, and gets the right warnings.
- The pages are written as SVG and saved, and they print at full size.

### Braille and the key

- The title and the axes' names follow the same rules for abbreviations as the curves' labels.
- A label's raised dots are nearest to its own curve, and it's beside a line if there's room.
- The key sheets are checked with the braille gap that you gave.
- An entry in the key has its name's spaces, rows that end in the right places, and the right sample
  and sheet number.

### Sheets and curves

- Curves aren't parted without need, and they keep your gap from the axes.
- Each line is drawn in its texture, so that you can feel it.
- Most of a curve's spaces keep nine tenths of your dash gap in white, and breaks are no shorter. A
  space at a bend can have less.
- A lone dot is clear of the paper's margins.

### Reference lines

- A line is in the right place, is whole where nothing is near, and keeps your gap from parallel
  ones.
- For meetings, each sample's side is decided correctly, and so are the places, the words and the
  turns. Only those within the axes are listed.

### The guide

- The highest and lowest places are on the curve, and are the first of their height. The right
  samples count as within the axes, a curve has the right height where it's cut off, and the word
  "level" is used correctly.
- The guide says where a curve is cut off, and gives the right count and order of its lone dots.
- Places are turned into the right numbers, the sentences on heights and meetings are written
  correctly, and the guide is put together from all its sections.

## Run the checks

`stet prove --thorough` proves the claims. `stet test --thorough --scripts` runs the tests in src/,
and then the scripts in test/, which try the built program and share no code with it.

- test/measure.py checks the rules again by measuring the saved files. It reads each label from its
  dots, and follows each mark along its curve. It draws smooth, broken, cut-off, upright and closed
  curves, lone points, and 40 each of random graphs, scatters, graphs with large dots, nearly level
  curves and long formulas. To try more of those, run it in an empty folder with a count as its
  argument, and the built program's path in PROGRAM.
- test/references.py is run in the same way. It draws each graph with and without reference lines,
  compares the files, measures the lines' gaps and breaks, and works out each meeting again in exact
  fractions.
- test/printing.py prints a sheet and a key from Chromium to PDF, on every paper and both ways up,
  and measures each braille dot. It's skipped if Chromium isn't installed. No printer or other
  program has been tried.
- test/readme.py runs the commands on this page, and finds the lines that it quotes in their guides.
- test/run.sh tries a few exit codes, and test/large.sh tries very large inputs.
