# Notes

## Open questions
None.

## Rules that always hold
1. My braille is always full size and upright, on the paper too if I print it as the guide says.
2. No line touches my braille, or comes nearer to it than the gap that I gave. Nor does other braille.
3. Curves that I couldn't tell apart over a long stretch are never on the same sheet.
4. Two curves on a sheet always have my gap between them, and the breaks that make it are small.
5. Every curve is on exactly one sheet, where its numbers say that it is.
6. Every sheet has the same axes, in the same place.
7. Every abbreviation has exactly one entry in the key, and can't be taken for another label.
8. Saving a graph never removes a file that the program didn't write.
9. The guide never lets me take the place where a curve is cut off for its end or its peak.
10. No line joins two samples that I parted.
11. A curve of several dots never shares a sheet with a dotted line.
12. Reference lines change no other ink: take them off a sheet, and it's exactly the sheet that I'd
    have had without them.
13. No reference line comes within my gaps of a curve or of braille.
14. The guide lists every meeting of a curve with a line that I numbered, within the axes, and
    invents none.
15. Every lone dot that's drawn is whole, has the size that I gave, and is centered where its
    numbers say.
16. No sample within the axes is higher than the one that the guide calls highest, or lower than its
    lowest.
17. The guide lists every lone dot of a curve that also has lines.

## Other rules
- Curves are taken in the order given, and each goes on the first sheet that can take it. That isn't
  always the fewest sheets.
- A long stretch is an option, and by default five times the line gap plus the line width (20 mm),
  so lines that cross at under about 25 degrees are parted.
- A sheet holds at most four curves: solid, dashed, dotted and dash-dot. The later one gets the break.
  A curve gets none where it crosses itself.
- A curve also moves to another sheet if its breaks would add up to a long stretch or take half of
  one of its parts, or if a label's raised dots couldn't be nearer to its own curve's ink than to
  any other curve by a line gap.
- A line that would be dotted, on a sheet with a curve that's only dots, goes on the next sheet that
  can take it. A single dot may share with a dotted line, and a dash-dot line with several dots.
- A break within a line is never shorter than the gap between dashes, so that it can be felt.
- A scrap of line beside a break that's shorter than the line gap plus the width is left out, and
  counts toward the stretch. A piece that's too short for its texture is solid, and a curve that
  would have only such pieces moves to another sheet, unless it's a single dot. The key leaves out a
  sample that would be too short, and has none for a curve that's only dots.
- A curve is dashed or dotted only if most of its spaces have nine tenths of the dash gap in white.
  One that's jagged or goes back over itself moves to another sheet, where it's solid.
- Nearness is rounded toward wider gaps, by up to 0.4 mm. The gap between dashes is measured along
  the line, and so is a stretch, with each segment rounded down to a micrometer. Lengths may be from
  0.1 to 1000 mm.
- A lone dot is any part of a curve that has no length on the paper, such as a sample that's
  repeated or a line that only touches an edge. A dot that's as wide as a line has its radius
  rounded down to a micrometer, and a larger one is exact.
- Every gap is measured from the edge of a lone dot, whatever its size. A dot never gets a break, so
  one that's too near an earlier curve moves its own curve to another sheet.
- The axes run along the left and the bottom, clear of the curves, and not through zero. If a lone
  dot would reach further out of the plot than a line can, the plot shrinks to make room on every
  side, on all the sheets. Otherwise the size of dots doesn't change the axes.
- Axes are widened to the next round tick, even if a range was given. x and y have separate scales,
  so a circle is usually an ellipse.
- A sample that's outside the axes by up to a 100,000th of their length is drawn on their edge, and
  counts as inside. It keeps its own value when the highest and lowest are chosen.
- If a drawn curve has any sample outside the axes, the guide says so, and gives its highest and
  lowest places as "within the axes". It lists each place where the line leaves or enters them, in
  the order drawn. A line that only touches an edge from outside is a dot, and is cut off there
  once.
- A reference line's value counts as inside the axes just as a sample does. Values are the same if
  they're the same number, as 0, -0 and 0.0 are. One that's also a tick is written as I typed it,
  and gets its sentences. A list has no spaces.
- A reference line gives way however long the break. Its scraps and shortest breaks have the same
  lengths as a curve's, so they go by the line width and not its own. It keeps the braille gap from
  whole cells, including the dots that aren't raised.
- A line that has no room on a sheet still counts as drawn, so the curves there get its sentences.
- Meetings go by my samples and the line's value as I gave them, even if one is drawn on the edge
  for rounding. Each turn along a line starts a new stretch, and each stretch is cut off at the
  axes. One that only reaches the edge is "10 to 10 along it", so a turn there from outside gives
  that twice. A closed curve that starts on a line meets it "at an end" twice.
- Room for a label is sought at about a hundred places along a curve's lines, then at their
  outermost points, and then by its dots. A curve with room only by a dot still shares its sheet.
- A title or an axis name moves into the key only if it's longer than its row. Numbers never do.
- A word that's longer than a row of the key is divided, with no hyphen, but never within a number
  or a sign of the table. A name with a number that no row can hold is refused.
- A curve that's outside the axes, or runs too close to itself, gets a warning on standard error and
  in the guide. The exit code is still 0, unless nothing is drawn. If only short lines together run
  too close, the place is the start of the first of them.
- A line that stays within the line gap of its own curve's earlier dots for more than a long stretch
  runs too close to itself, whether or not it touches them. Dots don't count in the rule for short
  lines.
- A warning also goes to a curve with two lone dots that have less than the dash gap of white
  between them, even if it has lines too, or the dots coincide. The warning gives the first dot
  that's too near an earlier one. All the dots are still drawn.
- Two curves whose names have the same dots are refused. So is text whose digits would read as
  letters, or the reverse, because the table lacks an indicator.
- A curve that's named by a number gets no warning, though its label feels like a tick's.
- Liblouis tables and eight-dot braille aren't read.
- A letter that would read as a digit gets the letter sign, even after a number that's in Unicode
  braille or in a sign such as ². Nothing is ever put in front of Unicode braille.
- Spaces of any kind and blank braille cells are dropped from both ends of a name.
- The output folder is replaced whole, and only if it's empty or holds just an earlier graph's
  files, going by their names and their first lines. Its parent has to exist, and it can't be a
  link or hold the working folder. Of two runs that save it at once, one may be refused.
