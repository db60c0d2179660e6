# Notes

## Rules that always hold
1. My braille is always full size and upright, on the paper too if I print it as the guide says.
2. No line of any kind, and no other braille, comes nearer to my braille than the gap that I gave.
3. Curves that I couldn't tell apart over a long stretch are never on the same sheet.
4. A curve always has my gap from the other curves and the reference lines on its sheet, and the
   breaks in a curve that make that gap are small.
5. Every curve is on exactly one sheet, where its numbers say that it is. Each of its lone dots
   that's drawn is whole, has the size that I gave, and is centered on its place.
6. Every sheet has the same axes, in the same place.
7. Every abbreviation has exactly one entry in the key, and can't be taken for another label.
8. Saving a graph never removes a file that the program didn't write.
9. No sample within the axes is beyond the places that the guide calls highest and lowest, and it
   never lets me take the place where a curve is cut off for its end or its peak.
10. No line joins two samples that I parted.
11. A curve of several dots never shares a sheet with a dotted line.
12. Reference lines change no other ink: take them off a sheet, and it's exactly the sheet that I'd
    have had without them.
13. The guide lists every meeting of a curve with a line that I numbered, within the axes, and
    invents none.
14. The guide lists every lone dot of a curve that also has lines.

## Other rules

### Sheets and textures
- Curves are taken in the order given, and each goes on the first sheet that can take it. That isn't
  always the fewest sheets.
- A sheet holds at most four curves: solid, dashed, dotted and dash-dot. A single dot may share with
  a dotted line, and a dash-dot line with several dots.
- A long stretch is by default five times the sum of the line gap and the line width, so lines that
  cross at under about 25 degrees are parted.
- A piece that's too short for its texture is solid. A sheet can't take a curve, other than a single
  dot, that would have only such pieces. Nor can it if the curve would be dashed or dotted, and half
  or more of its spaces would lack nine tenths of the dash gap in white, as a jagged one's do.

### Breaks and lengths
- Where two curves cross, the later one gets the break. A curve gets none where it crosses itself.
- A sheet can't take a curve if its breaks would add up to a long stretch, or take half of one of
  its parts. So it can't take one with a lone dot that's too near an earlier curve. A reference line
  gives way however long the break.
- A break within a line is never shorter than the gap between dashes. A scrap beside a break that's
  shorter than the line gap plus the line width is left out, and counts toward the stretch. Both
  lengths are the same for a reference line, whatever its own width.
- A reference line keeps the braille gap from whole cells, including the dots that aren't raised.
- Nearness is rounded toward wider gaps, by up to 0.4 mm. A stretch is measured along the line, with
  each segment rounded down to a micrometer. Lengths may be from 0.1 to 1000 mm.
- A lone dot is any part of a curve that has no length on the paper, such as a sample that's
  repeated or a line that only touches an edge. A dot that's as wide as a line has its radius
  rounded down to a micrometer, and a larger one is exact.

### Axes
- The axes run along the left and the bottom, clear of the curves, and not through zero. They're
  widened to the next round tick, even if a range was given. x and y have separate scales, so a
  circle is usually an ellipse.
- The plot shrinks only if a lone dot would reach further out of it than a line can, and then on
  every side.
- A sample or a reference line that's outside the axes by up to a 100,000th of their length is drawn
  on their edge, and counts as inside. It keeps its own value for the highest and lowest places, and
  for meetings.
- If a drawn curve has any sample outside the axes, the guide says so, and gives its highest and
  lowest places as "within the axes". It lists each place where the line leaves or enters them, in
  the order drawn, and a place where it only touches an edge from outside just once.

### Reference lines
- Values are the same if they're the same number, as 0, -0 and 0.0 are. One that's also a tick is
  written as I typed it. It gets its sentences in the guide, and so does a line that has no room.
- Each stretch along a line is cut off at the axes. One that only reaches the edge is "10 to 10
  along it", so a turn there from outside gives that twice. A closed curve that starts on a line
  meets it "at an end" twice.

### Labels, braille and the key
- Room for a label is sought at about a hundred places along a curve's lines, then at their
  outermost points, and then by its dots. A curve shares a sheet only if each label there has such a
  place, with its raised dots nearer to its own curve's ink than to any other curve by a line gap.
- A title or an axis name moves into the key only if it's longer than its row. Numbers never do.
- The key leaves out a sample that's too short for its texture, and has none for a curve that's only
  dots.
- A word that's longer than a row of the key is divided, with no hyphen, but never within a number
  or a sign of the table. A name with a number that no row can hold is refused.
- Spaces of any kind and blank braille cells are dropped from both ends of a name.
- Two curves whose names have the same dots are refused. So is text whose digits would read as
  letters, or the reverse, because the table lacks an indicator.
- A letter that would read as a digit gets the letter sign, even after a number that's in Unicode
  braille or in a sign such as ².
- Liblouis tables and eight-dot braille aren't read.

### Warnings
- A curve that's wholly outside the axes gets a warning, and if they all are, the graph is refused.
- A curve's earlier dots count when one of its lines runs too close to itself, whether or not it
  touches them. They don't count in the rule for short lines, whose warning gives the start of the
  first such line.
- A curve gets a warning if two of its lone dots have less than the dash gap of white between them,
  even if it has lines too, or the dots coincide. The warning gives the first dot that's too near an
  earlier one, and all the dots are drawn.
- A curve that's named by a number gets no warning, though its label feels like a tick's.

### Saving
- The output folder is replaced whole, and only if it's empty or holds just an earlier graph's
  files, going by their names and their first lines. Its parent has to exist, and it can't be a
  link or hold the working folder. Of two runs that save it at once, one may be refused.
