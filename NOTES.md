# Notes

## Open questions
- **How long is "a long stretch"?** The spec doesn't say. It's an option, and by default five times
  the line gap plus the line width (20 mm), so lines that cross at under about 25 degrees are parted.
- **Which formats do the curves and the braille table have?** CSV, and a plain list of characters
  and dots. Liblouis tables and eight-dot braille aren't read.
- **Should the axes pass through zero?** They don't: they run along the left and the bottom, clear
  of the curves. Axes through zero would need breaks, which would differ from sheet to sheet.

## Rules that always hold
1. My braille is always full size and upright.
2. No line touches my braille, or comes nearer to it than the gap that I gave. Nor does other braille.
3. Curves that I couldn't tell apart over a long stretch are never on the same sheet.
4. Two curves on a sheet always have my gap between them, and the breaks that make it are small.
5. Every curve is on exactly one sheet, where its numbers say that it is.
6. Every sheet has the same axes, in the same place.
7. Every abbreviation has exactly one entry in the key, and can't be taken for another label.
