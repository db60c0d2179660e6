#!/bin/sh
# Draws a million samples, a hundred curves, and noise that fills the plot, as a line and as dots.
# The first and the third are drawn again with reference lines, and the dots at their largest size.
# Last comes a sawtooth of very many short lines.
set -e
table=$(dirname "$0")/../tables/ueb.txt

awk 'BEGIN {
  print "x,f,g"
  for (i = 0; i <= 1000000; i++) print i / 200000 "," sin(i / 200000) "," cos(i / 200000)
}' > long.csv
"$PROGRAM" long.csv -t "$table" -o long > /dev/null
grep -q 'Sheet 1, in sheet-1.svg, has 2 curves' long/guide.txt
"$PROGRAM" long.csv -t "$table" -o long --x-lines ticks,1 --y-lines ticks,0 > /dev/null
grep -qx 'It meets y = 0 at 0 at an end, 3.14 going down.' long/guide.txt

awk 'BEGIN {
  for (i = -1; i <= 100; i++) {
    row = i < 0 ? "x" : i / 20
    for (k = 0; k < 100; k++) row = row "," (i < 0 ? "wave number " k : sin(i / 20 + k))
    print row
  }
}' > wide.csv
"$PROGRAM" wide.csv -t "$table" -o wide > /dev/null
[ "$(grep -c '^wave number .* line\.$' wide/guide.txt)" = 100 ]
[ "$(grep ' means ' wide/guide.txt | cut -d ' ' -f 1 | sort -u | wc -l)" -eq 100 ]

awk 'BEGIN { print "x,f"; for (i = 0; i <= 20000; i++) print i "," rand() }' > noise.csv
"$PROGRAM" noise.csv -t "$table" -o noise > /dev/null 2> warnings
grep -q 'runs too close to itself' warnings
"$PROGRAM" noise.csv -t "$table" -o noise --x-lines ticks --y-lines 0.5 > /dev/null 2> warnings
grep -qx "There's no room here for y = 0.5." noise/guide.txt
crossings=$(awk -F , '
  NR > 1 && $2 != 0.5 { if (seen++ && ($2 > 0.5) != above) count++; above = $2 > 0.5 }
  END { print count }' noise.csv)
[ "$(grep -o ' going ' noise/guide.txt | wc -l)" -eq "$crossings" ]

awk 'BEGIN { print "x,f"; for (i = 0; i < 200000; i++) print i "," rand() "\n" }' > spaced.csv
"$PROGRAM" spaced.csv -t "$table" -o spaced > /dev/null 2> warnings
grep -q 'no line, just 200,000 dots' spaced/guide.txt
[ "$(grep -c 'has dots' warnings)" = 1 ]
"$PROGRAM" spaced.csv -t "$table" -o spaced --dot-size 10 --y-lines ticks > /dev/null 2> warnings
[ "$(grep -c ' r="5"' spaced/sheet-1.svg)" = 200000 ]

awk 'BEGIN { print "x,f"; for (i = 0; i < 100000; i++) print i ",0\n" i + 1 ",1\n" }' > saw.csv
"$PROGRAM" saw.csv -t "$table" -o saw --y-range 0:10 > /dev/null 2> warnings
[ "$(grep -c 'runs too close to itself' warnings)" = 1 ]
