#!/bin/sh
# Draws a million samples, a hundred curves, and noise that fills the plot, as a line and as dots.
set -e
table=$(dirname "$0")/../tables/ueb.txt

awk 'BEGIN {
  print "x,f,g"
  for (i = 0; i <= 1000000; i++) print i / 200000 "," sin(i / 200000) "," cos(i / 200000)
}' > long.csv
"$PROGRAM" long.csv -t "$table" -o long > /dev/null
grep -q 'Sheet 1, in sheet-1.svg, has 2 curves' long/guide.txt

awk 'BEGIN {
  for (i = -1; i <= 100; i++) {
    row = i < 0 ? "x" : i / 20
    for (k = 0; k < 100; k++) row = row "," (i < 0 ? "wave number " k : sin(i / 20 + k))
    print row
  }
}' > wide.csv
"$PROGRAM" wide.csv -t "$table" -o wide > /dev/null
[ "$(grep -c '^wave number .* line\.$' wide/guide.txt)" = 100 ]
[ "$(grep ' means ' wide/guide.txt | cut -d ' ' -f 1 | sort -u | wc -l)" -eq 100 ]

awk 'BEGIN { print "x,f"; for (i = 0; i <= 20000; i++) print i "," rand() }' > noise.csv
"$PROGRAM" noise.csv -t "$table" -o noise > /dev/null 2> warnings
grep -q 'runs too close to itself' warnings

awk 'BEGIN { print "x,f"; for (i = 0; i < 200000; i++) print i "," rand() "\n" }' > spaced.csv
"$PROGRAM" spaced.csv -t "$table" -o spaced > /dev/null 2> warnings
grep -q 'no line, just 200,000 dots' spaced/guide.txt
[ "$(grep -c 'has dots' warnings)" = 1 ]
