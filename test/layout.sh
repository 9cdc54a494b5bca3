#!/bin/sh
# Measures a million places that each have a line in the layout, and then the largest rectangle.
set -eu

printf 'class,max_edge,max_warp\nany,,3\n' > classes.csv

# The places take turns to be open, and to be a triangle without each of its corners.
awk '
function letters(c) { return c < 26 ? sprintf("%c", 65 + c) : letters(int(c / 26) - 1) letters(c % 26) }
BEGIN {
  for (c = 0; c <= 1000; c++) name[c] = letters(c)
  print "corner,x,y,z" > "grid.csv"
  print "panel,shape,without" > "layout.csv"
  for (r = 1; r <= 1001; r++) for (c = 0; c <= 1000; c++) {
    printf "%s%d,%d,%d,0\n", name[c], r, c * 1200, r * 900 > "grid.csv"
    if (r == 1001 || c == 1000) continue
    turn = (r + c) % 5
    if (turn == 4) { print name[c] r ",open," > "layout.csv"; continue }
    print name[c] r ",triangle," name[c + turn % 2] (r + int(turn / 2)) > "layout.csv"
    print name[c] r, "any triangle 1500 0.000 3.000 0.00 0.000 0.000 0.000 1.000000 0.000000 0.000000 0.000000"
  }
}' > expected

"$PROGRAM" grid.csv --classes classes.csv --thickness 8 --layout layout.csv > report
[ "$(head -n 1 report)" = '800,000 panels of 8 mm glass: 0 flagged, 800,000 accepted; 200,000 left open' ]
tail -n +11 report | tr -s ' ' | cmp expected -

# This has 1,000 by 10,000 places, and only the last has glass.
printf 'corner,x,y,z\nALL10000,0,0,0\nALM10000,900,0,0\nALL10001,0,900,0\nALM10001,900,900,0\n' > grid.csv
printf 'panel,shape,without\nA1:ALK10000,open,\nALL1:ALL9999,open,\n' > layout.csv
"$PROGRAM" grid.csv --classes classes.csv --thickness 8 --layout layout.csv > report
[ "$(head -n 1 report)" = '1 panel of 8 mm glass: 0 flagged, 1 accepted; 9,999,999 left open' ]
