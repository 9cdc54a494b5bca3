#!/bin/sh
# Measures a roof of 750 by 200 panels, whose columns run past ZZ, and checks the lists against awk's.
set -eu

# The surface is z = c * r * r / 10 at column c and row r, so each panel has its own slope and warp.
awk '
function letters(c) { return c < 26 ? sprintf("%c", 65 + c) : letters(int(c / 26) - 1) letters(c % 26) }
function z(c, r) { return c * r * r / 10 }
BEGIN {
  print "corner,x,y,z" > "grid.csv"
  for (r = 0; r <= 200; r++) for (c = 0; c <= 750; c++) {
    printf "%s%d,%d,%d,%.1f\n", letters(c), r + 1, c * 1000, r * 1000, z(c, r) > "grid.csv"
    if (r == 200 || c == 750) continue
    slope_x = (z(c + 1, r) - z(c, r)) / 1000
    slope_y = (z(c, r + 1) - z(c, r)) / 1000
    lift = z(c + 1, r + 1) - z(c + 1, r) - z(c, r + 1) + z(c, r)
    warp = lift / sqrt(1 + slope_x * slope_x + slope_y * slope_y)
    print (warp > 3 ? "Flagged" : "Accepted"), letters(c) (r + 1)
    if (warp <= 3) print letters(c) (r + 1), (warp > 1.25 ? "bent" : "flat") > "expected_fits"
  }
}' | sort > expected
printf 'class,max_edge,max_warp\nany,,3\n' > classes.csv

code=0
"$PROGRAM" grid.csv --classes classes.csv --thickness 8 > report || code=$?
[ "$code" = 1 ]

awk '/^(Flagged|Accepted)$/ { list = $1 } $2 == "any" { print list, $1 }' report | sort > actual
[ "$(wc -l < actual)" -eq 150000 ]
cmp expected actual

# With --flat, each accepted panel has awk's fit, and the rest of the report is as it was.
code=0
"$PROGRAM" grid.csv --classes classes.csv --thickness 8 --flat 1.25 > marked || code=$?
[ "$code" = 1 ]

awk '$3 == "flat" || $3 == "bent" { print $1, $3 }' marked | cmp expected_fits -
sed -E '1s/ \(.*\)$//; s/  (fit |flat|bent)  /  /' marked | cmp report -
counts="($(grep -c flat expected_fits) flat $(grep -c bent expected_fits) bent)"
head -n 1 marked | tr -d , | grep -qF "accepted $counts"
