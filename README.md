# glazefit

Takes a freeform glass roof as a grid of corner points. It reports how each flat panel is rotated from the building's axes, and flags the panels that are too warped to cold-bend into place. NOTES.md begins with the choices that an engineer should confirm.

## Running it
Build it with `stet build`, which writes tmp/main. Then:

    tmp/main example/roof.csv --classes example/classes.csv --thickness 8

```text
6 panels of 8 mm glass: 3 flagged, 3 accepted
Lengths are in mm, and warp/t is the warp divided by the thickness.
Angles are in degrees: yaw about z, then pitch about the turned y, then roll about the turned x.
The jig rotation is a unit quaternion.

Flagged
panel  class   edge    warp   limit    over  warp/t    yaw    pitch   roll     jig_w     jig_x      jig_y      jig_z
A2     small   1242  22.710  12.000  10.710    2.84  0.000  -13.852  5.546  0.991541  0.048022  -0.120445   0.005833
B2     small   1213  23.251  12.000  11.251    2.91  0.000   -7.210  6.766  0.996282  0.058892  -0.062765   0.003710
C2     medium  1800  35.053  20.000  15.053    4.38  0.000    1.343  7.925  0.997541  0.069102   0.011692  -0.000810

Accepted
panel  class   edge    warp   limit  warp/t    yaw    pitch   roll     jig_w     jig_x      jig_y      jig_z
A1     small   1236   7.646  12.000    0.96  0.000  -13.496  5.554  0.991907  0.048112  -0.117362   0.005693
B1     small   1210   7.702  12.000    0.96  0.000   -6.843  6.041  0.996831  0.052598  -0.059596   0.003145
C1     medium  1801  11.721  20.000    1.47  0.000    1.718  6.449  0.998305  0.056241   0.014971  -0.000843
```

It exits with 0 if no panel is flagged, 1 if any is, 2 for bad input and 3 if the report couldn't be written. A million panels take about 3 seconds and 600 MB.

## Input
All lengths are in millimetres.

**The grid** is a CSV file with the columns `corner,x,y,z`, and a line for each corner, in any order. Corners are labelled like a spreadsheet's cells (A1, B1, …, Z1, AA1), and must fill a rectangle that starts at A1. Coordinates can be up to ±10¹², and are rounded to six decimal places as they're read.

**The size classes** are a CSV file too, from the smallest to the largest:

    class,max_edge,max_warp
    small,1500,12
    medium,2500,20
    large,,30

A class takes the panels whose longest edge, to the nearest millimetre, is at most `max_edge` and too long for the class before. The last class leaves `max_edge` blank, and takes the rest. `max_warp` is the allowed twist, with up to three decimal places. These limits are only an example.

**The thickness** is stated in the report and gives its `warp/t` column. It doesn't change the limits, so supply those for the glass that you're using.

## How a panel is measured
Panel A1 has the corners A1, B1, A2 and B2. Its plane goes through the first three, and its warp is the distance from B2 to that plane. The warp is rounded up to 0.001 mm, so a printed warp is over its limit exactly when the true one is.

The panel's x axis runs from A1 to B1, its y axis is in the plane on A2's side, and its z axis is x × y. The angles and the jig rotation both take the building's axes to these.

## What's proved
These hold for every grid and table of classes, once they've been read:
- A panel is flagged if and only if its exact warp exceeds the limit of its class, and that is the class of its longest edge. Looking up a panel's four corners in the grid is only tested.
- Each panel is in exactly one of the two lists, once, and nothing else is in them. Fitting gives up only if a panel's first three corners are on one line.
- Every whole length falls in exactly one class.
- Parsing a label and printing it gives back the same text, and every printed label parses back to itself.

## What's only tested
- The angles and the jig rotation, which use floating point. Tests check that they agree, and that they lay the panel on its three corners.
- Reading the files, and printing the lists as a report. The two lists are compared with a simple model's on generated roofs, and with awk's on a roof of 150,000 panels.
- That the program doesn't crash. Overflow is checked at run time, so it would stop the program and not give a wrong answer.
