# glazefit

Takes a freeform glass roof as a grid of corner points. It reports how each flat panel is rotated from the building's axes, and flags the panels that are too warped to cold-bend into place.

## Running it
Build it with `stet build`, which writes tmp/main. Then:

    tmp/main example/roof.csv --classes example/classes.csv --thickness 8

```text
6 panels of 8 mm glass: 3 flagged, 3 accepted
Lengths are in mm, and warp/t is the warp divided by the thickness.
Angles are in degrees: yaw about z, then pitch about the turned y, then roll about the turned x.
The jig rotation is a unit quaternion.

Flagged
panel  class   edge    warp   limit    over  warp/t    yaw    pitch   roll     jig_w     jig_x      jig_y      jig_z
A2     small   1242  22.710  12.000  10.710    2.84  0.000  -13.852  5.546  0.991541  0.048022  -0.120445   0.005833
B2     small   1213  23.251  12.000  11.251    2.91  0.000   -7.210  6.766  0.996282  0.058892  -0.062765   0.003710
C2     medium  1800  35.053  20.000  15.053    4.38  0.000    1.343  7.925  0.997541  0.069102   0.011692  -0.000810

Accepted
panel  class   edge    warp   limit  warp/t    yaw    pitch   roll     jig_w     jig_x      jig_y      jig_z
A1     small   1236   7.646  12.000    0.96  0.000  -13.496  5.554  0.991907  0.048112  -0.117362   0.005693
B1     small   1210   7.702  12.000    0.96  0.000   -6.843  6.041  0.996831  0.052598  -0.059596   0.003145
C1     medium  1801  11.721  20.000    1.47  0.000    1.718  6.449  0.998305  0.056241   0.014971  -0.000843
```

It exits with 0 if no panel is flagged, 1 if any is, 2 for bad input and 3 if the report couldn't be written. A million panels take about 3 seconds and 600 to 900 MB.

## Input
All lengths are in millimetres. Both files are UTF-8, with commas between their cells.

**The grid** is a CSV file with the columns `corner,x,y,z`, and a line for each corner, in any order. Corners are labelled like a spreadsheet's cells (A1, B1, …, Z1, AA1), and must fill a rectangle that starts at A1. Coordinates can be up to ±10¹², and are rounded to six decimal places as they're read.

**The size classes** are a CSV file too, from the smallest to the largest:

    class,max_edge,max_warp
    small,1500,12
    medium,2500,20
    large,,30

A class takes the panels whose longest edge, to the nearest millimetre, is at most `max_edge` and too long for the class before. The last class leaves `max_edge` blank, and takes the rest. `max_warp` is the allowed twist, with up to three decimal places. These limits are only an example.

**The thickness** is stated in the report and gives its `warp/t` column. It doesn't change the limits, so supply those for the glass that you're using.

## How a panel is measured
Panel A1 has the corners A1, B1, A2 and B2. Its plane goes through the first three, and its warp is the distance from B2 to that plane. The warp is rounded up to 0.001 mm, so a printed warp is over its limit exactly when the true one is.

The panel's x axis runs from A1 to B1, its y axis is in the plane on A2's side, and its z axis is x × y. The angles and the jig rotation both take the building's axes to these.

## Shapes that are refused
A panel that can't be a pane of glass refuses the whole grid, with exit code 2 and no report. The two rules are given for panel A1, and apply to every panel.

**No plane.** Any of A1, B1 and A2 is less than 10 mm from the line through the other two, or two of them are the same point. This catches a grid in metres. It also refuses a dome whose crown is its first row.

**Not convex.** Looking square-on at the panel's plane, so that the warp plays no part, B2 is more than 10 mm
- past the line through B1 and A2, on A1's side, or
- past the line through A1 and B1, on the side away from A2, or
- past the line through A1 and A2, on the side away from B1.

This is there to catch swapped labels. A fourth corner that lies on B1 or A2 passes, as at a dome's crown in the last row.

Exactly 10 mm passes both rules, which go by the coordinates as they were read. Only the first such panel, row by row, is named, and "no plane" is tried first.

## Limits
- The numbering can decide a tapered panel's verdict, since it chooses the fourth corner. A trapezoid with sides of 1400 and 700 mm and a warp of 10 mm has a warp of 20 mm if the grid is numbered from the other end.
- A swap of labels that leaves every panel convex can go unnoticed.
- So can a grid in centimetres or inches, which reads as smaller panels with less warp.
- So can a file that's cut short. One that has lost its whole last row or column reads as a smaller roof, and one that's cut inside its last number reads as another point.

## What's proved
These hold for all input, in every run that doesn't crash.

**Reading**
- A coordinate is what its digits say, to the nearest 0.000001 mm, and a number is refused only if that is out of range. Splitting the text into a sign, digits and an exponent is only tested.
- Adding a line to the grid sets its own corner and no other, or else refuses the file. Splitting the files into lines and cells, passing every line on to the grid or the size classes, and reading the cells of a size class are only tested.
- Any full rectangle of corners with at least one panel makes a grid, and nothing else does. Size classes are accepted exactly when they rise, the last has no upper end and no two share a name.
- Parsing a label and printing it gives back the same text, and every printed label parses back to itself.

**Fitting,** from the coordinates as they were read
- A panel is measured at its own four corners, and neighbours share the corners of their common edge.
- Every whole length falls in exactly one class.
- A panel is flagged if and only if its exact warp exceeds the limit of its class, and that is the class of its longest edge.
- Its warp, and how far over a flagged panel is, are the exact lengths rounded up to 0.001 mm.
- Its rotation is the one that was worked out from its own corners. That the working is right is only tested.
- A grid is refused for its shape exactly when a panel has no plane or isn't convex, by the rules above. The refusal holds the first such panel, row by row, and the rule that it breaks. Putting those into the message is only tested.
- A panel whose longest edge rounds to less than 10 mm, as in a grid in metres, has no plane. One whose fourth corner lies on B1 or A2 always counts as convex.

**The report**
- Each panel has exactly one row, in the table for its verdict, and there are no other rows below the headings.
- The label, class, edge, warp, limit and excess in a row read back as that panel's, each under its own heading. The angles and the jig rotation are that panel's too, though rounding them is only tested. These proofs stop at a table's cells: lining those up as text is left to a library, and is only tested.
- Given a valid command line, the command prints the report for the two files that were named, once, and nothing else on standard output. It then exits with 1 if a panel is flagged and 0 if none is, or with 3 if the write failed. If a file is refused, it prints no report and exits with 2.

## What's only tested
- The angles and the jig rotation, which use floating point. Tests check that they agree, and that they lay the panel on its three corners.
- The parts of reading that are named above. Generated grids, and generated spellings of a number, have to read back as they were written. Generated notes, extra columns and blank rows are added to both files, which have to read as before, or be refused for a stray quote or a repeated heading.
- The report as text, including its summary, which columns it has, the `warp/t` column and the order of the rows. On generated roofs and walls, every cell is compared with a simple model's, and each printed rotation has to give its own panel's axes. The two lists are also compared with awk's on a roof of 150,000 panels.
- The command line, and the wording of the messages. On generated roofs with squashed and crossed panels, a refusal's whole message is compared with the model's.
- That swapped labels are caught. Generated rectangles, with some warp, have to be refused once two neighbouring labels are swapped.
- That the program doesn't crash. That's proved only of a few parts, such as reading a label or a coordinate. Overflow is checked at run time, so it would stop the program and not give a wrong answer.
