# glazefit

glazefit is a command for facade engineers who have to build a curved roof from flat panels of glass. You give it the roof as a grid of corner points. It reports how each panel is rotated from the building's axes, and flags the panels that are too warped to be cold-bent into place.

A panel's *warp* is how far its fourth corner is from the plane of the other three. The installer has to press that corner home, and the glass can take only so much of that twist.

## Checking a roof
You need two CSV files and the thickness of the glass. All lengths are in millimetres.

The first file is **the grid**, which has a line for each corner. Corners are labelled like a spreadsheet's cells, with letters for the column and a number for the row. This is example/roof.csv:

```text
corner,x,y,z
A1,0,0,6000.0
B1,1200,0,6288.0
C1,2400,0,6432.0
D1,4200,0,6378.0
A2,0,1200,6120.0
B2,1200,1200,6415.9
C2,2400,1200,6567.7
D2,4200,1200,6525.5
A3,0,2400,6240.0
B3,1200,2400,6559.4
C3,2400,2400,6734.8
D3,4200,2400,6728.0
```

Its twelve corners make six panels. Each panel has the label of its corner with the lowest column and row, so panel A1 lies between the corners A1, B1, A2 and B2.

```text
      A      B      C      D
  1   +------+------+------+
      |  A1  |  B1  |  C1  |
  2   +------+------+------+
      |  A2  |  B2  |  C2  |
  3   +------+------+------+
```

The second file has **the size classes**, which say how much warp a panel may have, by the length of its longest edge. In example/classes.csv, a panel of up to 1500 mm may have 12 mm. These limits are only an example, so supply those for your own glass.

```text
class,max_edge,max_warp
small,1500,12
medium,2500,20
large,,30
```

To check this roof in 8 mm glass, build the program and run it from the top of the project:

    stet build
    tmp/main example/roof.csv --classes example/classes.csv --thickness 8

It prints this report:

```text
6 panels of 8 mm glass: 3 flagged, 3 accepted
Lengths are in mm, and warp/t is the warp divided by the thickness.
Angles are in degrees: yaw about z, then pitch about the turned y, then roll about the turned x.
The jig rotation is a unit quaternion.

Flagged
panel  class   edge    warp   limit    over  warp/t    yaw    pitch   roll     jig_w     jig_x      jig_y      jig_z
A2     small   1242  22.710  12.000  10.710    2.84  0.000  -13.852  5.546  0.991541  0.048022  -0.120445   0.005833
B2     small   1213  23.251  12.000  11.251    2.91  0.000   -7.210  6.766  0.996282  0.058892  -0.062765   0.003710
C2     medium  1800  35.053  20.000  15.053    4.38  0.000    1.343  7.925  0.997541  0.069102   0.011692  -0.000810

Accepted
panel  class   edge    warp   limit  warp/t    yaw    pitch   roll     jig_w     jig_x      jig_y      jig_z
A1     small   1236   7.646  12.000    0.96  0.000  -13.496  5.554  0.991907  0.048112  -0.117362   0.005693
B1     small   1210   7.702  12.000    0.96  0.000   -6.843  6.041  0.996831  0.052598  -0.059596   0.003145
C1     medium  1801  11.721  20.000    1.47  0.000    1.718  6.449  0.998305  0.056241   0.014971  -0.000843
```

Every panel is in one of the two lists. `edge` is its longest edge, `limit` is the warp that its class allows, and `over` is how far a flagged panel is past that. The three angles and the four `jig_` numbers are the same rotation, in two forms. The thickness only gives the `warp/t` column, and doesn't change the limits.

The exit code is 0 if no panel is flagged, and 1 if any is. If the input is refused, there's a message in place of the report, and the code is 2. It's 3 if the report couldn't be written.

A million panels take 3 to 4 seconds and 600 to 900 MB. Ten million take about 40 seconds and 8 GB.

## Flat and bent panels
The gaskets take up a little warp, so some panels are simply laid in, while the others need clamps. To tell them apart, add `--flat MM`, where MM is 0 or more, with up to three decimal places. Any other value is refused.

An accepted panel is `flat` if its warp is at most MM, on either side of its plane, and else `bent`. Exactly MM is flat, and so is every triangle. The accepted table gains a `fit` column, and the summary gives both counts. With `--flat 7.7`, the example's report has these lines:

```text
6 panels of 8 mm glass: 3 flagged, 3 accepted (1 flat, 2 bent)

Accepted
panel  class   fit   edge    warp   limit  warp/t    yaw    pitch   roll     jig_w     jig_x      jig_y      jig_z
A1     small   flat  1236   7.646  12.000    0.96  0.000  -13.496  5.554  0.991907  0.048112  -0.117362   0.005693
B1     small   bent  1210   7.702  12.000    0.96  0.000   -6.843  6.041  0.996831  0.052598  -0.059596   0.003145
C1     medium  bent  1801  11.721  20.000    1.47  0.000    1.718  6.449  0.998305  0.056241   0.014971  -0.000843
```

`--flat` never changes a verdict. A panel that's over its class's limit is flagged even if its warp is within MM, and is counted as neither flat nor bent.

## Openings, ragged edges and triangles
The grid spans a rectangle, from A1 to the furthest column and the furthest row in its file. Each space between four corners is a *place*, and normally every place holds a four-sided panel. If some places have no glass, or have a triangle, list those in a *layout*, and add `--layout FILE`.

A layout is a CSV file with three columns. It needs their headings even if it lists no places.

- `panel` is a place's label, or a block such as `C2:D3`, from its lowest column and row to its highest.
- `shape` is `open` or `triangle`. An open place has no glass, so it has no row in the report and no shape rule applies.
- `without` is the corner that a triangle doesn't use, and is blank for an open place. In a block it's a corner of the first place, and moves along.

A corner that no panel uses may be left out of the grid. If it's given, its line must be valid, but its position changes nothing. A missing corner is never taken for an opening.

With a layout, the report has a `shape` column, which says `quad` or `triangle`, and its summary counts the open places.

You can give only one layout, so put the openings and the triangles in the same file. Any option that's given twice is refused, even with the same value.

**A ragged roof** has no glass in column A, and place B1 is cut across. So its grid needs none of the corners A1 to A4, nor B1:

```text
      A     B     C     D        panel,shape,without
  1   .     .     +-----+        A1:A3,open,
               /  | C1  |        B1,triangle,B1
  2   .     +-----+-----+
            | B2  | C2  |
  3   .     +-----+-----+
            | B3  | C3  |
  4   .     +-----+-----+
```

Its report has six panels, and its summary ends with `3 left open`.

**A dome's crown** is a row of triangles. Here the crown is row 1, so A1, B1 and C1 are the same point. Place A1 is without B1, and place B1 is without C1. The grid is on the left, and the layout on the right:

```text
corner,x,y,z           panel,shape,without
A1,0,0,900             A1:B1,triangle,B1
B1,0,0,900
C1,0,0,900
A2,0,1400,700
B2,700,1212,700
C2,1212,700,700
A3,0,2600,200
B3,1300,2252,200
C3,2252,1300,225
```

A layout is refused, with exit code 2 and no report, if
- a label or block can't be read or runs backward, a shape is unknown, or a `without` doesn't suit its line
- a place is outside the rectangle, or is listed twice
- it leaves no glass
- the rectangle has over 10,000,000 places, which means a mistyped label.

## How a panel is measured
Panel A1's plane goes through the corners A1, B1 and A2. Its warp is the distance from B2 to that plane, on either side. The warp is rounded up to 0.001 mm, so a printed warp is over its limit exactly when the true one is.

The panel's x axis runs from A1 to B1, its y axis is in the plane on A2's side, and its z axis is x × y. The angles and the jig rotation both take the building's axes to these.

A triangle has a warp of 0, and is always accepted. Its class is that of its longest side, which may be the diagonal. At place A1, its x axis runs from A1 to B1 if it has both, and else from A2 to B2. Its y axis is in its plane, toward row 2 and away from row 1, and its z axis is x × y.

## Shapes that are refused
A panel that can't be a pane of glass refuses the whole grid, with exit code 2 and no report. The two rules are given for panel A1, and apply to every four-sided panel. For a triangle, "no plane" applies to its own three corners, and "not convex" doesn't apply.

**No plane.** Any of A1, B1 and A2 is less than 10 mm from the line through the other two, or two of them are the same point. This catches a grid in metres. It also refuses a dome whose crown is its first row, unless a layout makes that row triangles.

**Not convex.** Looking square-on at the panel's plane, so that the warp plays no part, B2 is more than 10 mm
- past the line through B1 and A2, on A1's side, or
- past the line through A1 and B1, on the side away from A2, or
- past the line through A1 and A2, on the side away from B1.

This is there to catch swapped labels. A fourth corner that lies on B1 or A2 passes, as at a dome's crown in the last row.

Exactly 10 mm passes both rules, which go by the coordinates as they were read. The message names the first panel, row by row, that breaks either rule. If that panel breaks both, it's said to have no plane.

## The files in detail
The files are UTF-8, with commas between their cells. They have no comments, so delete a line that you don't want.

A cell in quotes may hold commas and doubled quotes, as in `"vent, 24"""`. But in every file, headings included, a quote must close on the line where it opens, and no cell may hold an LF or a CR. Otherwise the file is refused, and the message names that line. **So a real note of several lines is refused too,** since nothing can tell it from rows that lie between two ditto marks.

**The grid's** lines may be in any order, and the column after Z is AA. The corners must fill a rectangle that starts at A1, unless a layout says otherwise. Coordinates can be up to ±10¹², and are rounded to six decimal places as they're read.

**The size classes** go from the smallest to the largest. A class takes the panels whose longest edge, to the nearest millimetre, is at most `max_edge` and too long for the class before. The last class leaves `max_edge` blank, and takes the rest. `max_warp` may have up to three decimal places.

`max_edge` is a whole number, and may have zeros after a point, as in `1500.00` or `800.000`. But one that's under 100 and has exactly three decimals, such as `2.000`, is refused, since it may mean 2000. So is any with a real fraction.

Two classes can't share a name. A class whose name begins with `#`, spaces aside, is refused, but a `#` later in a name is fine.

## Limits
Some mistakes in the input can't be told from a real roof, and some results may surprise you.

- The numbering can decide a tapered panel's verdict, since it chooses the fourth corner. A trapezoid with sides of 1400 and 700 mm and a warp of 10 mm has a warp of 20 mm if the grid is numbered from the other end.
- A swap of labels that leaves every panel convex can go unnoticed.
- So can swapped labels among triangles, since any three corners with a plane make a valid one. Its size and rotation are then wrong, and it may face the other way.
- So can a grid in centimetres or inches, which reads as smaller panels with less warp.
- So can a file that's cut short. One that has lost its whole last row or column reads as a smaller roof, and one that's cut inside its last number reads as another point. A layout that has lost lines reads as four-sided panels in those places, if their corners are given.
- A class file that has lost a line gives those panels the next class's limit.
- A panel is reported face down if the grid's numbering says so. A level one has a roll of 180° if its rows run toward -y while its columns run toward +x.
- A decimal comma can spill into an ignored column. Under `corner,x,y,z,note`, the line `B2,1000,1000,12,9` has a z of 12.
- Warp lengthens an edge, which can move a panel into the next class. With the example's classes, a square of 1500.4 mm is flagged as `small` at a warp of 17 mm, but accepted as `medium` at 18 mm.
- A `#` in an ignored column is only a note, even if that column comes first. Its line still counts.

## What's proved
The compiler proves the statements below for all input, in every run that doesn't crash. The proofs begin with the cells that were read from the files, and end with the cells of the report's tables. The next section lists what they leave out.

"Exact" goes by the coordinates as they were read, to six decimal places. So a warp of 2.0000004 mm can count as 2 mm.

**The verdicts**
- A panel is flagged if and only if its exact warp exceeds the limit of its class.
- Every whole length falls in exactly one class, and a panel's class is that of its longest edge.
- A panel's warp, and how far over a flagged panel is, are the exact lengths rounded up to 0.001 mm.
- A triangle has a warp of 0, and is accepted.
- Every place is counted exactly once: as open if the layout says so, and else as flagged or accepted.
- A panel is measured at its own corners, and four-sided neighbours share the corners of their common edge.
- A panel's figures, rotation and verdict depend only on its shape, its own corners and the classes.

**The shape rules**
- A grid is refused for its shape exactly when a panel has no plane or a four-sided one isn't convex. It's refused for the first such panel, row by row, and for a rule that this panel breaks.
- A four-sided panel whose longest edge rounds to less than 10 mm, as in a grid in metres, has no plane.
- One whose fourth corner lies on B1 or A2 counts as convex.

**The report**
- Each panel has exactly one row, in the table for its verdict, and there are no other rows below the headings.
- A row's label, class, shape, edge, warp, limit, excess and rotation are that panel's, each under its own heading.
- With `--flat MM`, an accepted panel's row says `flat` if its exact warp is at most MM or it's a triangle, and else `bent`. The flat and bent counts are those of the rows that say so, and add up to the accepted count.
- The accepted table has a `fit` column exactly when `--flat` is given, and the flagged table never does. The option changes no verdict and no other column.
- If the command line is valid and no file is refused, the command prints the report for those files once, and nothing else on standard output. It then exits with 1 if a panel is flagged and 0 if none is, or with 3 if the write failed.
- If a file is refused, the command prints no report and exits with 2.

**The input**
- No row runs on into another line, and nor do the headings. A line that isn't blank refuses its file if it leaves a quote open or has a lone CR.
- Parsing a label and printing it gives back the same text, and every printed label parses back to itself.
- A coordinate is what its digits say, to the nearest 0.000001 mm, and a number is refused only if it's out of range.
- A row of the grid sets its own corner and no other, or else the file is refused.
- With no layout, the corners are accepted exactly when they fill a rectangle with at least one panel. With or without one, an accepted grid has every corner that a panel uses, and a refusal for a missing corner names the first, row by row.
- Size classes are accepted exactly when their `max_edge` rises from each to the next, the last leaves it blank and no two share a name.
- A layout that's accepted leaves some glass. Each of its rows gives its shape to its own places and no others, and those are inside the rectangle and weren't listed before. A place that's called outside or listed twice really is.
- With a layout, the rectangle is refused as too large exactly when it has over 10,000,000 places.

## What's only tested
- **The angles and the jig rotation,** which use floating point. Tests check that they agree, that they lay the panel on its three corners, and that all four triangles of a flat parallelogram have its rotation.
- **Turning a file into cells.** That covers splitting a line, telling which lines are blank, and passing all the others on. So the proofs rule out a line that's swallowed by a quote, but not one that's lost another way, or a good file being refused. The tests add notes, stray quotes, extra columns, blank rows and comments to good files, which have to read as before or be refused. They also compare every mix of up to six letters, spaces, commas, quotes, CRs and LFs with a model that reads each line alone.
- **Reading some of those cells.** These are a class's name and numbers, a block such as `C2:D3`, and the split of a coordinate into its sign, digits and exponent. Generated grids and spellings of a number have to read back as they were written, and generated blocks the same as a line for each of their places.
- **Working out which corners no panel uses,** and so may be left out of the grid.
- **The report as text.** That covers its summary, which other columns it has, the order of its rows and columns, and lining them up. It also covers the `warp/t` column, the word for a shape and the rounding of a rotation. On generated roofs and walls, with and without a layout or `--flat`, every cell is compared with a simple model's. The lists are also compared with awk's, on a roof of 150,000 panels and on a layout of a million lines.
- **The command line and the messages,** including the line, panel or rule that a message names, and which of several mistakes is reported. On generated roofs with squashed and crossed panels, the whole message is compared with the model's.
- **That swapped labels are caught.** Generated rectangles, with some warp, have to be refused once two neighbouring labels are swapped.
- **That the program doesn't crash.** That's proved only of a few parts, such as reading a label or a coordinate. Overflow is checked at run time, so it would stop the program and not give a wrong answer.

## Working on the code
`stet prove` checks the proofs, and `stet test --scripts` runs the tests. NOTES.md has the rules that must always hold, and the small ones that aren't given here.

Start with src/main.stet, which has input.stet read the files, schedules.stet measure the roof and report.stet lay out the result. Each module's tests are beside it. Those in src/end_to_end/ run the whole command on a simulated machine, and the scripts in test/ run the built program.
