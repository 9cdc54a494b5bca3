# Notes

## Open questions about the spec
1. **What is the thickness for?** The spec lets only the size class's limit decide a flag, so the thickness changes no verdict. The engineer has to supply limits that suit that glass. The report states the thickness, and gives each warp as a multiple of it.
2. **Which rotation does the jig use?** We give a unit quaternion, as w, x, y, z. Check that against the real jig.
3. **Which corner is the fourth?** We take the one diagonally opposite the corner that names the panel, and put the plane through the other three. On a panel that is far from a parallelogram, another corner would give another warp, so the numbering can decide a verdict. A trapezoid with sides of 1400 and 700 mm has a warp of 10 mm, or of 20 mm if the grid is numbered from the other end. The cautious choice would be the worst of the four corners.
4. **In what unit is the allowed twist?** It is compared with the warp, so we take it as millimetres at the fourth corner.
5. **How does an edge become whole millimetres?** We round to the nearest, and a half goes up, so that noise in a CAD export doesn't move a 1500 mm edge into another class.
6. **Should the engineer state the grid's size?** We take the grid as it comes. A file that has lost its whole last row or column reads as a smaller roof, and one that's cut inside its last number reads as another point. Only the report's count of panels and its lengths show either of these.

## Rules that must always hold
1. A panel is flagged if and only if its warp exceeds the limit of its size class. Once the coordinates have been read to six places, no rounding lets a panel through, or flags one that is exactly at its limit.
2. Every panel of the grid is in the report exactly once, as accepted or as flagged.
3. Every length in whole millimetres falls in exactly one size class, and a panel's class is that of its longest edge.
4. A label that is read prints back as the same text, and no two panels share a label.
5. The three angles and the jig rotation are the same rotation, and it lays a flat panel on its three corners.
6. Input with a mistake in it gives no report, so nobody orders glass from half of one.
7. A grid whose corners were all read is refused for its shape exactly when a panel has no plane or isn't convex, and the message names such a panel. README.md gives both rules.

## Other rules
- The panel's normal follows the grid's numbering by the right-hand rule, and is never flipped to point up. So a level panel has a roll of ±180° if its rows run toward -y while its columns run toward +x.
- If a panel's first edge is vertical, yaw and roll turn about the same line, and the roll is given as 0.
- The jig rotation's w is never negative.
- A warp counts the same on either side of the plane.
- A panel that has no plane doesn't come before an earlier one that isn't convex. Both rules are tried on each panel before the next.
- A coordinate that's exactly halfway between two millionths of a millimetre is rounded to the even one.
- A label is read only as it prints, so `a1` and `A01` are refused.
- A corner that is missing or given twice refuses the grid, and two classes can't share a name.
- An option that's given twice takes its last value.
- Only the first mistake in the input is reported.
- In both files, a heading's case and the spaces around a cell don't matter, and other columns are ignored. Only a heading that's read can't be given twice.
- A row with nothing in any cell, such as `,,,`, is skipped.
- A cell in quotes may have several lines. But if two lines of one row each have enough commas to be a row, the file is refused, since a ditto mark or a stray quote would otherwise hide a corner or a class.
- Each list in the report goes row by row, and a list with no panels says `none`.
