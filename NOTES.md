# Notes

## Open questions about the spec
None.

## Rules that must always hold
1. A panel is flagged if and only if its warp exceeds the limit of its size class. Once the coordinates have been read to six places, no rounding lets a panel through, or flags one that is exactly at its limit.
2. Every place in the rectangle is counted exactly once: as open if the layout says so, and else as a panel, which is in the report as accepted or as flagged. An opening is never guessed from a missing corner.
3. Every length in whole millimetres falls in exactly one size class, and a panel's class is that of its longest edge. A triangle's may be its place's diagonal.
4. A label that is read prints back as the same text, and no two panels share a label.
5. The three angles and the jig rotation are the same rotation, and it lays a flat panel on its three corners.
6. Input with a mistake in it gives no report, so nobody orders glass from half of one.
7. A grid whose corners were all read is refused for its shape exactly when a panel has no plane or a four-sided one isn't convex, and the message names such a panel. README.md gives both rules.
8. A four-sided panel has the same figures and verdict with any layout as with none.
9. A triangle's figures come from its own three corners alone. It has a warp of 0, and is accepted.
10. With `--flat MM`, an accepted panel is flat if its warp is at most MM, on either side of its plane, and else bent. So every triangle is flat. Once the coordinates have been read to six places, no rounding calls a panel flat that's over MM.
11. The flat and bent counts are those of the rows that say so, and add up to the accepted count.
12. `--flat` changes no panel's class, edge, warp or rotation. A panel that's over its class's limit stays flagged even if its warp is within `--flat`, and is neither flat nor bent.
13. If there's a report, every line below the headings that isn't blank, in every file that was named, was read as a row of its own.
14. Text in an ignored column may get a file refused, but never changes a report.

## Other rules
- The thickness changes no verdict. The engineer supplies limits that suit the glass.
- The jig's rotation is a unit quaternion, as w, x, y, z.
- The fourth corner is the one opposite the panel's label, since that's the one that the installer presses home.
- The allowed twist is in millimetres at the fourth corner.
- An edge is rounded to the nearest millimetre, and a half goes up, so that noise in a CAD export doesn't move a 1500 mm edge into another class.
- The engineer doesn't state the grid's size. It's taken from the corners that are given.
- The panel's normal follows the grid's numbering by the right-hand rule, and is never flipped to point up. So a level panel has a roll of ±180° if its rows run toward -y while its columns run toward +x.
- If a panel's first edge is vertical, yaw and roll turn about the same line, and the roll is given as 0.
- The jig rotation's w is never negative.
- A warp counts the same on either side of the plane.
- Both shape rules are tried on each panel before the next, so a panel that isn't convex is named ahead of a later one that has no plane.
- A coordinate that's exactly halfway between two millionths of a millimetre is rounded to the even one.
- A label is read only as it prints, so `a1` and `A01` are refused.
- A corner that is given twice refuses the grid, even if no panel uses it, and two classes can't share a name.
- `--flat` is read as `--thickness` is, by its value. So `1.5000`, `.5` and `1e1` pass, and a number too large to hold, over about 9 × 10¹⁵, is refused.
- Only the first mistake in the input is reported. A mistake in the classes or in a line of the grid, or a rectangle that's too small or too large, comes before one in the layout.
- A line of the layout is checked for its label or block, its shape, its `without`, a place that's outside and a place that's listed twice, in that order. A block that's outside is named by its last place, and one that overlaps an earlier line by the first place that they share, row by row.
- A shape is read only in lower case, and a block has no spaces around its colon. A block may be a single place, as in `B2:B2`.
- A layout needs its headings even if it lists no places, so an empty file is refused.
- The layout needs its `without` column even if it has no triangles.
- In every file, a heading's case and the spaces around a cell don't matter, and other columns are ignored. Only a heading that's read can't be given twice.
- A row is blank, and is skipped, if no cell has anything but spaces and tabs, in quotes or not. That covers `,,,` and `" "," "`, whatever the number of columns.
- A message numbers a file's lines by their LFs. A lone CR outside quotes refuses the file too, unless its row is blank.
- Each list in the report goes row by row, and a list with no panels says `none`.
