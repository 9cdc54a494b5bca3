# Notes

## Rules that must always hold
1. A panel is flagged if and only if its warp exceeds the limit of its size class, whatever `--flat` says. Once the coordinates have been read to six places, no rounding lets a panel through, or flags one that is exactly at its limit.
2. Every place in the rectangle is counted exactly once: as open if the layout says so, and else as a panel, which is in the report as accepted or as flagged. An opening is never guessed from a missing corner.
3. Every length in whole millimetres falls in exactly one size class, and a panel's class is that of its longest edge. A triangle's may be its place's diagonal.
4. A label that is read prints back as the same text, and no two panels share a label.
5. The three angles and the jig rotation are the same rotation, and it lays a flat panel on its three corners.
6. A panel's class, edge, warp, rotation and verdict depend only on its shape, its own corners and the classes. A triangle has a warp of 0, and is accepted.
7. A grid whose corners were all read is refused for its shape exactly when a panel has no plane or a four-sided one isn't convex, and the message names such a panel. README.md gives both rules.
8. With `--flat MM`, an accepted panel is flat if its warp is at most MM, and else bent. A flagged panel is neither. Once the coordinates have been read, no rounding calls a panel flat that's over MM. The two counts are those of the rows that say so, and add up to the accepted count.
9. Input with a mistake in it gives no report, so nobody orders glass from half of one.
10. If there's a report, every line below the headings that isn't blank, in every file that was named, was read as a row of its own. Text in an ignored column may get a file refused, but never changes a report.

## Other rules
**Reading**
- In every file, columns may be in any order, a heading's case and the spaces around a cell don't matter, and other columns are ignored. Only a heading that's read can't be given twice.
- A row is blank, and is skipped, if no cell has anything but spaces and tabs, in quotes or not. That covers `,,,` and `" "," "`, whatever the number of columns.
- A message numbers a file's lines by their LFs. A lone CR outside quotes refuses the file, unless its row is blank.
- A label is read only as it prints, so `a1` and `A01` are refused.
- A coordinate that's exactly halfway between two millionths of a millimetre is rounded to the even one.
- A corner that is given twice refuses the grid, even if no panel uses it.
- A shape is read only in lower case, and a block has no spaces around its colon. A block may be a single place, as in `B2:B2`.
- `--flat` and `--thickness` are read by their value. So `1.5000`, `.5` and `1e1` pass, and a number too large to hold, over about 9 × 10¹⁵, is refused.

**Which mistake is reported**
- Only the first mistake is reported, in this order:
  1. the command line
  2. a grid file that can't be read, and then a class file that can't
  3. the classes
  4. a line of the grid, and then a rectangle that's too small
  5. a layout file that can't be read, a rectangle that's too large, and then the layout
  6. a missing corner
  7. a panel's shape.
- A line of the layout is checked for its label or block, its shape, its `without`, a place that's outside and a place that's listed twice, in that order. A block that's outside is named by its last place, and one that overlaps an earlier line by the first place that they share, row by row.

**The report**
- An edge that's halfway between two whole millimetres is rounded up.
- If a panel's first edge is vertical, yaw and roll turn about the same line, and the roll is given as 0.
- The jig rotation's w is never negative.
- Each list goes row by row, and a list with no panels says `none`.
