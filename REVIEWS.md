# Reviews

## 2027-01-07, of 4c12a8d
One bug, which needs an unusual file. There was no wrong figure or verdict for well-formed files, and no panic.

### What was tried
- 6,000 random roofs (122,606 panels) against a separate model in exact fractions, with and without triangles, openings and `--flat`. They had walls at and near ±90° of pitch, edges and warps at their limits, and coordinates near 10¹². Every class, edge, warp, verdict, fit and count agreed, and both forms of each rotation gave the panel's axes.
- About 130 odd files and options: line endings, encodings, quotes and ditto marks, blank and short rows, repeated headings, odd numbers and class names, the largest labels, and a file pasted in twice.
- Files cut short, given in the wrong order, or reached through a link or a pipe; the report piped back in; and a full or closed output.
- A million panels, as a square and as a strip each way, took 4 to 5 seconds. Ten million, with a layout, took 41 seconds and 7.8 GB.

### Bug: ditto marks can still hide a size class, and an overwarped panel is then accepted
The grid is one panel, with an edge of 1000 mm and a warp of 15 mm:

    corner,x,y,z
    A1,0,0,0
    B1,1000,0,0
    A2,0,1000,0
    B2,1000,1000,15

The classes have ditto marks under `source`, and the `medium` line leaves off the comma before its blank note:

    class,max_edge,max_warp,source,note
    small,500,5,Acme,
    medium,800,8,"
    large,1500,12,",checked
    huge,,30,Acme,

Run `tmp/main grid.csv --classes classes.csv --thickness 8`.

**The right answer** is exit 2 and no report, by rule 6 in NOTES.md. Either slip alone is refused: the short line with `Acme` for the ditto marks, or the ditto marks with the comma put back. With neither, A1 is `large` and is flagged, 3 mm over its limit of 12. This file is strictly valid CSV, and the wording of NOTES.md's rule on ditto marks doesn't cover it, but it's the harm which that rule is there to stop.

**The program** loses the class `large`, accepts A1 as `huge` with a limit of 30, and exits with 0 and no warning.

A layout loses a line in the same way. On a grid of 3 × 3 corners, this one says `1 left open`, and lists B1 as glass:

    panel,shape,without,why,note
    A1,open,,"
    B1,open,,",checked

### For the owner to decide
README.md or NOTES.md names each of these, so they aren't counted as bugs. Unless it says otherwise, each was tried on the grid above with example/classes.csv.

Not yet settled:
- **`--flat` above a class's limit.** With `--flat 20`, A1 stays flagged, as SPEC.md asks, though the ticket would accept it as flat. This is the open question in NOTES.md.
- **The seventh decimal place.** With B2's z at 2.0000004, `--flat 2` says `flat`, though the ticket says "by however little". At 12.0000004, the panel is accepted under a limit of 12. That's far too little to matter to glass.
- **A panel can be reported face down.** If the rows run toward -y, a level panel has a roll of 180° and a jig rotation of (0, 1, 0, 0). That matters if the glass has an inside and an outside.
- **A layout that has lost a line** lists that opening as glass, if its corners are given.

Accepted in earlier tickets, and still giving no warning:
- **A grid that's cut short.** If the last `15` is cut to `1`, A1 is accepted. A grid that loses its last row loses that row's flagged panels. Both exit with 0.
- **A grid in centimetres.** A1 reads as 100 mm with a warp of 1.5, and is accepted.
- **Swapped labels.** Take two level 1000 mm panels side by side, and raise B2 and C2 by 14 mm, so that A1 is flagged. Swap the letters B and C, and both are accepted, though one is now folded back over the other, with a roll of 179°. Swapping two of a triangle's labels turns it face down.
- **A tapered panel's numbering.** README.md's trapezoid is accepted at 10 mm from one end, and flagged at 19.998 mm from the other.
- **The thickness.** A warp of 11 mm is accepted in 19 mm glass, by the same limit as in 8 mm glass.
