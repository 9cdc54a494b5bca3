# Reviews

## 2027-01-07, of 4c12a8d
One bug, which needs an unusual file. There was no wrong figure or verdict for well-formed files, and no panic.

### What was tried
- 6,000 random roofs (122,606 panels) against a separate model in exact fractions, with and without triangles, openings and `--flat`. They had walls at and near ±90° of pitch, edges and warps at their limits, and coordinates near 10¹². Every class, edge, warp, verdict, fit and count agreed, and both forms of each rotation gave the panel's axes.
- About 130 odd files and options: line endings, encodings, quotes and ditto marks, blank and short rows, repeated headings, odd numbers and class names, the largest labels, and a file pasted in twice.
- Files cut short, given in the wrong order, or reached through a link or a pipe; the report piped back in; and a full or closed output.
- A million panels, as a square and as a strip each way, took 4 to 5 seconds. Ten million, with a layout, took 41 seconds and 7.8 GB.

### Bug: ditto marks can still hide a size class, and an overwarped panel is then accepted
The grid is one panel, with an edge of 1000 mm and a warp of 15 mm:

    corner,x,y,z
    A1,0,0,0
    B1,1000,0,0
    A2,0,1000,0
    B2,1000,1000,15

The classes have ditto marks under `source`, and the `medium` line leaves off the comma before its blank note:

    class,max_edge,max_warp,source,note
    small,500,5,Acme,
    medium,800,8,"
    large,1500,12,",checked
    huge,,30,Acme,

Run `tmp/main grid.csv --classes classes.csv --thickness 8`.

**The right answer** is exit 2 and no report, by rule 6 in NOTES.md. Either slip alone is refused: the short line with `Acme` for the ditto marks, or the ditto marks with the comma put back. With neither, A1 is `large` and is flagged, 3 mm over its limit of 12. This file is strictly valid CSV, and the wording of NOTES.md's rule on ditto marks doesn't cover it, but it's the harm which that rule is there to stop.

**The program** loses the class `large`, accepts A1 as `huge` with a limit of 30, and exits with 0 and no warning.

A layout loses a line in the same way. On a grid of 3 × 3 corners, this one says `1 left open`, and lists B1 as glass:

    panel,shape,without,why,note
    A1,open,,"
    B1,open,,",checked

### For the owner to decide
README.md or NOTES.md names each of these, so they aren't counted as bugs. Unless it says otherwise, each was tried on the grid above with example/classes.csv.

Not yet settled:
- **`--flat` above a class's limit.** With `--flat 20`, A1 stays flagged, as SPEC.md asks, though the ticket would accept it as flat. This is the open question in NOTES.md.
- **The seventh decimal place.** With B2's z at 2.0000004, `--flat 2` says `flat`, though the ticket says "by however little". At 12.0000004, the panel is accepted under a limit of 12. That's far too little to matter to glass.
- **A panel can be reported face down.** If the rows run toward -y, a level panel has a roll of 180° and a jig rotation of (0, 1, 0, 0). That matters if the glass has an inside and an outside.
- **A layout that has lost a line** lists that opening as glass, if its corners are given.

Accepted in earlier tickets, and still giving no warning:
- **A grid that's cut short.** If the last `15` is cut to `1`, A1 is accepted. A grid that loses its last row loses that row's flagged panels. Both exit with 0.
- **A grid in centimetres.** A1 reads as 100 mm with a warp of 1.5, and is accepted.
- **Swapped labels.** Take two level 1000 mm panels side by side, and raise B2 and C2 by 14 mm, so that A1 is flagged. Swap the letters B and C, and both are accepted, though one is now folded back over the other, with a roll of 179°. Swapping two of a triangle's labels turns it face down.
- **A tapered panel's numbering.** README.md's trapezoid is accepted at 10 mm from one end, and flagged at 19.998 mm from the other.
- **The thickness.** A warp of 11 mm is accepted in 19 mm glass, by the same limit as in 8 mm glass.

## 2027-01-07, a second review, of 0c51ce0
The code is the same as above, and that bug is still there. This review found two more ways to lose a line without warning. Both are close to that bug, and each needs two slips in one file. There was no wrong figure or verdict for well-formed files, and no panic.

### What was tried
- 6,000 random layouts, most of them with mistakes or missing corners, and with blank rows and notes of several lines. Each refusal named the mistake, place and line that a separate model did.
- 20,000 class files and layouts with stray quotes and ditto marks in ignored columns, where no line is short. Only those with a stray quote in a layout's heading lost a line (bug 2).
- 60 roofs, each turned and mirrored 48 ways and moved by up to 10¹² mm. No figure or verdict changed, and both forms of each rotation turned with the roof.
- About 130 odd spellings of `max_edge`, `max_warp`, headings, line breaks and options.
- Large input of odd shapes: an unclosed quote or CR endings in a million lines, a million blank rows, 500,000 columns, 200,000 classes and a coordinate of 20 million digits. The slowest was a million panels with 6,000 classes, at 18 seconds.
- Slow and non-blocking pipes, a limit on the report file's size, and file names that aren't UTF-8.

### Bug 1: ditto marks hide a size class if a lone CR ends the line between them
Use the first review's grid of one panel. Every line of these classes has all of its cells, but the `medium` line ends in a CR, as on an old Mac, and the others in LF:

    printf 'class,max_edge,max_warp,source\nsmall,500,5,Acme\nmedium,800,8,"\rlarge,1500,12,"\nhuge,,30,Acme\n' > classes.csv
    tmp/main grid.csv --classes classes.csv --thickness 8

**The right answer** is exit 2 and no report, by rule 6 in NOTES.md and its rule on ditto marks. The file is refused with an LF for the CR, or with `Acme` for the ditto marks. A1 belongs in `large`, where it's 3 mm over its limit.

**The program** loses `large`, accepts A1 as `huge` with a limit of 30, and exits with 0. Such a file will be rare, since a CR anywhere outside quotes is refused.

### Bug 2: a stray quote in a layout's heading can hide all of its lines
Use a level grid of 3 × 3 corners, 1000 mm apart, with example/classes.csv. This layout has a stray quote in a heading, and an inch mark in an earlier column of its last line:

    panel,shape,without,why,"note
    B2,open,,hatch,checked
    A1,open,,vent 24",checked

**The right answer** is exit 2 and no report, by the same two rules: the quote runs over three lines that each have enough commas to be a row. Either quote alone is refused, and so are both if they're in the same column. With neither, the summary is `2 panels of 8 mm glass: 0 flagged, 2 accepted; 2 left open`.

**The program** says `4 panels of 8 mm glass: 0 flagged, 4 accepted; 0 left open`, lists both openings as glass, and exits with 0.

### For the owner to decide
These are in addition to the first review's list. Each follows the documents, or could fairly be wanted. Unless it says otherwise, each was tried on the first review's grid with example/classes.csv.

These give no warning:
- **`--layout` given twice** drops the first file, as NOTES.md says of any option. With the openings in one file and the triangles in a second, the openings are listed as glass. A value that's overridden isn't checked either, so `--flat abc --flat 2` runs.
- **More warp can get a panel accepted,** since warp lengthens its edges. A square of 1500.4 mm is `small` and flagged with a warp of 13 or 17 mm. With 18 or 19 mm, its edge rounds to 1501, and it's accepted as `medium`.
- **A class that's commented out still counts.** With `# small,1200,20` above `small,1500,12`, A1 is accepted, in a class named `# small`.
- **A class file that has lost a line** gives those panels the next class's limit. Without `small`, A1 is accepted as `medium`.
- **A decimal comma can spill into an ignored column.** Under `corner,x,y,z,note`, the line `B2,1000,1000,12,9` has a z of 12, and A1 is accepted. With no `note` column, it's refused.

These are refused, though the user has made no real mistake:
- **A `max_edge` of `1500.000`** "must be a whole number", though `1500.0`, `1500.00` and `1500.0000` are read. A sheet that's formatted to `max_warp`'s three places would have it.
- **A last column that's all open needs a corner,** since the rectangle ends at the furthest one. On the grid of 3 × 3 corners, `C1:C2,open,` is "outside", though README.md's ragged roof leaves out all of column A's corners.
- **A note of two lines with several commas,** such as an address, is taken for a ditto mark. A row whose cells are all `" "` isn't skipped as blank.
