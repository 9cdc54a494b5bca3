// These tests run the real main on a simulated machine. The ones here are about the command as a
// whole, and end_to_end/ has a file for each of its features.
import server/scenarios { CommandResult, run_command, start_command, write_file }
import ./end_to_end/answers { example_report, no_plane, refusal, report_of }
import ./sample_files { class_file, four_squares, grid_file, layout_file, square, strip }

const example_roof: Str = embed "../example/roof.csv"
const example_classes: Str = embed "../example/classes.csv"

const example_files: List<(Text, Text)> = [
  ("roof.csv", example_roof),
  ("classes.csv", example_classes),
]

const usual_arguments = "roof.csv --classes classes.csv --thickness 8"

// Runs a whole command line, on a machine that has just these files.
fn run_line(arguments: Str, files: [(Text, Text)] = example_files) -> CommandResult {
  var outcome = CommandResult {}
  scenarios.run(main, autostart: false, () => {
    for (name, text) in files { write_file(name, text) }
    outcome = run_command(arguments)
  })

  outcome
}

// Runs the command on these texts, as roof.csv, classes.csv and layout.csv. What isn't given is the
// example's.
pub fn run(
  grid: Str = example_roof,
  classes: Str = example_classes,
  layout: Str? = none,
  thickness: Str = "8",
  options: Str = "",
) -> CommandResult {
  var arguments = "roof.csv --classes classes.csv --thickness {thickness}"
  var files: List<(Text, Text)> = [("roof.csv", grid), ("classes.csv", classes)]
  if layout is some(text) {
    arguments.add(" --layout layout.csv")
    files.push(("layout.csv", text))
  }

  run_line("{arguments} {options}", files)
}

// Exit codes

test "the example has flagged panels, and exits with 1" with scenarios {
  expect run() == CommandResult { exit_code: 1, stdout: example_report }
}

test "a roof with no flagged panel exits with 0" with scenarios {
  outcome = run(classes: class_file(["any,,35.053"]))
  expect outcome.exit_code == 0
  expect outcome.stdout.starts_with("6 panels of 8 mm glass: 0 flagged, 6 accepted\n")
}

test "a reader that goes away is reported as lost output" with scenarios {
  scenarios.run(main, autostart: false, () => {
    for (name, text) in example_files { write_file(name, text) }
    process = start_command(usual_arguments)
    process.close_output()
    expect process.wait_for_exit(1m) == 3
  })
}

// Whole reports

test "files are read as a CAD program and a spreadsheet export them" with scenarios {
  grid = "\u{feff}Z, Corner ,note,X,Y\r\n1.35E+01,B2,ridge,1.2e3,1200\r\n,,,,\r\n0,A2,,0,1199.9999999999998\r\n6.1E-17,A1,,0,0\r\n0,B1,,1200,0"
  classes = "\u{feff} Max_Edge ,unit,MAX_WARP,Class,unit\r\n\" 1500.000 \",mm,12.000,small,mm\r\n,mm,30.000,large,mm\r\n"
  expect run(grid, classes, thickness: "10.76") == report_of(
    1,
    "1 panel of 10.76 mm glass: 1 flagged, 0 accepted",
    """
      Flagged
      panel  class  edge    warp   limit   over  warp/t    yaw  pitch   roll     jig_w     jig_x     jig_y     jig_z
      A1     small  1200  13.500  12.000  1.500    1.25  0.000  0.000  0.000  1.000000  0.000000  0.000000  0.000000

      Accepted
      none
      """,
  )
}

test "a wall whose first edge is vertical has no roll" with scenarios {
  corners = ["A1,0,0,0", "B1,0,0,3000", "A2,-1000,0,0", "B2,-1000,16,3000"]
  expect run(grid_file(corners)) == report_of(
    0,
    "1 panel of 8 mm glass: 0 flagged, 1 accepted",
    """
      Flagged
      none

      Accepted
      panel  class  edge    warp   limit  warp/t     yaw    pitch   roll     jig_w     jig_x      jig_y     jig_z
      A1     large  3000  16.000  30.000    2.00  90.000  -90.000  0.000  0.500000  0.500000  -0.500000  0.500000
      """,
  )
}

// The command line

test "a bad command line is refused" with scenarios {
  expect run_line("roof.csv --classes classes.csv") == refusal("--thickness is needed (see --help)")
  expect run_line("roof.csv --classes classes.csv --thickness 0")
    == refusal("--thickness must be more than 0 (see --help)")
  expect run_line("wall.csv --classes classes.csv --thickness 8")
    == refusal("wall.csv: no such file or folder")
}

test "a second layout can't drop the first" with scenarios {
  files: List<(Text, Text)> = [
    ("roof.csv", four_squares),
    ("classes.csv", example_classes),
    ("openings.csv", layout_file(["A1,open,"])),
    ("triangles.csv", layout_file(["B2,triangle,C3"])),
  ]
  expect run_line("{usual_arguments} --layout openings.csv --layout triangles.csv", files)
    == refusal("--layout was given twice (see --help)")
}

test "no option can be given twice, even with the same value" with scenarios {
  files = example_files + [("layout.csv", layout_file([]))]
  arguments = "{usual_arguments} --layout layout.csv --flat 2"
  (option, value) = each(
    ("--classes", "classes.csv"),
    ("--thickness", "8"),
    ("--layout", "layout.csv"),
    ("--flat", "2"),
    ("--flat", "3"),
  )
  expect run_line(each("{arguments} {option} {value}", "{option}={value} {arguments}"), files)
    == refusal("{option} was given twice (see --help)")
}

// Which mistake is reported

test "a mistake names its file, and gives no report" with scenarios {
  // Only the last panel is at fault.
  expect run(example_roof.replace("C3,2400,2400,6734.8", "C3,2400,1200,6567.7")) == no_plane("C2")

  mistyped = example_roof.replace("D3", "E3")
  expect run(mistyped) == refusal("roof.csv: corner E1 is missing")
  expect run(mistyped, class_file(["small,1500,12"])) == refusal(
    "classes.csv: class small is the last, so leave its max_edge blank: every length needs a class"
  )
}

test "a missing column is named with its file and its line" with scenarios {
  expect run("corner,x,y\nA1,0,0\nB1,1000,0\nA2,0,1000\nB2,1000,1000\n")
    == refusal("roof.csv: z: there's no column with this name, on line 2")
  expect run(square, layout: "A1,triangle,B2\n")
    == refusal("layout.csv: panel: there's no column with this name, on line 1")
}

test "a missing grid or class file comes first, then the classes, and then the grid"
    with scenarios {
  arguments = "{usual_arguments} --layout plan.csv"
  expect run_line(arguments, []) == refusal("roof.csv: no such file or folder")
  expect run_line(arguments, [("roof.csv", grid_file(["a1,0,0,0"]))])
    == refusal("classes.csv: no such file or folder")

  options = "--layout plan.csv"
  expect run(grid_file(["a1,0,0,0"]), class_file([]), options: options)
    == refusal("classes.csv: there are no size classes")
  expect run(grid_file(["a1,0,0,0"]), options: options)
    == refusal(`roof.csv: "a1" isn't a label such as A1 or AB12, on line 2`)
  expect run(grid_file(["A1,0,0,0"]), options: options)
    == refusal("roof.csv: a grid needs at least two columns and two rows of corners")
}

test "a rectangle that's too large comes after a missing layout, and before its lines"
    with scenarios {
  grid = square + "B10000002,0,0,0\n"
  expect run(grid, options: "--layout plan.csv") == refusal("plan.csv: no such file or folder")
  expect run(grid, layout: layout_file(["A1,round,"])) == refusal(
    "roof.csv: the rectangle from A1 to B10000002 has over 10,000,000 places, so look for a mistyped label"
  )
}

test "a mistake in the layout comes before a missing corner, and that before a shape"
    with scenarios {
  // A1 has no plane, and C1 lacks a corner.
  corners = ["A1,1200,0,100"] + strip[1..7]
  expect run(grid_file(corners), layout: layout_file(["B1,open,", "B1,open,"]))
    == refusal("layout.csv: place B1 is listed twice, on line 3")
  expect run(grid_file(corners), layout: layout_file(["B1,open,"]))
    == refusal("roof.csv: corner D2 is missing")
  expect run(grid_file(corners), layout: layout_file(["C1,open,"])) == no_plane("A1")
}
