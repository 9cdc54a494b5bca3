// These tests run the real main on a simulated machine.
import server/scenarios { CommandResult, run_command, start_command, write_file }
import ./end_to_end/answers {
  example_report, no_plane, not_convex, refusal, report_of, unclosed_quote,
}
import ./samples { class_file, grid_file, layout_file }

const example_roof: Str = embed "../example/roof.csv"
const example_classes: Str = embed "../example/classes.csv"

const example_files: List<(Text, Text)> = [
  ("roof.csv", example_roof),
  ("classes.csv", example_classes),
]

const usual_arguments = "roof.csv --classes classes.csv --thickness 8"

// Runs a whole command line, on a machine that has just these files.
fn run_line(arguments: Str, files: [(Text, Text)] = example_files) -> CommandResult {
  var outcome = CommandResult {}
  scenarios.run(main, autostart: false, () => {
    for (name, text) in files { write_file(name, text) }
    outcome = run_command(arguments)
  })

  outcome
}

// Runs the command on these texts, as roof.csv, classes.csv and layout.csv. What isn't given is the
// example's.
pub fn run(
  grid: Str = example_roof,
  classes: Str = example_classes,
  layout: Str? = none,
  thickness: Str = "8",
  options: Str = "",
) -> CommandResult {
  var arguments = "roof.csv --classes classes.csv --thickness {thickness}"
  var files: List<(Text, Text)> = [("roof.csv", grid), ("classes.csv", classes)]
  if layout is some(text) {
    arguments.add(" --layout layout.csv")
    files.push(("layout.csv", text))
  }

  run_line("{arguments} {options}", files)
}

test "the example has flagged panels, and exits with 1" with scenarios {
  expect run() == CommandResult { exit_code: 1, stdout: example_report }
}

test "a roof with no flagged panel exits with 0" with scenarios {
  outcome = run(classes: class_file(["any,,35.053"]))
  expect outcome.exit_code == 0
  expect outcome.stdout.starts_with("6 panels of 8 mm glass: 0 flagged, 6 accepted\n")
}

test "a panel far from the origin is flagged for a warp in its last digits" with scenarios {
  level = "999999999900"
  grid = "corner,x,y,z\nA1,0,0,{level}\nB1,1000,0,{level}\nA2,0,1000,{level}\nB2,1000,1000,999999999912.5000401"
  outcome = run(grid, class_file(["any,,12.5"]))
  expect outcome.exit_code == 1
  expect outcome.stdout.contains("A1     any    1000  12.501  12.500  0.001")
}

test "a bad command line is refused" with scenarios {
  expect run_line("roof.csv --classes classes.csv") == refusal("--thickness is needed (see --help)")
  expect run_line("roof.csv --classes classes.csv --thickness 0")
    == refusal("--thickness must be more than 0 (see --help)")
  expect run_line("wall.csv --classes classes.csv --thickness 8")
    == refusal("wall.csv: no such file or folder")
}

test "a second layout can't drop the first" with scenarios {
  files: List<(Text, Text)> = [
    ("roof.csv", four_squares),
    ("classes.csv", example_classes),
    ("openings.csv", layout_file(["A1,open,"])),
    ("triangles.csv", layout_file(["B2,triangle,C3"])),
  ]
  expect run_line("{usual_arguments} --layout openings.csv --layout triangles.csv", files)
    == refusal("--layout was given twice (see --help)")
}

test "no option can be given twice, even with the same value" with scenarios {
  files = example_files + [("layout.csv", layout_file([]))]
  arguments = "{usual_arguments} --layout layout.csv --flat 2"
  (option, value) = each(
    ("--classes", "classes.csv"),
    ("--thickness", "8"),
    ("--layout", "layout.csv"),
    ("--flat", "2"),
    ("--flat", "3"),
  )
  expect run_line(each("{arguments} {option} {value}", "{option}={value} {arguments}"), files)
    == refusal("{option} was given twice (see --help)")
}

test "a mistake names its file, and gives no report" with scenarios {
  // Only the last panel is at fault.
  expect run(example_roof.replace("C3,2400,2400,6734.8", "C3,2400,1200,6567.7")) == no_plane("C2")

  mistyped = example_roof.replace("D3", "E3")
  expect run(mistyped) == refusal("roof.csv: corner E1 is missing")
  expect run(mistyped, class_file(["small,1500,12"])) == refusal(
    "classes.csv: class small is the last, so leave its max_edge blank: every length needs a class"
  )
}

test "ditto marks in a note can't hide a size class" with scenarios {
  // The panel is medium and 5 mm over its limit, but it would pass as large.
  grid = grid_file(["A1,0,0,0", "B1,2000,0,0", "A2,0,2000,0", "B2,2000,2000,25"])
  classes = """
    class,max_edge,max_warp,glass
    tiny,500,4,toughened
    small,1500,12,"
    medium,2500,20,"
    large,,30,laminated
    """
  expect run(grid, classes) == unclosed_quote("classes.csv", 3)
}

// One level square of 1000 mm, with a warp of 15 mm.
const warped_square = "corner,x,y,z\nA1,0,0,0\nB1,1000,0,0\nA2,0,1000,0\nB2,1000,1000,15\n"

const four_squares = """
  corner,x,y,z
  A1,0,0,0
  B1,1000,0,0
  C1,2000,0,0
  A2,0,1000,0
  B2,1000,1000,0
  C2,2000,1000,0
  A3,0,2000,0
  B3,1000,2000,0
  C3,2000,2000,0
  """

test "ditto marks can't hide a size class after a short line" with scenarios {
  classes = """
    class,max_edge,max_warp,source,note
    small,500,5,Acme,
    medium,800,8,"
    large,1500,12,",checked
    huge,,30,Acme,
    """
  expect run(warped_square, classes) == unclosed_quote("classes.csv", 3)
}

test "ditto marks can't hide a size class after a lone CR" with scenarios {
  classes = "class,max_edge,max_warp,source\nsmall,500,5,Acme\nmedium,800,8,\"\rlarge,1500,12,\"\nhuge,,30,Acme\n"
  expect run(warped_square, classes) == unclosed_quote("classes.csv", 3)
}

test "a stray quote in a heading can't hide a layout's openings" with scenarios {
  layout = """
    panel,shape,without,why,"note
    B2,open,,hatch,checked
    A1,open,,vent 24",checked
    """
  expect run(four_squares, layout: layout) == unclosed_quote("layout.csv", 1)
}

test "a class that's commented out can't accept a panel" with scenarios {
  classes = class_file(["# small,1200,20", "small,1500,12", "medium,2500,20", "large,,30"])
  expect run(warped_square, classes) == refusal("classes.csv: class: can't begin with #, on line 2")
}

test "a max_edge may show three places, to suit max_warp" with scenarios {
  classes = class_file(["small,800.000,8.000", "medium#2,1500.000,12.000", "large,,30.000"])
  corners = [
    "A1,0,0,0", "B1,800,0,0", "C1,2300,0,0", "D1,3801,0,0", "A2,0,800,0", "B2,800,800,10",
    "C2,2300,800,0", "D2,3801,800,14",
  ]
  expect run(grid_file(corners), classes) == report_of(
    1,
    "3 panels of 8 mm glass: 1 flagged, 2 accepted",
    """
      Flagged
      panel  class  edge    warp  limit   over  warp/t    yaw  pitch   roll     jig_w     jig_x     jig_y     jig_z
      A1     small   800  10.000  8.000  2.000    1.25  0.000  0.000  0.000  1.000000  0.000000  0.000000  0.000000

      Accepted
      panel  class     edge    warp   limit  warp/t    yaw  pitch   roll     jig_w     jig_x     jig_y     jig_z
      B1     medium#2  1500  10.000  12.000    1.25  0.000  0.000  0.716  0.999980  0.006250  0.000000  0.000000
      C1     large     1501  14.000  30.000    1.75  0.000  0.000  0.000  1.000000  0.000000  0.000000  0.000000
      """,
  )
}

test "a max_edge of 2.000 may mean 2000, so it's refused" with scenarios {
  expect run(warped_square, class_file(["small,1.000,12", "medium,2.000,20", "large,,30"]))
    == refusal("classes.csv: max_edge: must be a whole number, on line 2")
}

test "a row of quoted spaces is blank, in every file" with scenarios {
  blank = `" "," "," "," "`
  grid = [
    "corner,x,y,z",
    "A1,0,0,0",
    "B1,1000,0,0",
    "C1,2000,0,0",
    blank,
    "A2,0,1000,0",
    "B2,1000,1000,14",
    "C2,2000,1000,0",
  ]
  classes = [
    "class,max_edge,max_warp,note",
    `small,1500,12,"Acme, Unit 4, Mill Lane, Leeds"`,
    `" ","",," "`,
    `medium,2500,20,""""`,
    `large,,30,""""`,
  ]
  layout = ["panel,shape,without,note", blank, `B1,open,,"vent, 24"""`]
  ending = "\r\n"
  outcome =
    run(grid.join(ending) + ending, classes.join(ending) + ending, layout.join(ending) + ending)
  expect outcome == report_of(
    1,
    "1 panel of 8 mm glass: 1 flagged, 0 accepted; 1 left open",
    """
      Flagged
      panel  class  shape  edge    warp   limit   over  warp/t    yaw  pitch   roll     jig_w     jig_x     jig_y     jig_z
      A1     small  quad   1000  14.000  12.000  2.000    1.75  0.000  0.000  0.000  1.000000  0.000000  0.000000  0.000000

      Accepted
      none
      """,
  )
}

const strip = [
  "A1,0,0,0", "B1,1200,0,100", "C1,2400,0,150", "D1,3600,0,100",
  "A2,0,1200,50", "B2,1200,1200,158", "C2,2400,1200,248", "D2,3600,1200,188",
]

test "an opening has no row, and is counted in the summary" with scenarios {
  expect run(grid_file(strip), layout: layout_file(["B1,open,"])) == report_of(
    0,
    "2 panels of 8 mm glass: 0 flagged, 2 accepted; 1 left open",
    """
      Flagged
      none

      Accepted
      panel  class  shape  edge   warp   limit  warp/t    yaw   pitch   roll     jig_w     jig_x      jig_y      jig_z
      A1     small  quad   1205  7.966  12.000    1.00  0.000  -4.764  2.378  0.998921  0.020730  -0.041550   0.000862
      C1     small  quad   1204  9.959  12.000    1.24  0.000   2.386  4.665  0.998955  0.040688   0.020803  -0.000847
      """,
  )
}

const ragged = [
  "C1,2400,0,300", "D1,3600,0,330", "B2,1200,1200,180", "C2,2400,1200,340", "D2,3600,1200,380",
  "B3,1200,2400,200", "C3,2400,2400,375", "D3,3600,2400,420", "B4,1200,3600,230",
  "C4,2400,3600,400", "D4,3600,3600,470",
]

test "a ragged roof needs no corners where it has no glass" with scenarios {
  expect run(grid_file(ragged), layout: layout_file(["A1:A3,open,", "B1,triangle,B1"]))
    == report_of(
      1,
      "6 panels of 8 mm glass: 2 flagged, 4 accepted; 3 left open",
      """
        Flagged
        panel  class  shape  edge    warp   limit    over  warp/t    yaw   pitch   roll     jig_w     jig_x      jig_y     jig_z
        B2     small  quad   1213  14.867  12.000   2.867    1.86  0.000  -7.595  0.946  0.997771  0.008241  -0.066225  0.000547
        C3     small  quad   1202  24.978  12.000  12.978    3.12  0.000  -2.148  1.193  0.999770  0.010406  -0.018739  0.000195

        Accepted
        panel  class   shape     edge   warp   limit  warp/t    yaw   pitch   roll     jig_w     jig_x      jig_y     jig_z
        B1     medium  triangle  1701  0.000  20.000    0.00  0.000  -7.595  1.892  0.997669  0.016477  -0.066218  0.001094
        C1     small   quad      1201  9.992  12.000    1.25  0.000  -1.432  1.909  0.999783  0.016653  -0.012495  0.000208
        C2     small   quad      1201  4.996  12.000    0.62  0.000  -1.909  1.670  0.999755  0.014569  -0.016658  0.000243
        B3     small   quad      1213  4.947  12.000    0.62  0.000  -8.297  1.417  0.997304  0.012334  -0.072337  0.000895
        """,
    )
}

test "a triangle may be without any of its place's corners" with scenarios {
  corners = ["B1,1200,0,0", "A2,0,1200,0", "B2,1200,1200,400", "C2,3600,1200,0", "B3,1200,2100,0"]
  layout = ["A1,triangle,A1", "B1,triangle,C1", "A2,triangle,A3", "B2,triangle,C3"]
  expect run(grid_file(corners), layout: layout_file(layout)) == report_of(
    0,
    "4 panels of 8 mm glass: 0 flagged, 4 accepted; 0 left open",
    """
      Flagged
      none

      Accepted
      panel  class   shape     edge   warp   limit  warp/t    yaw    pitch     roll     jig_w      jig_x      jig_y      jig_z
      A1     medium  triangle  1697  0.000  20.000    0.00  0.000  -18.435   17.548  0.975536   0.150571  -0.158308   0.024434
      B1     large   triangle  2683  0.000  30.000    0.00  0.000    9.462   18.201  0.984048   0.157626   0.081442  -0.013046
      A2     small   triangle  1500  0.000  12.000    0.00  0.000  -18.435  -22.862  0.967508  -0.195629  -0.157005  -0.031746
      B2     large   triangle  2563  0.000  30.000    0.00  0.000    9.462  -23.673  0.975403  -0.204417   0.080727   0.016918
      """,
  )
}

test "a dome's crown may be its first row, as a block of triangles" with scenarios {
  corners = [
    "A1,0,0,900", "B1,0,0,900", "C1,0,0,900", "A2,0,1400,700", "B2,700,1212,700",
    "C2,1212,700,700", "A3,0,2600,200", "B3,1300,2252,200", "C3,2252,1300,225",
  ]
  expect run(grid_file(corners), layout: layout_file(["A1:B1,triangle,B1"])) == report_of(
    1,
    "4 panels of 8 mm glass: 1 flagged, 3 accepted; 0 left open",
    """
      Flagged
      panel  class  shape  edge    warp   limit    over  warp/t      yaw  pitch     roll     jig_w      jig_x     jig_y      jig_z
      B2     small  quad   1347  22.958  12.000  10.958    2.87  -45.000  0.000  -23.324  0.904808  -0.186750  0.077354  -0.374784

      Accepted
      panel  class  shape     edge   warp   limit  warp/t      yaw  pitch     roll     jig_w      jig_x     jig_y      jig_z
      A1     small  triangle  1414  0.000  12.000    0.00  -15.033  0.000   -8.414  0.988736  -0.072731  0.009597  -0.130461
      B1     small  triangle  1414  0.000  12.000    0.00  -45.000  0.000   -8.415  0.921390  -0.067782  0.028076  -0.381652
      A2     small  quad      1346  0.438  12.000    0.05  -15.033  0.000  -23.337  0.970919  -0.200510  0.026457  -0.128111
      """,
  )
}

test "a corner that a pane uses is never taken for an opening" with scenarios {
  expect run(grid_file(ragged[..10]), layout: layout_file(["A1:A3,open,", "B1,triangle,B1"]))
    == refusal("roof.csv: corner D4 is missing")
}

test "a place can't be listed again, even with the same shape" with scenarios {
  expect run(grid_file(ragged), layout: layout_file(["A1:A3,open,", "B1,triangle,B1", "A2,open,"]))
    == refusal("layout.csv: place A2 is listed twice, on line 4")
}

test "a mistake in the layout names its file" with scenarios {
  expect run(grid_file(strip), layout: layout_file(["C1:D1,open,"]))
    == refusal("layout.csv: place D1 is outside the grid, on line 2")
  expect run(grid_file(strip), layout: layout_file(["A1:C1,open,"]))
    == refusal("layout.csv: every place is open, which leaves no glass")
  expect run(grid_file(strip), options: "--layout plan.csv")
    == refusal("plan.csv: no such file or folder")
}

test "a mistake in the layout comes before a missing corner, and that before a shape"
    with scenarios {
  // A1 has no plane, and C1 lacks a corner.
  corners = ["A1,1200,0,100"] + strip[1..7]
  expect run(grid_file(corners), layout: layout_file(["B1,open,", "B1,open,"]))
    == refusal("layout.csv: place B1 is listed twice, on line 3")
  expect run(grid_file(corners), layout: layout_file(["B1,open,"]))
    == refusal("roof.csv: corner D2 is missing")
  expect run(grid_file(corners), layout: layout_file(["C1,open,"])) == no_plane("A1")
}

test "a corner that no pane uses still needs a valid line" with scenarios {
  expect run(grid_file(["A1,0,0,?"] + strip[1..]), layout: layout_file(["A1,open,"]))
    == refusal(`roof.csv: "?" isn't a number of millimetres from -1e12 to 1e12, on line 2`)
}

test "with a layout, a mistyped label is refused before any place is opened" with scenarios {
  corners = strip[..] + ["D3333335,0,0,0"]
  expect run(grid_file(corners), layout: layout_file(["A2:C3333334,open,", "A1,round,"]))
    == refusal(
      "roof.csv: the rectangle from A1 to D3333335 has over 10,000,000 places, so look for a mistyped label"
    )
  expect run(grid_file(corners)) == refusal("roof.csv: corner A3 is missing")
}

test "a reader that goes away is reported as lost output" with scenarios {
  scenarios.run(main, autostart: false, () => {
    for (name, text) in example_files { write_file(name, text) }
    process = start_command(usual_arguments)
    process.close_output()
    expect process.wait_for_exit(1m) == 3
  })
}
