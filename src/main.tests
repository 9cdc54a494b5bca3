// These tests run the real main on a simulated machine. The ones here are about the command as a
// whole, and end_to_end/ has a file for each of its features.
import server/scenarios { CommandResult, run_command, start_command, write_file }
import ./end_to_end/answers { example_report, no_plane, refusal }
import ./sample_files { class_file, four_squares, grid_file, layout_file, strip }

const example_roof: Str = embed "../example/roof.csv"
const example_classes: Str = embed "../example/classes.csv"

const example_files: List<(Text, Text)> = [
  ("roof.csv", example_roof),
  ("classes.csv", example_classes),
]

const usual_arguments = "roof.csv --classes classes.csv --thickness 8"

// Runs a whole command line, on a machine that has just these files.
fn run_line(arguments: Str, files: [(Text, Text)] = example_files) -> CommandResult {
  var outcome = CommandResult {}
  scenarios.run(main, autostart: false, () => {
    for (name, text) in files { write_file(name, text) }
    outcome = run_command(arguments)
  })

  outcome
}

// Runs the command on these texts, as roof.csv, classes.csv and layout.csv. What isn't given is the
// example's.
pub fn run(
  grid: Str = example_roof,
  classes: Str = example_classes,
  layout: Str? = none,
  thickness: Str = "8",
  options: Str = "",
) -> CommandResult {
  var arguments = "roof.csv --classes classes.csv --thickness {thickness}"
  var files: List<(Text, Text)> = [("roof.csv", grid), ("classes.csv", classes)]
  if layout is some(text) {
    arguments.add(" --layout layout.csv")
    files.push(("layout.csv", text))
  }

  run_line("{arguments} {options}", files)
}

// Exit codes

test "the example has flagged panels, and exits with 1" with scenarios {
  expect run() == CommandResult { exit_code: 1, stdout: example_report }
}

test "a roof with no flagged panel exits with 0" with scenarios {
  outcome = run(classes: class_file(["any,,35.053"]))
  expect outcome.exit_code == 0
  expect outcome.stdout.starts_with("6 panels of 8 mm glass: 0 flagged, 6 accepted\n")
}

test "a reader that goes away is reported as lost output" with scenarios {
  scenarios.run(main, autostart: false, () => {
    for (name, text) in example_files { write_file(name, text) }
    process = start_command(usual_arguments)
    process.close_output()
    expect process.wait_for_exit(1m) == 3
  })
}

// The command line

test "a bad command line is refused" with scenarios {
  expect run_line("roof.csv --classes classes.csv") == refusal("--thickness is needed (see --help)")
  expect run_line("roof.csv --classes classes.csv --thickness 0")
    == refusal("--thickness must be more than 0 (see --help)")
  expect run_line("wall.csv --classes classes.csv --thickness 8")
    == refusal("wall.csv: no such file or folder")
}

test "a second layout can't drop the first" with scenarios {
  files: List<(Text, Text)> = [
    ("roof.csv", four_squares),
    ("classes.csv", example_classes),
    ("openings.csv", layout_file(["A1,open,"])),
    ("triangles.csv", layout_file(["B2,triangle,C3"])),
  ]
  expect run_line("{usual_arguments} --layout openings.csv --layout triangles.csv", files)
    == refusal("--layout was given twice (see --help)")
}

test "no option can be given twice, even with the same value" with scenarios {
  files = example_files + [("layout.csv", layout_file([]))]
  arguments = "{usual_arguments} --layout layout.csv --flat 2"
  (option, value) = each(
    ("--classes", "classes.csv"),
    ("--thickness", "8"),
    ("--layout", "layout.csv"),
    ("--flat", "2"),
    ("--flat", "3"),
  )
  expect run_line(each("{arguments} {option} {value}", "{option}={value} {arguments}"), files)
    == refusal("{option} was given twice (see --help)")
}

// Which mistake is reported

test "a mistake names its file, and gives no report" with scenarios {
  // Only the last panel is at fault.
  expect run(example_roof.replace("C3,2400,2400,6734.8", "C3,2400,1200,6567.7")) == no_plane("C2")

  mistyped = example_roof.replace("D3", "E3")
  expect run(mistyped) == refusal("roof.csv: corner E1 is missing")
  expect run(mistyped, class_file(["small,1500,12"])) == refusal(
    "classes.csv: class small is the last, so leave its max_edge blank: every length needs a class"
  )
}

test "a mistake in the layout comes before a missing corner, and that before a shape"
    with scenarios {
  // A1 has no plane, and C1 lacks a corner.
  corners = ["A1,1200,0,100"] + strip[1..7]
  expect run(grid_file(corners), layout: layout_file(["B1,open,", "B1,open,"]))
    == refusal("layout.csv: place B1 is listed twice, on line 3")
  expect run(grid_file(corners), layout: layout_file(["B1,open,"]))
    == refusal("roof.csv: corner D2 is missing")
  expect run(grid_file(corners), layout: layout_file(["C1,open,"])) == no_plane("A1")
}
