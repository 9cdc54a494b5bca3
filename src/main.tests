// These tests run the real main on a simulated machine.
import server/scenarios { CommandResult, run_command, start_command, write_file }

const example_roof: [u8] = embed "../example/roof.csv"
const example_classes: [u8] = embed "../example/classes.csv"
const example_report: [u8] = embed "../example/report.txt"
const usual_arguments = "roof.csv --classes classes.csv --thickness 8"

fn with_example(scene: fn()) {
  scenarios.run(main, autostart: false, () => {
    write_file("roof.csv", example_roof)
    write_file("classes.csv", example_classes)
    scene()
  })
}

fn refusal(message: Str) -> CommandResult {
  CommandResult { exit_code: 2, stderr: "glazefit: {message}\n" }
}

test "the example has flagged panels, and exits with 1" with scenarios {
  with_example(() => {
    expect run_command(usual_arguments)
      == CommandResult { exit_code: 1, stdout: example_report.utf8_lossy() }
  })
}

test "a roof with no flagged panel exits with 0" with scenarios {
  with_example(() => {
    write_file("classes.csv", "class,max_edge,max_warp\nany,,35.053\n")
    run = run_command(usual_arguments)
    expect run.exit_code == 0
    expect run.stdout.starts_with("6 panels of 8 mm glass: 0 flagged, 6 accepted\n")
  })
}

test "a bad command line is refused" with scenarios {
  with_example(() => {
    expect run_command("roof.csv --classes classes.csv")
      == refusal("--thickness is needed (see --help)")
    expect run_command("roof.csv --classes classes.csv --thickness 0")
      == refusal("--thickness must be more than 0 (see --help)")
    expect run_command("wall.csv --classes classes.csv --thickness 8")
      == refusal("wall.csv: no such file or folder")
  })
}

test "a mistake names its file, and gives no report" with scenarios {
  with_example(() => {
    // Only the last panel is at fault.
    write_file("roof.csv", example_roof.replace("C3,2400,2400,6734.8", "C3,2400,1200,6567.7"))
    expect run_command(usual_arguments)
      == refusal("roof.csv: panel C2 has no plane, because its first three corners are on one line")

    write_file("roof.csv", example_roof.replace("D3", "E3"))
    expect run_command(usual_arguments) == refusal("roof.csv: corner E1 is missing")

    write_file("classes.csv", "class,max_edge,max_warp\nsmall,1500,12\n")
    expect run_command(usual_arguments) == refusal(
      "classes.csv: class small is the last, so leave its max_edge blank: every length needs a class"
    )
  })
}

test "a reader that goes away is reported as lost output" with scenarios {
  with_example(() => {
    process = start_command(usual_arguments)
    process.close_output()
    expect process.wait_for_exit(1m) == 3
  })
}

// How far a corner is from its place on a lattice of 1000 mm squares.
type Shift = Int where -40 <= it <= 40
type Limit = Int where 0 <= it <= 80
type Side = Int where 2 <= it <= 4
type ModelPoint = [i128; 3]

fn model_offset(a: ModelPoint, b: ModelPoint) -> ModelPoint {
  [b[0] - a[0], b[1] - a[1], b[2] - a[2]]
}

fn model_length(a: ModelPoint, b: ModelPoint) -> F64 {
  [x, y, z] = model_offset(a, b)
  F64(x * x + y * y + z * z).sqrt()
}

// Returns whether a panel is flagged, and the cells of its row up to the limit or the excess.
fn model_row(
  name: Str,
  around: [ModelPoint; 4],
  small_limit: Limit,
  large_limit: Limit,
) -> (Bool, Text) {
  edge = [0, 1, 2, 3]
    .map(i => model_length(around[i], around[(i + 1) % 4]).round())
    .sorted_by(length => length)[3]
  (class, limit) = if edge <= 1020.0 { ("small", small_limit) } else { ("large", large_limit) }

  // The plane through three corners is ax + by + cz = 0, with the first of them as the origin.
  [ux, uy, uz] = model_offset(around[0], around[1])
  [vx, vy, vz] = model_offset(around[0], around[3])
  [x, y, z] = model_offset(around[0], around[2])
  (a, b, c) = (uy * vz - uz * vy, uz * vx - ux * vz, ux * vy - uy * vx)
  height = (a * x + b * y + c * z) * 1000
  micrometres = (1_000_000).partition_point(n => height * height > (a * a + b * b + c * c) * n * n)

  cells = "{name} {class} {edge} {(F64(micrometres) / 1000.0).to_fixed(3)} {limit}.000"
  over = micrometres - limit * 1000
  if over > 0 { (true, "{cells} {(F64(over) / 1000.0).to_fixed(3)}") } else { (false, cells) }
}

// Returns the first cells of each panel's row in one list of the report.
fn printed_rows(list: Str, cell_count: Size) -> List<Text> {
  list.lines()[2..].map(line => line.words().list()[..cell_count].join(" "))
}

test "the two lists match a simple model" (
  columns: Side,
  rows: Side,
  shifts: [[[Shift; 3]; 4]; 4],
  small_limit: Limit,
  large_limit: Limit,
) with scenarios {
  letters = ["A", "B", "C", "D"]
  var points = [[[i128(0); 3]; 4]; 4], roof = "corner,x,y,z\n"
  for column in 0..columns {
    for row in 0..rows {
      [dx, dy, z] = shifts[column][row]
      (x, y) = (column * 1000 + dx, row * 1000 + dy)
      points[column][row] = [x, y, z]
      roof.add("{letters[column]}{row + 1},{x},{y},{z}\n")
    }
  }

  var flagged = List<Text>(), accepted = List<Text>()
  for row in 0..rows - 1 {
    for column in 0..columns - 1 {
      around = [
        points[column][row],
        points[column + 1][row],
        points[column + 1][row + 1],
        points[column][row + 1],
      ]
      (is_flagged, cells) =
        model_row("{letters[column]}{row + 1}", around, small_limit, large_limit)
      if is_flagged { flagged.push(cells) } else { accepted.push(cells) }
    }
  }

  with_example(() => {
    write_file("roof.csv", roof)
    write_file(
      "classes.csv",
      "class,max_edge,max_warp\nsmall,1020,{small_limit}\nlarge,,{large_limit}",
    )
    run = run_command(usual_arguments)
    sections = run.stdout.split_text("\n\n").list()
    expect printed_rows(sections[1], 6) == flagged
    expect printed_rows(sections[2], 5) == accepted
    expect run.exit_code == if flagged.is_empty() { 0 } else { 1 }
  })
}
