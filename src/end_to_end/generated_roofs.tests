// Compares the command with the model, on generated roofs.
import vectors { vec3 }
import server/scenarios { CommandResult }
import ../main { run }
import ../rotations { Angles, JigRotation }
import ../sample_files { class_file, grid_file, layout_file }
import ../textbook { jig_length, turn_by_angles, turn_by_jig }
import ./model {
  FlatTenths, Job, Limits, ModelLayout, ModelPoint, ModelReport, ModelRow, ModelThickness, Position,
  Side,
}

test "the report or the refusal matches a simple model" (
  roof: ModelRoof,
  limits: Limits,
  thickness: ModelThickness,
) with scenarios {
  check_against_model(roof.job(none, limits, thickness))
}

test "with a layout, the report or the refusal matches a simple model" (
  roof: ModelRoof,
  layout: ModelLayout,
  limits: Limits,
  thickness: ModelThickness,
) with scenarios {
  check_against_model(roof.job(layout, limits, thickness))
}

test "with --flat, the report or the refusal matches a simple model" (
  roof: ModelRoof,
  layout: ModelLayout?,
  limits: Limits,
  thickness: ModelThickness,
  flat: FlatTenths,
) with scenarios {
  check_against_model(roof.job(layout, limits, thickness, flat))
}

fn check_against_model(job: Job) {
  outcome = run_job(job)
  match model.predict(job) {
    :refused(refusal) => expect outcome == refusal
    :reported(report) => check_report(outcome, report, job.thickness)
  }
}

// Building a roof

data ModelRoof { columns: Side, rows: Side, shifts: [[[Shift; 3]; 4]; 4], placing: Placing }

// How far a corner is from its place on a lattice of squares.
type Shift = Int where -40 <= it <= 40

// The lattice is laid along any two of the building's axes, in either direction, so that the roof
// may be a wall or upside down.
type Axis = Int where 0 <= it <= 2
data Placing { first_axis: Axis, swaps_axes: Bool, mirrors: [Bool; 3] }

fn Placing.place(self, point: ModelPoint) -> ModelPoint {
  step = if @swaps_axes { 2 } else { 1 }
  var placed = [i128(0); 3]
  for i in 0..3 {
    placed[(@first_axis + i * step) % 3] = if @mirrors[i] { -point[i] } else { point[i] }
  }

  placed
}

fn ModelRoof.job(
  self,
  layout: ModelLayout?,
  limits: Limits,
  thickness: ModelThickness,
  flat: FlatTenths? = none,
) -> Job {
  // On the smaller lattices, the shifts are enough to squash a panel or turn it inside out.
  spacing = each(1000, 60, 20)
  var points = [[[i128(0); 3]; 4]; 4]
  for column in 0..@columns {
    for row in 0..@rows {
      [dx, dy, dz] = @shifts[column][row]
      points[column][row] = @placing.place([column * spacing + dx, row * spacing + dy, dz])
    }
  }

  Job { columns: @columns, rows: @rows, points, layout, limits, thickness, flat }
}

// Giving it to the command

fn run_job(job: Job) -> CommandResult {
  run(
    grid_text(job),
    class_file(["small,1020,{job.limits.small}", "large,,{job.limits.large}"]),
    job.layout.map(_ => layout_text(job)),
    thickness: "{job.thickness}",
    options: job.flat.map(tenths => "--flat {tenths / 10}.{tenths % 10}") else "",
  )
}

fn grid_text(job: Job) -> Text {
  // The last corner is always given, since it sets the rectangle.
  var given = Set.of([Position { column: job.columns - 1, row: job.rows - 1 }])
  for place in job.places() {
    shape = job.shape_at(place)
    for turn, corner in place.corners() {
      if shape is :quad or (shape is :triangle(unused) and turn != unused) { given.add(corner) }
    }
  }

  var text = grid_file([])
  for column in 0..job.columns {
    for row in 0..job.rows {
      corner = Position { column, row }
      [x, y, z] = job.points[column][row]
      if given.has(corner) or job.layout?.keeps_unused == true {
        text.add("{corner.name()},{x},{y},{z}\n")
      }
    }
  }

  text
}

fn layout_text(job: Job) -> Text {
  var text = layout_file([])
  for place in job.places() {
    match job.shape_at(place) {
      :quad => {}
      :open => text.add("{place.name()},open,\n")
      :triangle(unused) => text.add("{place.name()},triangle,{place.corners()[unused].name()}\n")
    }
  }

  text
}

// Comparing the report

fn check_report(outcome: CommandResult, report: ModelReport, thickness: ModelThickness) {
  sections = outcome.stdout.split_text("\n\n").list()
  expect sections.size == 3
  expect sections[0].lines()[0] == report.summary
  check_list(sections[1], "Flagged", report.flagged, thickness)
  check_list(sections[2], "Accepted", report.accepted, thickness)
  expect outcome.exit_code == if report.flagged.is_empty() { 0 } else { 1 }
}

// Compares every cell of one list of the report with the model's. The tolerances are what rounding
// to the printed places allows: 0.0005° for each of three angles, and 5e-7 for each part of the
// jig.
fn check_list(list: Str, title: Str, rows: [ModelRow], thickness: ModelThickness) {
  lines = list.lines()
  expect lines[0] == title
  expect lines.size == rows.size + 2
  for at, row in rows {
    words = lines[at + 2].words().list()
    expect words[..words.size - 8].join(" ") == row.cells

    numbers = words.last_items(8).map(word => word.to_float() else panic("it's a number"))
    [warp_ratio, yaw, pitch, roll, w, x, y, z] = numbers else panic("there are eight")
    expect (warp_ratio - row.warp / F64(thickness)).abs() < 0.005 + 1e-9

    jig = JigRotation { w, x, y, z }
    expect w >= 0.0 and (jig_length(jig) - 1.0).abs() < 1.1e-6
    for i, axis in [vec3(1.0, 0.0, 0.0), vec3(0.0, 1.0, 0.0), vec3(0.0, 0.0, 1.0)] {
      expect (turn_by_angles(Angles { yaw, pitch, roll }, axis) - row.axes[i]).length() < 2.7e-5
      expect (turn_by_jig(jig, axis) - row.axes[i]).length() < 6e-6
    }
  }
}
