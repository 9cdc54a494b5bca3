// Compares the command with a simple model, on generated roofs.
import vectors { vec3 }
import server/scenarios { CommandResult }
import ../main { run }
import ../rotations { Angles, JigRotation }
import ../samples { class_file }
import ../textbook { V3, jig_length, turn_by_angles, turn_by_jig }
import ./answers { no_plane, not_convex, refusal }

// How far a corner is from its place on a lattice of squares.
type Shift = Int where -40 <= it <= 40
type Limit = Int where 0 <= it <= 80
type Side = Int where 2 <= it <= 4
type ModelPoint = [i128; 3]
type ModelThickness = Int where 1 <= it <= 25

// What --flat is given, in tenths of a millimetre. It may be above or below a class's limit.
type FlatTenths = Int where 0 <= it <= 800

// The lattice is laid along any two of the building's axes, in either direction, so that the roof
// may be a wall or upside down.
type Axis = Int where 0 <= it <= 2
data Placing { first_axis: Axis, swaps_axes: Bool, mirrors: [Bool; 3] }

fn Placing.place(self, point: ModelPoint) -> ModelPoint {
  step = if @swaps_axes { 2 } else { 1 }
  var placed = [i128(0); 3]
  for i in 0..3 {
    placed[(@first_axis + i * step) % 3] = if @mirrors[i] { -point[i] } else { point[i] }
  }

  placed
}

// `cells` runs up to the limit or the excess. The rest of a row is in floating point.
data ModelRow { is_flagged: Bool, cells: Text, warp: F64, axes: [V3; 3] }

fn model_offset(a: ModelPoint, b: ModelPoint) -> ModelPoint {
  [b[0] - a[0], b[1] - a[1], b[2] - a[2]]
}

fn model_length(a: ModelPoint, b: ModelPoint) -> F64 {
  [x, y, z] = model_offset(a, b)
  F64(x * x + y * y + z * z).sqrt()
}

fn model_direction(x: i128, y: i128, z: i128) -> V3 {
  vec3(F64(x), F64(y), F64(z)).normalize() else panic("a panel with no plane has no row")
}

fn model_dot(a: ModelPoint, b: ModelPoint) -> i128 { a[0] * b[0] + a[1] * b[1] + a[2] * b[2] }

fn model_reversed(way: ModelPoint) -> ModelPoint { [-way[0], -way[1], -way[2]] }

// The way from the line through `start` and `end` to the point, at right angles to the line. To
// keep its numbers whole, it's multiplied by the line's length squared.
fn model_across(start: ModelPoint, end: ModelPoint, point: ModelPoint) -> ModelPoint {
  (line, offset) = (model_offset(start, end), model_offset(start, point))
  (scale, along) = (model_dot(line, line), model_dot(line, offset))
  var across = [i128(0); 3]
  for i in 0..3 { across[i] = offset[i] * scale - line[i] * along }
  across
}

fn model_is_near(start: ModelPoint, end: ModelPoint, point: ModelPoint) -> Bool {
  (line, across) = (model_offset(start, end), model_across(start, end, point))
  model_dot(across, across) < 100 * model_dot(line, line) * model_dot(line, line)
}

// Whether the point is more than 10 mm from the line that begins at `start`, going `toward`.
fn model_is_past(start: ModelPoint, toward: ModelPoint, point: ModelPoint) -> Bool {
  reach = model_dot(model_offset(start, point), toward)
  reach > 0 and reach * reach > 100 * model_dot(toward, toward)
}

fn model_lacks_plane(a: ModelPoint, b: ModelPoint, c: ModelPoint) -> Bool {
  a == b
    or a == c
    or b == c
    or model_is_near(b, c, a)
    or model_is_near(a, c, b)
    or model_is_near(a, b, c)
}

fn model_refusal(name: Str, around: [ModelPoint; 4]) -> CommandResult? {
  [a1, b1, b2, a2] = around
  if model_lacks_plane(a1, b1, a2) { return no_plane(name) }

  if model_is_past(b1, model_across(b1, a2, a1), b2)
      or model_is_past(a1, model_reversed(model_across(a1, b1, a2)), b2)
      or model_is_past(a1, model_reversed(model_across(a1, a2, b1)), b2) {
    return not_convex(name)
  }

  none
}

// What a layout may say of a place. `unused` counts around it, so for A1 it's A1, B1, B2 and A2.
type Turn = Int where 0 <= it <= 3
type ModelPlace = quad | open | triangle(unused: Turn)

// `keeps_unused` says whether the grid gives the corners that no pane uses.
data ModelLayout { places: [[ModelPlace; 3]; 3], keeps_unused: Bool }

// The small class's limit, and then the large one's.
data Limits { small: Limit, large: Limit }

fn model_class(outline: [ModelPoint], limits: Limits) -> (Str, F64, Limit) {
  var edge = 0.0
  for i, corner in outline {
    edge = max(edge, model_length(corner, outline[(i + 1) % outline.size]).round())
  }

  if edge <= 1020.0 { ("small", edge, limits.small) } else { ("large", edge, limits.large) }
}

fn model_triangle_row(
  name: Str,
  around: [ModelPoint; 4],
  unused: Turn,
  limits: Limits,
  flat: FlatTenths?,
) -> ModelRow {
  [a1, b1, b2, a2] = around
  (class, edge, limit) = model_class([1, 2, 3].map(i => around[(unused + i) % 4]), limits)
  ([x, y, z], [ux, uy, uz]) = match unused {
    0 => (model_offset(a2, b2), model_reversed(model_across(a2, b2, b1)))
    1 => (model_offset(a2, b2), model_reversed(model_across(a2, b2, a1)))
    2 => (model_offset(a1, b1), model_across(a1, b1, a2))
    else => (model_offset(a1, b1), model_across(a1, b1, b2))
  }

  (along, up) = (model_direction(x, y, z), model_direction(ux, uy, uz))
  fit = if flat is none { "" } else { " flat" }
  cells = "{name} {class} triangle{fit} {edge} 0.000 {limit}.000"
  ModelRow { is_flagged: false, cells, warp: 0.0, axes: [along, up, along.cross(up)] }
}

fn model_row(
  name: Str,
  around: [ModelPoint; 4],
  limits: Limits,
  has_layout: Bool,
  flat: FlatTenths?,
) -> ModelRow {
  (class, edge, limit) = model_class(around, limits)

  // The plane through three corners is ax + by + cz = 0, with the first of them as the origin.
  [ux, uy, uz] = model_offset(around[0], around[1])
  [vx, vy, vz] = model_offset(around[0], around[3])
  [x, y, z] = model_offset(around[0], around[2])
  (a, b, c) = (uy * vz - uz * vy, uz * vx - ux * vz, ux * vy - uy * vx)
  height = (a * x + b * y + c * z) * 1000
  micrometres = (1_000_000).partition_point(n => height * height > (a * a + b * b + c * c) * n * n)

  warp = F64(micrometres) / 1000.0
  shape = if has_layout { " quad" } else { "" }
  over = micrometres - limit * 1000
  var fit = ""
  if flat is some(tenths) and over <= 0 {
    is_bent = height * height > (a * a + b * b + c * c) * (tenths * 100) * (tenths * 100)
    fit = if is_bent { " bent" } else { " flat" }
  }

  var cells = "{name} {class}{shape}{fit} {edge} {warp.to_fixed(3)} {limit}.000"
  if over > 0 { cells.add(" {(F64(over) / 1000.0).to_fixed(3)}") }

  (along, normal) = (model_direction(ux, uy, uz), model_direction(a, b, c))
  ModelRow { is_flagged: over > 0, cells, warp, axes: [along, normal.cross(along), normal] }
}

// Compares every cell of one list of the report with the model's. The tolerances are what rounding
// to the printed places allows: 0.0005° for each of three angles, and 5e-7 for each part of the
// jig.
fn check_list(list: Str, title: Str, model: [ModelRow], thickness: ModelThickness) {
  lines = list.lines()
  expect lines[0] == title
  expect lines.size == model.size + 2
  for at, row in model {
    words = lines[at + 2].words().list()
    expect words[..words.size - 8].join(" ") == row.cells

    numbers = words.last_items(8).map(word => word.to_float() else panic("it's a number"))
    [warp_ratio, yaw, pitch, roll, w, x, y, z] = numbers else panic("there are eight")
    expect (warp_ratio - row.warp / F64(thickness)).abs() < 0.005 + 1e-9

    jig = JigRotation { w, x, y, z }
    expect w >= 0.0 and (jig_length(jig) - 1.0).abs() < 1.1e-6
    for i, axis in [vec3(1.0, 0.0, 0.0), vec3(0.0, 1.0, 0.0), vec3(0.0, 0.0, 1.0)] {
      expect (turn_by_angles(Angles { yaw, pitch, roll }, axis) - row.axes[i]).length() < 2.7e-5
      expect (turn_by_jig(jig, axis) - row.axes[i]).length() < 6e-6
    }
  }
}

fn model_label(column: Int, row: Int) -> Text { "{["A", "B", "C", "D"][column]}{row + 1}" }

data ModelRoof { columns: Side, rows: Side, shifts: [[[Shift; 3]; 4]; 4], placing: Placing }

fn check_against_model(
  roof: ModelRoof,
  layout: ModelLayout?,
  limits: Limits,
  thickness: ModelThickness,
  flat: FlatTenths? = none,
) {
  // On the smaller lattices, the shifts are enough to squash a panel or turn it inside out.
  spacing = each(1000, 60, 20)
  ModelRoof { columns, rows, shifts, placing } = roof
  var points = [[[i128(0); 3]; 4]; 4]
  for column in 0..columns {
    for row in 0..rows {
      [dx, dy, dz] = shifts[column][row]
      points[column][row] = placing.place([column * spacing + dx, row * spacing + dy, dz])
    }
  }

  // The last corner is always given, since it sets the rectangle.
  var given = Set.of([(columns - 1, rows - 1)]), plan = "panel,shape,without\n", open = 0
  var flagged = List<ModelRow>(), accepted = List<ModelRow>(), refusals = List<CommandResult>()
  for row in 0..rows - 1 {
    for column in 0..columns - 1 {
      corners = [(column, row), (column + 1, row), (column + 1, row + 1), (column, row + 1)]
      around = [
        points[column][row],
        points[column + 1][row],
        points[column + 1][row + 1],
        points[column][row + 1],
      ]
      name = model_label(column, row)
      match layout.map(listed => listed.places[column][row]) else ModelPlace.quad {
        :open => {
          plan.add("{name},open,\n")
          open += 1
        }
        :triangle(unused) => {
          plan.add("{name},triangle,{model_label(corners[unused].0, corners[unused].1)}\n")
          [a, b, c] = [(unused + 1) % 4, (unused + 2) % 4, (unused + 3) % 4]
          given.extend([corners[a], corners[b], corners[c]])
          if model_lacks_plane(around[a], around[b], around[c]) {
            refusals.push(no_plane(name))
          } else {
            accepted.push(model_triangle_row(name, around, unused, limits, flat))
          }
        }
        :quad => {
          given.extend(corners)
          if model_refusal(name, around) is some(refused) {
            refusals.push(refused)
            continue
          }

          panel = model_row(name, around, limits, has_layout: layout is not none, flat)
          if panel.is_flagged { flagged.push(panel) } else { accepted.push(panel) }
        }
      }
    }
  }

  var grid = "corner,x,y,z\n"
  for column in 0..columns {
    for row in 0..rows {
      [x, y, z] = points[column][row]
      if given.has((column, row)) or layout?.keeps_unused == true {
        grid.add("{model_label(column, row)},{x},{y},{z}\n")
      }
    }
  }

  panels = (columns - 1) * (rows - 1) - open
  if panels == 0 {
    refusals.push(refusal("layout.csv: every place is open, which leaves no glass"))
  }

  left_open = if layout is none { "" } else { "; {open} left open" }

  var flat_option = "", fits = ""
  if flat is some(tenths) {
    flat_option = " --flat {tenths / 10}.{tenths % 10}"
    counts =
      ["flat", "bent"].map(word => "{accepted.count(row => row.cells.contains(word))} {word}")
    fits = " ({counts.join(", ")})"
  }

  classes = class_file(["small,1020,{limits.small}", "large,,{limits.large}"])
  outcome = run(grid, classes, if layout is none { none } else { plan }, "{thickness}", flat_option)
  if refusals.first() is some(first) {
    expect outcome == first
    return
  }

  sections = outcome.stdout.split_text("\n\n").list()
  expect sections.size == 3
  expect sections[0].lines()[0]
    == "{panels.with_noun("panel")} of {thickness} mm glass: {flagged.size} flagged, {accepted.size} accepted{fits}{left_open}"
  check_list(sections[1], "Flagged", flagged, thickness)
  check_list(sections[2], "Accepted", accepted, thickness)
  expect outcome.exit_code == if flagged.is_empty() { 0 } else { 1 }
}

test "the report or the refusal matches a simple model" (
  roof: ModelRoof,
  limits: Limits,
  thickness: ModelThickness,
) with scenarios {
  check_against_model(roof, none, limits, thickness)
}

test "with a layout, the report or the refusal matches a simple model" (
  roof: ModelRoof,
  layout: ModelLayout,
  limits: Limits,
  thickness: ModelThickness,
) with scenarios {
  check_against_model(roof, layout, limits, thickness)
}

test "with --flat, the report or the refusal matches a simple model" (
  roof: ModelRoof,
  layout: ModelLayout?,
  limits: Limits,
  thickness: ModelThickness,
  flat: FlatTenths,
) with scenarios {
  check_against_model(roof, layout, limits, thickness, flat)
}
