// A slow and simple model of the command, for roofs of up to three places each way. It's written
// from README.md, and has to share no code with the program.
import vectors { vec3 }
import server/scenarios { CommandResult }
import ../textbook { V3 }
import ./answers { no_plane, not_convex, refusal }

pub type ModelPoint = [i128; 3]

// How many corners the roof has in one direction.
pub type Side = Int where 2 <= it <= 4

// What a layout may say of a place. `unused` counts around it, so for A1 it's A1, B1, B2 and A2.
pub type Turn = Int where 0 <= it <= 3
pub type ModelPlace = quad | open | triangle(unused: Turn)

// `keeps_unused` says whether the grid gives the corners that no pane uses.
pub data ModelLayout { places: [[ModelPlace; 3]; 3], keeps_unused: Bool }

// The small class's limit, and then the large one's.
pub data Limits { small: Limit, large: Limit }
pub type Limit = Int where 0 <= it <= 80

pub type ModelThickness = Int where 1 <= it <= 25

// What --flat is given, in tenths of a millimetre. It may be above or below a class's limit.
pub type FlatTenths = Int where 0 <= it <= 800

// All that the command is given.
pub data Job {
  columns: Side,
  rows: Side,
  points: [[ModelPoint; 4]; 4],
  layout: ModelLayout?,
  limits: Limits,
  thickness: ModelThickness,
  flat: FlatTenths?,
}

// A place or a corner, counted from 0.
pub data Position { column: Int, row: Int }

pub fn Position.name(self) -> Text { "{["A", "B", "C", "D"][@column]}{@row + 1}" }

// The corners of a place, in the order that a Turn counts them.
pub fn Position.corners(self) -> List<Position> {
  [(0, 0), (1, 0), (1, 1), (0, 1)].map(((right, down)) => Position {
    column: @column + right,
    row: @row + down,
  })
}

// The places, row by row.
pub fn Job.places(self) -> List<Position> {
  var places = List<Position>()
  for row in 0..@rows - 1 {
    for column in 0..@columns - 1 { places.push(Position { column, row }) }
  }

  places
}

pub fn Job.shape_at(self, place: Position) -> ModelPlace {
  @layout.map(layout => layout.places[place.column][place.row]) else :quad
}

fn Job.points_around(self, place: Position) -> [ModelPoint; 4] {
  var around = [[i128(0); 3]; 4]
  for turn, corner in place.corners() { around[turn] = @points[corner.column][corner.row] }
  around
}

// `cells` runs up to the limit or the excess. The rest of a row is in floating point.
pub data ModelRow { is_flagged: Bool, cells: Text, warp: F64, axes: [V3; 3] }

pub data ModelReport { summary: Text, flagged: List<ModelRow>, accepted: List<ModelRow> }

pub type Prediction = refused(CommandResult) | reported(ModelReport)

pub fn predict(job: Job) -> Prediction {
  var rows = List<ModelRow>(), open = 0
  for place in job.places() {
    (name, around) = (place.name(), job.points_around(place))
    match job.shape_at(place) {
      :open => open += 1
      :triangle(unused) => {
        [a, b, c] = [(unused + 1) % 4, (unused + 2) % 4, (unused + 3) % 4]
        if lacks_plane(around[a], around[b], around[c]) { return :refused(no_plane(name)) }
        rows.push(triangle_row(name, around, unused, job.limits, job.flat))
      }
      :quad => {
        if quad_refusal(name, around) is some(refused) { return :refused(refused) }
        rows.push(quad_row(name, around, job.limits, has_layout: job.layout is not none, job.flat))
      }
    }
  }

  if rows.is_empty() {
    return :refused(refusal("layout.csv: every place is open, which leaves no glass"))
  }

  (flagged, accepted) = (rows.filter(row => row.is_flagged), rows.filter(row => not row.is_flagged))
  :reported(ModelReport { summary: summary(job, flagged, accepted, open), flagged, accepted })
}

fn summary(job: Job, flagged: [ModelRow], accepted: [ModelRow], open: Int) -> Text {
  panels = (job.columns - 1) * (job.rows - 1) - open
  counts = ["flat", "bent"].map(word => "{accepted.count(row => row.cells.contains(word))} {word}")
  fits = if job.flat is none { "" } else { " ({counts.join(", ")})" }
  left_open = if job.layout is none { "" } else { "; {open} left open" }
  "{panels.with_noun("panel")} of {job.thickness} mm glass: {flagged.size} flagged, {accepted.size} accepted{fits}{left_open}"
}

fn quad_row(
  name: Str,
  around: [ModelPoint; 4],
  limits: Limits,
  has_layout: Bool,
  flat: FlatTenths?,
) -> ModelRow {
  (class, edge, limit) = class_of(around, limits)

  // The plane through three corners is ax + by + cz = 0, with the first of them as the origin.
  [ux, uy, uz] = offset_between(around[0], around[1])
  [vx, vy, vz] = offset_between(around[0], around[3])
  [x, y, z] = offset_between(around[0], around[2])
  (a, b, c) = (uy * vz - uz * vy, uz * vx - ux * vz, ux * vy - uy * vx)
  height = (a * x + b * y + c * z) * 1000
  micrometres = (1_000_000).partition_point(n => height * height > (a * a + b * b + c * c) * n * n)

  warp = F64(micrometres) / 1000.0
  shape = if has_layout { " quad" } else { "" }
  over = micrometres - limit * 1000
  var fit = ""
  if flat is some(tenths) and over <= 0 {
    is_bent = height * height > (a * a + b * b + c * c) * (tenths * 100) * (tenths * 100)
    fit = if is_bent { " bent" } else { " flat" }
  }

  var cells = "{name} {class}{shape}{fit} {edge} {warp.to_fixed(3)} {limit}.000"
  if over > 0 { cells.add(" {(F64(over) / 1000.0).to_fixed(3)}") }

  (along, normal) = (direction(ux, uy, uz), direction(a, b, c))
  ModelRow { is_flagged: over > 0, cells, warp, axes: [along, normal.cross(along), normal] }
}

fn triangle_row(
  name: Str,
  around: [ModelPoint; 4],
  unused: Turn,
  limits: Limits,
  flat: FlatTenths?,
) -> ModelRow {
  [a1, b1, b2, a2] = around
  (class, edge, limit) = class_of([1, 2, 3].map(i => around[(unused + i) % 4]), limits)
  ([x, y, z], [ux, uy, uz]) = match unused {
    0 => (offset_between(a2, b2), opposite(across_to(a2, b2, b1)))
    1 => (offset_between(a2, b2), opposite(across_to(a2, b2, a1)))
    2 => (offset_between(a1, b1), across_to(a1, b1, a2))
    else => (offset_between(a1, b1), across_to(a1, b1, b2))
  }

  (along, up) = (direction(x, y, z), direction(ux, uy, uz))
  fit = if flat is none { "" } else { " flat" }
  cells = "{name} {class} triangle{fit} {edge} 0.000 {limit}.000"
  ModelRow { is_flagged: false, cells, warp: 0.0, axes: [along, up, along.cross(up)] }
}

fn class_of(outline: [ModelPoint], limits: Limits) -> (Str, F64, Limit) {
  var edge = 0.0
  for i, corner in outline {
    edge = max(edge, distance(corner, outline[(i + 1) % outline.size]).round())
  }

  if edge <= 1020.0 { ("small", edge, limits.small) } else { ("large", edge, limits.large) }
}

fn quad_refusal(name: Str, around: [ModelPoint; 4]) -> CommandResult? {
  [a1, b1, b2, a2] = around
  if lacks_plane(a1, b1, a2) { return no_plane(name) }

  if is_past(b1, across_to(b1, a2, a1), b2)
      or is_past(a1, opposite(across_to(a1, b1, a2)), b2)
      or is_past(a1, opposite(across_to(a1, a2, b1)), b2) {
    return not_convex(name)
  }

  none
}

fn lacks_plane(a: ModelPoint, b: ModelPoint, c: ModelPoint) -> Bool {
  a == b or a == c or b == c or is_near(b, c, a) or is_near(a, c, b) or is_near(a, b, c)
}

fn is_near(start: ModelPoint, end: ModelPoint, point: ModelPoint) -> Bool {
  (line, across) = (offset_between(start, end), across_to(start, end, point))
  dot(across, across) < 100 * dot(line, line) * dot(line, line)
}

// Whether the point is more than 10 mm from the line that begins at `start`, going `toward`.
fn is_past(start: ModelPoint, toward: ModelPoint, point: ModelPoint) -> Bool {
  reach = dot(offset_between(start, point), toward)
  reach > 0 and reach * reach > 100 * dot(toward, toward)
}

// The way from the line through `start` and `end` to the point, at right angles to the line. To
// keep its numbers whole, it's multiplied by the line's length squared.
fn across_to(start: ModelPoint, end: ModelPoint, point: ModelPoint) -> ModelPoint {
  (line, offset) = (offset_between(start, end), offset_between(start, point))
  (scale, along) = (dot(line, line), dot(line, offset))
  var across = [i128(0); 3]
  for i in 0..3 { across[i] = offset[i] * scale - line[i] * along }
  across
}

fn offset_between(a: ModelPoint, b: ModelPoint) -> ModelPoint {
  [b[0] - a[0], b[1] - a[1], b[2] - a[2]]
}

fn opposite(way: ModelPoint) -> ModelPoint { [-way[0], -way[1], -way[2]] }

fn dot(a: ModelPoint, b: ModelPoint) -> i128 { a[0] * b[0] + a[1] * b[1] + a[2] * b[2] }

fn distance(a: ModelPoint, b: ModelPoint) -> F64 {
  [x, y, z] = offset_between(a, b)
  F64(x * x + y * y + z * z).sqrt()
}

fn direction(x: i128, y: i128, z: i128) -> V3 {
  vec3(F64(x), F64(y), F64(z)).normalize() else panic("a panel with no plane has no row")
}
