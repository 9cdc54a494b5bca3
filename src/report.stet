// Lays a schedule out as text: a summary, the flagged panels and then the accepted ones.
part proofs/report

import unicode { Align }
import ./classes { Classes }
import ./schedules { Fit, Panel, Schedule }
import ./geometry { Millimetres, Warp }
import ./grids { Grid }
import ./labels { Label }

pub type Thickness = Millimetres where it > 0

const legend = """
  Lengths are in mm, and warp/t is the warp divided by the thickness.
  Angles are in degrees: yaw about z, then pitch about the turned y, then roll about the turned x.
  The jig rotation is a unit quaternion.
  """

// A column holds what its cells need besides the panel. So there's no `fit` column without --flat.
type Column =
  | panel
  | class
  | shape
  | fit(max_flat: Warp)
  | edge
  | warp
  | limit
  | over
  | warp_ratio(Thickness)
  | yaw
  | pitch
  | roll
  | jig_w
  | jig_x
  | jig_y
  | jig_z

table Column.heading(self) -> Str {
  :panel         => "panel"
  :class         => "class"
  :shape         => "shape"
  :fit(_)        => "fit"
  :edge          => "edge"
  :warp          => "warp"
  :limit         => "limit"
  :over          => "over"
  :warp_ratio(_) => "warp/t"
  :yaw           => "yaw"
  :pitch         => "pitch"
  :roll          => "roll"
  :jig_w         => "jig_w"
  :jig_x         => "jig_x"
  :jig_y         => "jig_y"
  :jig_z         => "jig_z"
}

// Words go to the left, and numbers to the right.
fn Column.align(self) -> Align {
  if self is :panel | :class | :shape | :fit(_) { :left } else { :right }
}

// Rounding first keeps a tiny negative number from printing as -0.000.
fn fixed(number: F64, places: Int) -> Text { number.round_to(places).to_fixed(places) }

fn cell(column: Column, panel: Panel) -> Text {
  claim says(result, column, panel) by { labels.printed_label_parses(panel.label) }

  angles = panel.rotation.angles
  jig = panel.rotation.jig
  match column {
    :panel => panel.label.text()
    :class => panel.class.name
    :shape => panel.shape.text()
    :fit(max_flat) => panel.fit_within(max_flat).name
    :edge => "{panel.longest_edge}"
    :warp => panel.warp.text()
    :limit => panel.class.max_warp.text()
    :over => panel.excess().text()
    :warp_ratio(thickness) => fixed(F64(panel.warp) / F64(thickness), 2)
    :yaw => fixed(angles.yaw, 3)
    :pitch => fixed(angles.pitch, 3)
    :roll => fixed(angles.roll, 3)
    :jig_w => fixed(jig.w, 6)
    :jig_x => fixed(jig.x, 6)
    :jig_y => fixed(jig.y, 6)
    :jig_z => fixed(jig.z, 6)
  }
}

// Whether a cell says what a reader would expect under the column's heading.
spec fn says(text: Str, column: Column, panel: Panel) -> Bool {
  angles = panel.rotation.angles
  jig = panel.rotation.jig
  match column.heading() {
    "panel" => labels.parse(text) == panel.label
    "class" => text == panel.class.name
    "shape" => text == panel.shape.text()
    "fit" => column is :fit(most) and text == if panel.warp <= most { "flat" } else { "bent" }
    "edge" => text.to_int() == panel.longest_edge
    "warp" => Millimetres.read(text) == panel.warp
    "limit" => Millimetres.read(text) == panel.class.max_warp
    "over" => Millimetres.read(text) == panel.excess()
    "yaw" => text == fixed(angles.yaw, 3)
    "pitch" => text == fixed(angles.pitch, 3)
    "roll" => text == fixed(angles.roll, 3)
    "jig_w" => text == fixed(jig.w, 6)
    "jig_x" => text == fixed(jig.x, 6)
    "jig_y" => text == fixed(jig.y, 6)
    "jig_z" => text == fixed(jig.z, 6)
    else => column.heading() == "warp/t"
  }
}

fn panel_row(panel: Panel, columns: [Column]) -> List<Text> {
  claim is_row_of(result, columns, panel)

  columns.map(column => cell(column, panel))
}

spec fn is_row_of(row: [Text], columns: [Column], panel: Panel) -> Bool {
  row.size == columns.size and every at, column in columns { says(row[at], column, panel) }
}

// One of the report's two lists.
data Table { panels: [Panel], columns: List<Column> }

// Returns the headings, and then one row for each panel.
fn Table.rows(self) -> List<List<Text>> {
  claim result.size == @panels.size + 1
  claim result[0] == @columns.map(column => Text(column.heading()))
  claim every at, panel in @panels { is_row_of(result[at + 1], @columns, panel) }

  var rows: List<List<Text>> = [@columns.map(column => Text(column.heading()))]
  for panel in @panels { rows.push(panel_row(panel, @columns)) }
  rows
}

fn Table.lined_up(self) -> Text {
  claim @panels.is_empty()
    or result == unicode.format_table(@rows(), @columns.map(column => column.align()))

  if @panels.is_empty() { return "none\n" }
  unicode.format_table(@rows(), @columns.map(column => column.align()))
}

fn columns_for(has_layout: Bool, thickness: Thickness, max_flat: Warp?) -> List<Column> {
  claim result.first() == :panel
  claim every column: Column {
    result.has(column) == match column {
      :shape => has_layout
      :fit(most) => max_flat == most
      :warp_ratio(divisor) => divisor == thickness
      else => true
    }
  }

  var columns: List<Column> = [:panel, :class]
  if has_layout { columns.push(:shape) }
  if max_flat is some(most) { columns.push(:fit(most)) }
  columns.extend([:edge, :warp, :limit, :over, :warp_ratio(thickness)])
  columns.extend([:yaw, :pitch, :roll, :jig_w, :jig_x, :jig_y, :jig_z])
  columns
}

fn flagged_table(schedule: Schedule, thickness: Thickness) -> Table {
  claim identical(result.panels, schedule.flagged)
  claim result.columns.first() == :panel
  claim every most: Warp { not result.columns.has(:fit(most)) }

  Table { panels: schedule.flagged, columns: columns_for(schedule.has_layout(), thickness, none) }
}

fn accepted_table(schedule: Schedule, thickness: Thickness, max_flat: Warp?) -> Table {
  claim identical(result.panels, schedule.accepted)
  claim result.columns.first() == :panel
  claim every most: Warp { result.columns.has(:fit(most)) == (max_flat == most) }

  columns = columns_for(schedule.has_layout(), thickness, max_flat)
  Table { panels: schedule.accepted, columns: columns.filter(column => column != :over) }
}

fn count_with(fit: Fit, panels: [Panel], max_flat: Warp) -> Int {
  panels.count(panel => panel.fit_within(max_flat) == fit)
}

fn fit_counts(accepted: [Panel], max_flat: Warp) -> Text {
  (flat, bent) = (count_with(:flat, accepted, max_flat), count_with(:bent, accepted, max_flat))
  "{flat.with_commas()} flat, {bent.with_commas()} bent"
}

fn summary(schedule: Schedule, thickness: Thickness, max_flat: Warp?) -> Text {
  Schedule { accepted, flagged, open } = schedule
  panels = (accepted.size + flagged.size).with_noun("panel")
  glass = "{thickness.text().without_trailing_zeros()} mm glass"
  fits = if max_flat is some(most) { " ({fit_counts(accepted, most)})" } else { "" }
  left_open = if open is some(count) { "; {count.with_commas()} left open" } else { "" }
  "{panels} of {glass}: {flagged.size.with_commas()} flagged, {accepted.size.with_commas()} accepted{fits}{left_open}\n{legend}\n"
}

// With `max_flat`, it also says which of the accepted panels are flat, and which are bent.
pub fn render(schedule: Schedule, thickness: Thickness, max_flat: Warp?) -> Text {
  // Each list is under its own title, and nothing else follows the summary.
  claim result
    == summary(schedule, thickness, max_flat)
      + "\nFlagged\n"
      + flagged_table(schedule, thickness).lined_up()
      + "\nAccepted\n"
      + accepted_table(schedule, thickness, max_flat).lined_up()

  [
    summary(schedule, thickness, max_flat),
    "Flagged\n" + flagged_table(schedule, thickness).lined_up(),
    "Accepted\n" + accepted_table(schedule, thickness, max_flat).lined_up(),
  ].join("\n")
}
