// Lays a schedule out as text: a summary, the flagged panels and then the accepted ones.
part proofs/report

import unicode { Align }
import ./classes { Classes }
import ./fitting { Fit, Panel, Schedule }
import ./geometry { Millimetres, Warp }
import ./grids { Grid }
import ./labels { Label }

pub type Thickness = Millimetres where it > 0

const legend = """
  Lengths are in mm, and warp/t is the warp divided by the thickness.
  Angles are in degrees: yaw about z, then pitch about the turned y, then roll about the turned x.
  The jig rotation is a unit quaternion.
  """

table Column | heading: Str | align: Align {
  panel      | "panel"      | :left
  class      | "class"      | :left
  shape      | "shape"      | :left
  fit        | "fit"        | :left
  edge       | "edge"       | :right
  warp       | "warp"       | :right
  limit      | "limit"      | :right
  over       | "over"       | :right
  warp_ratio | "warp/t"     | :right
  yaw        | "yaw"        | :right
  pitch      | "pitch"      | :right
  roll       | "roll"       | :right
  jig_w      | "jig_w"      | :right
  jig_x      | "jig_x"      | :right
  jig_y      | "jig_y"      | :right
  jig_z      | "jig_z"      | :right
}

// Rounding first keeps a tiny negative number from printing as -0.000.
fn fixed(number: F64, places: Int) -> Text { number.round_to(places).to_fixed(places) }

fn cell(column: Column, panel: Panel, thickness: Thickness, max_flat: Warp?) -> Text {
  proved require max_flat is not none or column != :fit
  claim says(result, column.heading, panel, max_flat) by {
    labels.printed_label_parses(panel.label)
  }

  angles = panel.rotation.angles
  jig = panel.rotation.jig
  match column {
    :panel => panel.label.text()
    :class => panel.class.name
    :shape => panel.shape.text()
    :fit => panel.fit_within(max_flat else panic("this column needs --flat")).name
    :edge => "{panel.longest_edge}"
    :warp => panel.warp.text()
    :limit => panel.class.max_warp.text()
    :over => panel.excess().text()
    :warp_ratio => fixed(F64(panel.warp) / F64(thickness), 2)
    :yaw => fixed(angles.yaw, 3)
    :pitch => fixed(angles.pitch, 3)
    :roll => fixed(angles.roll, 3)
    :jig_w => fixed(jig.w, 6)
    :jig_x => fixed(jig.x, 6)
    :jig_y => fixed(jig.y, 6)
    :jig_z => fixed(jig.z, 6)
  }
}

fn columns_for(has_layout: Bool, has_fit: Bool) -> List<Column> {
  claim result.first() == :panel
  claim every column: Column {
    result.has(column) == match column {
      :shape => has_layout
      :fit => has_fit
      else => true
    }
  }

  Column.all.filter(column => (has_layout or column != :shape) and (has_fit or column != :fit))
}

fn flagged_columns(has_layout: Bool) -> List<Column> {
  claim result.first() == :panel
  claim not result.has(:fit)

  columns_for(has_layout, has_fit: false)
}

fn accepted_columns(has_layout: Bool, max_flat: Warp?) -> List<Column> {
  claim result.first() == :panel
  claim result.has(:fit) == (max_flat is not none)

  columns_for(has_layout, has_fit: max_flat is not none).filter(column => column != :over)
}

// Whether a cell says what a reader would expect under this heading.
spec fn says(text: Str, heading: Str, panel: Panel, max_flat: Warp?) -> Bool {
  angles = panel.rotation.angles
  jig = panel.rotation.jig
  match heading {
    "panel" => labels.parse(text) == panel.label
    "class" => text == panel.class.name
    "shape" => text == panel.shape.text()
    "fit" => max_flat is some(most) and text == if panel.warp <= most { "flat" } else { "bent" }
    "edge" => text.to_int() == panel.longest_edge
    "warp" => Millimetres.read(text) == panel.warp
    "limit" => Millimetres.read(text) == panel.class.max_warp
    "over" => Millimetres.read(text) == panel.excess()
    "yaw" => text == fixed(angles.yaw, 3)
    "pitch" => text == fixed(angles.pitch, 3)
    "roll" => text == fixed(angles.roll, 3)
    "jig_w" => text == fixed(jig.w, 6)
    "jig_x" => text == fixed(jig.x, 6)
    "jig_y" => text == fixed(jig.y, 6)
    "jig_z" => text == fixed(jig.z, 6)
    else => heading == "warp/t"
  }
}

fn panel_row(panel: Panel, columns: [Column], thickness: Thickness, max_flat: Warp?) -> List<Text> {
  proved require max_flat is not none or not columns.has(:fit)
  claim is_row_of(result, columns, panel, max_flat)

  columns.map(column => cell(column, panel, thickness, max_flat))
}

spec fn is_row_of(row: [Text], columns: [Column], panel: Panel, max_flat: Warp?) -> Bool {
  row.size == columns.size
    and every at, column in columns { says(row[at], column.heading, panel, max_flat) }
}

// Returns the headings, and then one row for each panel.
fn table_rows(
  panels: [Panel],
  columns: [Column],
  thickness: Thickness,
  max_flat: Warp?,
) -> List<List<Text>> {
  proved require max_flat is not none or not columns.has(:fit)
  claim result.size == panels.size + 1
  claim result[0] == columns.map(column => Text(column.heading))
  claim every at, panel in panels { is_row_of(result[at + 1], columns, panel, max_flat) }

  var rows: List<List<Text>> = [columns.map(column => Text(column.heading))]
  for panel in panels { rows.push(panel_row(panel, columns, thickness, max_flat)) }
  rows
}

fn panel_table(panels: [Panel], columns: [Column], thickness: Thickness, max_flat: Warp?) -> Text {
  proved require max_flat is not none or not columns.has(:fit)
  claim panels.is_empty()
    or result == unicode.format_table(
      table_rows(panels, columns, thickness, max_flat),
      columns.map(column => column.align),
    )

  if panels.is_empty() { return "none\n" }
  unicode.format_table(
    table_rows(panels, columns, thickness, max_flat),
    columns.map(column => column.align),
  )
}

fn count_with(fit: Fit, panels: [Panel], max_flat: Warp) -> Int {
  panels.count(panel => panel.fit_within(max_flat) == fit)
}

fn fit_counts(accepted: [Panel], max_flat: Warp) -> Text {
  (flat, bent) = (count_with(:flat, accepted, max_flat), count_with(:bent, accepted, max_flat))
  "{flat.with_commas()} flat, {bent.with_commas()} bent"
}

fn summary(schedule: Schedule, thickness: Thickness, max_flat: Warp?) -> Text {
  Schedule { accepted, flagged, open } = schedule
  panels = (accepted.size + flagged.size).with_noun("panel")
  glass = "{thickness.text().without_trailing_zeros()} mm glass"
  fits = if max_flat is some(most) { " ({fit_counts(accepted, most)})" } else { "" }
  left_open = if open is some(count) { "; {count.with_commas()} left open" } else { "" }
  "{panels} of {glass}: {flagged.size.with_commas()} flagged, {accepted.size.with_commas()} accepted{fits}{left_open}\n{legend}\n"
}

// With `max_flat`, it also says which of the accepted panels are flat, and which are bent.
pub fn render(schedule: Schedule, thickness: Thickness, max_flat: Warp?) -> Text {
  // Each list is under its own title, and nothing else follows the summary.
  claim result
    == summary(schedule, thickness, max_flat)
      + "\nFlagged\n"
      + panel_table(schedule.flagged, flagged_columns(schedule.has_layout()), thickness, none)
      + "\nAccepted\n"
      + panel_table(
        schedule.accepted,
        accepted_columns(schedule.has_layout(), max_flat),
        thickness,
        max_flat,
      )

  [
    summary(schedule, thickness, max_flat),
    "Flagged\n"
      + panel_table(schedule.flagged, flagged_columns(schedule.has_layout()), thickness, none),
    "Accepted\n" + panel_table(
      schedule.accepted,
      accepted_columns(schedule.has_layout(), max_flat),
      thickness,
      max_flat,
    ),
  ].join("\n")
}
