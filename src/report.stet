// Lays a schedule out as text: a summary, the flagged panels and then the accepted ones.
import unicode { Align }
import ./fitting { Panel, Schedule }
import ./geometry { Millimetres }

pub type Thickness = Millimetres where it > 0

const legend = """
  Lengths are in mm, and warp/t is the warp divided by the thickness.
  Angles are in degrees: yaw about z, then pitch about the turned y, then roll about the turned x.
  The jig rotation is a unit quaternion.
  """

table Column | heading: Str | align: Align {
  panel      | "panel"      | :left
  class      | "class"      | :left
  edge       | "edge"       | :right
  warp       | "warp"       | :right
  limit      | "limit"      | :right
  over       | "over"       | :right
  warp_ratio | "warp/t"     | :right
  yaw        | "yaw"        | :right
  pitch      | "pitch"      | :right
  roll       | "roll"       | :right
  jig_w      | "jig_w"      | :right
  jig_x      | "jig_x"      | :right
  jig_y      | "jig_y"      | :right
  jig_z      | "jig_z"      | :right
}

// Rounding first keeps a tiny negative number from printing as -0.000.
fn fixed(number: F64, places: Int) -> Text { number.round_to(places).to_fixed(places) }

fn cell(column: Column, panel: Panel, thickness: Thickness) -> Text {
  angles = panel.rotation.angles
  jig = panel.rotation.jig
  match column {
    :panel => panel.label.text()
    :class => panel.class.name
    :edge => "{panel.longest_edge}"
    :warp => panel.warp.text()
    :limit => panel.class.max_warp.text()
    :over => panel.excess().text()
    :warp_ratio => fixed(F64(panel.warp) / F64(thickness), 2)
    :yaw => fixed(angles.yaw, 3)
    :pitch => fixed(angles.pitch, 3)
    :roll => fixed(angles.roll, 3)
    :jig_w => fixed(jig.w, 6)
    :jig_x => fixed(jig.x, 6)
    :jig_y => fixed(jig.y, 6)
    :jig_z => fixed(jig.z, 6)
  }
}

fn panel_table(panels: [Panel], columns: [Column], thickness: Thickness) -> Text {
  if panels.is_empty() { return "none\n" }

  var rows: List<List<Text>> = [columns.map(column => Text(column.heading))]
  for panel in panels {
    rows.push(columns.map(column => cell(column, panel, thickness)))
  }

  unicode.format_table(rows, columns.map(column => column.align))
}

pub fn render(schedule: Schedule, thickness: Thickness) -> Text {
  Schedule { accepted, flagged } = schedule
  panels = (accepted.size + flagged.size).with_noun("panel")
  glass = "{thickness.text().without_trailing_zeros()} mm glass"
  [
    "{panels} of {glass}: {flagged.size.with_commas()} flagged, {accepted.size.with_commas()} accepted\n{legend}\n",
    "Flagged\n" + panel_table(flagged, Column.all, thickness),
    "Accepted\n" + panel_table(accepted, Column.all.filter(column => column != :over), thickness),
  ].join("\n")
}
