part of report

// How many rows below the headings begin with a cell that reads as this label.
spec fn times_named(rows: [List<Text>], label: Label) -> Int {
  rows.count(row => row.size > 0 and labels.parse(row[0]) == label)
}

// Each panel of the grid has exactly one row in the report's two tables, and no other label has
// any.
pub proof fn each_panel_has_one_row(
  grid: Grid,
  size_classes: Classes,
  thickness: Thickness,
  max_flat: Warp?,
  label: Label,
) {
  claim if fitting.fit(grid, size_classes) returns schedule {
    times_named(
      table_rows(schedule.flagged, flagged_columns(schedule.has_layout()), thickness, none)[1..],
      label,
    )
        + times_named(
          table_rows(
            schedule.accepted,
            accepted_columns(schedule.has_layout(), max_flat),
            thickness,
            max_flat,
          )[1..],
          label,
        )
      == if grid.has_panel(label) { 1 } else { 0 }
  }

  if fitting.fit(grid, size_classes) returns schedule {
    rows_name_their_panels(
      schedule.flagged,
      flagged_columns(schedule.has_layout()),
      thickness,
      none,
      label,
    )
    rows_name_their_panels(
      schedule.accepted,
      accepted_columns(schedule.has_layout(), max_flat),
      thickness,
      max_flat,
      label,
    )
  }
}

proof fn rows_name_their_panels(
  panels: [Panel],
  columns: [Column],
  thickness: Thickness,
  max_flat: Warp?,
  label: Label,
) {
  require columns.first() == :panel
  claim times_named(table_rows(panels, columns, thickness, max_flat)[1..], label)
    == panels.count(panel => panel.label == label)
}
