part of report

// How many rows below the headings begin with a cell that reads as this label.
spec fn times_named(rows: [List<Text>], label: Label) -> Int {
  rows.count(row => row.size > 0 and labels.parse(row[0]) == label)
}

// Each panel of the grid has exactly one row in the report's two tables, and no other label has
// any.
pub proof fn each_panel_has_one_row(
  grid: Grid,
  size_classes: Classes,
  thickness: Thickness,
  max_flat: Warp?,
  label: Label,
) {
  claim if fitting.fit(grid, size_classes) returns schedule {
    times_named(
      table_rows(schedule.flagged, flagged_columns(schedule.has_layout()), thickness, none)[1..],
      label,
    )
        + times_named(
          table_rows(
            schedule.accepted,
            accepted_columns(schedule.has_layout(), max_flat),
            thickness,
            max_flat,
          )[1..],
          label,
        )
      == if grid.has_panel(label) { 1 } else { 0 }
  }

  if fitting.fit(grid, size_classes) returns schedule {
    rows_name_their_panels(
      schedule.flagged,
      flagged_columns(schedule.has_layout()),
      thickness,
      none,
      label,
    )
    rows_name_their_panels(
      schedule.accepted,
      accepted_columns(schedule.has_layout(), max_flat),
      thickness,
      max_flat,
      label,
    )
  }
}

proof fn rows_name_their_panels(
  panels: [Panel],
  columns: [Column],
  thickness: Thickness,
  max_flat: Warp?,
  label: Label,
) {
  require columns.first() == :panel
  require max_flat is not none or not columns.has(:fit)
  claim times_named(table_rows(panels, columns, thickness, max_flat)[1..], label)
    == panels.count(panel => panel.label == label)
}

// The harm to rule out, as the installer reads it: a row says `flat` only if the panel that it
// names has a true warp of at most `max_flat`, and `bent` only if it has more.
pub proof fn rows_tell_the_true_fit(
  grid: Grid,
  size_classes: Classes,
  thickness: Thickness,
  max_flat: Warp,
  columns: [Column],
  at: Int,
) {
  require columns.first() == :panel, columns.get(at) == :fit
  claim if fitting.fit(grid, size_classes) returns schedule {
    every row in table_rows(schedule.accepted, columns, thickness, max_flat)[1..] {
      labels.parse(row[0]) is some(label)
        and row[at] == if fitting.lies_flat(label, grid, max_flat) { "flat" } else { "bent" }
    }
  }

  fitting.fit_goes_by_true_warp(grid, size_classes, max_flat)
}

// The summary's two counts are those of the rows that say so, and they leave no panel out.
pub proof fn counts_match_the_rows(
  accepted: [Panel],
  thickness: Thickness,
  max_flat: Warp,
  columns: [Column],
  at: Int,
) {
  require columns.get(at) == :fit
  claim if table_rows(accepted, columns, thickness, max_flat) returns rows {
    count_with(:flat, accepted, max_flat) == times_said(rows[1..], at, "flat")
      and count_with(:bent, accepted, max_flat) == times_said(rows[1..], at, "bent")
  }

  claim count_with(:flat, accepted, max_flat) + count_with(:bent, accepted, max_flat)
    == accepted.size
}

// How many rows have this word in the column at this position.
spec fn times_said(rows: [List<Text>], at: Int, word: Str) -> Int {
  rows.count(row => 0 <= at < row.size and row[at] == word)
}

// Another harm: that --flat adds or drops another column, or changes a cell that isn't its own.
pub proof fn flat_only_adds_its_column(
  has_layout: Bool,
  column: Column,
  panel: Panel,
  thickness: Thickness,
  max_flat: Warp,
) {
  require column != :fit
  claim accepted_columns(has_layout, max_flat).has(column)
    == accepted_columns(has_layout, none).has(column)
  claim cell(column, panel, thickness, max_flat) == cell(column, panel, thickness, none)
}
