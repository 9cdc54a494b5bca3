part of report

// How many rows below the headings begin with a cell that reads as this label.
spec fn Table.times_named(self, label: Label) -> Int {
  @rows()[1..].count(row => row.size > 0 and labels.parse(row[0]) == label)
}

// How many rows below the headings have this word in the column at this position.
spec fn Table.times_said(self, at: Int, word: Str) -> Int {
  @rows()[1..].count(row => 0 <= at < row.size and row[at] == word)
}

spec fn Table.has_fit_at(self, at: Int) -> Bool { @columns.get(at) is some(:fit(_)) }

// Each panel of the grid has exactly one row in the report's two tables, and no other label has
// any.
pub proof fn each_panel_has_one_row(
  grid: Grid,
  size_classes: Classes,
  thickness: Thickness,
  max_flat: Warp?,
  label: Label,
) {
  claim if schedules.measure_roof(grid, size_classes) returns schedule {
    flagged_table(schedule, thickness).times_named(label)
        + accepted_table(schedule, thickness, max_flat).times_named(label)
      == if grid.has_panel(label) { 1 } else { 0 }
  }

  if schedules.measure_roof(grid, size_classes) returns schedule {
    // `measure_roof` lists each panel once, and both tables have a row for each that they hold.
    rows_name_their_panels(flagged_table(schedule, thickness), label)
    rows_name_their_panels(accepted_table(schedule, thickness, max_flat), label)
  }
}

proof fn rows_name_their_panels(list: Table, label: Label) {
  require list.columns.first() == :panel
  claim list.times_named(label) == list.panels.count(panel => panel.label == label)
}

// The harm to rule out, as the installer reads it: a row says `flat` only if the panel that it
// names has a true warp of at most `max_flat`, and `bent` only if it has more.
pub proof fn rows_tell_the_true_fit(
  grid: Grid,
  size_classes: Classes,
  thickness: Thickness,
  max_flat: Warp,
  at: Int,
) {
  claim if schedules.measure_roof(grid, size_classes) returns schedule {
    accepted = accepted_table(schedule, thickness, max_flat)
    if accepted.has_fit_at(at) {
      every row in accepted.rows()[1..] {
        labels.parse(row[0]) is some(label)
          and row[at] == if schedules.lies_flat(label, grid, max_flat) { "flat" } else { "bent" }
      }
    }
  }

  schedules.fit_goes_by_true_warp(grid, size_classes, max_flat)
}

// The summary's two counts are those of the rows that say so, and they leave no panel out.
pub proof fn counts_match_the_rows(
  schedule: Schedule,
  thickness: Thickness,
  max_flat: Warp,
  at: Int,
) {
  spec accepted = accepted_table(schedule, thickness, max_flat)
  spec flat = count_with(:flat, schedule.accepted, max_flat)
  spec bent = count_with(:bent, schedule.accepted, max_flat)
  claim if accepted.has_fit_at(at) {
    flat == accepted.times_said(at, "flat") and bent == accepted.times_said(at, "bent")
  }

  claim flat + bent == schedule.accepted.size
}

// Another harm: that --flat adds or drops another column. It can't change another column's cells,
// since `cell` is given nothing but the column and the panel.
pub proof fn flat_only_adds_its_column(
  schedule: Schedule,
  thickness: Thickness,
  max_flat: Warp,
  column: Column,
) {
  require column is not :fit(_)
  claim accepted_table(schedule, thickness, max_flat).columns.has(column)
    == accepted_table(schedule, thickness, none).columns.has(column)
}
