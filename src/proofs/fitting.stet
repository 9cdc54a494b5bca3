part of fitting

// The harm to rule out, put in terms of the input alone: a panel that's warped beyond the limit for
// its size is never left off the flagged list.
pub proof fn overwarped_panel_is_flagged(
  grid: Grid,
  size_classes: Classes,
  label: Label,
  edge: WholeMillimetres,
  position: Int,
) {
  require grid.has_panel(label), grid.shape_at(label) is :quad
  require is_longest_edge(grid.corners_of(label), edge)
  require size_classes.covers(position, edge)
  require warp_exceeds(grid.corners_of(label), size_classes.all[position].max_warp.units)
  claim if fit(grid, size_classes) returns schedule {
    schedule.flagged.any(panel => panel.label == label)
  }

  if fit(grid, size_classes) returns schedule {
    prove times_listed(schedule, label) == 1
    prove every panel in schedule.accepted { panel.label != label } by {
      if panel.label == label {
        geometry.one_longest_edge(grid.corners_of(label), edge, panel.longest_edge)
        prove size_classes.position_for(edge) == position
      }
    }

    prove schedule.accepted.count(panel => panel.label == label) == 0
    prove schedule.flagged.count(panel => panel.label == label) > 0
  }
}
