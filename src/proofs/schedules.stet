part of schedules

// The harm to rule out, put in terms of the input alone: a panel that's warped beyond the limit for
// its size is never left off the flagged list.
pub proof fn overwarped_panel_is_flagged(
  grid: Grid,
  size_classes: Classes,
  label: Label,
  edge: WholeMillimetres,
  position: Int,
) {
  require grid.has_panel(label), grid.shape_at(label) is :quad
  require is_longest_edge(grid.quad_of(label), edge)
  require size_classes.covers(position, edge)
  require warp_exceeds(grid.quad_of(label), size_classes.all[position].max_warp.units)
  claim if measure_roof(grid, size_classes) returns schedule {
    schedule.flagged.any(panel => panel.label == label)
  }

  if measure_roof(grid, size_classes) returns schedule {
    // The panel is listed once, and can't be among the accepted.
    prove times_listed(schedule, label) == 1
    prove every panel in schedule.accepted { panel.label != label } by {
      if panel.label == label {
        geometry.one_longest_edge(grid.quad_of(label), edge, panel.longest_edge)
      }
    }

    prove schedule.accepted.count(panel => panel.label == label) == 0
  }
}

// Whether both grids have the same shape at this place, and the same points at the corners that it
// uses. They may differ in anything else, such as whether there's a layout.
spec fn agree_at(a: Grid, b: Grid, place: Label) -> Bool {
  a.has_panel(place)
    and b.has_panel(place)
    and a.shape_at(place) == b.shape_at(place)
    and every label: Label {
      if layouts.corner_of(place, label) is some(corner) and a.shape_at(place).uses(corner) {
        a.points.get(label) == b.points.get(label)
      }
    }
}

// Two more harms: that a layout changes a four-sided panel, and that a triangle is changed by a
// corner that isn't its own.
pub proof fn only_own_corners_matter(
  a: Grid,
  b: Grid,
  size_classes: Classes,
  one: Panel,
  other: Panel,
) {
  require one.label == other.label, agree_at(a, b, one.label)
  claim if measure_roof(a, size_classes) returns first
      and measure_roof(b, size_classes) returns second {
    if is_in(first, one) and is_in(second, other) {
      identical(one, other) and is_among(first.flagged, one) == is_among(second.flagged, other)
    }
  }

  same_outline(a, b, one.label)
  if measure_roof(a, size_classes) returns first and measure_roof(b, size_classes) returns second {
    if is_in(first, one) and is_in(second, other) { same_figures(a, b, size_classes, one, other) }
  }
}

spec fn is_among(panels: [Panel], panel: Panel) -> Bool {
  any listed in panels { identical(listed, panel) }
}

spec fn is_in(schedule: Schedule, panel: Panel) -> Bool {
  is_among(schedule.flagged, panel) or is_among(schedule.accepted, panel)
}

proof fn same_outline(a: Grid, b: Grid, place: Label) {
  require agree_at(a, b, place)
  claim a.outline_of(place) == b.outline_of(place)
}

proof fn same_figures(a: Grid, b: Grid, size_classes: Classes, one: Panel, other: Panel) {
  require one.label == other.label, a.has_panel(one.label), b.has_panel(one.label)
  require a.shape_at(one.label) == b.shape_at(one.label),
    a.outline_of(one.label) == b.outline_of(one.label)
  require is_classed(one, a, size_classes), is_measured(one, a)
  require is_classed(other, b, size_classes), is_measured(other, b)
  claim identical(one, other)

  match a.outline_of(one.label) {
    :quad(quad) => {
      geometry.one_longest_edge(quad, one.longest_edge, other.longest_edge)
      geometry.one_warp(quad, one.warp.units, other.warp.units)
    }
    :triangle(triangle) => geometry.one_longest_side(triangle, one.longest_edge, other.longest_edge)
  }

  // The edge chooses the class.
  prove one.class == size_classes.all[size_classes.position_for(one.longest_edge)]
  prove other.class == size_classes.all[size_classes.position_for(one.longest_edge)]
}

// A triangle is never flagged, and has no warp.
pub proof fn triangle_is_accepted(grid: Grid, size_classes: Classes, label: Label) {
  require grid.has_panel(label), grid.shape_at(label) is :triangle(_)
  claim if measure_roof(grid, size_classes) returns schedule {
    schedule.accepted.any(panel => panel.label == label and panel.warp == 0)
  }

  if measure_roof(grid, size_classes) returns schedule {
    prove times_listed(schedule, label) == 1
    prove schedule.flagged.count(panel => panel.label == label) == 0
    prove schedule.accepted.count(panel => panel.label == label) > 0
  }
}

// Whether the panel's true warp, from the grid's own points, is at most this. A triangle has none.
pub spec fn lies_flat(label: Label, grid: Grid, max_flat: Warp) -> Bool {
  grid.has_panel(label) and match grid.outline_of(label) {
    :quad(quad) => not warp_exceeds(quad, max_flat.units)
    :triangle(_) => true
  }
}

// Rounding never sends a panel that needs clamps to the crew without them, nor the other way.
pub proof fn fit_goes_by_true_warp(grid: Grid, size_classes: Classes, max_flat: Warp) {
  claim if measure_roof(grid, size_classes) returns schedule {
    every panel in schedule.accepted {
      (panel.fit_within(max_flat) == :flat) == lies_flat(panel.label, grid, max_flat)
    }
  }
}
