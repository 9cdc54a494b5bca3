// Measures every panel of a grid, and sorts them into those that can be cold-bent and the rest.
part proofs/schedules

import ./classes { Classes, SizeClass }
import ./geometry {
  Warp, WholeMillimetres, is_longest_edge, is_longest_side, is_not_convex, is_warp,
  quad_lacks_plane, triangle_lacks_plane, warp_exceeds,
}
import ./grids { Grid }
import ./labels { Label, comes_before }
import ./layouts { Shape }
import ./rotations { Rotation }

pub data Panel {
  label: Label,
  shape: Shape,
  longest_edge: WholeMillimetres,
  class: SizeClass,
  warp: Warp,
  rotation: Rotation,
}

// `open` counts the places with no glass. It's none if there's no layout.
pub data Schedule { accepted: List<Panel>, flagged: List<Panel>, open: Int? = none }

pub fn Schedule.has_layout(self) -> Bool { @open is not none }

pub data BadShape { panel: Label, fault: Fault }

pub type Fault = no_plane | not_convex

pub BadShape is Shown {
  fn text(self) -> Text {
    reason = match @fault {
      :no_plane => "has no plane, because one of its first three corners is less than {geometry.shape_tolerance} mm from the line through the other two (lengths must be in millimetres)"
      :not_convex => "isn't convex, so look for swapped labels"
    }

    "panel {@panel} {reason}"
  }
}

// How far the warp is over the limit. It's above 0 exactly when the panel is flagged.
pub fn Panel.excess(self) -> geometry.Millimetres { @warp - @class.max_warp }

// How an accepted panel goes in: simply laid in its gaskets, or clamped.
pub type Fit = flat | bent

// `max_flat` is the warp that the gaskets take up. It has no say in whether a panel is accepted.
pub fn Panel.fit_within(self, max_flat: Warp) -> Fit {
  if @warp <= max_flat { :flat } else { :bent }
}

// Whether the panel is in the grid, with the class that its longest edge falls in.
spec fn is_classed(panel: Panel, grid: Grid, size_classes: Classes) -> Bool {
  grid.has_panel(panel.label)
    and (match grid.outline_of(panel.label) {
      :quad(quad) => is_longest_edge(quad, panel.longest_edge)
      :triangle(triangle) => is_longest_side(triangle, panel.longest_edge)
    })
    and any position, class in size_classes.all {
      class == panel.class and size_classes.covers(position, panel.longest_edge)
    }
}

// This goes by the grid's own points, and not by the rounded warp that the panel holds. A triangle
// is never over its limit.
spec fn is_over_limit(panel: Panel, grid: Grid) -> Bool {
  grid.has_panel(panel.label)
    and grid.outline_of(panel.label) is :quad(quad)
    and warp_exceeds(quad, panel.class.max_warp.units)
}

// Whether the panel holds its own shape, and the warp and the rotation of its own corners.
spec fn is_measured(panel: Panel, grid: Grid) -> Bool {
  grid.has_panel(panel.label)
    and panel.shape == grid.shape_at(panel.label)
    and match grid.outline_of(panel.label) {
      :quad(quad) => quad.has_normal()
        and is_warp(quad, panel.warp.units)
        and identical(panel.rotation, rotations.of_quad(quad))
      :triangle(triangle) => triangle.has_normal()
        and panel.warp == 0
        and identical(panel.rotation, rotations.of_triangle(triangle))
    }
}

// Whether the excess is the least by which the limit would have to rise for the panel to pass.
spec fn has_true_excess(panel: Panel, grid: Grid) -> Bool {
  grid.has_panel(panel.label)
    and panel.excess() > 0
    and grid.outline_of(panel.label) is :quad(quad)
    and is_warp(quad, panel.class.max_warp.units + panel.excess().units)
}

// Whether the panel is in the grid, and breaks none of the rules for its shape.
spec fn is_pane(label: Label, grid: Grid) -> Bool {
  grid.has_panel(label) and match grid.outline_of(label) {
    :quad(quad) => not quad_lacks_plane(quad) and not is_not_convex(quad)
    :triangle(triangle) => not triangle_lacks_plane(triangle)
  }
}

// Whether the panel breaks the rule that it's refused for. Having no plane comes first.
spec fn is_true_fault(refusal: BadShape, grid: Grid) -> Bool {
  grid.has_panel(refusal.panel) and match (grid.outline_of(refusal.panel), refusal.fault) {
    (:quad(quad), :no_plane) => quad_lacks_plane(quad)
    (:quad(quad), :not_convex) => is_not_convex(quad) and not quad_lacks_plane(quad)
    (:triangle(triangle), :no_plane) => triangle_lacks_plane(triangle)
    (:triangle(_), :not_convex) => false
  }
}

fn measure_panel(label: Label, grid: Grid, size_classes: Classes) -> Panel {
  require grid.has_panel(label)
  claim succeeds == is_pane(label, grid)
  claim if fails BadShape(refusal) { refusal.panel == label and is_true_fault(refusal, grid) }
  claim if succeeds {
    result.label == label and is_classed(result, grid, size_classes) and is_measured(result, grid)
  }

  claim if succeeds { (result.excess() > 0) == is_over_limit(result, grid) }

  (longest_edge, warp, rotation): (WholeMillimetres, Warp, Rotation) = match grid.outline_of(
    label
  ) {
    :quad(quad) => {
      if not quad.has_plane() { fail BadShape { panel: label, fault: :no_plane } }
      if not quad.is_convex() { fail BadShape { panel: label, fault: :not_convex } }
      (quad.longest_edge(), quad.warp(), rotations.of_quad(quad))
    }
    :triangle(triangle) => {
      if not triangle.has_plane() { fail BadShape { panel: label, fault: :no_plane } }
      (triangle.longest_side(), 0, rotations.of_triangle(triangle))
    }
  }

  Panel {
    label,
    shape: grid.shape_at(label),
    longest_edge,
    class: size_classes.all[size_classes.position_for(longest_edge)],
    warp,
    rotation,
  }
}

spec fn times_listed(schedule: Schedule, label: Label) -> Int {
  schedule.accepted.count(panel => panel.label == label)
    + schedule.flagged.count(panel => panel.label == label)
}

pub fn measure_roof(grid: Grid, size_classes: Classes) -> Schedule fails BadShape {
  // Each panel is listed exactly once, and nothing else is listed.
  claim if succeeds {
    every label: Label {
      times_listed(result, label) == if grid.has_panel(label) { 1 } else { 0 }
    }
  }

  // The other places are those that the layout calls open, so every place is counted once.
  claim if succeeds {
    result.has_layout() == (grid.layout is not none)
      and (result.open else 0) == grid.places().count(place => grid.shape_at(place) is :open)
      and result.accepted.size + result.flagged.size + (result.open else 0)
        == grid.rectangle.columns * grid.rectangle.rows
  }

  // A panel is flagged if and only if its warp exceeds the limit of its class.
  claim if succeeds {
    every panel in result.flagged {
      is_classed(panel, grid, size_classes) and is_over_limit(panel, grid)
    }
  }

  claim if succeeds {
    every panel in result.accepted {
      is_classed(panel, grid, size_classes) and not is_over_limit(panel, grid)
    }
  }

  // The numbers that an engineer acts on are each panel's own.
  claim if succeeds {
    every panel in result.accepted { is_measured(panel, grid) }
  }

  claim if succeeds {
    every panel in result.flagged { is_measured(panel, grid) and has_true_excess(panel, grid) }
  }

  // A grid is refused exactly when a panel can't be a pane of glass, and the refusal names such a
  // panel.
  claim if succeeds {
    every label: Label {
      if grid.has_panel(label) { is_pane(label, grid) }
    }
  }

  claim if fails BadShape(refusal) { is_true_fault(refusal, grid) }

  // It's the first such panel, row by row.
  claim if fails BadShape(refusal) {
    every label: Label {
      if grid.has_panel(label) and comes_before(label, refusal.panel) { is_pane(label, grid) }
    }
  }

  var schedule = Schedule { accepted: [], flagged: [] }, open = 0
  places = grid.places()
  for at, label in places {
    invariant every each: Label {
      times_listed(schedule, each)
        == if grid.has_panel(each) { places[..at].count_of(each) } else { 0 }
    }

    invariant every each in places[..at] {
      if grid.has_panel(each) { is_pane(each, grid) }
    }

    invariant open == places[..at].count(place => grid.shape_at(place) is :open)
    invariant schedule.accepted.size + schedule.flagged.size + open == at

    if not grid.has_panel(label) {
      open += 1
      continue
    }

    panel = measure_panel(label, grid, size_classes)
    if panel.excess() > 0 { schedule.flagged.push(panel) } else { schedule.accepted.push(panel) }
  }

  if grid.layout is not none { schedule.open = open }
  schedule
}
