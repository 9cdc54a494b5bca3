import ./geometry { Coordinate, Point }
import ./samples { grid_of, label, layout_for, level_points, point }

fn two_classes() -> Classes {
  Classes([
    SizeClass { name: "small", max_edge: 1000, max_warp: 10 },
    SizeClass { name: "large", max_edge: none, max_warp: 20 },
  ])
}

// Measures one panel, 1000 high, whose fourth corner is raised by `lift`.
fn measure_one(width: Coordinate, lift: Coordinate) -> Schedule {
  points = Map.of_pairs([
    (label("A1"), point(0, 0, 0)),
    (label("B1"), point(width, 0, 0)),
    (label("A2"), point(0, 1000, 0)),
    (label("B2"), point(width, 1000, lift)),
  ])
  measure_roof(grid_of(points), two_classes())
}

fn names(panels: [Panel]) -> Text { panels.map(panel => panel.label.text()).join(" ") }

test "a panel exactly at its limit is accepted, and one a nanometre over is flagged" {
  expect names(measure_one(1000, lift: each(10, -10)).accepted) == "A1"
  expect measure_one(1000, lift: each(10.000001, -10.000001)).flagged[0].excess() == 0.001
}

test "a panel exactly at the gaskets' limit is flat, and one a nanometre over is bent" {
  expect measure_one(1000, lift: each(1.25, -1.25, 0)).accepted[0].fit_within(1.25) == :flat
  expect measure_one(1000, lift: each(1.250001, -1.250001)).accepted[0].fit_within(1.25) == :bent
}

test "a warp far below a nanometre is still over 0" {
  // Corner A2 is a nanometre up, and so the plane misses B2 by a thousandth of that.
  points = Map.of_pairs([
    (label("A1"), point(0, 0, 0)),
    (label("B1"), point(1000, 0, 0)),
    (label("A2"), point(0, 1000, 0.000001)),
    (label("B2"), point(1000, 1001, 0.000001)),
  ])
  expect measure_roof(grid_of(points), two_classes()).accepted[0].fit_within(0) == :bent
}

test "the longest edge chooses the limit" {
  // The lift stretches an edge of 1000.3 to 1000.41, and one of 1000.4 to 1000.51.
  expect measure_one(1000.3, lift: 15).flagged[0].class.name == "small"
  expect measure_one(1000.4, lift: 15).accepted[0].class.name == "large"
}

test "a raised corner warps the four panels around it, which are listed row by row" {
  var points = level_points(4, 4)
  points[label("B2")] = point(2000, 2000, 12)
  schedule = measure_roof(grid_of(points), two_classes())
  expect names(schedule.flagged) == "A1 B1 A2 B2"
  expect names(schedule.accepted) == "C1 C2 A3 B3 C3"
}

test "a panel with no plane refuses the grid" {
  expect measure_one(0, lift: 5) fails BadShape { panel: label("A1"), fault: :no_plane }
}

test "the first bad panel is named, row by row, whichever rule it breaks" {
  var points = level_points(3, 3)
  points[label("A3")] = points[label("A2")]
  expect measure_roof(grid_of(points), two_classes()) fails BadShape {
    panel: label("A2"),
    fault: :no_plane,
  }

  points[label("C2")] = point(2100, 1100, 0)
  expect measure_roof(grid_of(points), two_classes()) fails BadShape {
    panel: label("B1"),
    fault: :not_convex,
  }

  // Now B1 breaks both rules.
  points[label("C1")] = point(2005, 1000, 0)
  points[label("C2")] = point(1000, 2000, 0)
  expect measure_roof(grid_of(points), two_classes()) fails BadShape {
    panel: label("B1"),
    fault: :no_plane,
  }
}

test "an open place is counted and not listed, and no shape rule applies to it" {
  var points = level_points(4, 3)
  points[label("A1")] = points[label("B1")]
  points[label("D3")] = point(0, 0, 500)
  schedule =
    measure_roof(grid_of(points, layout_for(points, "A1,open,\nB2:C2,open,")), two_classes())
  expect names(schedule.accepted) == "B1 C1 A2"
  expect schedule.flagged.is_empty() and schedule.open == 3
}

test "open places are counted only if there's a layout" {
  points = level_points(2, 2)
  expect measure_roof(grid_of(points), two_classes()).open is none
  expect measure_roof(grid_of(points, layout_for(points, "")), two_classes()).open == 0
}

test "all four triangles of a flat parallelogram have its rotation" {
  points = Map.of_pairs([
    (label("A1"), point(100, 200, 300)),
    (label("B1"), point(900, 300, 100)),
    (label("A2"), point(-200, -600, 500)),
    (label("B2"), point(600, -500, 300)),
  ])
  layout = layout_for(points, "A1,triangle,{each("A1", "B1", "A2", "B2")}")
  expect measure_roof(grid_of(points, layout), two_classes()).accepted[0].rotation
    == measure_roof(grid_of(points), two_classes()).accepted[0].rotation
}

test "the corner that a triangle is without changes nothing, wherever it is" (moved: Point) {
  without = each("A1", "B1", "A2", "B2")
  var points = level_points(2, 2)
  layout = layout_for(points, "A1,triangle,{without}")
  _ = points.swap_remove(label(without))
  schedule = measure_roof(grid_of(points, layout), two_classes())
  expect schedule.accepted.map(panel => (panel.longest_edge, panel.class.name)) == [(1414, "large")]

  points[label(without)] = moved
  expect measure_roof(grid_of(points, layout), two_classes()) == schedule
}
