import ./samples { grid_of, label, layout_for, level_points, point }

test "a panel lies between its own corner and the next column and row" {
  grid = grid_of(level_points(4, 3))
  expect grid.quad_of(label("C2")) == Quad {
    origin: point(3000, 2000, 0),
    next_column: point(4000, 2000, 0),
    next_row: point(3000, 3000, 0),
    fourth: point(4000, 3000, 0),
  }

  expect not grid.has_panel(label(each("D1", "A3")))
}

test "a grid without a panel is refused" {
  (columns, rows) = each((0, 0), (1, 1), (5, 1), (1, 5))
  expect grid_of(level_points(columns, rows)) fails TooSmall {}
}

test "any missing corner is named" {
  missing = Label { column: each(1..=3), row: each(1..=3) }
  var points = level_points(3, 3)
  _ = points.swap_remove(missing)
  expect grid_of(points) fails MissingCorner { label: missing }
}

test "a stray corner far away is refused at once" {
  var points = level_points(2, 2)
  points[Label { column: Int.max_value(), row: Int.max_value() }] = point(0, 0, 0)
  expect grid_of(points) fails MissingCorner { label: label("C1") }
}

test "the rectangle runs to the furthest column and the furthest row, wherever they are" {
  points = Map.of_pairs([(label("E2"), point(0, 0, 0)), (label("B7"), point(0, 0, 0))])
  expect rectangle_of(points) == Rectangle { columns: 4, rows: 6 }
}

test "a corner may be left out exactly when no pane uses it" {
  missing = Label { column: each(1..=4), row: each(1..=4) }
  var points = level_points(4, 4)
  _ = points.swap_remove(missing)
  layout = layout_for(points, "A1:B2,open,\nC3,open,")
  if missing.text() is "A1" | "B1" | "A2" | "B2" | "D4" {
    expect grid_of(points, layout).rectangle == Rectangle { columns: 3, rows: 3 }
  } else {
    expect grid_of(points, layout) fails MissingCorner { label: missing }
  }
}

test "the first missing corner is named row by row, and not pane by pane" {
  var points = level_points(4, 3)
  for name in ["A1", "B2", "D1"] { _ = points.swap_remove(label(name)) }
  expect grid_of(points, layout_for(points, "A1,open,")) fails MissingCorner { label: label("D1") }
}
