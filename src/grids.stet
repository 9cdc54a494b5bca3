// The grid of corner points. A panel has the label of its corner with the lowest column and row.
import ./geometry { Outline, Point, Quad, Row, Triangle }
import ./labels { Label, Ordinal, comes_before }
import ./layouts { Corner, Layout, Rectangle, Shape }

// With no layout, every place is a four-sided pane.
pub type Grid {
  pub readonly rectangle: Rectangle,
  pub readonly points: Map<Label, Point>,
  pub readonly layout: Layout?,
}
  claim is_rectangle_of(@points, @rectangle)
  // Every pane has its corners, so with no layout they fill the rectangle.
  claim every label: Label {
    if is_used(@rectangle, @layout, label) { @points.has(label) }
  }

  claim if @layout is none {
    every label: Label { @points.has(label) == is_corner_in(@rectangle, label) }
  }

spec fn is_corner_in(rectangle: Rectangle, label: Label) -> Bool {
  label.column <= rectangle.columns + 1 and label.row <= rectangle.rows + 1
}

pub data TooSmall {}

pub TooSmall is Shown {
  fn text(self) -> Text { "a grid needs at least two columns and two rows of corners" }
}

pub data MissingCorner { label: Label }

pub MissingCorner is Shown {
  fn text(self) -> Text { "corner {@label} is missing" }
}

spec fn fills_up_to(points: Map<Label, Point>, last: Label) -> Bool {
  every label: Label {
    points.has(label) == (label.column <= last.column and label.row <= last.row)
  }
}

// Whether the rectangle runs to the furthest column and the furthest row that have a corner.
pub spec fn is_rectangle_of(points: Map<Label, Point>, rectangle: Rectangle) -> Bool {
  (every label, _ in points { is_corner_in(rectangle, label) })
    and (any label, _ in points { label.column == rectangle.columns + 1 })
    and (any label, _ in points { label.row == rectangle.rows + 1 })
}

pub fn rectangle_of(points: Map<Label, Point>) -> Rectangle fails TooSmall {
  claim if succeeds { is_rectangle_of(points, result) }
  claim succeeds
    == ((any label, _ in points { label.column >= 2 })
      and (any label, _ in points { label.row >= 2 }))

  var columns: Ordinal = 1, rows: Ordinal = 1
  for label, _ in points {
    invariant columns == 1 or any seen, _ in points { seen.column == columns }
    invariant rows == 1 or any seen, _ in points { seen.row == rows }

    columns = max(columns, label.column)
    rows = max(rows, label.row)
  }

  if columns < 2 or rows < 2 { fail TooSmall {} }
  Rectangle { columns: columns - 1, rows: rows - 1 }
}

fn shape_in(layout: Layout?, place: Label) -> Shape { layout?.shape_at(place) else :quad }

// Whether there's a pane at the place that uses the corner with this label.
fn pane_uses(rectangle: Rectangle, layout: Layout?, place: Label, label: Label) -> Bool {
  rectangle.has(place)
    and layouts.corner_of(place, label) is some(corner)
    and shape_in(layout, place).uses(corner)
}

fn is_used(rectangle: Rectangle, layout: Layout?, label: Label) -> Bool {
  claim result == any place: Label { pane_uses(rectangle, layout, place, label) }

  // Up to four places meet at a corner.
  Label { column, row } = label
  (left, above): (Ordinal, Ordinal) = (max(column - 1, 1), max(row - 1, 1))
  pane_uses(rectangle, layout, label, label)
    or pane_uses(rectangle, layout, Label { column: left, row }, label)
    or pane_uses(rectangle, layout, Label { column, row: above }, label)
    or pane_uses(rectangle, layout, Label { column: left, row: above }, label)
}

// `rectangle` is from `rectangle_of`. The caller finds it, since a layout can't be read without it.
pub fn Grid.new(take points: Map<Label, Point>, rectangle: Rectangle, take layout: Layout?) -> Grid
    fails MissingCorner {
  proved require is_rectangle_of(points, rectangle)
  claim if succeeds {
    identical(result.points, old points)
      and result.rectangle == rectangle
      and result.layout == old layout
  }

  // Any full rectangle of corners is accepted, and a corner that's called missing really is.
  claim every last: Label {
    if last.column >= 2 and last.row >= 2 and fills_up_to(old points, last) { succeeds }
  }

  claim if fails MissingCorner(missing) { not (old points).has(missing.label) }

  // It's refused only for the first corner that a pane uses and that's missing.
  claim if fails MissingCorner(missing) {
    is_used(rectangle, old layout, missing.label) and every earlier: Label {
      if comes_before(earlier, missing.label) and is_used(rectangle, old layout, earlier) {
        (old points).has(earlier)
      }
    }
  }

  // This stops at the first gap, so a mistyped label such as A1000000000 costs no time.
  for row in 0..rectangle.rows + 1 {
    for column in 0..rectangle.columns + 1 {
      label = Label { column: column + 1, row: row + 1 }
      if not points.has(label) and is_used(rectangle, layout, label) {
        fail MissingCorner { label }
      }
    }
  }

  Grid { rectangle, points, layout }
}

pub fn Grid.shape_at(self, place: Label) -> Shape { shape_in(@layout, place) }

pub fn Grid.has_panel(self, panel: Label) -> Bool {
  // With no layout, there's a panel wherever the engineer gave a corner one column and one row
  // further on.
  claim if @layout is none {
    result
      == (panel.column < Int.max_value()
        and panel.row < Int.max_value()
        and @points.has(Label { column: panel.column + 1, row: panel.row + 1 }))
  }

  @rectangle.has(panel) and @shape_at(panel) is not :open
}

pub fn Grid.quad_of(self, panel: Label) -> Quad {
  require @has_panel(panel), @shape_at(panel) is :quad

  // These are the points that the engineer gave, so for panel A1 they're A1, B1, A2 and B2.
  claim every label, point in @points {
    match (label.column - panel.column, label.row - panel.row) {
      (0, 0) => result.origin == point
      (1, 0) => result.next_column == point
      (0, 1) => result.next_row == point
      (1, 1) => result.fourth == point
      else => true
    }
  }

  Quad {
    origin: @point_at(panel, :origin),
    next_column: @point_at(panel, :next_column),
    next_row: @point_at(panel, :next_row),
    fourth: @point_at(panel, :fourth),
  }
}

fn Grid.triangle_of(self, panel: Label, without: Corner) -> Triangle {
  require @has_panel(panel), @shape_at(panel) == :triangle(without)

  // These are the points that the engineer gave for the other three corners. The base is in the
  // first row if the triangle has both of that row's corners.
  spec base_row = if without is :next_row | :fourth { panel.row } else { panel.row + 1 }
  claim result.apex_row == if base_row == panel.row { :second } else { :first }
  claim every label, point in @points {
    if layouts.corner_of(panel, label) is some(corner) and corner != without {
      point
        == if label.row != base_row {
          result.apex
        } else if label.column == panel.column {
          result.start
        } else {
          result.end
        }
    }
  }

  (start, end, apex, apex_row): (Corner, Corner, Corner, Row) = match without {
    :origin => (:next_row, :fourth, :next_column, :first)
    :next_column => (:next_row, :fourth, :origin, :first)
    :next_row => (:origin, :next_column, :fourth, :second)
    :fourth => (:origin, :next_column, :next_row, :second)
  }

  Triangle {
    start: @point_at(panel, start),
    end: @point_at(panel, end),
    apex: @point_at(panel, apex),
    apex_row,
  }
}

pub fn Grid.outline_of(self, panel: Label) -> Outline {
  require @has_panel(panel)

  match @shape_at(panel) {
    :quad => :quad(@quad_of(panel))
    :triangle(without) => :triangle(@triangle_of(panel, without))
    :open => panic("an open place isn't a panel")
  }
}

fn Grid.point_at(self, panel: Label, corner: Corner) -> Point {
  proved require @rectangle.has(panel) and @points.has(corner.label_at(panel))
  claim never panics

  @points.get(corner.label_at(panel)) else panic("every pane has its corners")
}

// A check on `quad_of`: the glass has no gaps, because neighbours share both ends of an edge.
pub proof fn neighbours_share_an_edge(grid: Grid, panel: Label, neighbour: Label) {
  require grid.has_panel(panel), grid.has_panel(neighbour)
  require grid.shape_at(panel) is :quad, grid.shape_at(neighbour) is :quad

  spec near = grid.quad_of(panel)
  spec far = grid.quad_of(neighbour)
  claim if neighbour.column == panel.column + 1 and neighbour.row == panel.row {
    far.origin == near.next_column and far.next_row == near.fourth
  }

  claim if neighbour.column == panel.column and neighbour.row == panel.row + 1 {
    far.origin == near.next_row and far.next_column == near.fourth
  }
}

spec fn is_row_by_row(places: [Label]) -> Bool {
  every later in 0..places.size {
    every earlier in 0..later { comes_before(places[earlier], places[later]) }
  }
}

// Lists the places, open or not, row by row.
pub fn Grid.places(self) -> List<Label> {
  claim every label: Label {
    result.count_of(label) == if @rectangle.has(label) { 1 } else { 0 }
  }

  claim is_row_by_row(result)
  claim result.size == @rectangle.columns * @rectangle.rows

  var places = List<Label>()
  for row in 1..@rectangle.rows + 1 {
    for column in 1..@rectangle.columns + 1 {
      invariant every label: Label {
        places.count_of(label)
          == if (label.row < row and label.column <= @rectangle.columns)
              or (label.row == row and label.column < column) {
                1
              } else {
                0
              }
      }

      places.push(Label { column, row })
    }
  }

  places
}
