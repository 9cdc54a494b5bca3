// Reads the engineer's CSV files.
import csv
import ./classes { Classes, Name, SizeClass }
import ./coordinates
import ./geometry { Coordinate, Point, Warp }
import ./labels { Label }
import ./layouts { Layout, Rectangle, Shape }
import ./sheets { Sheet }
import ./whole_numbers { WholeNumber }

data CornerRow { corner: Text, x: Text, y: Text, z: Text }
CornerRow is csv.Csv

data ClassRow { class: Name, max_edge: MaxEdge?, max_warp: Warp }
ClassRow is csv.Csv

type MaxEdge = WholeNumber where it.value >= 0, "must be at least 0"

data LayoutRow { panel: Text, shape: Text, without: Text }
LayoutRow is csv.Csv

pub data BadRow { line: Int, mistake: Mistake }

pub type Mistake =
  | not_a_label(Text)
  | not_a_coordinate(Text)
  | repeated_corner(Label)
  | not_a_block(Text)
  | not_a_shape(Text)
  | open_with_corner
  | not_a_corner(cell: Text, place: Label)
  | clash(layouts.Clash)

pub BadRow is Shown {
  fn text(self) -> Text {
    reason = match @mistake {
      :not_a_label(cell) => "\"{cell}\" isn't a label such as A1 or AB12"
      :not_a_coordinate(cell) => "\"{cell}\" isn't a number of millimetres from -1e12 to 1e12"
      :repeated_corner(label) => "corner {label} is given twice"
      :not_a_block(cell) => "\"{cell}\" isn't a label such as C2, or a block such as C2:D3 from its lowest column and row to its highest"
      :not_a_shape(cell) => "\"{cell}\" isn't a shape, so write open or triangle"
      :open_with_corner => "`without` must be blank for an open place"
      :not_a_corner(cell, place) =>
        "`without` must be a corner of place {place}, and \"{cell}\" isn't"
      :clash(clash) => "{clash}"
    }

    "{reason}, on line {@line}"
  }
}

pub data NoGlass {}

pub NoGlass is Shown {
  fn text(self) -> Text { "every place is open, which leaves no glass" }
}

fn coordinate(cell: Str, line: Int) -> Coordinate {
  coordinates.parse(cell) else fail BadRow { line, mistake: :not_a_coordinate(cell) }
}

fn add_corner(edit points: Map<Label, Point>, row: CornerRow, line: Int) {
  // A row is refused exactly when a cell can't be read, or when its corner was given before.
  claim succeeds
    == (labels.parse(row.corner) is some(label)
      and not (old points).has(label)
      and coordinates.parse(row.x) is not none
      and coordinates.parse(row.y) is not none
      and coordinates.parse(row.z) is not none)

  // The row sets its own corner, and leaves the others alone.
  claim if succeeds {
    every label: Label {
      if labels.parse(row.corner) == label {
        points.get(label) is some(point)
          and coordinates.parse(row.x) == point.x
          and coordinates.parse(row.y) == point.y
          and coordinates.parse(row.z) == point.z
      } else {
        points.get(label) == (old points).get(label)
      }
    }
  }

  label = labels.parse(row.corner) else fail BadRow { line, mistake: :not_a_label(row.corner) }
  if points.has(label) { fail BadRow { line, mistake: :repeated_corner(label) } }
  points[label] = Point {
    x: coordinate(row.x, line),
    y: coordinate(row.y, line),
    z: coordinate(row.z, line),
  }
}

pub fn read_corners(text: Str) -> Map<Label, Point> {
  // A row with a mistake is never skipped.
  claim if succeeds {
    add_corner never failed and Sheet.next never failed and csv.LineReader.decode never failed
  }

  var sheet = Sheet(text, csv.column_names<CornerRow>()), points = Map<Label, Point>()
  while sheet.next() {
    add_corner(edit points, sheet.decode<CornerRow>(), sheet.line())
  }

  points
}

pub fn read_classes(text: Str) -> Classes {
  claim if succeeds {
    Sheet.next never failed and csv.LineReader.decode never failed
  }

  var sheet = Sheet(text, csv.column_names<ClassRow>()), all = List<SizeClass>()
  while sheet.next() {
    row = sheet.decode<ClassRow>()
    all.push(SizeClass { name: row.class, max_edge: row.max_edge?.value, max_warp: row.max_warp })
  }

  Classes(all)
}

// Whether the row gives this shape, where `first` is its first place.
spec fn says_shape(row: LayoutRow, first: Label, shape: Shape) -> Bool {
  match shape {
    :quad => false
    :open => row.shape == "open" and row.without == ""
    :triangle(corner) => row.shape == "triangle"
      and labels.parse(row.without) is some(label)
      and label.column == first.column + (if corner is :next_column | :fourth { 1 } else { 0 })
      and label.row == first.row + (if corner is :next_row | :fourth { 1 } else { 0 })
  }
}

// `first` is the row's first place, which is the one that `without` refers to.
fn shape_of(row: LayoutRow, first: Label, line: Int) -> Shape {
  claim if fails {
    every shape: Shape { not says_shape(row, first, shape) }
  }

  claim if succeeds { says_shape(row, first, result) }

  match row.shape {
    "open" if row.without.is_empty() => :open
    "open" => fail BadRow { line, mistake: :open_with_corner }
    "triangle" => {
      if labels.parse(row.without) is some(label)
          and layouts.corner_of(first, label) is some(corner) {
        return :triangle(corner)
      }

      fail BadRow { line, mistake: :not_a_corner(row.without, first) }
    }
    else => fail BadRow { line, mistake: :not_a_shape(row.shape) }
  }
}

fn add_places(edit layout: Layout, row: LayoutRow, line: Int) {
  claim layout.rectangle == (old layout).rectangle

  // The row gives its shape to its own places, which are inside and new, and leaves the others
  // alone.
  claim if succeeds {
    layouts.parse_block(row.panel) is some(block) and every place: Label {
      if block.has(place) {
        layout.rectangle.has(place)
          and (old layout).shape_at(place) is :quad
          and says_shape(row, block.first, layout.shape_at(place))
      } else {
        layout.shape_at(place) == (old layout).shape_at(place)
      }
    }
  }

  block = layouts.parse_block(row.panel) else fail BadRow { line, mistake: :not_a_block(row.panel) }
  shape = shape_of(row, block.first, line)
  layout.add(block, shape) catch clash { fail BadRow { line, mistake: :clash(clash) } }
}

pub fn read_layout(text: Str, rectangle: Rectangle) -> Layout {
  claim if succeeds { result.rectangle == rectangle and result.has_glass() }

  // A row with a mistake is never skipped.
  claim if succeeds {
    add_places never failed and Sheet.next never failed and csv.LineReader.decode never failed
  }

  columns = csv.column_names<LayoutRow>()
  var layout = Layout(rectangle), sheet = Sheet(text, columns)

  // A layout may have no rows, so its only line could otherwise be taken for the headings.
  sheet.require_headings(columns)
  while sheet.next() {
    add_places(edit layout, sheet.decode<LayoutRow>(), sheet.line())
  }

  if not layout.has_glass() { fail NoGlass {} }
  layout
}
