// Reads the engineer's two CSV files.
import csv
import ./classes { Classes, SizeClass }
import ./coordinates
import ./geometry { Coordinate, Point }
import ./labels { Label }
import ./sheets { Sheet }

data CornerRow { corner: Text, x: Text, y: Text, z: Text }
CornerRow is csv.Csv

pub data BadRow { line: Int, mistake: Mistake }

pub type Mistake = not_a_label(Text) | not_a_coordinate(Text) | repeated_corner(Label)

pub BadRow is Shown {
  fn text(self) -> Text {
    reason = match @mistake {
      :not_a_label(cell) => "\"{cell}\" isn't a label such as A1 or AB12"
      :not_a_coordinate(cell) => "\"{cell}\" isn't a number of millimetres from -1e12 to 1e12"
      :repeated_corner(label) => "corner {label} is given twice"
    }

    "{reason}, on line {@line}"
  }
}

fn coordinate(cell: Str, line: Int) -> Coordinate {
  coordinates.parse(cell) else fail BadRow { line, mistake: :not_a_coordinate(cell) }
}

fn add_corner(edit points: Map<Label, Point>, row: CornerRow, line: Int) {
  // A row is refused exactly when a cell can't be read, or when its corner was given before.
  claim succeeds
    == (labels.parse(row.corner) is some(label)
      and not (old points).has(label)
      and coordinates.parse(row.x) is not none
      and coordinates.parse(row.y) is not none
      and coordinates.parse(row.z) is not none)

  // The row sets its own corner, and leaves the others alone.
  claim if succeeds {
    every label: Label {
      if labels.parse(row.corner) == label {
        points.get(label) is some(point)
          and coordinates.parse(row.x) == point.x
          and coordinates.parse(row.y) == point.y
          and coordinates.parse(row.z) == point.z
      } else {
        points.get(label) == (old points).get(label)
      }
    }
  }

  label = labels.parse(row.corner) else fail BadRow { line, mistake: :not_a_label(row.corner) }
  if points.has(label) { fail BadRow { line, mistake: :repeated_corner(label) } }
  points[label] = Point {
    x: coordinate(row.x, line),
    y: coordinate(row.y, line),
    z: coordinate(row.z, line),
  }
}

pub fn read_corners(text: Str) -> Map<Label, Point> {
  // A row with a mistake is never skipped.
  claim if succeeds {
    add_corner never failed and Sheet.next never failed and csv.LineReader.decode never failed
  }

  var sheet = Sheet(text, csv.column_names<CornerRow>()), points = Map<Label, Point>()
  while sheet.next() {
    add_corner(edit points, sheet.decode<CornerRow>(), sheet.line())
  }

  points
}

pub fn read_classes(text: Str) -> Classes {
  claim if succeeds {
    Sheet.next never failed and csv.LineReader.decode never failed
  }

  var sheet = Sheet(text, csv.column_names<SizeClass>()), all = List<SizeClass>()
  while sheet.next() { all.push(sheet.decode<SizeClass>()) }
  Classes(all)
}
