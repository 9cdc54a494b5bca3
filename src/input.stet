// Reads the engineer's two CSV files. Columns are found by name, and any others are ignored.
import csv
import ./classes { Classes, SizeClass }
import ./coordinates
import ./geometry { Coordinate, Point }
import ./grids { Grid }
import ./labels { Label }

data CornerRow { corner: Text, x: Text, y: Text, z: Text }
CornerRow is csv.Csv

pub data BadRow { line: Int, mistake: Mistake }

pub type Mistake = not_a_label(Text) | not_a_coordinate(Text) | repeated_corner(Label)

pub BadRow is Shown {
  fn text(self) -> Text {
    reason = match @mistake {
      :not_a_label(cell) => "\"{cell}\" isn't a label such as A1 or AB12"
      :not_a_coordinate(cell) => "\"{cell}\" isn't a number of millimetres from -1e12 to 1e12"
      :repeated_corner(label) => "corner {label} is given twice"
    }

    "{reason}, on line {@line}"
  }
}

fn coordinate(cell: Str, line: Int) -> Coordinate {
  coordinates.parse(cell) else fail BadRow { line, mistake: :not_a_coordinate(cell) }
}

fn table_reader(text: Str) -> csv.Reader {
  var reader = csv.named_reader(text, ',')
  reader.rename_columns(name => name.trim().lower_ascii())
  reader
}

pub fn read_grid(text: Str) -> Grid {
  var reader = table_reader(text), points = Map<Label, Point>()
  while reader.next() {
    line = reader.line
    row = reader.decode<CornerRow>(csv.RecordOptions { trim_cells: true })
    label = labels.parse(row.corner) else fail BadRow { line, mistake: :not_a_label(row.corner) }
    if points.has(label) { fail BadRow { line, mistake: :repeated_corner(label) } }
    points[label] = Point {
      x: coordinate(row.x, line),
      y: coordinate(row.y, line),
      z: coordinate(row.z, line),
    }
  }

  Grid(points)
}

pub fn read_classes(text: Str) -> Classes {
  var reader = table_reader(text), all = List<SizeClass>()
  while reader.next() {
    all.push(reader.decode<SizeClass>(csv.RecordOptions { trim_cells: true }))
  }

  Classes(all)
}
