// The places of a roof, and what the engineer's layout puts in each.
import ./labels { Label }

// There's one more column and row of corners than of places, and those need labels too.
pub type Count = Int where 1 <= it < Int.max_value()

// The places from A1 on. A place has the label of its corner with the lowest column and row.
pub data Rectangle { columns: Count, rows: Count }

pub fn Rectangle.has(self, place: Label) -> Bool { place.column <= @columns and place.row <= @rows }

// The places from `first` to `last`, in both directions.
pub data Block { first: Label, last: Label }

pub spec fn Block.has(self, place: Label) -> Bool {
  @first.column <= place.column <= @last.column and @first.row <= place.row <= @last.row
}

// A place's corners, and how many columns and rows each is on from the place's own label. For place
// A1, they're A1, B1, A2 and B2.
pub table Corner | column_step: Step | row_step: Step {
  origin         | 0                 | 0
  next_column    | 1                 | 0
  next_row       | 0                 | 1
  fourth         | 1                 | 1
}

pub type Step = Int where 0 <= it <= 1

pub fn Corner.label_at(self, place: Label) -> Label {
  Label { column: place.column + @column_step, row: place.row + @row_step }
}

// Which of the place's corners has this label, if any.
pub fn corner_of(place: Label, label: Label) -> Corner? {
  // Other claims use this function, so it's checked without the table that their code goes by.
  claim result == match (label.column - place.column, label.row - place.row) {
    (0, 0) => some(Corner.origin)
    (1, 0) => some(Corner.next_column)
    (0, 1) => some(Corner.next_row)
    (1, 1) => some(Corner.fourth)
    else => none
  }

  (columns, rows) = (label.column - place.column, label.row - place.row)
  for corner in Corner.all {
    if corner.column_step == columns and corner.row_step == rows { return corner }
  }

  none
}

pub type Shape = quad | triangle(without: Corner) | open

pub Shape is Shown {
  fn text(self) -> Text {
    match self {
      :quad => "quad"
      :triangle(_) => "triangle"
      :open => "open"
    }
  }
}

pub fn Shape.uses(self, corner: Corner) -> Bool {
  match self {
    :quad => true
    :triangle(without) => corner != without
    :open => false
  }
}

// A layout takes memory for every place, and a roof this large can only be a mistyped label.
const max_places = 10_000_000

// `shapes` goes row by row.
pub type Layout { pub readonly rectangle: Rectangle, shapes: List<Shape> }
  claim @shapes.size == @rectangle.columns * @rectangle.rows

pub data TooLarge { rectangle: Rectangle }

pub TooLarge is Shown {
  fn text(self) -> Text {
    corner = Label { column: @rectangle.columns + 1, row: @rectangle.rows + 1 }
    "the rectangle from A1 to {corner} has over {max_places.with_commas()} places, so look for a mistyped label"
  }
}

pub type Clash = outside(Label) | twice(Label)

pub Clash is Shown {
  fn text(self) -> Text {
    match self {
      :outside(place) => "place {place} is outside the grid"
      :twice(place) => "place {place} is listed twice"
    }
  }
}

// A layout that lists nothing yet.
pub fn Layout.new(rectangle: Rectangle) -> Layout fails TooLarge {
  claim succeeds == (rectangle.columns * rectangle.rows <= 10_000_000)
  claim if succeeds {
    result.rectangle == rectangle and every place: Label { result.shape_at(place) is :quad }
  }

  if i128(rectangle.columns) * rectangle.rows > max_places { fail TooLarge { rectangle } }
  Layout { rectangle, shapes: List.filled(rectangle.columns * rectangle.rows, Shape.quad) }
}

fn Rectangle.position_of(self, place: Label) -> Int {
  (place.row - 1) * @columns + (place.column - 1)
}

// A place that isn't listed is a four-sided pane.
pub fn Layout.shape_at(self, place: Label) -> Shape {
  if @rectangle.has(place) { @shapes[@rectangle.position_of(place)] } else { :quad }
}

fn Layout.set(edit self, place: Label, shape: Shape) {
  require @rectangle.has(place)
  claim @rectangle == old @rectangle
  claim every other: Label {
    @shape_at(other) == if other == place { shape } else { (old self).shape_at(other) }
  }

  @shapes[@rectangle.position_of(place)] = shape
}

pub fn Layout.add(edit self, block: Block, shape: Shape) fails Clash {
  require shape is not :quad
  require block.first.column <= block.last.column, block.first.row <= block.last.row
  claim @rectangle == old @rectangle

  // A block is refused exactly when it has a place that's outside, or was listed before.
  claim if fails Clash.outside(place) { block.has(place) and not @rectangle.has(place) }
  claim if fails Clash.twice(place) { block.has(place) and (old self).shape_at(place) is not :quad }
  claim if succeeds {
    every place: Label {
      if block.has(place) {
        @rectangle.has(place) and (old self).shape_at(place) is :quad
      }
    }
  }

  // It sets its own places, and leaves the others alone.
  claim if succeeds {
    every place: Label {
      @shape_at(place) == if block.has(place) { shape } else { (old self).shape_at(place) }
    }
  }

  if not @rectangle.has(block.last) { fail Clash.outside(block.last) }
  for row in block.first.row..block.last.row + 1 {
    for column in block.first.column..block.last.column + 1 {
      invariant is_added_before(old self, self, block, shape, column, row)

      place = Label { column, row }
      if @shape_at(place) is not :quad { fail Clash.twice(place) }
      @set(place, shape)
    }
  }
}

// Whether the block's places have been added, row by row, up to this column and row.
spec fn is_added_before(
  before: Layout,
  now: Layout,
  block: Block,
  shape: Shape,
  column: Int,
  row: Int,
) -> Bool {
  every place: Label {
    if block.has(place) and (place.row < row or (place.row == row and place.column < column)) {
      before.shape_at(place) is :quad and now.shape_at(place) == shape
    } else {
      now.shape_at(place) == before.shape_at(place)
    }
  }
}

pub fn Layout.has_glass(self) -> Bool { @shapes.any(shape => shape is not :open) }

// Reads one place's label, or a block such as C2:D3. One that runs backward is refused.
pub fn parse_block(text: Str) -> Block? {
  claim if result is some(block) {
    block.first.column <= block.last.column and block.first.row <= block.last.row
  }

  (start, end) = text.cut(':')
  (first, last) = (try labels.parse(start), try labels.parse(end else start))
  if first.column > last.column or first.row > last.row { return none }
  Block { first, last }
}
