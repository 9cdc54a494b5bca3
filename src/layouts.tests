import ./samples { label }

fn block(text: Str) -> Block { parse_block(text) else panic("that's a block") }

fn four_by_three() -> Layout { Layout(Rectangle { columns: 4, rows: 3 }) }

test "a block is one label, or two with a colon between them" {
  expect parse_block("C2:AA10") == Block { first: label("C2"), last: label("AA10") }
  expect parse_block(each("C2", "C2:C2")) == Block { first: label("C2"), last: label("C2") }
  expect parse_block(each("", ":", "C2:", ":C2", "c2", "C2:d3", "C2 : D3", "C2-D3", "A1:B2:C3"))
    is none
}

test "a block can't run backward in either direction" {
  expect parse_block(each("D3:C2", "D2:C3", "C3:D2", "AA1:Z1", "A10:A9")) is none
}

test "a block opens its own places and no others" {
  var layout = four_by_three()
  layout.add(block("C2:D3"), :open)
  place = Label { column: each(1..=4), row: each(1..=3) }
  expect (layout.shape_at(place) is :open) == (place.column >= 3 and place.row >= 2)
}

test "a place beyond the rectangle is refused, however far" {
  var layout = four_by_three()
  last = each("E1", "A4", "E4", "CRPXNLSKVLJFHG9223372036854775807")
  expect layout.add(block("A1:{last}"), :open) fails Clash.outside(label(last))
}

test "the first place that two blocks share is named" {
  var layout = four_by_three()
  layout.add(block("B2:C3"), :open)
  expect layout.add(block("C1:D3"), :open) fails Clash.twice(label("C2"))
}

test "one pane is enough glass" {
  var layout = four_by_three()
  layout.add(block("A1:D2"), :open)
  layout.add(block("A3:C3"), :open)
  expect layout.has_glass()
  layout.add(block("D3"), :open)
  expect not layout.has_glass()
}

test "a layout may have 10,000,000 places, and no more" {
  expect Layout(Rectangle { columns: 2000, rows: 5000 }).has_glass()
  most = Int.max_value() - 1
  (columns, rows): (Count, Count) =
    each((11, 909_091), (1, 10_000_001), (1 << 32, 1 << 32), (most, most))
  expect Layout(Rectangle { columns, rows }) fails TooLarge { .. }
}
