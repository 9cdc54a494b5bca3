// The places of a roof, and what the engineer's layout puts in each.
import ./labels { Label }

// There's one more column and row of corners than of places, and those need labels too.
pub type Count = Int where 1 <= it < Int.max_value()

// The places from A1 on. A place has the label of its corner with the lowest column and row.
pub data Rectangle { columns: Count, rows: Count }

pub fn Rectangle.has(self, place: Label) -> Bool { place.column <= @columns and place.row <= @rows }
