// The cells that mazes and routes are made of.
must not panic

// A column or a row is written as one hex digit, so a side has at most 16 cells.
pub const max_side = 16

// A smaller maze would have too few bytes for a jingle.
pub const min_side = 7

pub type Side = Int where min_side <= it <= max_side
pub type Coordinate = Int where 0 <= it < max_side

pub data Cell { column: Coordinate, row: Coordinate }

pub const top_left = Cell { column: 0, row: 0 }

pub fn Cell.touches(self, other: Cell) -> Bool {
  (@column - other.column).abs() + (@row - other.row).abs() == 1
}
