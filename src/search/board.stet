// A set of cells as a bitboard, so that a step is taken from all of them at once.
import masks
import /src/grid { Cell, max_side }

// A set of columns or of rows, with a bit for each.
pub type Lines = u16

// Each row has the set of its columns.
pub data Board { rows: [Lines; max_side] = [0; max_side] }

// The cells that may have a door to their right, and those that may have one below.
pub data Passages { right: Board = Board {}, down: Board = Board {} }

// Returns the cells where the columns cross the rows.
pub inline fn Board.crossing(columns: Lines, rows: Lines) -> Board {
  var board = Board {}
  for row in 0..max_side {
    board.rows[row] = if rows & (u16(1) << row) != 0 { columns } else { 0 }
  }

  board
}

pub inline fn Board.add(edit self, cell: Cell) { @rows[cell.row] |= u16(1) << cell.column }

pub inline fn Board.remove(edit self, cell: Cell) { @rows[cell.row] &= ~(u16(1) << cell.column) }

pub inline fn Board.has(self, cell: Cell) -> Bool { (@rows[cell.row] >> cell.column) & 1 == 1 }

pub inline fn Board.size(self) -> Int { @rows.sum(columns => columns.count_ones()) }

pub inline fn Board.intersect(edit self, other: Board) {
  for row in 0..max_side { @rows[row] &= other.rows[row] }
}

pub inline fn Board.add_all(edit self, other: Board) {
  for row in 0..max_side { @rows[row] |= other.rows[row] }
}

pub inline fn Board.remove_all(edit self, other: Board) {
  for row in 0..max_side { @rows[row] &= ~other.rows[row] }
}

pub inline fn Board.used_columns(self) -> Lines {
  var used: Lines = 0
  for columns in @rows { used |= columns }
  used
}

pub inline fn Board.used_rows(self) -> Lines { masks.bitmask_x16(row => @rows[row] != 0) }

// Returns the cells that are one step from any of these, through the passages.
pub inline fn Board.neighbors(self, passages: Passages) -> Board {
  var leaving = Board {}, from_above = Board {}, from_below = Board {}, next = Board {}
  for row in 0..max_side { leaving.rows[row] = @rows[row] & passages.down.rows[row] }
  for row in 0..max_side {
    from_above.rows[row] = if row > 0 { leaving.rows[row - 1] } else { 0 }
  }

  for row in 0..max_side {
    from_below.rows[row] = if row < max_side - 1 { @rows[row + 1] } else { 0 }
  }

  for row in 0..max_side {
    right = passages.right.rows[row]
    next.rows[row] = ((@rows[row] & right) <<% 1)
      | ((@rows[row] >> 1) & right)
      | from_above.rows[row]
      | (from_below.rows[row] & passages.down.rows[row])
  }

  next
}
