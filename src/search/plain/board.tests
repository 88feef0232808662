// A set of cells as a bitboard, so that a step is taken from all of them at once.
import /src/grid { Cell, max_side }

// A set of columns or of rows, with a bit for each.
pub type Lines = u16

// Each row has the set of its columns.
pub data Board { rows: [Lines; max_side] = [0; max_side] }

// The cells that may have a door to their right, and those that may have one below.
pub data Passages { right: Board = Board {}, down: Board = Board {} }

// Returns the cells where the columns cross the rows.
pub fn Board.crossing(columns: Lines, rows: Lines) -> Board {
  var board = Board {}
  for row in 0..max_side { board.rows[row] = columns * ((rows >> row) & 1) }
  board
}

pub fn Board.of(cells: [Cell]) -> Board {
  var board = Board {}
  for cell in cells { board.add(cell) }
  board
}

pub fn Board.has(self, cell: Cell) -> Bool { (@rows[cell.row] >> cell.column) & 1 == 1 }

pub fn Board.add(edit self, cell: Cell) { @rows[cell.row] |= u16(1) << cell.column }

pub fn Board.size(self) -> Int { @rows.sum(columns => columns.count_ones()) }

pub fn Board.intersect(edit self, other: Board) {
  for row in 0..max_side { @rows[row] &= other.rows[row] }
}

pub fn Board.add_all(edit self, other: Board) {
  for row in 0..max_side { @rows[row] |= other.rows[row] }
}

pub fn Board.remove_all(edit self, other: Board) {
  for row in 0..max_side { @rows[row] &= ~other.rows[row] }
}

pub fn Board.used_columns(self) -> Lines {
  var used: Lines = 0
  for columns in @rows { used |= columns }
  used
}

pub fn Board.used_rows(self) -> Lines {
  var used: Lines = 0
  for row, columns in @rows { used |= u16(Int(columns != 0)) << row }
  used
}

// Returns the cells that are one step from any of these, through the passages.
pub fn Board.neighbors(self, passages: Passages) -> Board {
  var next = Board {}
  for row in 0..max_side {
    right = passages.right.rows[row]
    next.rows[row] = ((@rows[row] & right) <<% 1) | ((@rows[row] >> 1) & right)
  }

  for row in 1..max_side {
    next.rows[row] |= @rows[row - 1] & passages.down.rows[row - 1]
  }

  for row in 1..max_side {
    next.rows[row - 1] |= @rows[row] & passages.down.rows[row - 1]
  }

  next
}
