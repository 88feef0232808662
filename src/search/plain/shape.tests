// The size of the maze that's being forged, and where its boundaries fall in the file.
//
// The search has its own account of each format, here and in the three modules of rules. It calls
// nothing of the readers', so a slip on one side is caught by the other.
import ./byte_set { ByteSet }
import ./domains { Domains }
import /src/grid { Cell, Side }

pub const header_size = 2

pub const doors: ByteSet = byte_set.matching(value => value.count_ones() % 2 == 0)
pub const walls: ByteSet = doors.complement()

pub data Shape { width: Side, height: Side }

pub fn Shape.cell_count(self) -> Size { @width * @height }

// Returns the cells in reading order.
pub fn Shape.cells(self) -> List<Cell> {
  List.filled_by(@cell_count(), i => Cell { column: i % @width, row: i / @width })
}

pub fn Shape.file_size(self) -> Size { header_size + 2 * @cell_count() - @width - @height }

// Returns the byte for the boundary between a cell and the one to its right.
pub fn Shape.right_of(self, column: Size, row: Size) -> Size {
  header_size + row * (2 * @width - 1) + column
}

// Returns the byte for the boundary between a cell and the one below it.
pub fn Shape.below(self, column: Size, row: Size) -> Size { @right_of(column, row) + @width - 1 }

pub fn Shape.between(self, from: Cell, to: Cell) -> Size {
  require from.touches(to)

  if from.row == to.row {
    @right_of(min(from.column, to.column), from.row)
  } else {
    @below(from.column, min(from.row, to.row))
  }
}

pub fn Shape.neighbors(self, cell: Cell) -> List<Cell> {
  var cells = List<Cell>()
  if cell.column > 0 { cells.push(Cell { ..cell, column: cell.column - 1 }) }
  if cell.row > 0 { cells.push(Cell { ..cell, row: cell.row - 1 }) }
  if cell.column + 1 < @width { cells.push(Cell { ..cell, column: cell.column + 1 }) }
  if cell.row + 1 < @height { cells.push(Cell { ..cell, row: cell.row + 1 }) }
  cells
}

// The maze and the route both find the bottom right cell in the header.
pub fn Shape.narrow_header(self, edit domains: Domains) {
  domains.narrow(0, byte_set.with_digits(u16(1) << (@width - 1)))
  domains.narrow(1, byte_set.with_digits(u16(1) << (@height - 1)))
}
