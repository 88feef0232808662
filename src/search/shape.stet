// The size of the maze that's being forged, and where its boundaries fall in the file.
//
// The search has its own account of each format, here and in the three modules of rules. It calls
// nothing of the readers', so a slip on one side is caught by the other.
import ./byte_set { Faces }
import ./domains { Domains }
import /src/grid { Cell, Side }

pub const header_size = 2

pub const doors: Faces = byte_set.even_faces
pub const walls: Faces = ~doors

pub data Shape { width: Side, height: Side }

pub fn Shape.cell_count(self) -> Size { @width * @height }

pub fn Shape.file_size(self) -> Size { header_size + 2 * @cell_count() - @width - @height }

// Returns the byte for the boundary between a cell and the one to its right.
pub fn Shape.right_of(self, column: Size, row: Size) -> Size {
  header_size + row * (2 * @width - 1) + column
}

// Returns the byte for the boundary between a cell and the one below it.
pub fn Shape.below(self, column: Size, row: Size) -> Size { @right_of(column, row) + @width - 1 }

pub fn Shape.is_below_a_cell(self, at: Int) -> Bool {
  u32(at - header_size) % u32(2 * @width - 1) >= @width - 1
}

pub fn Shape.between(self, from: Cell, to: Cell) -> Size {
  require from.touches(to)

  if from.row == to.row {
    @right_of(min(from.column, to.column), from.row)
  } else {
    @below(from.column, min(from.row, to.row))
  }
}

pub fn Shape.contains(self, column: Int, row: Int) -> Bool {
  0 <= column < @width and 0 <= row < @height
}

// Returns the column and row on each side of a cell, and the byte between if that's in the maze.
pub inline fn Shape.ways_from(self, cell: Cell) -> [(Int, Int, Int); 4] {
  (column, row, right) = (cell.column, cell.row, @right_of(cell.column, cell.row))
  [
    (column - 1, row, right - 1),
    (column, row - 1, right - @width),
    (column + 1, row, right),
    (column, row + 1, right + @width - 1),
  ]
}

pub fn Shape.neighbors(self, cell: Cell) -> List<Cell> {
  var cells = List<Cell>()
  if cell.column > 0 { cells.push(Cell { ..cell, column: cell.column - 1 }) }
  if cell.row > 0 { cells.push(Cell { ..cell, row: cell.row - 1 }) }
  if cell.column + 1 < @width { cells.push(Cell { ..cell, column: cell.column + 1 }) }
  if cell.row + 1 < @height { cells.push(Cell { ..cell, row: cell.row + 1 }) }
  cells
}

// The maze and the route both find the bottom right cell in the header.
pub fn Shape.narrow_header(self, edit domains: Domains) {
  domains.keep_faces(0, byte_set.faces_with(u16(1) << (@width - 1)))
  domains.keep_faces(1, byte_set.faces_with(u16(1) << (@height - 1)))
}
