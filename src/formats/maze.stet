// The maze's format, for claims. It's written from FORMATS.md, on the raw bytes, and uses nothing
// of the reader's or the search's.
import /src/grid { Cell }

// A list of cells that may be of any length.
pub spec data Cells { list: List<Cell> }

pub spec fn is_maze(file: [u8]) -> Bool {
  has_good_size(file) and every from: Cell {
    every to: Cell {
      if is_inside(file, from) and is_inside(file, to) { has_one_way(file, from, to) }
    }
  }
}

pub spec fn has_good_size(file: [u8]) -> Bool {
  (columns, rows) = (width(file), height(file))
  columns >= 7 and rows >= 7 and file.size == 2 + (columns - 1) * rows + columns * (rows - 1)
}

pub spec fn has_one_way(file: [u8], from: Cell, to: Cell) -> Bool {
  any way: Cells {
    is_way(file, way.list, from, to) and every other: Cells {
      if is_way(file, other.list, from, to) { other.list == way.list }
    }
  }
}

// Whether the cells lead from one to the other through doors, with none of them twice.
pub spec fn is_way(file: [u8], cells: [Cell], from: Cell, to: Cell) -> Bool {
  cells.size > 0
    and cells[0] == from
    and cells[cells.size - 1] == to
    and (every i in 1..cells.size { has_door(file, cells[i - 1], cells[i]) })
    and has_no_repeats(cells)
}

pub spec fn has_no_repeats(cells: [Cell]) -> Bool {
  every j in 0..cells.size {
    every i in 0..j { cells[i] != cells[j] }
  }
}

pub spec fn has_door(file: [u8], from: Cell, to: Cell) -> Bool {
  are_neighbors(file, from, to) and is_door(file, boundary(file, from, to))
}

pub spec fn is_door(file: [u8], at: Int) -> Bool {
  file.get(at) is some(byte) and byte.count_ones() % 2 == 0
}

pub spec fn are_neighbors(file: [u8], from: Cell, to: Cell) -> Bool {
  is_inside(file, from)
    and is_inside(file, to)
    and (from.column - to.column).abs() + (from.row - to.row).abs() == 1
}

// Returns the byte for the boundary between two neighbors.
pub spec fn boundary(file: [u8], from: Cell, to: Cell) -> Int {
  on_right = 2 + min(from.row, to.row) * (2 * width(file) - 1) + min(from.column, to.column)
  if from.row == to.row { on_right } else { on_right + width(file) - 1 }
}

pub spec fn is_inside(file: [u8], cell: Cell) -> Bool {
  cell.column < width(file) and cell.row < height(file)
}

pub spec fn width(file: [u8]) -> Int { Int(file.get(0) else 0) % 16 + 1 }

pub spec fn height(file: [u8]) -> Int { Int(file.get(1) else 0) % 16 + 1 }
