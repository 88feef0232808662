// The maze reader. FORMATS.md describes the format.
must not panic

import ./grid { Cell, Side }

const header_size = 2

// doors has an item for each boundary between two cells, in the file's order.
pub type Maze { pub readonly width: Side, pub readonly height: Side, doors: List<Bool> }
  claim @doors.size == boundary_count(@width, @height)

Maze is Equal

pub type Flaw = no_header | too_small | wrong_size(expected: Int) | cut_off(Cell) | has_loop

Flaw is Shown {
  fn text(self) -> Text {
    match self {
      :no_header => "it has no header"
      :too_small => "a side is shorter than {grid.min_side} cells"
      :wrong_size(expected) => "its header calls for {expected} bytes"
      :cut_off(cell) => "there's no way to column {cell.column}, row {cell.row}"
      :has_loop => "its passages form a loop"
    }
  }
}

pub fn read(file: [u8]) -> Maze fails Flaw {
  claim if succeeds { result.is_spelled_by(file) }

  if file.size < header_size { fail :no_header }
  width = Side.of(Int(file[0] & 0xf) + 1) else fail :too_small
  height = Side.of(Int(file[1] & 0xf) + 1) else fail :too_small
  expected_size = header_size + boundary_count(width, height)
  if file.size != expected_size { fail :wrong_size(expected_size) }

  maze = Maze { width, height, doors: file[header_size..].map(byte => byte.count_ones() % 2 == 0) }
  if maze.cut_off_cell() is some(cell) { fail :cut_off(cell) }

  // It takes one door fewer than there are cells to join them all, and any other closes a loop.
  if maze.doors.count(is_door => is_door) >= width * height { fail :has_loop }
  maze
}

pub spec fn Maze.is_spelled_by(self, file: [u8]) -> Bool {
  file.size == 2 + @doors.size
    and @width == file[0] % 16 + 1
    and @height == file[1] % 16 + 1
    and every i, is_door in @doors { is_door == (file[2 + i].count_ones() % 2 == 0) }
}

pub fn Maze.exit(self) -> Cell { Cell { column: @width - 1, row: @height - 1 } }

pub fn Maze.contains(self, cell: Cell) -> Bool { cell.column < @width and cell.row < @height }

// Whether the cells are neighbors in the maze, with no wall between them.
pub fn Maze.has_door(self, from: Cell, to: Cell) -> Bool {
  if not (@contains(from) and @contains(to) and from.touches(to)) { return false }
  row_start = min(from.row, to.row) * (2 * @width - 1)
  if from.row == to.row {
    @doors[row_start + min(from.column, to.column)]
  } else {
    @doors[row_start + @width - 1 + from.column]
  }
}

fn boundary_count(width: Side, height: Side) -> Int { 2 * width * height - width - height }

// Floods the maze from its entrance, and returns the first cell that stays dry.
fn Maze.cut_off_cell(self) -> Cell? {
  var reached = [[false; grid.max_side]; grid.max_side], pending: List<Cell> = [grid.top_left]
  reached[0][0] = true
  while pending.pop() is some(cell) {
    for (across, down) in [(1, 0), (0, 1), (-1, 0), (0, -1)] {
      column = grid.Coordinate.of(cell.column + across) else continue
      row = grid.Coordinate.of(cell.row + down) else continue
      next = Cell { column, row }
      if not reached[row][column] and @has_door(cell, next) {
        reached[row][column] = true
        pending.push(next)
      }
    }
  }

  for row in 0..@height {
    for column in 0..@width {
      if not reached[row][column] { return Cell { column, row } }
    }
  }

  none
}
