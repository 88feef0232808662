// The maze reader. FORMATS.md describes the format.
must not panic

part proofs/maze

import ./formats/damage
import ./formats/maze as format { Cells }
import ./grid { Cell, Side }
import ./proofs/doors
import ./proofs/trees

const header_size = 2
const ways = [(1, 0), (0, 1), (-1, 0), (0, -1)]

// doors has an item for each boundary between two cells, in the file's order.
pub type Maze { pub readonly width: Side, pub readonly height: Side, doors: List<Bool> }
  claim @doors.size == boundary_count(@width, @height)

Maze is Equal

pub type Flaw = no_header | too_small | wrong_size(expected: Int) | cut_off(Cell) | has_loop

Flaw is Shown {
  fn text(self) -> Text {
    match self {
      :no_header => "it has no header"
      :too_small => "a side is shorter than {grid.min_side} cells"
      :wrong_size(expected) => "its header calls for {expected} bytes"
      :cut_off(cell) => "there's no way to column {cell.column}, row {cell.row}"
      :has_loop => "its passages form a loop"
    }
  }
}

pub fn read(file: [u8]) -> Maze fails Flaw {
  // It accepts just the files that have exactly one way between any two cells.
  claim succeeds == format.is_maze(file)
  claim terminates
  claim if succeeds { result.is_spelled_by(file) }
  claim if succeeds {
    every from: Cell {
      every to: Cell { result.has_door(from, to) == format.has_door(file, from, to) }
    }
  }

  if file.size < header_size { fail :no_header }
  width = Side.of(Int(file[0] & 0xf) + 1) else fail :too_small
  height = Side.of(Int(file[1] & 0xf) + 1) else fail :too_small
  expected_size = header_size + boundary_count(width, height)
  if file.size != expected_size { fail :wrong_size(expected_size) }

  maze = Maze { width, height, doors: file[header_size..].map(byte => byte.count_ones() % 2 == 0) }
  proof has_the_files_doors(maze, file)
  cut_off = maze.cut_off_cell()
  prove every flood: Cells {
    if maze.is_flood(flood.list, cut_off) {
      format.is_maze(file) == (cut_off is none and maze.door_count() < width * height)
    }
  } by {
    flood_decides(maze, file, flood.list, cut_off)
  }

  if cut_off is some(cell) { fail :cut_off(cell) }

  // It takes one door fewer than there are cells to join them all, and any other closes a loop.
  if maze.door_count() >= width * height { fail :has_loop }
  maze
}

pub spec fn Maze.is_spelled_by(self, file: [u8]) -> Bool {
  file.size == 2 + @doors.size
    and @width == file[0] % 16 + 1
    and @height == file[1] % 16 + 1
    and every i, is_door in @doors { is_door == (file[2 + i].count_ones() % 2 == 0) }
}

// Whether flipping one of the byte's bits makes the reader refuse the file, or read something else.
pub spec fn Maze.depends_on(self, file: [u8], at: Int) -> Bool {
  require 0 <= at < file.size <= 1 << 48

  any bit in 0..8 {
    not (read(damage.flipped(file, at, bit)) returns other and other == self)
  }
}

pub proof fn every_byte_matters(maze: Maze, file: [u8], at: Size) {
  require at < file.size <= 1 << 48, maze.is_spelled_by(file)
  claim maze.depends_on(file, at)

  damage.changes_every_reading(file[at])
  prove not maze.is_spelled_by(damage.flipped(file, at, damage.telling_bit))
}

pub fn Maze.exit(self) -> Cell { Cell { column: @width - 1, row: @height - 1 } }

pub fn Maze.contains(self, cell: Cell) -> Bool { cell.column < @width and cell.row < @height }

// Whether the cells are neighbors in the maze, with no wall between them.
pub fn Maze.has_door(self, from: Cell, to: Cell) -> Bool {
  if not (@contains(from) and @contains(to) and from.touches(to)) { return false }
  row_start = min(from.row, to.row) * (2 * @width - 1)
  if from.row == to.row {
    @doors[row_start + min(from.column, to.column)]
  } else {
    @doors[row_start + @width - 1 + from.column]
  }
}

fn Maze.door_count(self) -> Int { @doors.count(is_door => is_door) }

fn boundary_count(width: Side, height: Side) -> Int { 2 * width * height - width - height }

// Floods the maze from its entrance, and returns the first cell that stays dry.
fn Maze.cut_off_cell(self) -> Cell? {
  claim any flood: Cells { @is_flood(flood.list, result) }
  claim terminates

  spec var flooded: [Cell] = [grid.top_left]
  var reached = [[false; grid.max_side]; grid.max_side], pending: List<Cell> = [grid.top_left]
  reached[0][0] = true
  while pending.pop() is some(cell) {
    invariant @is_spreading(flooded, reached)
    invariant every wet in pending { flooded.has(wet) }
    invariant every wet in flooded { pending.has(wet) or @has_spread_from(wet, reached, 4) }
    decreases 256 - flooded.size + pending.size

    spec done = flooded.size - pending.size
    for way, (across, down) in ways {
      invariant flooded.size - pending.size == done
      invariant @is_spreading(flooded, reached) and flooded.has(cell)
      invariant every wet in flooded {
        wet == cell or pending.has(wet) or @has_spread_from(wet, reached, 4)
      }

      invariant @has_spread_from(cell, reached, way)

      column = grid.Coordinate.of(cell.column + across) else continue
      row = grid.Coordinate.of(cell.row + down) else continue
      next = Cell { column, row }
      if not reached[row][column] and @has_door(cell, next) {
        reached[row][column] = true
        pending.push(next)
        proof spreads(self, flooded, cell, next)
        spec flooded = flooded + [next]
      }
    }
  }

  spec flood = Cells { list: flooded }
  proof is_complete(self, flood.list, reached)
  for row in 0..@height {
    for column in 0..@width {
      if not reached[row][column] { return Cell { column, row } }
    }
  }

  none
}
