// The lemmas that tie the maze reader to its format.
part of maze

// The cells are all that can be reached from the entrance, and `dry` is another, if there is one.
spec fn Maze.is_flood(self, cells: [Cell], dry: Cell?) -> Bool {
  @has_grown(cells)
    and @is_closed(cells)
    and if dry is some(cell) {
      @contains(cell) and not cells.has(cell)
    } else {
      every cell: Cell {
        if @contains(cell) { cells.has(cell) }
      }
    }
}

// The cells start at the entrance, and each of the others has a door from an earlier one.
spec fn Maze.has_grown(self, cells: [Cell]) -> Bool {
  cells.first() == grid.top_left
    and cells.size <= 256
    and format.has_no_repeats(cells)
    and (every cell in cells { @contains(cell) })
    and every j in 1..cells.size {
      any i in 0..j { @has_door(cells[i], cells[j]) }
    }
}

spec fn Maze.is_closed(self, cells: [Cell]) -> Bool {
  every from in cells {
    every to: Cell {
      if @has_door(from, to) { cells.has(to) }
    }
  }
}

spec fn Maze.is_spreading(self, cells: [Cell], reached: [[Bool; 16]; 16]) -> Bool {
  @has_grown(cells) and every cell: Cell { cells.has(cell) == reached[cell.row][cell.column] }
}

// The flood has gone through the cell's doors in the first so many ways.
spec fn Maze.has_spread_from(self, from: Cell, reached: [[Bool; 16]; 16], count: Int) -> Bool {
  every to: Cell {
    if @has_door(from, to) and way_to(from, to) < count { reached[to.row][to.column] }
  }
}

spec fn way_to(from: Cell, to: Cell) -> Int {
  if to.column > from.column {
    0
  } else if to.row > from.row {
    1
  } else if to.column < from.column {
    2
  } else {
    3
  }
}

proof fn spreads(maze: Maze, cells: [Cell], from: Cell, to: Cell) {
  require maze.has_grown(cells), cells.has(from), not cells.has(to), maze.has_door(from, to)
  claim maze.has_grown(cells + [to])

  spec longer = cells + [to]
  pigeonhole_in_range(longer, cell => 16 * cell.row + cell.column, 0, 256)
}

proof fn is_complete(maze: Maze, cells: [Cell], reached: [[Bool; 16]; 16]) {
  require maze.is_spreading(cells, reached)
  require every cell in cells { maze.has_spread_from(cell, reached, 4) }
  claim maze.is_closed(cells)
}

proof fn has_the_files_doors(maze: Maze, file: [u8]) {
  require maze.is_spelled_by(file)
  claim format.has_good_size(file)
  claim every from: Cell {
    every to: Cell { maze.has_door(from, to) == format.has_door(file, from, to) }
  }
}

proof fn counts_doors(maze: Maze, file: [u8], count: Int) {
  require maze.is_spelled_by(file), 0 <= count <= maze.doors.size
  decreases count
  claim maze.doors[..count].count(is_door => is_door)
    == range_list(2, 2 + count).count(at => format.is_door(file, at))

  if count > 0 { counts_doors(maze, file, count - 1) }
}

proof fn stays_in_flood(maze: Maze, file: [u8], flood: [Cell], way: [Cell], to: Cell, i: Int) {
  require maze.is_spelled_by(file), maze.is_closed(flood), flood.has(grid.top_left)
  require format.is_way(file, way, grid.top_left, to), 0 <= i < way.size
  decreases i
  claim flood.has(way[i])

  if i > 0 { stays_in_flood(maze, file, flood, way, to, i - 1) }
}

proof fn flood_decides(maze: Maze, file: [u8], flood: [Cell], dry: Cell?) {
  require maze.is_spelled_by(file), maze.is_flood(flood, dry)
  claim format.is_maze(file) == (dry is none and maze.door_count() < maze.width * maze.height)

  has_the_files_doors(maze, file)
  if dry is some(cell) {
    prove every way: Cells { not format.is_way(file, way.list, grid.top_left, cell) } by {
      if format.is_way(file, way.list, grid.top_left, cell) {
        stays_in_flood(maze, file, flood, way.list, cell, way.list.size - 1)
      }
    }
  } else {
    counts_doors(maze, file, maze.doors.size)
    doors.count_shows_spare_door(file, flood)
    trees.decides(file, flood)
  }
}
