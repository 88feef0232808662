// Why counting the doors shows whether a flood that reached every cell has used them all.
import /src/formats/maze as format {
  are_neighbors, boundary, has_door, has_good_size, height, is_door, is_inside, width,
}
import /src/grid { Cell }
import ./trees { covers, is_branch, parent, rank }

// The bytes that are doors.
pub spec fn doors(file: [u8]) -> [Int] { range_list(2, file.size).filter(at => is_door(file, at)) }

pub proof fn count_shows_spare_door(file: [u8], flood: [Cell]) {
  require has_good_size(file), covers(file, flood)
  claim trees.uses_every_door(file, flood) == (doors(file).size < width(file) * height(file))

  counts_cells(file, flood)
  spec branches = branch_bytes(file, flood)
  branches_are_doors(file, flood)
  lists_doors(file)
  pigeonhole(branches, at => at, doors(file))
  if trees.uses_every_door(file, flood) {
    prove every at in doors(file) { branches.has(at) } by {
      spec (from, to) = cells_beside(file, at)
      is_between_its_cells(file, at)
      prove has_door(file, from, to)
      has_branch(file, flood, from, to)
    }

    pigeonhole(doors(file), at => at, branches)
  } else if doors(file).size == branches.size {
    prove every from: Cell {
      every to: Cell {
        if has_door(file, from, to) { is_branch(file, flood, from, to) }
      }
    }
  }
}

proof fn lists_doors(file: [u8]) {
  claim doors(file).all_distinct(at => at)
  claim every at in doors(file) { 2 <= at < file.size and is_door(file, at) }
  claim every at in 2..file.size {
    if is_door(file, at) { doors(file).has(at) }
  }

  prove every at in 2..file.size { range_list(2, file.size)[at - 2] == at }
}

// The byte between each cell but the entrance and its parent.
spec fn branch_bytes(file: [u8], flood: [Cell]) -> [Int] {
  range_list(1, flood.size).map(i => boundary(file, parent(file, flood, flood[i]), flood[i]))
}

proof fn is_branch_byte(file: [u8], flood: [Cell], i: Int) {
  require has_good_size(file), covers(file, flood), 1 <= i < flood.size

  spec above = parent(file, flood, flood[i])
  claim rank(flood, above) < rank(flood, flood[i]) and rank(flood, flood[i]) == i
  claim has_door(file, above, flood[i])
  claim branch_bytes(file, flood)[i - 1] == boundary(file, above, flood[i])
}

proof fn branches_are_doors(file: [u8], flood: [Cell]) {
  require has_good_size(file), covers(file, flood)

  spec branches = branch_bytes(file, flood)
  claim every at in branches { 2 <= at < file.size and is_door(file, at) }
  claim branches.all_distinct(at => at)

  prove every i in 0..branches.size {
    2 <= branches[i] < file.size and is_door(file, branches[i])
  } by {
    is_branch_byte(file, flood, i + 1)
  }

  prove every j in 0..branches.size {
    every i in 0..j { branches[i] != branches[j] }
  } by {
    is_branch_byte(file, flood, j + 1)
    has_its_own_byte(file, parent(file, flood, flood[i + 1]), flood[i + 1])
    has_its_own_byte(file, parent(file, flood, flood[j + 1]), flood[j + 1])
  }
}

proof fn has_branch(file: [u8], flood: [Cell], from: Cell, to: Cell) {
  require has_good_size(file), covers(file, flood), are_neighbors(file, from, to)

  spec branches = branch_bytes(file, flood)
  claim branches.has(boundary(file, from, to)) == is_branch(file, flood, from, to)

  has_its_own_byte(file, from, to)
  if is_branch(file, flood, from, to) {
    is_branch_byte(file, flood, max(rank(flood, from), rank(flood, to)))
  } else if branches.find(boundary(file, from, to)) is some(i) {
    has_its_own_byte(file, parent(file, flood, flood[i + 1]), flood[i + 1])
  }
}

proof fn counts_cells(file: [u8], flood: [Cell]) {
  require has_good_size(file), covers(file, flood)

  spec (columns, rows) = (width(file), height(file))
  claim flood.size == columns * rows

  // Each of the flood's cells has its own number, and each number has its own cell in the flood.
  pigeonhole_in_range(flood, cell => number(file, cell), 0, columns * rows)
  pigeonhole(range_list(0, columns * rows), n => cell_numbered(file, n), flood)
}

spec fn number(file: [u8], cell: Cell) -> Int { cell.row * width(file) + cell.column }

spec fn cell_numbered(file: [u8], n: Int) -> Cell { cell_at(n % width(file), n / width(file)) }

spec fn cell_at(column: Int, row: Int) -> Cell {
  if 0 <= column < 16 and 0 <= row < 16 { Cell { column, row } } else { grid.top_left }
}

// Returns the cell that's above a boundary or to its left, and then the other.
spec fn cells_beside(file: [u8], at: Int) -> (Cell, Cell) {
  (row, place) = ((at - 2) / (2 * width(file) - 1), (at - 2) % (2 * width(file) - 1))
  if place < width(file) - 1 { return (cell_at(place, row), cell_at(place + 1, row)) }
  column = place - (width(file) - 1)
  (cell_at(column, row), cell_at(column, row + 1))
}

proof fn has_its_own_byte(file: [u8], from: Cell, to: Cell) {
  require has_good_size(file), are_neighbors(file, from, to)

  spec at = boundary(file, from, to)
  claim 2 <= at < file.size
  claim cells_beside(file, at) == (from, to) or cells_beside(file, at) == (to, from)
}

proof fn is_between_its_cells(file: [u8], at: Int) {
  require has_good_size(file), 2 <= at < file.size

  spec (from, to) = (cells_beside(file, at).0, cells_beside(file, at).1)
  claim are_neighbors(file, from, to) and boundary(file, from, to) == at
}
