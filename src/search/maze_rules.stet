// Narrows the bytes to those that can still make a maze with one way between any two cells.
//
// It keeps nothing between calls, so there's nothing to undo but the bytes' own sets.
import ./domains { Contradiction, Domains }
import /src/grid
import ./shape { Shape, doors, walls }

const max_cells = grid.max_side * grid.max_side

// Cells are numbered in reading order.
type CellNumber = u8

// A boundary, as seen from one of its two cells.
data Exit { at: u16, to: CellNumber }

pub type MazeRules { exits: List<List<Exit>> }

pub fn MazeRules.new(shape: Shape) -> MazeRules {
  var exits = List.filled(shape.cell_count(), List<Exit>())
  for cell in 0..shape.cell_count() {
    (column, row) = (cell % shape.width, cell / shape.width)
    if column + 1 < shape.width {
      join(edit exits, cell, cell + 1, shape.right_of(column, row))
    }

    if row + 1 < shape.height {
      join(edit exits, cell, cell + shape.width, shape.below(column, row))
    }
  }

  MazeRules { exits }
}

fn join(edit exits: [List<Exit>], first: Size, second: Size, at: Size) {
  exits[first].push(Exit { at: u16(at), to: u8(second) })
  exits[second].push(Exit { at: u16(at), to: u8(first) })
}

pub fn MazeRules.narrow(self, edit domains: Domains) {
  @wall_off_loops(edit domains)

  var tour = Tour {}
  _ = @open_bridges(edit domains, edit tour, 0, from: 0)
  if tour.visited < @exits.size { fail Contradiction {} }
}

// A boundary has to be a wall if doors already join its two cells.
fn MazeRules.wall_off_loops(self, edit domains: Domains) {
  var rooms = Rooms {}
  for cell, exits in @exits {
    for exit in exits {
      if exit.to < cell or domains.faces[exit.at] & walls != 0 { continue }
      if not rooms.merge(u8(cell), exit.to) { fail Contradiction {} }
    }
  }

  for cell, exits in @exits {
    for exit in exits {
      if exit.to < cell or domains.faces[exit.at] & walls == 0 { continue }
      if rooms.leader(u8(cell)) == rooms.leader(exit.to) { domains.keep_faces(exit.at, walls) }
    }
  }
}

// A depth-first tour numbers the cells from 1 as it reaches them. The others have 0.
type Tour { order: [u16; max_cells] = [0; max_cells], visited: u16 = 0 }

// A boundary has to be a door if it's the only way left to some cells. This is Tarjan's search for
// bridges: it tours what may be reached through the cell, and returns the earliest number that any
// of that leads back to, other than by the way that it came.
fn MazeRules.open_bridges(
  self,
  edit domains: Domains,
  edit tour: Tour,
  cell: CellNumber,
  from: CellNumber,
) -> u16 {
  tour.visited += 1
  tour.order[cell] = tour.visited
  var earliest = tour.visited
  for exit in @exits[cell] {
    if exit.to == from or domains.faces[exit.at] & doors == 0 { continue }
    if tour.order[exit.to] != 0 {
      earliest = min(earliest, tour.order[exit.to])
      continue
    }

    beyond = @open_bridges(edit domains, edit tour, exit.to, from: cell)
    if beyond > tour.order[cell] { domains.keep_faces(exit.at, doors) }
    earliest = min(earliest, beyond)
  }

  earliest
}

// The groups of cells that doors join, as a union-find. A cell that's its own parent leads a group.
type Rooms { parents: [CellNumber; max_cells] = separate_cells }

const separate_cells: [CellNumber; max_cells] = number_cells()

fn number_cells() -> [CellNumber; max_cells] {
  var cells = [u8(0); max_cells]
  for cell in 0..max_cells { cells[cell] = u8(cell) }
  cells
}

fn Rooms.leader(edit self, cell: CellNumber) -> CellNumber {
  var current = cell
  while @parents[current] != current {
    @parents[current] = @parents[@parents[current]]
    current = @parents[current]
  }

  current
}

// Returns false if the cells were in one group already.
fn Rooms.merge(edit self, first: CellNumber, second: CellNumber) -> Bool {
  kept = @leader(first)
  absorbed = @leader(second)
  @parents[absorbed] = kept
  kept != absorbed
}
