// Opens one file in all three readers, and checks what none of them can check alone.
import ./grid { Cell }
import ./jingle { Jingle }
import ./maze { Maze }
import ./route { Route }

// reader_counts has, for each byte, how many of the readers it matters to.
pub data Polyglot { maze: Maze, route: Route, jingle: Jingle, reader_counts: List<u8> }

pub type Flaw = crosses_wall(step: Int) | too_little_shared

Flaw is Shown {
  fn text(self) -> Text {
    match self {
      :crosses_wall(step) => "step {step} of the route crosses a wall"
      :too_little_shared => "half of the bytes or more matter to only one reader"
    }
  }
}

pub fn check(file: [u8]) -> Polyglot {
  // All three readers accept these very bytes.
  claim if succeeds {
    result.maze == maze.read(file)
      and result.route == route.read(file)
      and result.jingle == jingle.read(file)
  }

  claim if succeeds { solves(result.route.cells, file) }

  the_maze = maze.read(file)
  the_route = route.read(file)
  the_jingle = jingle.read(file)

  // The two readers take the exit and the goal from the same bytes, so only the walls are in doubt.
  cells = the_route.cells
  for step in 1..cells.size {
    if not the_maze.has_door(cells[step - 1], cells[step]) { fail Flaw.crosses_wall(step) }
  }

  // A byte matters to a reader if flipping one of its bits makes it fail, or read something else.
  // In these formats, that's so of every byte that a reader reads, and the maze's reads them all.
  reader_counts = List.filled_by(file.size, at => {
    1 + u8(Int(the_route.reads(at, file.size))) + u8(Int(the_jingle.reads(at)))
  })

  // With today's formats this can't fail. It keeps a change to one of them from breaking the rule.
  polyglot = Polyglot { maze: the_maze, route: the_route, jingle: the_jingle, reader_counts }
  if 2 * polyglot.bytes_shared_by(2) <= file.size { fail Flaw.too_little_shared }
  polyglot
}

// Returns how many bytes matter to at least this many readers.
pub fn Polyglot.bytes_shared_by(self, readers: Int) -> Int {
  @reader_counts.count(count => count >= readers)
}

// Whether the cells lead from entrance to exit of the maze in the file, without crossing a wall.
// This and can_step are written from FORMATS.md, on the raw bytes, and use nothing of the readers'.
spec fn solves(cells: [Cell], file: [u8]) -> Bool {
  file.size >= 2
    and cells.first() is some(start)
    and start.column == 0
    and start.row == 0
    and cells.last() is some(end)
    and end.column == file[0] % 16
    and end.row == file[1] % 16
    and every i in 1..cells.size {
      can_step(cells[i - 1], cells[i], file) or can_step(cells[i], cells[i - 1], file)
    }
}

// Whether there's a door from a cell to the one on its right, or to the one below it.
spec fn can_step(from: Cell, to: Cell, file: [u8]) -> Bool {
  if file.size < 2 or to.column > file[0] % 16 or to.row > file[1] % 16 { return false }
  width = Int(file[0] % 16) + 1
  on_right = 2 + from.row * (2 * width - 1) + from.column
  at = if to.row == from.row and to.column == from.column + 1 {
    on_right
  } else if to.column == from.column and to.row == from.row + 1 {
    on_right + width - 1
  } else {
    return false
  }

  file.get(at) is some(byte) and byte.count_ones() % 2 == 0
}
