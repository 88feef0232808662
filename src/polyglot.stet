// Opens one file in all three readers, and checks what none of them can check alone.
import ./jingle { Jingle }
import ./maze { Maze }
import ./route { Route }

// reader_counts has, for each byte, how many of the readers it matters to.
pub data Polyglot { maze: Maze, route: Route, jingle: Jingle, reader_counts: List<Int> }

pub type Flaw = crosses_wall(step: Int) | too_little_shared

Flaw is Shown {
  fn text(self) -> Text {
    match self {
      :crosses_wall(step) => "step {step} of the route crosses a wall"
      :too_little_shared => "half of the bytes or more matter to only one reader"
    }
  }
}

pub fn check(file: [u8]) -> Polyglot {
  the_maze = maze.read(file)
  the_route = route.read(file)
  the_jingle = jingle.read(file)

  // The two readers take the exit and the goal from the same bytes, so only the walls are in doubt.
  cells = the_route.cells
  for step in 1..cells.size {
    if not the_maze.has_door(cells[step - 1], cells[step]) { fail Flaw.crosses_wall(step) }
  }

  var reader_counts = List.filled(file.size, 0)
  count_reader(edit reader_counts, file, other => maze.read(other) == the_maze)
  count_reader(edit reader_counts, file, other => route.read(other) == the_route)
  count_reader(edit reader_counts, file, other => jingle.read(other) == the_jingle)

  // With today's formats this can't fail. It keeps a change to one of them from breaking the rule.
  polyglot = Polyglot { maze: the_maze, route: the_route, jingle: the_jingle, reader_counts }
  if 2 * polyglot.bytes_shared_by(2) <= file.size { fail Flaw.too_little_shared }
  polyglot
}

// Returns how many bytes matter to at least this many readers.
pub fn Polyglot.bytes_shared_by(self, readers: Int) -> Int {
  @reader_counts.count(count => count >= readers)
}

// A byte matters to a reader if flipping one of its bits makes it fail, or read something else.
fn count_reader<E>(edit counts: [Int], file: [u8], reads_the_same: fn([u8]) -> Bool fails E) {
  require counts.size == file.size

  var damaged = copy file
  for at, byte in file {
    for bit in 0..8 {
      damaged[at] = byte ^ (u8(1) << bit)
      if not (reads_the_same(damaged) catch _ { false }) {
        counts[at] += 1
        break
      }
    }

    damaged[at] = byte
  }
}
