// Opens one file in all three readers, and checks what none of them can check alone.
import ./formats/jingle as jingle_format
import ./formats/maze as maze_format
import ./formats/sketch as sketch_format
import ./grid { Cell }
import ./jingle { Jingle }
import ./maze { Maze }
import ./route { Route }
import ./sketch { Sketch, Square }

// reader_counts has, for each byte, how many of the readers it matters to.
pub data Polyglot { maze: Maze, route: Route, jingle: Jingle, reader_counts: List<u8> }

pub type Flaw = crosses_wall(step: Int) | too_little_shared | misses_sketch

Flaw is Shown {
  fn text(self) -> Text {
    match self {
      :crosses_wall(step) => "step {step} of the route crosses a wall"
      :too_little_shared => "half of the bytes or more matter to only one reader"
      :misses_sketch => "it lacks something that the sketch gives"
    }
  }
}

pub fn check(file: [u8]) -> Polyglot {
  // All three readers accept these very bytes.
  claim if succeeds {
    result.maze == maze.read(file)
      and result.route == route.read(file)
      and result.jingle == jingle.read(file)
  }

  claim if succeeds { solves(result.route.cells, file) }

  // Each byte is counted for just the readers that it matters to, and most matter to more than one.
  claim if succeeds {
    result.reader_counts.size == file.size and every at in 0..file.size {
      result.reader_counts[at] == dependents(result.maze, result.route, result.jingle, file, at)
    }
  }

  claim if succeeds {
    2 * result.reader_counts.count(readers => readers > 1) > file.size
  }

  // No good file is refused. So today's formats never leave too little shared.
  claim if maze_format.is_maze(file) and jingle_format.is_jingle(file) {
    if route.read(file) returns found {
      if solves(found.cells, file) { succeeds }
    }
  }

  claim never fails Flaw.too_little_shared

  the_maze = maze.read(file)
  the_route = route.read(file)
  the_jingle = jingle.read(file)

  // The two readers take the exit and the goal from the same bytes, so only the walls are in doubt.
  cells = the_route.cells
  for step in 1..cells.size {
    if not the_maze.has_door(cells[step - 1], cells[step]) { fail Flaw.crosses_wall(step) }
  }

  // A byte matters to a reader if flipping one of its bits makes it fail, or read something else.
  // In these formats, that's so of every byte that a reader reads, and the maze's reads them all.
  reader_counts = List.filled_by(file.size, at => {
    1 + u8(Int(the_route.reads(at, file.size))) + u8(Int(the_jingle.reads(at)))
  })

  prove every at in 0..file.size {
    reader_counts[at] == dependents(the_maze, the_route, the_jingle, file, at)
  } by {
    maze.every_byte_matters(the_maze, file, at)
    route.reads_what_matters(the_route, file, at)
    jingle.reads_what_matters(the_jingle, file, at)
  }

  // The jingle leaves at most 32 bytes unread, and the smallest maze has 86.
  proof starts_shared(reader_counts, file.size - 32)
  check_sharing(reader_counts)
  Polyglot { maze: the_maze, route: the_route, jingle: the_jingle, reader_counts }
}

// Checks the file as `check` does, and that it has all that the sketch gives.
pub fn check_against(file: [u8], wanted: Sketch) -> Polyglot {
  claim if succeeds { result == check(file) }
  claim if succeeds { sketch_format.meets(file, result.route.cells, wanted) }

  found = check(file)
  whole = found.whole_sketch()
  if not whole.includes(wanted) { fail Flaw.misses_sketch }

  prove every number, bar in wanted.bars { sketch_format.has_bar(file, number, bar) } by {
    has_bar(found.jingle, file, number, bar)
  }

  prove every row in 0..wanted.height {
    every column in 0..wanted.width {
      sketch_format.has_square(
        file,
        found.route.cells,
        Cell { column, row },
        wanted.squares[row][column],
      )
    }
  }

  found
}

// With today's formats this can't fail. It keeps a change to one of them from breaking the rule.
fn check_sharing(reader_counts: [u8]) {
  claim succeeds == (2 * reader_counts.count(readers => readers > 1) > reader_counts.size)

  shared = reader_counts.count(readers => readers > 1)
  if 2 * shared <= reader_counts.size { fail Flaw.too_little_shared }
}

// Returns how many bytes matter to at least this many readers.
pub fn Polyglot.bytes_shared_by(self, readers: Int) -> Int {
  @reader_counts.count(count => count >= readers)
}

// Returns the sketch that leaves nothing to the forge.
pub fn Polyglot.whole_sketch(self) -> Sketch {
  claim result.width == @maze.width and result.height == @maze.height
  claim result.key == Int(@jingle.key) and result.bars.size == @jingle.bars.size
  claim every number, bar in @jingle.bars { result.bars[number] == sketch_of(bar) }
  claim every row in 0..result.height {
    every column in 0..result.width { result.squares[row][column] == @square(Cell { column, row }) }
  }

  var whole = Sketch { width: @maze.width, height: @maze.height, key: Int(@jingle.key) }
  for bar in @jingle.bars { whole.bars.push(sketch_of(bar)) }
  for row in 0..whole.height {
    for column in 0..whole.width { whole.squares[row][column] = @square(Cell { column, row }) }
  }

  whole
}

fn sketch_of(bar: jingle.Bar) -> sketch.Bar {
  var sketched = sketch.Bar { chord: Int(bar.chord) }
  for count, beat in bar.beats {
    sketched.lead[2 * count] = beat.notes.lead
    sketched.lead[2 * count + 1] = beat.off_beat.lead else sketch.hold
  }

  sketched
}

fn Polyglot.square(self, cell: Cell) -> Square {
  var square = Square { on_route: @route.cells.has(cell) }
  if cell.column + 1 < @maze.width {
    square.door_right = @maze.has_door(cell, Cell { ..cell, column: cell.column + 1 })
  }

  if cell.row + 1 < @maze.height {
    square.door_below = @maze.has_door(cell, Cell { ..cell, row: cell.row + 1 })
  }

  square
}

// How many of the readers would notice a flipped bit in the byte.
spec fn dependents(
  the_maze: Maze,
  the_route: Route,
  the_jingle: Jingle,
  file: [u8],
  at: Int,
) -> Int {
  require 0 <= at < file.size <= 1 << 48

  Int(the_maze.depends_on(file, at))
    + Int(the_route.depends_on(file, at))
    + Int(the_jingle.depends_on(file, at))
}

proof fn has_bar(the_jingle: Jingle, file: [u8], number: Size, wanted: sketch.Bar) {
  require the_jingle.is_spelled_by(file), number < the_jingle.bars.size
  require sketch_of(the_jingle.bars[number]).includes(wanted)
  claim sketch_format.has_bar(file, number, wanted)
}

proof fn starts_shared(reader_counts: [u8], end: Int) {
  require 0 <= end <= reader_counts.size, every at in 0..end { reader_counts[at] > 1 }
  claim reader_counts.count(readers => readers > 1) >= end
}

// Whether the cells lead from entrance to exit of the maze in the file, without crossing a wall or
// coming to a cell twice. It uses nothing of the readers'.
spec fn solves(cells: [Cell], file: [u8]) -> Bool {
  exit = Cell { column: maze_format.width(file) - 1, row: maze_format.height(file) - 1 }
  maze_format.is_way(file, cells, Cell { column: 0, row: 0 }, exit)
}
