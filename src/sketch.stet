// What a maker asks of a file. Wherever a sketch has none, it leaves the thing to the forge.
//
// Both the search and the check of its answer use this, so it takes nothing from either.
import ./grid { Side, max_side }

// These three are numbered as in FORMATS.md. A note is a degree from 0 to 7, or a hold.
pub type MajorKey = Int where 0 <= it < 7
pub type Chord = Int where 0 <= it < 5
pub type Note = Int where 0 <= it < 9

pub const hold = 8
pub const eighths = 8

pub data Bar { chord: Chord? = none, lead: [Note?; eighths] = [none; eighths] }

// A cell, and the boundaries to its right and below it. Where a door is false, there's a wall.
pub data Square { on_route: Bool? = none, door_right: Bool? = none, door_below: Bool? = none }

// These are by row, and then by column. Those outside the maze ask for nothing, and nor does its
// border.
pub type Squares = [[Square; max_side]; max_side]

pub const blank_squares: Squares = [[Square {}; max_side]; max_side]

// A sketch that has only a size asks for nothing.
pub data Sketch {
  width: Side,
  height: Side,
  key: MajorKey? = none,
  bars: List<Bar> = [],
  squares: Squares = blank_squares,
}

// Returns how many bars a file of this size has. Each takes 33 bytes, and 5 aren't in any bar.
pub fn Sketch.bar_count(self) -> Int {
  file_size = 2 + 2 * @width * @height - @width - @height
  (file_size - 5) / 33
}

// Whether it gives any chord or note.
pub fn Sketch.has_tune(self) -> Bool { @bars.any(bar => bar != Bar {}) }

// Whether it gives any wall, door or cell.
pub fn Sketch.has_marks(self) -> Bool {
  @squares.any(row => row.any(square => square != Square {}))
}

// Whether it gives every wall and door.
pub fn Sketch.has_whole_maze(self) -> Bool {
  for row in 0..@height {
    for column, square in @squares[row][..@width] {
      if column + 1 < @width and square.door_right is none { return false }
      if row + 1 < @height and square.door_below is none { return false }
    }
  }

  true
}

pub fn Sketch.asks_for_anything(self) -> Bool { @key is not none or @has_tune() or @has_marks() }

// Whether it gives all that the other sketch does.
pub fn Sketch.includes(self, other: Sketch) -> Bool {
  claim if result {
    @width == other.width
      and @height == other.height
      and grants(@key, other.key)
      and @bars.size >= other.bars.size
      and (every number, bar in other.bars { @bars[number].includes(bar) })
      and every row in 0..@height {
        every column in 0..@width { @squares[row][column].includes(other.squares[row][column]) }
      }
  }

  if @width != other.width or @height != other.height { return false }
  if not grants(@key, other.key) or @bars.size < other.bars.size { return false }
  for number, bar in other.bars {
    if not @bars[number].includes(bar) { return false }
  }

  for row in 0..@height {
    for column in 0..@width {
      if not @squares[row][column].includes(other.squares[row][column]) { return false }
    }
  }

  true
}

pub fn Bar.includes(self, other: Bar) -> Bool {
  if not grants(@chord, other.chord) { return false }
  for eighth in 0..eighths {
    if not grants(@lead[eighth], other.lead[eighth]) { return false }
  }

  true
}

pub fn Square.includes(self, other: Square) -> Bool {
  grants(@on_route, other.on_route)
    and grants(@door_right, other.door_right)
    and grants(@door_below, other.door_below)
}

fn grants<T: Equal>(given: T?, wish: T?) -> Bool { wish is none or wish == given }
