// Files for the tests of several modules. All but the last two are written by hand.
import codec
import ./grid { Cell, Side }
import ./search/search
import ./sketch { Sketch }

// Encodes a maze from a diagram, which has a line for each row of boundaries. A period is a door,
// and anything else is a wall.
pub fn maze_file(width: Int, height: Int, diagram: Str) -> List<u8> {
  boundaries = diagram.bytes.filter(symbol => not symbol.is_space())
  concat([[u8(width - 1), u8(height - 1)], boundaries.map(b => if b == '.' { u8(0) } else { 1 })])
}

// A corridor runs along the top, with a shaft below each cell. The sixth one bends to the exit.
const comb_diagram = """
     . . . . . . .
    . . . . . . . .
     | | | | | | |
    . . . . . . . .
     | | | | | | |
    . . . . . . . .
     | | | | | | |
    . . . . . . . .
     | | | | | | |
    . . . . . . . .
     | | | | | | |
    . . . . . . - -
     | | | | | . .
    """

pub fn comb() -> List<u8> { maze_file(8, 7, comb_diagram) }

// Returns the cells that moves such as "ESSW" pass through, from the top left one.
pub fn walk(moves: Str) -> List<Cell> {
  var cells: List<Cell> = [grid.top_left], column = 0, row = 0
  for move in moves.bytes {
    column += Int(move == 'E') - Int(move == 'W')
    row += Int(move == 'S') - Int(move == 'N')
    cells.push(Cell { column, row })
  }

  cells
}

pub fn route_file(goal_column: u8, goal_row: u8, cells: [Cell]) -> List<u8> {
  var file: List<u8> = [goal_column, goal_row]
  for cell in reverse cells { file.extend([u8(cell.row), u8(cell.column)]) }
  file
}

pub const comb_solution = "EEEEESSSSSSEE"

// Writes a route over the end of a maze's file, and flips a high bit where that would move a wall.
pub fn with_route(maze: [u8], moves: Str) -> List<u8> {
  var file = copy maze
  for i, digit in route_file(0, 0, walk(moves))[2..].reversed() {
    edit byte = file[file.size - 1 - i]
    byte = if (byte ^ digit).count_ones() % 2 == 0 { digit } else { digit | 0x10 }
  }

  file
}

// A jingle in D, at 130 beats a minute, on I, IV and V. A line is a bar: its chord, and then the
// lead, harmony, bass and drum of each beat and off-beat.
pub fn fanfare() -> List<u8> {
  score = """
    0  0200 1802 2441 8882 4200 3200 2441 8882
    2  3530 4882 5301 8882 7530 6882 5301 8882
    3  4140 5882 6411 8882 4140 5882 6411 8882
    740
    """
  concat([[1, 40], score.bytes.filter(symbol => symbol.is_digit()).map(symbol => symbol - '0')])
}

// A sketch of 7 by 7, with an initial in its walls, two clues and an opening tune.
pub const monogram = """
  key G
  bar I 1 2 3 - 5 7 8 -
  bar ? 7 - ? ? ? ? ? ?
  ###############
  #????????????o#
  #?#######?#?#?#
  #?#?.?.?#?????#
  #?###.###?#?#?#
  #???#?#???????#
  #?#?#.#?#?#?#?#
  #???#?#???????#
  #?#?#?#?#?#?#?#
  #?????????????#
  #?#?#?#?#?#?#?#
  #?????????????#
  #?#?#?#?#?#?#?#
  #.????????????#
  ###############
  """

// A file that the search once found, with a maze of 7 by 7.
pub fn forged() -> List<u8> {
  hex = """
    a6565f4af7ab90a64387fcca77fcb5db8000082f90faa8867d85634c7748ca1df5487a9e0a04437566a686
    7516f4a6a3351374f38494b5b45535f4d54345a3a67206e295b294a2036262d2a14270613081b1404190f0
    """
  codec.from_hex(hex.replace("\n", "")) else never
}

// Returns the file that a seed gives, with no sketch and on the default budget.
pub fn forge(width: Side, height: Side, seed: u64) -> List<u8> {
  search.find(Sketch { width, height }, seed, 100_000).file
}
