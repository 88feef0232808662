// A set of cells as a bitboard, so that a step is taken from all of them at once.
import masks
import /src/grid { Coordinate, max_side }

// A set of columns or of rows, with a bit for each.
pub type Lines = u16

// A cell in one byte, which is its row times 16, plus its column.
pub data Spot { number: u8 }

pub fn Spot.at(column: Coordinate, row: Coordinate) -> Spot {
  Spot { number: u8(16 * row + column) }
}

pub const entrance = Spot.at(0, 0)

pub fn Spot.column(self) -> Coordinate { Int(@number % 16) }

pub fn Spot.row(self) -> Coordinate { Int(@number / 16) }

pub fn Spot.distance(self, other: Spot) -> Int {
  (@column() - other.column()).abs() + (@row() - other.row()).abs()
}

// The ways out of a cell are left, up, right and down, in that order.
pub type Way = Int where 0 <= it < 4

pub const rightward: Way = 2
pub const downward: Way = 3

// A set of ways, with a bit for each.
pub type Ways = u8 where it < 16

pub fn Spot.step(self, way: Way) -> Spot {
  Spot { number: u8(Int(@number) + [-1, -16, 1, 16][way]) }
}

// Returns the way that has this many before it in the set.
pub fn nth_way(ways: Ways, rank: Int) -> Way {
  var left: u8 = ways
  for skipped in 0..3 { left &= left -% u8(Int(skipped < rank)) }
  left.trailing_zeros()
}

// Each row has the set of its columns.
pub data Board { rows: [Lines; max_side] = [0; max_side] }

// The cells that may have a door to their right, and those that may have one below.
pub data Passages { right: Board = Board {}, down: Board = Board {} }

// No passage leads to the right from the last column.
pub spec fn Passages.stay_inside(self) -> Bool {
  every row in 0..max_side { @right.rows[row] < 0x8000 }
}

// Returns the cells where the columns cross the rows.
pub inline fn Board.crossing(columns: Lines, rows: Lines) -> Board {
  var board = Board {}
  for row in 0..max_side {
    board.rows[row] = if rows & (u16(1) << row) != 0 { columns } else { 0 }
  }

  board
}

pub inline fn Board.only(spot: Spot) -> Board {
  Board.crossing(u16(1) << spot.column(), u16(1) << spot.row())
}

pub inline fn Board.complement(self) -> Board {
  var others = Board {}
  for row in 0..max_side { others.rows[row] = ~@rows[row] }
  others
}

pub inline fn Board.add(edit self, spot: Spot) {
  claim every other: Spot { @has(other) == (other == spot or (old self).has(other)) }

  @rows[spot.row()] |= u16(1) << spot.column()
}

pub inline fn Board.remove(edit self, spot: Spot) {
  claim every other: Spot { @has(other) == (other != spot and (old self).has(other)) }

  @rows[spot.row()] &= ~(u16(1) << spot.column())
}

pub inline fn Board.has(self, spot: Spot) -> Bool { (@rows[spot.row()] >> spot.column()) & 1 == 1 }

pub fn Board.has_all(self, other: Board) -> Bool {
  var missing = copy other
  missing.remove_all(self)
  missing == Board {}
}

// Returns the cells in reading order.
pub fn Board.spots(self) -> List<Spot> {
  var spots = List<Spot>()
  for row in 0..max_side {
    var columns = @rows[row]
    while columns != 0 {
      spots.push(Spot.at(columns.trailing_zeros(), row))
      columns &= columns - 1
    }
  }

  spots
}

pub inline fn Board.size(self) -> Int { @rows.sum(columns => columns.count_ones()) }

pub inline fn Board.intersect(edit self, other: Board) {
  for row in 0..max_side { @rows[row] &= other.rows[row] }
}

pub inline fn Board.add_all(edit self, other: Board) {
  claim every spot: Spot { @has(spot) == ((old self).has(spot) or other.has(spot)) }

  for row in 0..max_side { @rows[row] |= other.rows[row] }
}

pub inline fn Board.remove_all(edit self, other: Board) {
  for row in 0..max_side { @rows[row] &= ~other.rows[row] }
}

pub inline fn Board.used_rows(self) -> Lines { masks.bitmask_x16(row => @rows[row] != 0) }

// Returns the columns that each of eight boards has cells in, twice over. It folds the boards in
// half four times, and each of the first three folds puts two vectors into one.
pub inline fn used_columns(boards: [Board]) -> [Lines; 16] {
  require boards.size == 8

  var halves = [[Lines(0); 16]; 4], quarters = [[Lines(0); 16]; 2], eighths = [Lines(0); 16]
  for i in 0..4 { halves[i] = fold<8>(boards[i].rows, boards[i + 4].rows) }
  for i in 0..2 { quarters[i] = fold<4>(halves[i], halves[i + 2]) }
  eighths = fold<2>(quarters[0], quarters[1])

  var columns = [Lines(0); 16]
  for k in 0..16 { columns[k] = eighths[k] | eighths[k ^ 1] }
  columns
}

// Joins each pair of runs of n lanes into one, and takes those from the two vectors in turn.
inline fn fold<n>(first: [Lines; 16], second: [Lines; 16]) -> [Lines; 16] {
  var low = [Lines(0); 16], high = [Lines(0); 16]
  for k in 0..16 {
    low[k] = if k & n == 0 { first[k] } else { second[k ^ n] }
  }

  for k in 0..16 {
    high[k] = if k & n == 0 { first[k ^ n] } else { second[k] }
  }

  for k in 0..16 { low[k] |= high[k] }
  low
}

// Returns the cells that are one step from any of these, through the passages.
pub inline fn Board.neighbors(self, passages: Passages) -> Board {
  var leaving = Board {}, from_above = Board {}, from_below = Board {}, next = Board {}
  for row in 0..max_side { leaving.rows[row] = @rows[row] & passages.down.rows[row] }
  for row in 0..max_side {
    from_above.rows[row] = if row > 0 { leaving.rows[row - 1] } else { 0 }
  }

  for row in 0..max_side {
    from_below.rows[row] = if row < max_side - 1 { @rows[row + 1] } else { 0 }
  }

  for row in 0..max_side {
    right = passages.right.rows[row]
    next.rows[row] = ((@rows[row] & right) <<% 1)
      | ((@rows[row] >> 1) & right)
      | from_above.rows[row]
      | (from_below.rows[row] & passages.down.rows[row])
  }

  next
}

// Returns the cell, and all that the passages join to it.
pub fn Passages.reach(self, spot: Spot) -> Board {
  var reached = Board.only(spot)
  loop {
    before = reached
    reached.add_all(reached.neighbors(self))
    if reached == before { return reached }
  }
}

// Returns the ways that lead from a cell, through the passages, to a cell that isn't avoided.
pub inline fn Passages.ways_from(self, spot: Spot, avoiding: Board) -> Ways {
  claim if @stay_inside() {
    every way in 0..4 {
      number = Int(spot.number) + [-1, -16, 1, 16][way]
      if (result >> way) & 1 == 1 and 0 <= number < 256 {
        not avoiding.has(Spot { number: u8(number) })
      }
    }
  }

  // Rows wrap around here, which is harmless, as no passage leads down from the last.
  row = spot.row()
  (above, below) = ((row + max_side - 1) % max_side, (row + 1) % max_side)
  columns = [
    (@right.rows[row] & ~avoiding.rows[row]) <<% 1,
    @down.rows[above] & ~avoiding.rows[above],
    @right.rows[row] & ~(avoiding.rows[row] >> 1),
    @down.rows[row] & ~avoiding.rows[below],
  ]

  ways_with(columns, spot.column())
}

// Returns the ways whose sets have the column.
inline fn ways_with(columns: [Lines; 4], column: Coordinate) -> Ways {
  claim every way in 0..4 { (result >> way) & 1 == u8((columns[way] >> column) & 1) } by bits

  var lanes: u64 = 0
  for way in 0..4 { lanes |= u64(columns[way]) << (16 * way) }

  // The product gathers the low bit of each lane into its top four bits.
  u8((((lanes >> column) & 0x0001_0001_0001_0001) *% 0x1000_2000_4000_8000) >> 60)
}
