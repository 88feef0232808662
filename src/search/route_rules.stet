// Narrows the bytes to those that can still make a route of a given length, through the maze's
// doors.
//
// This is where two formats pull on each other from afar: a waypoint that's written at one end of
// the file opens a door that may be written at the other.
import ./board { Board, Passages, Spot }
import ./byte_set { Digits }
import ./domains { Contradiction, Domains, Mark, capacity }
import /src/grid { Cell, max_side }
import ./shape { Shape, doors }

// A route visits half of the cells at most.
const max_steps = max_side * max_side / 2

pub type Steps = Int where 1 <= it <= max_steps

// A waypoint's cell, and how many changes had been made when it was settled.
data Footprint { mark: u16, spot: Spot }

// The route is settled from the entrance on. The path has that part, and taken has its cells.
pub type RouteRules {
  shape: Shape,
  steps: Steps = 1,
  path: List<Footprint> = [],
  taken: Board = Board {},

  // If is_swept, a sweep has nothing to add while the bytes give these passages and digits.
  is_swept: Bool = false,
  passages: Passages = Passages {},
  digits: [Digits; capacity] = [0; capacity],

  // The cells where each waypoint may be. It's scratch space for a sweep.
  places: [Board; max_steps + 1] = [Board {}; max_steps + 1],
}

pub fn RouteRules.new(shape: Shape) -> RouteRules {
  var rules = RouteRules { shape }
  rules.path.reserve(max_steps + 1)
  rules
}

// Returns the byte for a waypoint's column. The one before it is for the row.
pub fn column_byte(shape: Shape, waypoint: Int) -> Int { shape.file_size() - 1 - 2 * waypoint }

// Begins a route of this many steps, by settling its two ends.
pub fn RouteRules.start(edit self, edit domains: Domains, steps: Steps) {
  @steps = steps
  @path.clear()
  @taken = Board {}
  @write_cell(edit domains, steps, @shape.width - 1, @shape.height - 1)
  @add_to_path(edit domains, 0, 0)
}

pub fn RouteRules.undo(edit self, mark: Mark) {
  @is_swept = false
  while @path.last() is some(last) and last.mark > mark {
    @taken.remove(last.spot)
    @path.pop()
  }
}

// Keeps the path as it is for good, when the trail is emptied.
pub fn RouteRules.commit(edit self) {
  for edit footprint in @path { footprint.mark = 0 }
}

// Returns the cells of the settled part, with room for all the others.
pub fn RouteRules.cells(self) -> List<Spot> {
  var spots = List<Spot>()
  spots.reserve(@shape.cell_count())
  for footprint in @path { spots.push(footprint.spot) }
  spots
}

fn Footprint.cell(self) -> Cell { Cell { column: @spot.column(), row: @spot.row() } }

pub fn RouteRules.is_settled(self) -> Bool { @path.size > @steps }

// Extends the path for as long as it has only one way to go. It's much quicker than a sweep.
pub fn RouteRules.walk(edit self, edit domains: Domains) {
  while not @is_settled() {
    tip = @path[@path.size - 1].cell()
    at = column_byte(@shape, @path.size)
    (columns, rows) = (domains.digits(at), domains.digits(at - 1))
    var ways = 0, way = (0, 0, 0)
    for (column, row, door) in @shape.ways_from(tip) {
      if not @shape.contains(column, row) { continue }
      is_open = ((columns >> column) & (rows >> row) & ~(@taken.rows[row] >> column) & 1 == 1)
        & (domains.faces[door] & doors != 0)
      ways += Int(is_open)
      way = if is_open { (column, row, door) } else { way }
    }

    if ways == 0 { fail Contradiction {} }
    if ways > 1 { return }
    domains.keep_faces(way.2, doors)
    @add_to_path(edit domains, way.0, way.1)
  }
}

fn RouteRules.add_to_path(edit self, edit domains: Domains, column: Int, row: Int) {
  @write_cell(edit domains, @path.size, column, row)
  @path.push(Footprint { mark: u16(domains.mark()), spot: Spot.at(column, row) })
  @taken.add(Spot.at(column, row))
  @is_swept = false
}

fn RouteRules.write_cell(self, edit domains: Domains, waypoint: Int, column: Int, row: Int) {
  at = column_byte(@shape, waypoint)
  domains.keep_faces(at, byte_set.faces_with(u16(1) << column))
  domains.keep_faces(at - 1, byte_set.faces_with(u16(1) << row))
}

// Narrows all the waypoints that are past the path. Call it until it changes nothing.
pub simd fn RouteRules.narrow(edit self, edit domains: Domains) {
  @walk(edit domains)
  if @is_settled() { return }
  has_news = @read_bytes(domains)
  if @is_swept and not has_news { return }

  @read_places(edit domains)
  @sweep()
  @write_places(edit domains)
}

// Brings the passages and the digits up to date, and returns whether they were out of date.
inline fn RouteRules.read_bytes(edit self, domains: Domains) -> Bool {
  passages = @shape.passages(domains)
  var differences: Digits = Digits(Int(passages != @passages))
  @passages = passages
  for at in column_byte(@shape, @steps) - 1..=column_byte(@shape, @path.size) by 16 {
    faces = domains.faces[at..at + 16]
    edit digits = @digits[at..at + 16]
    for k in 0..16 {
      now = byte_set.digits_of(faces[k])
      differences |= digits[k] ^ now
      digits[k] = now
    }
  }

  differences != 0
}

// A cell that one waypoint has settled on is closed to all the others, and two in a row need a
// door.
inline fn RouteRules.read_places(edit self, edit domains: Domains) {
  var closed = copy @taken, previous: Cell? = none
  for i in @path.size..=@steps {
    cell = @settled_cell(i) else {
      previous = none
      continue
    }

    if closed.has(Spot.at(cell.column, cell.row)) { fail Contradiction {} }
    closed.add(Spot.at(cell.column, cell.row))
    if previous is some(from) {
      if not (from.touches(cell)
          and @shape.contains(max(from.column, cell.column), max(from.row, cell.row))) {
        fail Contradiction {}
      }

      domains.keep_faces(@shape.between(from, cell), doors)
    }

    previous = cell
  }

  tip = @path[@path.size - 1].cell()
  @places[@path.size - 1] = Board.crossing(u16(1) << tip.column, u16(1) << tip.row)
  for i in @path.size..=@steps {
    at = column_byte(@shape, i)
    var place = Board.crossing(@digits[at], @digits[at - 1])
    if @settled_cell(i) is none { place.remove_all(closed) }
    @places[i] = place
  }
}

inline fn RouteRules.settled_cell(self, waypoint: Int) -> Cell? {
  at = column_byte(@shape, waypoint)
  (columns, rows) = (@digits[at], @digits[at - 1])
  if (columns & (columns -% 1)) | (rows & (rows -% 1)) != 0 { return none }
  Cell { column: columns.trailing_zeros(), row: rows.trailing_zeros() }
}

// A waypoint has to be a step from the one before it, and a step from the one after. The two
// directions are swept in one loop, so that neither waits for its own last step.
inline fn RouteRules.sweep(edit self) {
  (first, passages) = (@path.size - 1, @passages)
  edit places = @places[first..@steps + 1]
  var ahead = places[0], behind = places[places.size - 1]
  for i in 1..places.size {
    ahead = ahead.neighbors(passages)
    ahead.intersect(places[i])
    places[i] = ahead

    behind = behind.neighbors(passages)
    behind.intersect(places[places.size - 1 - i])
    places[places.size - 1 - i] = behind
  }
}

inline fn RouteRules.write_places(edit self, edit domains: Domains) {
  // A sweep lets a route pace to and fro, so see that it has a cell for each waypoint.
  var within_reach = Board {}
  for place in @places[@path.size..@steps + 1] { within_reach.add_all(place) }
  if within_reach.size() <= @steps - @path.size { fail Contradiction {} }

  @is_swept = true
  for i in @path.size..=@steps {
    at = column_byte(@shape, i)
    @write_digits(edit domains, at, @places[i].used_columns())
    @write_digits(edit domains, at - 1, @places[i].used_rows())
  }
}

inline fn RouteRules.write_digits(edit self, edit domains: Domains, at: Int, digits: Digits) {
  if digits == @digits[at] { return }
  domains.keep_faces(at, byte_set.faces_with(digits))
  @digits[at] = digits
  if digits.is_power_of_two() { @is_swept = false }  // This may have settled a waypoint.
}
