// Narrows the bytes to those that can still make a route of a given length, through the maze's
// doors.
//
// This is where two formats pull on each other from afar: a waypoint that's written at one end of
// the file opens a door that may be written at the other.
import masks
import ./board { Board, Passages, Spot, entrance }
import ./byte_set { Digits }
import ./domains { Contradiction, Domains, Mark }
import /src/grid { max_side }
import ./shape { Shape, doors, header_size }

// A route visits half of the cells at most.
const max_steps = max_side * max_side / 2

pub type Steps = Int where 1 <= it <= max_steps

// A waypoint's cell, and how many changes had been made when it was settled.
pub data Footprint { mark: u16, spot: Spot }

// A waypoint that's settled, though it's past the end of the path.
data Landmark { number: u8, spot: Spot }

// The waypoints past the path are numbered from the exit, which is the order of their bytes. They
// are read and written in blocks.
const block_size = 8
const block_count = max_steps / block_size + 1
const max_bytes = 2 * block_size * block_count

type Block = Int where 0 <= it < block_count

// The route is settled from the entrance on. The path has that part, and taken has its cells.
pub type RouteRules {
  shape: Shape,
  avoided: Board,  // The cells that a sketch keeps the route off.
  steps: Steps = 1,
  pub readonly path: List<Footprint> = [],
  pub readonly taken: Board = Board {},

  // What the bytes allowed as of a mark: the passages, and each waypoint's rows and columns.
  read_until: Mark = 0,
  passages: Passages = Passages {},
  digits: [Digits; max_bytes] = [0; max_bytes],

  // Whether another sweep of those would add nothing.
  is_swept: Bool = false,

  // These are scratch space for a sweep. The places are the cells where each waypoint may be.
  landmarks: List<Landmark> = [],
  used: [Digits; max_bytes] = [0; max_bytes],
  places: [Board; block_size * block_count] = [Board {}; block_size * block_count],
}
  // The cells that are taken are just those of the path, which has none twice.
  claim every spot: Spot {
    @taken.has(spot) == @path.any(footprint => footprint.spot == spot)
  }
  claim @path.all_distinct(footprint => footprint.spot)
  claim @passages.stay_inside()

pub fn RouteRules.new(shape: Shape, avoided: Board = Board {}) -> RouteRules {
  var rules = RouteRules { shape, avoided }
  rules.path.reserve(max_steps + 1)
  rules.landmarks.reserve(max_steps + 1)
  rules
}

// Returns the byte for a waypoint's column, counting from the entrance. The one before it is for
// the row.
pub fn column_byte(shape: Shape, waypoint: Int) -> Int { shape.file_size() - 1 - 2 * waypoint }

// Begins a route of this many steps, by settling its two ends.
pub fn RouteRules.start(edit self, edit domains: Domains, steps: Steps) {
  // Nothing is left of any earlier attempt.
  claim if succeeds {
    @steps == steps and @path.size == 1 and @path[0].spot == entrance
  }

  claim if succeeds { @has_read(domains) and @is_at(domains.mark()) }

  if @avoided.has(entrance) { fail Contradiction {} }
  @steps = steps
  @path.clear()
  @taken = Board {}
  @write_spot(edit domains, steps, Spot.at(@shape.width - 1, @shape.height - 1))
  @add_to_path(edit domains, entrance)
  @read_all(domains)
}

// Call this when the domains have been undone to the mark.
pub fn RouteRules.undo(edit self, domains: Domains) {
  // The path is exactly as it was at the mark, and earlier marks are as good as before.
  claim @path == (old self).path_as_of(domains.mark()) and @is_at(domains.mark())
  claim @keeps_marks(old self, domains.mark())

  // What it had read of the bytes is read again, unless it's of no more use.
  claim @is_settled() or @has_read(domains)

  while @path.last() is some(last) and last.mark > domains.mark() {
    @taken.remove(last.spot)
    @path.pop()
  }

  if not @is_settled() { @read_all(domains) }
}

// Keeps the path as it is for good, when the trail is emptied after `narrow` has ended.
pub fn RouteRules.commit(edit self) {
  claim @path.size == old @path.size and @read_until == 0
  claim every i, footprint in @path {
    footprint == Footprint { mark: 0, spot: (old @path)[i].spot }
  }

  for edit footprint in @path { footprint.mark = 0 }
  @read_until = 0
}

// No waypoint was settled after the mark.
pub spec fn RouteRules.is_at(self, mark: Int) -> Bool {
  if @path.last() is some(last) { last.mark <= mark } else { true }
}

// The path that a mark stands for.
pub spec fn RouteRules.path_as_of(self, mark: Int) -> [Footprint] {
  claim if @is_at(mark) { result == @path }

  rewound(@path, mark)
}

spec fn rewound(path: [Footprint], mark: Int) -> [Footprint] {
  if path.last() is some(last) and last.mark > mark {
    rewound(path[..path.size - 1], mark)
  } else {
    path
  }
}

// Each mark up to this one still stands for the same path.
pub spec fn RouteRules.keeps_marks(self, before: RouteRules, last: Int) -> Bool {
  @steps == before.steps and every mark in 0..=last { @path_as_of(mark) == before.path_as_of(mark) }
}

// Its passages and digits are those that the bytes allow now, and it trusts no earlier sweep.
pub spec fn RouteRules.has_read(self, domains: Domains) -> Bool {
  first = @shape.file_size() - 2 * (@steps + 1)
  @read_until == domains.mark()
    and not @is_swept
    and @passages == @shape.passages(domains)
    and every k in 0..2 * (@steps + 1 - @path.size) {
      domains.faces.get(first + k) is some(faces) and @digits[k] == byte_set.digits_of(faces)
    }
}

// Returns the cells of the settled part, with room for all the others.
pub fn RouteRules.cells(self) -> List<Spot> {
  var spots = List<Spot>()
  spots.reserve(@shape.cell_count())
  for footprint in @path { spots.push(footprint.spot) }
  spots
}

pub fn RouteRules.is_settled(self) -> Bool { @path.size > @steps }

fn RouteRules.tip(self) -> Spot { @path[@path.size - 1].spot }

// Extends the path for as long as it has only one way to go. It's much quicker than a sweep.
pub simd fn RouteRules.walk(edit self, edit domains: Domains) {
  proved require @is_at(domains.mark())
  claim domains.extends(old domains) and @is_at(domains.mark())
  claim @keeps_marks(old self, (old domains).mark() - 1)

  while not @is_settled() {
    invariant domains.extends(old domains) and @is_at(domains.mark())

    at = column_byte(@shape, @path.size)
    var closed = Board.crossing(domains.digits(at), domains.digits(at - 1)).complement()
    closed.add_all(@taken)
    closed.add_all(@avoided)
    ways = @passages.ways_from(@tip(), avoiding: closed)
    if ways == 0 { fail Contradiction {} }
    if not ways.is_power_of_two() { return }
    domains.keep_faces(@shape.byte_beside(@tip(), ways.trailing_zeros()), doors)
    @add_to_path(edit domains, @tip().step(ways.trailing_zeros()))
  }
}

inline fn RouteRules.add_to_path(edit self, edit domains: Domains, spot: Spot) {
  proved require not @taken.has(spot)
  proved require @is_at(domains.mark())
  claim domains.extends(old domains) and @is_at(domains.mark())
  claim @keeps_marks(old self, (old domains).mark() - 1)

  @write_spot(edit domains, @path.size, spot)
  @path.push(Footprint { mark: u16(domains.mark()), spot })
  @taken.add(spot)
  @is_swept = false
}

pub inline fn RouteRules.write_spot(self, edit domains: Domains, waypoint: Int, spot: Spot) {
  at = column_byte(@shape, waypoint)
  domains.keep_faces(at, byte_set.faces_with(u16(1) << spot.column()))
  domains.keep_faces(at - 1, byte_set.faces_with(u16(1) << spot.row()))
}

// Narrows all the waypoints that are past the path. Call it until it changes nothing.
pub simd fn RouteRules.narrow(edit self, edit domains: Domains) {
  proved require @is_at(domains.mark())
  claim domains.extends(old domains) and @is_at(domains.mark())
  claim @keeps_marks(old self, (old domains).mark() - 1)

  if @is_settled() { return }
  @read_changes(domains)
  if @is_swept { return }
  @walk(edit domains)
  if @is_settled() { return }

  count = Steps(@steps + 1 - @path.size)
  @find_places(edit domains, count)
  @sweep(count)
  @write_places(edit domains, count)
}

inline fn RouteRules.first_byte(self) -> Int { column_byte(@shape, @steps) - 1 }

simd fn RouteRules.read_all(edit self, domains: Domains) {
  claim @has_read(domains)

  @passages = @shape.passages(domains)
  first_byte = @first_byte()
  for block in 0..=(@steps - @path.size) / block_size {
    faces = domains.faces[first_byte + 16 * block..][..16]
    for k in 0..16 { @digits[16 * block + k] = byte_set.digits_of(faces[k]) }
  }

  @read_until = domains.mark()
  @is_swept = false
}

inline fn RouteRules.read_changes(edit self, domains: Domains) {
  first_byte = @first_byte()
  end = 2 * (@steps + 1 - @path.size)
  for change in domains.trail[@read_until..] {
    faces = domains.faces[change.at]
    if (faces & doors == 0) & (change.faces & doors != 0) { @close_passage(change.at) }
    k = Int(change.at) - first_byte
    if 0 <= k < end and @digits[k] != byte_set.digits_of(faces) {
      @digits[k] = byte_set.digits_of(faces)
      @is_swept = false
    }
  }

  @read_until = domains.mark()
}

inline fn RouteRules.close_passage(edit self, at: Int) {
  if at < header_size { return }
  (spot, is_below) = @shape.cell_before(at)
  edit open = if is_below { @passages.down } else { @passages.right }
  open.remove(spot)
  @is_swept = false
}

// Returns a bit for each of a block's bytes that's in one of the first waypoints.
inline fn bytes_among(count: Steps, block: Block) -> u16 {
  u16((u32(1) << (2 * (count - block_size * block)).clamp(0, 16)) - 1)
}

// A cell that one waypoint has settled on is closed to all the others.
inline fn RouteRules.find_places(edit self, edit domains: Domains, count: Steps) {
  claim domains.extends(old domains)

  @landmarks.clear()
  for block in 0..=(count - 1) / block_size {
    digits = @digits[16 * block..][..16]
    single = masks.bitmask_x16(k => digits[k] & (digits[k] -% 1) == 0) & bytes_among(count, block)
    var settled = single & (single >> 1) & 0x5555
    while settled != 0 {
      k = settled.trailing_zeros()
      spot = Spot.at(digits[k + 1].trailing_zeros(), digits[k].trailing_zeros())
      @landmarks.push(Landmark { number: u8(block_size * block + k / 2), spot })
      settled &= settled - 1
    }
  }

  var closed = copy @taken
  closed.add_all(@avoided)
  for landmark in @landmarks {
    if closed.has(landmark.spot) { fail Contradiction {} }
    closed.add(landmark.spot)
  }

  for number in 0..count {
    var place = Board.crossing(@digits[2 * number + 1], @digits[2 * number])
    place.remove_all(closed)
    @places[number] = place
  }

  @landmarks.push(Landmark { number: u8(count), spot: @tip() })
  for i, landmark in @landmarks {
    @places[landmark.number] = Board.only(landmark.spot)

    // Two in a row need a door between them.
    if @landmarks.get(i + 1) is some(next) and next.number == landmark.number + 1 {
      others = Board.only(next.spot).complement()
      ways = @passages.ways_from(landmark.spot, avoiding: others)
      if ways == 0 { fail Contradiction {} }
      domains.keep_faces(@shape.byte_beside(landmark.spot, ways.trailing_zeros()), doors)
    }
  }
}

// A waypoint has to be a step from the one before it, and a step from the one after. The two
// directions are swept in one loop, so that neither waits for its own last step.
inline fn RouteRules.sweep(edit self, count: Steps) {
  passages = copy @passages
  var from_exit = @places[0], from_tip = @places[count]
  for i in 1..=count {
    from_exit = from_exit.neighbors(passages)
    from_exit.intersect(@places[i])
    @places[i] = from_exit

    from_tip = from_tip.neighbors(passages)
    from_tip.intersect(@places[count - i])
    @places[count - i] = from_tip
  }
}

inline fn RouteRules.write_places(edit self, edit domains: Domains, count: Steps) {
  claim domains.extends(old domains)

  // A sweep lets a route pace to and fro, so see that it has a cell for each waypoint.
  var within_reach = Board {}
  for number in 0..count {
    within_reach.add_all(@places[number])
    @used[2 * number] = @places[number].used_rows()
  }

  if within_reach.size() < count { fail Contradiction {} }

  first_byte = @first_byte()
  var is_read = @read_until == domains.mark(), has_settled = false
  for block in 0..=(count - 1) / block_size {
    edit used = @used[16 * block..][..16]
    columns = board.used_columns(@places[block_size * block..][..block_size])
    for k in 0..16 {
      used[k] = if k % 2 == 0 { used[k] } else { columns[k] }
    }

    edit digits = @digits[16 * block..][..16]
    var changed = masks.bitmask_x16(k => used[k] != digits[k]) & bytes_among(count, block)
    single = masks.bitmask_x16(k => used[k] & (used[k] -% 1) == 0)
    has_settled |= single & (single >> 1) & (changed | (changed >> 1)) & 0x5555 != 0
    while changed != 0 {
      k = changed.trailing_zeros()
      at = first_byte + 16 * block + k
      had_door = domains.faces[at] & doors != 0
      domains.keep_faces(at, byte_set.faces_with(used[k]))
      is_read &= had_door == (domains.faces[at] & doors != 0)
      digits[k] = used[k]
      changed &= changed - 1
    }
  }

  // There's no need to read these changes back, unless one of them made a wall.
  if is_read { @read_until = domains.mark() }
  @is_swept = not has_settled
}
