// Narrows the bytes to those that can still make a route of a given length, through the maze's
// doors.
//
// This is where two formats pull on each other from afar: a waypoint that's written at one end of
// the file opens a door that may be written at the other.
import ./board { Board, Passages }
import ./byte_set
import ./domains { Contradiction, Domains }
import /src/grid { Cell }
import ./shape { Shape, doors }

// places has the cells where each waypoint may be. It's scratch space, worked out anew on each
// call.
pub type RouteRules { shape: Shape, avoided: Board, places: List<Board> }

pub fn RouteRules.new(shape: Shape, steps: Size, avoided: [Cell] = []) -> RouteRules {
  RouteRules { shape, avoided: Board.of(avoided), places: List.filled(steps + 1, Board {}) }
}

// Returns the byte for a waypoint's column. The one before it is for the row.
pub fn column_byte(shape: Shape, waypoint: Size) -> Size { shape.file_size() - 1 - 2 * waypoint }

pub fn RouteRules.narrow(edit self, edit domains: Domains) {
  @write_place(edit domains, 0, 1, 1)
  @write_place(
    edit domains,
    @places.size - 1,
    u16(1) << (@shape.width - 1),
    u16(1) << (@shape.height - 1),
  )
  @read_places(domains)

  // A waypoint has to be a step from the one before it, and a step from the one after.
  passages = find_passages(@shape, domains)
  for i in 1..@places.size { @places[i].intersect(@places[i - 1].neighbors(passages)) }
  for i in reverse 1..@places.size { @places[i - 1].intersect(@places[i].neighbors(passages)) }

  // Those sweeps let a route pace to and fro, so see that it has a cell for each waypoint.
  var within_reach = Board {}
  for place in @places { within_reach.add_all(place) }
  if within_reach.size() < @places.size { fail Contradiction {} }

  for i, place in @places {
    @write_place(edit domains, i, place.used_columns(), place.used_rows())
  }

  for i in 1..@places.size {
    from = @settled_cell(domains, i - 1) else continue
    to = @settled_cell(domains, i) else continue

    // An earlier door's byte may also be a waypoint's, and have settled it out of reach.
    if not from.touches(to) { fail Contradiction {} }
    domains.narrow(@shape.between(from, to), doors)
  }
}

pub fn RouteRules.hold(self, edit domains: Domains, waypoint: Size, cell: Cell) {
  @write_place(edit domains, waypoint, u16(1) << cell.column, u16(1) << cell.row)
}

// Returns the cells of the waypoints that are settled.
pub fn RouteRules.cells(self, domains: Domains) -> List<Cell> {
  var cells = List<Cell>()
  for i in 0..@places.size { cells.push(@settled_cell(domains, i) else continue) }
  cells
}

// A cell that one waypoint has settled on is closed to all the others.
fn RouteRules.read_places(edit self, domains: Domains) {
  var taken = Board {}, settled_count = 0
  for i in 0..@places.size {
    taken.add(@settled_cell(domains, i) else continue)
    settled_count += 1
  }

  if taken.size() < settled_count { fail Contradiction {} }
  for i in 0..@places.size {
    at = column_byte(@shape, i)
    @places[i] = Board.crossing(domains.sets[at].digits(), domains.sets[at - 1].digits())
    @places[i].remove_all(@avoided)
    if @settled_cell(domains, i) is none { @places[i].remove_all(taken) }
  }
}

fn RouteRules.write_place(self, edit domains: Domains, waypoint: Size, columns: u16, rows: u16) {
  at = column_byte(@shape, waypoint)
  domains.narrow(at, byte_set.with_digits(columns))
  domains.narrow(at - 1, byte_set.with_digits(rows))
}

fn RouteRules.settled_cell(self, domains: Domains, waypoint: Size) -> Cell? {
  at = column_byte(@shape, waypoint)
  columns = domains.sets[at].digits()
  rows = domains.sets[at - 1].digits()
  if columns.count_ones() != 1 or rows.count_ones() != 1 { return none }
  Cell { column: columns.trailing_zeros(), row: rows.trailing_zeros() }
}

fn find_passages(shape: Shape, domains: Domains) -> Passages {
  var passages = Passages {}
  for row in 0..shape.height {
    for column in 0..shape.width {
      if column + 1 < shape.width and domains.sets[shape.right_of(column, row)].overlaps(doors) {
        passages.right.add(Cell { column, row })
      }

      if row + 1 < shape.height and domains.sets[shape.below(column, row)].overlaps(doors) {
        passages.down.add(Cell { column, row })
      }
    }
  }

  passages
}
