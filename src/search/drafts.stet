// Drafts a route that fits a sketch's grid, with no thought for the bytes that would spell it.
//
// The route's rules can hold a waypoint to a cell, but can't tell which waypoint a sketched cell
// should be, or which lengths the sketch leaves room for. A draft settles both. It would seldom fit
// the bytes as a whole, so the search keeps only its length and its waypoints in sketched places.
import random { Rng }
import ./board { Board, Passages, Spot, downward, entrance, rightward }
import ./sketched_grid { SketchedGrid }

// What a sketch's grid means for a route.
pub type Terrain {
  pub readonly grid: SketchedGrid,

  // The boundaries that a route may cross.
  passages: Passages,

  // The cells that are required, and those beside a door.
  pub readonly sketched: Board,
}

pub fn Terrain.new(grid: SketchedGrid) -> Terrain {
  // A new door within a room would close a loop.
  var passages = grid.doors
  for spot in grid.cells.spots() {
    room = grid.room(spot)
    if grid.free.right.has(spot) and not room.has(spot.step(rightward)) { passages.right.add(spot) }
    if grid.free.down.has(spot) and not room.has(spot.step(downward)) { passages.down.add(spot) }
  }

  var sketched = Board {}.complement().neighbors(grid.doors)
  sketched.add_all(grid.required)
  Terrain { grid, passages, sketched }
}

// A route from the entrance, which grows a step at a time and never backs up.
pub type Draft {
  wanted_steps: Size,
  pub readonly path: List<Spot> = [entrance],

  // The cells that it can't go on to, and those that it still has to.
  closed: Board,
  required: Board,

  // Whether each step so far was the only one that could lead to a route.
  pub readonly is_forced: Bool = true,
}

pub fn Draft.new(terrain: Terrain, wanted_steps: Size) -> Draft {
  var draft = Draft { wanted_steps, closed: terrain.grid.avoided, required: terrain.grid.required }
  draft.closed.add(draft.tip())
  draft.required.remove(draft.tip())
  draft
}

pub fn Draft.steps(self) -> Int { @path.size - 1 }

fn Draft.tip(self) -> Spot { @path[@path.size - 1] }

pub fn Draft.has_arrived(self, terrain: Terrain) -> Bool { @tip() == terrain.grid.exit }

// A step that a draft may take, with the cells that it closes and how many it leaves for the rest.
data Step { to: Spot, closed: Board, usable_count: Int }

// The share of steps that aim for the wanted length. That aim is only a guess, and if it were
// always followed, every draft through a crowded sketch would take the same wrong turn.
const steering = 0.7

// Takes a step, most often one that best suits the wanted length. Returns false if there's no way
// on.
pub fn Draft.advance(edit self, terrain: Terrain, edit rng: Rng) -> Bool {
  var steps = @possible_steps(terrain)
  if steps.size > 1 { @is_forced = false }
  if steps.size > 1 and rng.chance(steering) {
    least = steps.map(step => @misfit(step, terrain)).min() else never
    steps.retain(step => @misfit(step, terrain) == least)
  }

  step = rng.choice(steps) else return false
  @path.push(step.to)
  @closed = step.closed
  @closed.add(step.to)
  @required.remove(step.to)
  true
}

// Returns the steps after which the exit and each required cell are still within reach.
fn Draft.possible_steps(self, terrain: Terrain) -> List<Step> {
  ways = terrain.passages.ways_from(@tip(), avoiding: @closed)
  room = terrain.grid.room(@tip())
  var steps = List<Step>()
  for way in 0..4 {
    if (ways >> way) & 1 == 0 { continue }
    to = @tip().step(way)

    // To leave a room and come back would close a loop.
    var closed = @closed
    if not room.has(to) { closed.add_all(room) }
    usable = terrain.usable_cells(to, closed)
    if usable.has(to) and usable.has_all(@required) {
      steps.push(Step { to, closed, usable_count: usable.size() })
    }
  }

  steps
}

// Guesses by how much the route would miss the wanted length. A walk that's left to chance seldom
// gets to more than three quarters of the cells that it could.
fn Draft.misfit(self, step: Step, terrain: Terrain) -> Int {
  left = @wanted_steps - @path.size
  too_long = tour_length(step.to, @required, terrain.grid.exit) - left
  too_short = left - step.usable_count * 3 / 4
  max(too_long, 0) + max(too_short, 0)
}

// Returns the length of a good way past all the cells, as if there were no walls. It goes to near
// cells first, and leaves those by the exit for last.
fn tour_length(start: Spot, cells: Board, exit: Spot) -> Int {
  var left = cells.spots(), at = start, length = 0
  while left.find_min_by(cell => 2 * at.distance(cell) - cell.distance(exit)) is some(i) {
    length += at.distance(left[i])
    at = left.remove(i)
  }

  length + at.distance(exit)
}

// Returns the cells of every way from the start to the exit that comes to no cell twice. That
// leaves out each pocket that has only one cell to go in and out by.
fn Terrain.usable_cells(self, start: Spot, closed: Board) -> Board {
  if closed.has(@grid.exit) { return Board {} }
  var usable = Board.only(start)
  if start == @grid.exit { return usable }

  // This is Tarjan's search for a block, in a graph with one more edge, from the start to the exit.
  var survey = Survey { closed, count: 1 }
  survey.order[start.number] = 1
  if survey.visit(@passages, @grid.exit) > 1 { return Board {} }
  for spot in survey.kept { usable.add(spot) }
  usable
}

// The cells are numbered from 1 in the order of their visits. Those that are kept are in no pocket.
type Survey { closed: Board, count: u16, order: [u16; 256] = [0; 256], kept: List<Spot> = [] }

// Visits all the new cells that this one leads to, and returns the earliest that they're next to.
fn Survey.visit(edit self, passages: Passages, spot: Spot) -> u16 {
  @count += 1
  own = @count
  @order[spot.number] = own
  @kept.push(spot)

  var earliest = own
  ways = passages.ways_from(spot, avoiding: @closed)
  for way in 0..4 {
    if (ways >> way) & 1 == 0 { continue }
    next = spot.step(way)
    kept_count = @kept.size
    reached = if @order[next.number] == 0 { @visit(passages, next) } else { @order[next.number] }
    if reached >= own { @kept.truncate(kept_count) }
    earliest = min(earliest, reached)
  }

  earliest
}
