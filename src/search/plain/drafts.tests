// Drafts a route that fits a sketch's grid, and works everything out anew for each step.
import random { Rng }
import ./board { Board, Passages }
import /src/grid { Cell, top_left }
import ./shape { Shape }
import /src/sketch { Sketch }

pub type Draft {
  sketch: Sketch,
  shape: Shape,
  wanted_steps: Size,
  doors: Passages = Passages {},
  passages: Passages = Passages {},
  pub path: List<Cell> = [top_left],
  pub is_forced: Bool = true,
}

pub fn Draft.new(sketch: Sketch, wanted_steps: Size) -> Draft {
  shape = Shape { width: sketch.width, height: sketch.height }
  var draft = Draft { sketch, shape, wanted_steps }
  draft.doors = draft.passages_where((door, _, _) => door == true)
  draft.passages = draft.passages_where((door, a, b) => door else (not draft.room(a).has(b)))
  draft
}

fn Draft.passages_where(self, is_open: fn(Bool?, Cell, Cell) -> Bool) -> Passages {
  var passages = Passages {}
  for cell in @shape.cells() {
    square = @sketch.squares[cell.row][cell.column]
    for next in @shape.neighbors(cell) {
      if next.column > cell.column and is_open(square.door_right, cell, next) {
        passages.right.add(cell)
      }

      if next.row > cell.row and is_open(square.door_below, cell, next) { passages.down.add(cell) }
    }
  }

  passages
}

fn Draft.exit(self) -> Cell { Cell { column: @shape.width - 1, row: @shape.height - 1 } }

fn Draft.tip(self) -> Cell { @path[@path.size - 1] }

pub fn Draft.has_arrived(self) -> Bool { @tip() == @exit() }

fn Draft.room(self, cell: Cell) -> Board { flood([cell], @doors, Board {}) }

// Whether the cell has to be on the route, or is beside a door.
pub fn Draft.is_sketched(self, cell: Cell) -> Bool {
  @sketch.squares[cell.row][cell.column].on_route == true or @room(cell).size() > 1
}

pub fn Draft.advance(edit self, edit rng: Rng) -> Bool {
  required = cells_marked(@sketch, true).filter(cell => not @path.has(cell))
  var steps = List<(Cell, Int)>()
  for next in @shape.neighbors(@tip()) {
    if not Board.of([@tip()]).neighbors(@passages).has(next) { continue }
    usable = @usable_cells(next)
    if usable.has(next) and required.all(cell => usable.has(cell)) {
      left = @wanted_steps - @path.size
      too_long = max(tour_length(next, required, @exit()) - left, 0)
      steps.push((next, too_long + max(left - usable.size() * 3 / 4, 0)))
    }
  }

  if steps.size > 1 { @is_forced = false }
  if steps.size > 1 and rng.chance(0.7) {
    least = steps.map(step => step.1).min()
    steps.retain(step => step.1 == least)
  }

  (next, _) = rng.choice(steps) else return false
  @path.push(next)
  true
}

// A cell is on a way from the next one to the exit unless some other cell cuts it off from both.
fn Draft.usable_cells(self, next: Cell) -> Board {
  var closed = Board.of(@path + cells_marked(@sketch, false))
  for cell in @path {
    room = @room(cell)
    is_left = not (room.has(@tip()) and room.has(next))
    if is_left { closed.add_all(room) }
  }

  var usable = flood([next], @passages, closed)
  if not usable.has(@exit()) { return Board {} }
  if next == @exit() { return Board.of([next]) }
  for cell in @shape.cells() {
    if not usable.has(cell) { continue }
    var blocked = copy closed
    blocked.add(cell)
    var reached = flood([next, @exit()], @passages, blocked)
    reached.add(cell)
    usable.intersect(reached)
  }

  usable
}

fn flood(starts: [Cell], passages: Passages, closed: Board) -> Board {
  var wet = Board.of(starts)
  wet.remove_all(closed)
  loop {
    size = wet.size()
    wet.add_all(wet.neighbors(passages))
    wet.remove_all(closed)
    if wet.size() == size { return wet }
  }
}

fn tour_length(start: Cell, cells: [Cell], exit: Cell) -> Int {
  next = cells.min_by(cell => 2 * distance(start, cell) - distance(cell, exit))
    else return distance(start, exit)

  distance(start, next) + tour_length(next, cells.filter(cell => cell != next), exit)
}

fn distance(a: Cell, b: Cell) -> Int { (a.column - b.column).abs() + (a.row - b.row).abs() }

// Returns the cells that the sketch puts on the route, or those that it keeps off.
pub fn cells_marked(sketch: Sketch, on_route: Bool) -> List<Cell> {
  cells = Shape { width: sketch.width, height: sketch.height }.cells()
  cells.filter(cell => sketch.squares[cell.row][cell.column].on_route == on_route)
}
