// The route reader. FORMATS.md describes the format.
must not panic

part proofs/route

import ./formats/damage
import ./formats/route as format
import ./grid { Cell, Coordinate }

const header_size = 2

pub data Route { goal: Cell, cells: List<Cell> }

// A number is the waypoint that's at fault, counted from 0.
pub type Flaw =
  | no_header
  | goal_too_near
  | wrong_start
  | strays(Int)
  | jumps(Int)
  | revisits(Int)
  | never_arrives

Flaw is Shown {
  fn text(self) -> Text {
    match self {
      :no_header => "it has no header"
      :goal_too_near => "its goal is too near the start"
      :wrong_start => "it doesn't start in the top left cell"
      :strays(step) => "step {step} goes off the map"
      :jumps(step) => "step {step} doesn't go to a neighboring cell"
      :revisits(step) => "step {step} returns to an earlier cell"
      :never_arrives => "it never reaches its goal"
    }
  }
}

pub fn read(file: [u8]) -> Route fails Flaw {
  // It accepts just the files that follow the format's rules.
  claim if succeeds { format.is_route(file, result.cells.size) }
  claim if fails {
    every count in 0..file.size { not format.is_route(file, count) }
  }

  claim terminates

  // The route is the one that the file's digits spell out.
  claim if succeeds {
    result.goal.column == file[0] % 16
      and result.goal.row == file[1] % 16
      and 2 + 2 * result.cells.size <= file.size
      and every i, cell in result.cells {
        cell.column == file[file.size - 1 - 2 * i] % 16
          and cell.row == file[file.size - 2 - 2 * i] % 16
      }
  }

  // It runs from the top left cell to the goal, and visits no cell twice.
  claim if succeeds {
    result.cells.first() == grid.top_left and result.cells.last() == result.goal
  }

  claim if succeeds {
    every i, cell in result.cells { not result.cells[..i].has(cell) }
  }

  if file.size < header_size { fail :no_header }
  goal = Cell { column: digit(file[0]), row: digit(file[1]) }
  if min(goal.column, goal.row) + 1 < grid.min_side { fail :goal_too_near }

  var cells = List<Cell>()
  for step in 0..(file.size - header_size) / 2 {
    invariant cells.size == step
    invariant every i, cell in cells {
      cell.column == format.column(file, i) and cell.row == format.row(file, i) and cell != goal
    }

    invariant every i in 0..step { format.is_good_waypoint(file, i) }

    at = file.size - 1 - 2 * step
    cell = Cell { column: digit(file[at]), row: digit(file[at - 1]) }
    prove every count in 0..file.size {
      if format.is_route(file, count) { count > step and format.is_good_waypoint(file, step) }
    }

    if step == 0 and cell != grid.top_left { fail :wrong_start }
    if cell.column > goal.column or cell.row > goal.row { fail :strays(step) }
    if cells.last() is some(previous) and not previous.touches(cell) { fail :jumps(step) }
    if cells.has(cell) { fail :revisits(step) }

    cells.push(cell)
    if cell == goal { return Route { goal, cells } }
  }

  fail :never_arrives
}

pub fn Route.steps(self) -> Int { @cells.size - 1 }

// Whether the byte is in the header or a waypoint of the file that this route was read from.
pub fn Route.reads(self, at: Size, file_size: Size) -> Bool {
  at < header_size or at >= file_size - 2 * @cells.size
}

// Whether flipping one of the byte's bits makes the reader refuse the file, or read something else.
pub spec fn Route.depends_on(self, file: [u8], at: Int) -> Bool {
  require 0 <= at < file.size <= 1 << 48

  any bit in 0..8 {
    not (read(damage.flipped(file, at, bit)) returns other and other == self)
  }
}

// `reads` names just the bytes that matter.
pub proof fn reads_what_matters(route: Route, file: [u8], at: Size) {
  require at < file.size <= 1 << 48, read(file) returns given and given == route
  claim route.reads(at, file.size) == route.depends_on(file, at)

  if route.reads(at, file.size) {
    // Flipping that bit changes what the byte means to every format.
    damage.changes_every_reading(file[at])
    notices_change(route, file, damage.flipped(file, at, damage.telling_bit), at)
  } else {
    prove every bit in 0..8 {
      read(damage.flipped(file, at, bit)) returns other and other == route
    } by {
      ignores_the_rest(route, file, damage.flipped(file, at, bit))
    }
  }
}

fn digit(byte: u8) -> Coordinate { Int(byte & 0xf) }
