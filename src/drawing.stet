// Draws mazes and routes as text, at the end of `out`.
import ./grid { Cell, max_side }
import ./maze { Maze }
import ./route { Route }

// A wall's index has a bit for each way that it leads: 1 up, 2 down, 4 left and 8 right.
const symbols: [Char; 18] = [
  ' ', '╵', '╷', '│', '╴', '┘', '┐', '┤', '╶', '└', '┌', '├', '─', '┴', '┬', '┼', '·', '●',
]

type Symbol = u8 where it < 18

const blank: Symbol = 0
const upright: Symbol = 3
const level: Symbol = 12
const dot: Symbol = 16
const footprint: Symbol = 17

// Lines of symbols. A cell and the walls above it and to its left take 4 symbols in each of 2
// lines.
type Canvas {
  last: Cell,
  lines: [[Symbol; 4 * max_side + 1]; 2 * max_side + 1] =
    [[blank; 4 * max_side + 1]; 2 * max_side + 1],
}

pub fn draw_maze(maze: Maze, edit out: Text) {
  var canvas = Canvas { last: maze.exit() }
  canvas.add_walls(maze)
  canvas.write(edit out)
}

pub fn draw_route(route: Route, edit out: Text) {
  var canvas = Canvas { last: route.goal }
  canvas.add_dots()
  canvas.add_route(route)
  canvas.write(edit out)
}

pub fn draw_solution(maze: Maze, route: Route, edit out: Text) {
  require route.goal == maze.exit()

  var canvas = Canvas { last: maze.exit() }
  canvas.add_walls(maze)
  canvas.add_route(route)
  canvas.write(edit out)
}

fn Canvas.write(self, edit out: Text) {
  for line in @lines[..2 * @last.row + 3] {
    var end = 4 * @last.column + 5
    while end > 0 and line[end - 1] == blank { end -= 1 }
    for symbol in line[..end] { out.push_char(symbols[symbol]) }
    out.push('\n')
  }
}

// Each wall adds its bit to the corners at its two ends.
fn Canvas.add_walls(edit self, maze: Maze) {
  for row in 0..=maze.height {
    edit line = @lines[2 * row]
    for column in 0..maze.width {
      wall = level * u8(Int(has_wall_above(maze, column, row)))
      line[4 * column] |= wall & 8
      for x in 1..4 { line[4 * column + x] = wall }
      line[4 * column + 4] = wall & 4
    }
  }

  for row in 0..maze.height {
    for column in 0..=maze.width {
      wall = upright * u8(Int(has_wall_on_left(maze, column, row)))
      @lines[2 * row][4 * column] |= wall & 2
      @lines[2 * row + 1][4 * column] = wall
      @lines[2 * row + 2][4 * column] |= wall & 1
    }
  }
}

fn Canvas.add_dots(edit self) {
  for row in 0..=@last.row {
    for column in 0..=@last.column { @lines[2 * row + 1][4 * column + 2] = dot }
  }
}

// Marks each cell's middle, and the point halfway to the next, so that the route shows in doorways.
fn Canvas.add_route(edit self, route: Route) {
  for step, cell in route.cells {
    @lines[2 * cell.row + 1][4 * cell.column + 2] = footprint
    next = route.cells.get(step + 1) else break
    @lines[cell.row + next.row + 1][2 * (cell.column + next.column) + 2] = footprint
  }
}

// The outer wall has a gap above the entrance, and another below the exit.
inline fn has_wall_above(maze: Maze, column: Int, row: Int) -> Bool {
  if row == 0 { return column != 0 }
  if row == maze.height { return column != maze.width - 1 }
  not maze.has_door(Cell { column, row: row - 1 }, Cell { column, row })
}

inline fn has_wall_on_left(maze: Maze, column: Int, row: Int) -> Bool {
  if column == 0 or column == maze.width { return true }
  not maze.has_door(Cell { column: column - 1, row }, Cell { column, row })
}
