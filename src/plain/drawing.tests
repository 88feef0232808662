// The plain way to draw mazes and routes, which the tests compare the fast one with.
import /src/grid { Cell }
import /src/maze { Maze }
import /src/route { Route }

// The index has a bit for each wall that meets at the corner: 1 up, 2 down, 4 left and 8 right.
const corners: List<Char> = " ╵╷│╴┘┐┤╶└┌├─┴┬┼".char_list()

// Lines of symbols. A cell and the walls above it and to its left take 4 symbols in each of 2
// lines.
type Canvas { lines: List<List<Char>> }

pub fn draw_maze(maze: Maze) -> Text {
  var canvas = Canvas.new(maze.exit())
  canvas.add_walls(maze)
  canvas.text()
}

pub fn draw_route(route: Route) -> Text {
  var canvas = Canvas.new(route.goal)
  canvas.add_dots(route.goal)
  canvas.add_route(route)
  canvas.text()
}

pub fn draw_solution(maze: Maze, route: Route) -> Text {
  require route.goal == maze.exit()

  var canvas = Canvas.new(maze.exit())
  canvas.add_walls(maze)
  canvas.add_route(route)
  canvas.text()
}

fn Canvas.new(last: Cell) -> Canvas {
  Canvas { lines: List.filled(2 * last.row + 3, List.filled(4 * last.column + 5, Char(' '))) }
}

fn Canvas.text(self) -> Text {
  var picture = ""
  for symbols in @lines {
    var line = ""
    for symbol in symbols { line.push_char(symbol) }
    picture.add("{line.trim_end()}\n")
  }

  picture
}

fn Canvas.add_walls(edit self, maze: Maze) {
  for row in 0..=maze.height {
    for column in 0..=maze.width {
      @lines[2 * row][4 * column] = corner(maze, column, row)
      if column < maze.width and has_wall_above(maze, column, row) {
        @lines[2 * row][4 * column + 1..4 * column + 4].fill('─')
      }

      if row < maze.height and has_wall_on_left(maze, column, row) {
        @lines[2 * row + 1][4 * column] = '│'
      }
    }
  }
}

fn Canvas.add_dots(edit self, last: Cell) {
  for row in 0..=last.row {
    for column in 0..=last.column { @lines[2 * row + 1][4 * column + 2] = '·' }
  }
}

// Marks each cell's middle, and the point halfway to the next, so that the route shows in doorways.
fn Canvas.add_route(edit self, route: Route) {
  for step, cell in route.cells {
    @lines[2 * cell.row + 1][4 * cell.column + 2] = '●'
    next = route.cells.get(step + 1) else break
    @lines[cell.row + next.row + 1][2 * (cell.column + next.column) + 2] = '●'
  }
}

// Returns the symbol for a cell's top left corner.
fn corner(maze: Maze, column: Int, row: Int) -> Char {
  up = row > 0 and has_wall_on_left(maze, column, row - 1)
  down = row < maze.height and has_wall_on_left(maze, column, row)
  left = column > 0 and has_wall_above(maze, column - 1, row)
  right = column < maze.width and has_wall_above(maze, column, row)
  corners[Int(up) + 2 * Int(down) + 4 * Int(left) + 8 * Int(right)]
}

// The outer wall has a gap above the entrance, and another below the exit.
fn has_wall_above(maze: Maze, column: Int, row: Int) -> Bool {
  if row == 0 { return column != 0 }
  if row == maze.height { return column != maze.width - 1 }
  not maze.has_door(Cell { column, row: row - 1 }, Cell { column, row })
}

fn has_wall_on_left(maze: Maze, column: Int, row: Int) -> Bool {
  if column == 0 or column == maze.width { return true }
  not maze.has_door(Cell { column: column - 1, row }, Cell { column, row })
}
