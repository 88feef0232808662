// Draws mazes as text.
import ./grid { Cell }
import ./maze { Maze }

// The index has a bit for each wall that meets at the corner: 1 up, 2 down, 4 left and 8 right.
const corners: List<Char> = " ╵╷│╴┘┐┤╶└┌├─┴┬┼".char_list()

pub fn draw_maze(maze: Maze) -> Text {
  var picture = ""
  for row in 0..=maze.height {
    for column in 0..=maze.width {
      picture.push_char(corner(maze, column, row))
      if column == maze.width { break }
      picture.add(if has_wall_above(maze, column, row) { "───" } else { "   " })
    }

    picture.add("\n")
    if row == maze.height { break }
    for column in 0..maze.width {
      picture.add(if has_wall_on_left(maze, column, row) { "│   " } else { "    " })
    }

    picture.add("│\n")
  }

  picture
}

// Returns the symbol for a cell's top left corner.
fn corner(maze: Maze, column: Int, row: Int) -> Char {
  up = row > 0 and has_wall_on_left(maze, column, row - 1)
  down = row < maze.height and has_wall_on_left(maze, column, row)
  left = column > 0 and has_wall_above(maze, column - 1, row)
  right = column < maze.width and has_wall_above(maze, column, row)
  corners[Int(up) + 2 * Int(down) + 4 * Int(left) + 8 * Int(right)]
}

// The outer wall has a gap above the entrance, and another below the exit.
fn has_wall_above(maze: Maze, column: Int, row: Int) -> Bool {
  if row == 0 { return column != 0 }
  if row == maze.height { return column != maze.width - 1 }
  not maze.has_door(Cell { column, row: row - 1 }, Cell { column, row })
}

fn has_wall_on_left(maze: Maze, column: Int, row: Int) -> Bool {
  if column == 0 or column == maze.width { return true }
  not maze.has_door(Cell { column: column - 1, row }, Cell { column, row })
}
