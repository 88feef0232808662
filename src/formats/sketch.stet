// What it is for a file to meet a sketch, for claims. It's written from FORMATS.md, on the raw
// bytes, and uses nothing of the readers' or the search's.
import /src/grid { Cell }
import ./jingle
import ./maze
import /src/sketch { Bar, Sketch, Square }

// The route is the cells of the file's own.
pub spec fn meets(file: [u8], route: [Cell], sketch: Sketch) -> Bool {
  maze.width(file) == sketch.width
    and maze.height(file) == sketch.height
    and (sketch.key is none or sketch.key == jingle.byte(file, 0) % 7)
    and sketch.bars.size <= jingle.bar_count(file)
    and (every number, bar in sketch.bars { has_bar(file, number, bar) })
    and every row in 0..sketch.height {
      every column in 0..sketch.width {
        has_square(file, route, Cell { column, row }, sketch.squares[row][column])
      }
    }
}

pub spec fn has_bar(file: [u8], number: Int, bar: Bar) -> Bool {
  (bar.chord is none or bar.chord == jingle.chord(file, number)) and every eighth in 0..8 {
    note = jingle.note(file, jingle.bar_start(number) + 1 + 4 * eighth)
    bar.lead[eighth] is none or bar.lead[eighth] == note
  }
}

pub spec fn has_square(file: [u8], route: [Cell], cell: Cell, square: Square) -> Bool {
  (square.on_route is none or square.on_route == route.has(cell))
    and has_boundary(file, cell, cell.column + 1, cell.row, square.door_right)
    and has_boundary(file, cell, cell.column, cell.row + 1, square.door_below)
}

// The boundary is between the cell and the one in this column and row.
spec fn has_boundary(file: [u8], cell: Cell, column: Int, row: Int, door: Bool?) -> Bool {
  is_door = door else return true
  0 <= column < maze.width(file)
    and 0 <= row < maze.height(file)
    and is_door == maze.has_door(file, cell, Cell { column, row })
}
