// A sketch's grid as bitboards. Obstacles and drafts both start from this.
import ./board { Board, Passages, Spot }
import /src/sketch { Sketch }

pub data SketchedGrid {
  exit: Spot,

  // All the maze's cells, those that the route has to pass through, and those that it mustn't.
  cells: Board = Board {},
  required: Board = Board {},
  avoided: Board = Board {},

  // The boundaries that are doors, and those that are left to the forge. The rest are walls.
  doors: Passages = Passages {},
  free: Passages = Passages {},
}

pub fn SketchedGrid.new(sketch: Sketch) -> SketchedGrid {
  var grid = SketchedGrid { exit: Spot.at(sketch.width - 1, sketch.height - 1) }
  for row in 0..sketch.height {
    for column in 0..sketch.width {
      (spot, square) = (Spot.at(column, row), sketch.squares[row][column])
      grid.cells.add(spot)
      if square.on_route == true { grid.required.add(spot) }
      if square.on_route == false { grid.avoided.add(spot) }
      if square.door_right == true { grid.doors.right.add(spot) }
      if square.door_below == true { grid.doors.down.add(spot) }
      if square.door_right is none and column + 1 < sketch.width { grid.free.right.add(spot) }
      if square.door_below is none and row + 1 < sketch.height { grid.free.down.add(spot) }
    }
  }

  grid
}

// Returns the cells that the doors join to this one.
pub fn SketchedGrid.room(self, spot: Spot) -> Board { @doors.reach(spot) }
