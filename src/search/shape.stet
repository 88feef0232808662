// The size of the maze that's being forged, and where its boundaries fall in the file.
//
// The search has its own account of each format, here and in the three modules of rules. It calls
// nothing of the readers', so a slip on one side is caught by the other.
import masks
import ./board { Passages, Spot, Way }
import ./byte_set { Faces }
import ./domains { Domains }
import /src/grid { Coordinate, Side, max_side }
import /src/sketch { Sketch }

pub const header_size = 2

pub const doors: Faces = byte_set.even_faces
pub const walls: Faces = ~doors

// Whether a byte with these faces may still be either a door or a wall.
pub inline fn is_unsettled(faces: Faces) -> Bool { (faces & doors != 0) & (faces & walls != 0) }

pub data Shape { width: Side, height: Side }

pub fn Shape.of(sketch: Sketch) -> Shape { Shape { width: sketch.width, height: sketch.height } }

pub fn Shape.cell_count(self) -> Size { @width * @height }

pub fn Shape.file_size(self) -> Size { header_size + 2 * @cell_count() - @width - @height }

// Returns the byte for the boundary between a cell and the one to its right.
pub fn Shape.right_of(self, column: Size, row: Size) -> Size {
  header_size + row * (2 * @width - 1) + column
}

// Returns the byte for the boundary between a cell and the one below it.
pub fn Shape.below(self, column: Size, row: Size) -> Size { @right_of(column, row) + @width - 1 }

// Returns the cell that's above a boundary or to its left, and whether the boundary is below it.
pub inline fn Shape.cell_before(self, at: Int) -> (Spot, Bool) {
  (offset, row_size) = (u32(at - header_size), u32(2 * @width - 1))
  (row, place) = (Int(offset / row_size), Int(offset % row_size))
  is_below = place >= @width - 1
  (Spot.at(place - (@width - 1) * Int(is_below), row), is_below)
}

// Returns the byte for the boundary that a way out of a cell crosses.
pub fn Shape.byte_beside(self, spot: Spot, way: Way) -> Int {
  @right_of(spot.column(), spot.row()) + [-1, -@width, 0, @width - 1][way]
}

// Returns the boundaries that may still be doors.
pub inline fn Shape.passages(self, domains: Domains) -> Passages {
  claim result.stay_inside()
  claim every row in 0..max_side { @is_row_of(result, domains, row) }

  var passages = Passages {}
  all_columns = (u32(1) << @width) - 1
  for row in 0..@height {
    faces = domains.faces[@right_of(0, row)..][..32]
    open = masks.bitmask_x32(k => faces[k] & doors != 0)
    passages.right.rows[row] = u16(open & (all_columns >> 1))
    passages.down.rows[row] = u16((open >> (@width - 1)) & all_columns)
  }

  passages.down.rows[@height - 1] = 0
  passages
}

// The row has just those of its passages that are in the maze, and whose bytes may be doors.
pub spec fn Shape.is_row_of(self, passages: Passages, domains: Domains, row: Coordinate) -> Bool {
  every column in 0..max_side {
    spot = Spot.at(column, row)
    has_right = column < @width - 1 and row < @height
    has_below = column < @width and row < @height - 1
    passages.right.has(spot) == (has_right and domains.faces[@right_of(column, row)] & doors != 0)
      and passages.down.has(spot) == (has_below and domains.faces[@below(column, row)] & doors != 0)
  }
}

// The maze and the route both find the bottom right cell in the header.
pub fn Shape.narrow_header(self, edit domains: Domains) {
  domains.keep_faces(0, byte_set.faces_with(u16(1) << (@width - 1)))
  domains.keep_faces(1, byte_set.faces_with(u16(1) << (@height - 1)))
}

// Keeps just the doors and the walls that a sketch gives.
pub fn Shape.narrow_boundaries(self, sketch: Sketch, edit domains: Domains) {
  for row in 0..@height {
    for column in 0..@width {
      square = sketch.squares[row][column]
      if square.door_right is some(is_door) {
        domains.keep_faces(@right_of(column, row), if is_door { doors } else { walls })
      }

      if square.door_below is some(is_door) {
        domains.keep_faces(@below(column, row), if is_door { doors } else { walls })
      }
    }
  }
}
