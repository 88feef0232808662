// Files that are written by hand, for the tests of several modules.

// Encodes a maze from a sketch, which has a line for each row of boundaries. A period is a door,
// and anything else is a wall.
pub fn maze_file(width: Int, height: Int, sketch: Str) -> List<u8> {
  boundaries = sketch.bytes.filter(symbol => not symbol.is_space())
  concat([[u8(width - 1), u8(height - 1)], boundaries.map(b => if b == '.' { u8(0) } else { 1 })])
}

// A corridor runs along the top, with a shaft below each cell. The sixth one bends to the exit.
const comb_sketch = """
     . . . . . . .
    . . . . . . . .
     | | | | | | |
    . . . . . . . .
     | | | | | | |
    . . . . . . . .
     | | | | | | |
    . . . . . . . .
     | | | | | | |
    . . . . . . . .
     | | | | | | |
    . . . . . . - -
     | | | | | . .
    """

pub fn comb() -> List<u8> { maze_file(8, 7, comb_sketch) }
