# The formats
No format has a magic number or a checksum. Each one tells its files from noise by its own rules.
Bytes, rows and columns are counted from 0, and a byte's *digit* is its low four bits.

## Maze
The maze reader looks at each byte's **parity**.

- The digits of bytes 0 and 1 are the column and row of the bottom right cell, so the width and the
  height are one more. Each is from 7 to 16.
- Every other byte is the boundary between two neighboring cells. It's a door if it has an even
  number of 1 bits, and a wall if it has an odd number.
- The boundaries come in reading order: those between the cells of row 0, those between rows 0 and
  1, those between the cells of row 1, and so on. The file ends with the last of them, so a maze of
  12 by 12 has 266 bytes.
- There is exactly one way from any cell to any other: no cell is cut off, and there is no loop.

The entrance is the top left cell, and the exit is the bottom right one.

## Route
The route reader looks at each byte's **digit**, and works backward from the end of the file.

- The digits of bytes 0 and 1 are the column and row of the goal. Each is at least 6.
- A waypoint takes two bytes. The last byte's digit is the first waypoint's column, the one before
  it is its row, the one before that is the second waypoint's column, and so on.
- The first waypoint is the top left cell. Each of the others is a neighbor of the one before it.
- No waypoint is to the right of the goal or below it, and none comes twice.
- The route ends at the goal, which it has to reach before it runs into bytes 0 and 1. The bytes
  that are left aren't read.

The route reader knows nothing of walls. Whether a route solves a maze is asked once both are read.
