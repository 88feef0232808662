# The formats
No format has a magic number or a checksum. Each one tells its files from noise by its own rules.
Bytes, rows and columns are counted from 0, and a byte's *digit* is its low four bits.

## Maze
The maze reader looks at each byte's **parity**.

- The digits of bytes 0 and 1 are the column and row of the bottom right cell, so the width and the
  height are one more. Each is from 7 to 16.
- Every other byte is the boundary between two neighboring cells. It's a door if it has an even
  number of 1 bits, and a wall if it has an odd number.
- The boundaries come in reading order: those between the cells of row 0, those between rows 0 and
  1, those between the cells of row 1, and so on. The file ends with the last of them, so a maze of
  12 by 12 has 266 bytes.
- There is exactly one way from any cell to any other: no cell is cut off, and there is no loop.

The entrance is the top left cell, and the exit is the bottom right one.

## Route
The route reader looks at each byte's **digit**, and works backward from the end of the file.

- The digits of bytes 0 and 1 are the column and row of the goal. Each is at least 6.
- A waypoint takes two bytes. The last byte's digit is the first waypoint's column, the one before
  it is its row, the one before that is the second waypoint's column, and so on.
- The first waypoint is the top left cell. Each of the others is a neighbor of the one before it.
- No waypoint is to the right of the goal or below it, and none comes twice.
- The route ends at the goal, which it has to reach before it runs into bytes 0 and 1. The bytes
  that are left aren't read.

The route reader knows nothing of walls. Whether a route solves a maze is asked once both are read.

## Jingle
The jingle reader looks at each byte's **remainder**, when it's divided by 3, 5, 7 or 9.

- Byte 0 modulo 7 is the major key: C, D, Eb, F, G, A or Bb. The tempo is 120 beats a minute, plus a
  quarter of byte 1, rounded down.
- Then come as many bars of 33 bytes as fit, at least two, and 3 bytes for the final chord. The
  bytes that are left, at most 32, aren't read.
- A bar starts with its chord, modulo 5: I, ii, IV, V or vi. It goes on with four beats, each
  followed by an off-beat. Each of those eight has a byte for the lead, the harmony, the bass and
  the drum. The final chord has no drum.
- A voice's byte modulo 9 is a degree of the scale, from 0 for the low tonic to 7 for the high one,
  or 8 to hold the note before. The harmony sounds an octave below the lead, and the bass two.
- The drum's byte modulo 3 is a kick, a snare or a hi-hat.

The music has to follow these rules.

1. **Chords.** The first bar is I and the last is V. I may lead to any other chord, ii to V, IV to
   I, ii or V, V to I or vi, and vi to ii or IV.
2. **Beats.** On a beat each voice strikes a note of the chord. The bass has the root on a bar's
   first beat, and the root or the fifth on the others. The harmony doesn't double the lead.
3. **Movement.** From one beat to the next, or to the final chord, the lead moves by 1 to 4 degrees,
   and the harmony by at most 3.
4. **Off-beats.** The harmony and the bass hold their notes or strike them again. The lead holds, or
   plays a note that's within 2 degrees of its last and within 1 of its next.
5. **Rhythm.** The lead holds on the same off-beats as it did two bars earlier.
6. **Drums.** Beats go kick, snare, kick, snare, and an off-beat has a kick or a hi-hat.
7. **Victory.** In the final chord the lead has the high tonic, the harmony has the third or the
   fifth, and the bass has the low tonic.

# The sketch
A sketch is text that says what a maker wants of a file. It has three parts, in this order, each
optional. `?` leaves a thing to the forge. Blank lines, extra spaces around words and carriage
returns at line ends are ignored. So is one UTF-8 byte order mark at the very start.

- **One `key` line,** such as `key Eb`.
- **`bar` lines,** from the first bar on, up to as many as the size has. Each gives the chord and
  the lead's eight eighths, from `1` for the low tonic to `8` for the high one, or `-` to hold, as
  in `bar I 1 2 3 - 5 7 8 -`. The final chord isn't sketched.
- **A grid** of 2×height+1 lines of 2×width+1 marks. The border and the corners between cells are
  `#`. A boundary is `#` for a wall or `.` for a door. A cell is `o` if the route must pass through
  it, or `.` if it mustn't.
