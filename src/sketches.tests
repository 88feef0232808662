// Sketches for the tests of several modules.
import random { Rng }
import ./grid { Cell, Side }
import ./polyglot
import ./samples
import ./sketch { Bar, Sketch, Square }
import ./sketch_text

pub fn monogram() -> Sketch { sketch_text.read(samples.monogram, 7, 7) }

// Returns the whole sketch of the file that a seed gives.
pub fn forged(width: Side, height: Side, seed: u64) -> Sketch {
  polyglot.check(samples.forge(width, height, seed)).whole_sketch()
}

// Has doors along the top and down the right side.
pub fn along_the_edge(side: Side) -> Sketch {
  var sketch = Sketch { width: side, height: side }
  for i in 0..side - 1 {
    sketch.squares[0][i].door_right = true
    sketch.squares[i][side - 1].door_below = true
  }

  sketch
}

// Has three random cells on the route and three off, apart from the entrance and the exit.
pub fn clues(side: Side, edit rng: Rng) -> Sketch {
  var sketch = Sketch { width: side, height: side }
  for i, number in rng.sample(List.filled_by(side * side - 2, n => n + 1), 6) {
    sketch.squares[number / side][number % side].on_route = i < 3
  }

  sketch
}

// Has the whole grid of a maze that's dug with no thought for any file.
pub fn random_maze(side: Side, edit rng: Rng) -> Sketch {
  var sketch = Sketch { width: side, height: side }
  for row in 0..side {
    for column in 0..side {
      sketch.squares[row][column] = Square {
        door_right: if column + 1 < side { false } else { none },
        door_below: if row + 1 < side { false } else { none },
      }
    }
  }

  _ = dig(edit sketch, grid.top_left, edit rng)
  sketch
}

// Digs on from the cell to those that have no mark yet, and returns whether it came to the exit.
fn dig(edit sketch: Sketch, cell: Cell, edit rng: Rng) -> Bool {
  var on_route = cell == Cell { column: sketch.width - 1, row: sketch.height - 1 }
  sketch.squares[cell.row][cell.column].on_route = false
  for (across, down) in rng.sample([(1, 0), (0, 1), (-1, 0), (0, -1)], 4) {
    (column, row) = (cell.column + across, cell.row + down)
    if not (0 <= column < sketch.width and 0 <= row < sketch.height) { continue }
    if sketch.squares[row][column].on_route is not none { continue }
    edit first = sketch.squares[min(row, cell.row)][min(column, cell.column)]
    if down == 0 { first.door_right = true } else { first.door_below = true }
    if dig(edit sketch, Cell { column, row }, edit rng) { on_route = true }
  }

  sketch.squares[cell.row][cell.column].on_route = on_route
  on_route
}

// Has just the squares of a random patch of another sketch.
pub fn patch(whole: Sketch, side: Int, edit rng: Rng) -> Sketch {
  var sketch = Sketch { width: whole.width, height: whole.height }
  (left, top) = (rng.between(0, whole.width - side), rng.between(0, whole.height - side))
  for row in top..top + side {
    for column in left..left + side { sketch.squares[row][column] = whole.squares[row][column] }
  }

  sketch
}

// Leaves about half of a sketch's marks to the forge.
pub fn faded(take sketch: Sketch, edit rng: Rng) -> Sketch {
  for edit row in sketch.squares {
    for edit square in row {
      if rng.chance(0.5) { square.on_route = none }
      if rng.chance(0.5) { square.door_right = none }
      if rng.chance(0.5) { square.door_below = none }
    }
  }

  sketch
}

// Keeps about this share of the bars' chords and notes, and leaves the rest to the forge.
pub fn thinned(take bars: List<Bar>, share: F64, edit rng: Rng) -> List<Bar> {
  for edit bar in bars {
    if not rng.chance(share) { bar.chord = none }
    for edit note in bar.lead {
      if not rng.chance(share) { note = none }
    }
  }

  bars
}

pub fn text_of(sketch: Sketch) -> Text {
  var text = ""
  sketch_text.write(sketch, edit text)
  text
}

// Returns the text of a grid that has a ? wherever it may.
pub fn blank_grid(width: Side, height: Side) -> Text {
  text_of(Sketch { width, height }).trim_prefix("key ?\n")
}

// Returns a blank grid of 7 by 7 with these marks written over it, from this place down.
pub fn grid_with(x: Int, y: Int, marks: [Str]) -> Text {
  var lines = blank_grid(7, 7).lines().map(line => "{line}")
  for i, part in marks {
    lines[y + i] = "{lines[y + i][..x]}{part}{lines[y + i][x + part.size..]}"
  }

  lines.join("\n")
}

// Expects the file to pass all three readers, and to have each word and mark that isn't a ?.
pub fn expect_met(sketch: Sketch, file: [u8]) {
  var whole = polyglot.check(file).whole_sketch()
  whole.bars.truncate(sketch.bars.size)
  (asked_text, found_text) = (text_of(sketch), text_of(whole))
  (asked, found) = (asked_text.words().list(), found_text.words().list())
  expect asked.size == found.size
  for i, word in asked {
    if word == "?" { continue }
    expect word.size == found[i].size
    for k, mark in word.bytes { expect mark == '?' or mark == found[i][k] }
  }
}
