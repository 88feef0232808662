// A sketch as text. FORMATS.md describes it.
import ./grid { Side, max_side }
import ./sketch { Bar, Sketch, Squares, blank_squares, eighths }

const key_names = ["C", "D", "Eb", "F", "G", "A", "Bb"]
const chord_names = ["I", "ii", "IV", "V", "vi"]
const note_names = ["1", "2", "3", "4", "5", "6", "7", "8", "-"]

pub table Problem | complaint: Str {
  unknown_line    | "expected a key, a bar or the top of a grid"
  out_of_order    | "one key comes first, then the bars, and then the grid"
  bad_key         | "expected one key, which is C, D, Eb, F, G, A, Bb or ?"
  bad_bar         | "expected a chord and eight eighths"
  bad_chord       | "a chord is I, ii, IV, V, vi or ?"
  bad_note        | "an eighth is 1 to 8, - or ?"
  too_many_bars   | "that's more bars than this maze's file has"
  bad_width       | "a grid is an odd number of marks across, from 15 to 33"
  bad_height      | "a grid has an odd number of lines, from 15 to 33"
  uneven          | "it isn't as long as the top of the grid"
  bad_frame       | "the border and the corners between cells are #"
  bad_boundary    | "a boundary is #, . or ?"
  bad_cell        | "a cell is o, . or ?"
}

// Lines are counted from 1, and blank ones count.
pub data Fault { line: Int, problem: Problem }

Fault is Shown {
  fn text(self) -> Text { "line {@line} of the sketch: {@problem.complaint}" }
}

// Some Windows editors start a file with this.
const byte_order_mark = "\u{feff}"

data Line { number: Int, text: [u8] }

// Reads a sketch, or fails with its first fault. The width and the height are for one with no grid.
pub fn read(text: [u8], width: Side, height: Side) -> Sketch fails Fault {
  lines = filled_lines(text.strip_prefix(byte_order_mark) else text)
  top = lines.find_where(line => line.text.starts_with("#"))
    else return read_music(lines, width, height)

  // The grid's size says how many bars there may be. A side that's wrong is the grid's own fault,
  // so the bars get the room of the largest, and none is blamed for it.
  grid = Grid.new(lines[top..])
  music = read_music(lines[..top], grid.width else max_side, grid.height.side() else max_side)
  Sketch { ..music, squares: grid.read_squares() }
}

const line_end = ascii_set(" \r")

// Returns the lines that aren't blank, without what's ignored at their ends.
fn filled_lines(text: [u8]) -> List<Line> {
  var lines = List<Line>(), number = 0
  for line in text.split('\n') {
    number += 1
    last = line.find_last_where(byte => not line_end.has(byte)) else continue
    lines.push(Line { number, text: line[line.skip(0, " ")..last + 1] })
  }

  lines
}

fn Line.fault(self, problem: Problem) -> Fault { Fault { line: @number, problem } }

fn Line.is_music(self) -> Bool { @text.starts_with("key") or @text.starts_with("bar") }

// Returns a sketch of this size, with the key and the bars that the lines give.
fn read_music(lines: [Line], width: Side, height: Side) -> Sketch fails Fault {
  var sketch = Sketch { width, height }
  for i, line in lines {
    read_key_or_bar(line, is_first: i == 0, edit sketch) catch problem { fail line.fault(problem) }
  }

  sketch
}

fn read_key_or_bar(line: Line, is_first: Bool, edit sketch: Sketch) fails Problem {
  words = line.text.split(' ').filter(word => not word.is_empty())
  if words[0] == "key" {
    if not is_first { fail :out_of_order }
    if words.size != 2 { fail :bad_key }
    sketch.key = number_of(words[1], key_names, :bad_key)
  } else if words[0] == "bar" {
    if sketch.bars.size == sketch.bar_count() { fail :too_many_bars }
    if words.size != 2 + eighths { fail :bad_bar }
    var bar = Bar { chord: number_of(words[1], chord_names, :bad_chord) }
    for i, word in words[2..] { bar.lead[i] = number_of(word, note_names, :bad_note) }
    sketch.bars.push(bar)
  } else {
    fail :unknown_line
  }
}

fn number_of(word: [u8], names: [Str], problem: Problem) -> Int? fails Problem {
  if word == "?" { return none }
  names.find_where(name => word == name) else fail problem
}

// The lines from a grid's top to the end of the sketch, and the size that they draw. The width is
// none if no maze has it.
data Grid { lines: [Line], width: Side?, height: Height }

// A wrong height is blamed on one line, once this many have been read and have shown no fault.
type Height = good(Side) | wrong(blamed_line: Int, lines_to_read: Size)

fn Grid.new(lines: [Line]) -> Grid {
  Grid { lines, width: side_with(lines[0].text.size), height: judge_height(lines) }
}

// Returns the side that takes this many marks to draw.
fn side_with(marks: Size) -> Side? {
  if marks % 2 == 1 { Side.of(marks / 2) } else { none }
}

const max_rows = 2 * max_side + 1

// A row is any line but a key or a bar. Those are out of order here, and add nothing to the height.
fn judge_height(lines: [Line]) -> Height {
  var row_count = 0, last = 0
  for i, line in lines {
    if line.is_music() { continue }
    if row_count == max_rows { return :wrong(line.number, lines_to_read: i) }
    row_count += 1
    last = i
  }

  if side_with(row_count) is some(side) { return :good(side) }

  // A bottom border where cells belong isn't read, or it would be blamed for its cells.
  bottom = lines[last]
  is_border = bottom.text.size == lines[0].text.size and bottom.text.all(mark => mark == '#')
  :wrong(bottom.number, if is_border and row_count % 2 == 0 { last } else { lines.size })
}

fn Height.side(self) -> Side? {
  if self is :good(side) { side } else { none }
}

// Its faults come in this order: the width, those of each line that's read, and the height.
fn Grid.read_squares(self) -> Squares fails Fault {
  width = @width else fail @lines[0].fault(:bad_width)
  match @height {
    :good(height) => read_rows(@lines, width, bottom: 2 * height)
    :wrong(blamed_line, lines_to_read) => {
      _ = read_rows(@lines[..lines_to_read], width, bottom: none)
      fail Fault { line: blamed_line, problem: :bad_height }
    }
  }
}

// The bottom border has this many rows above it. Only a grid of a good height is known to have one.
fn read_rows(lines: [Line], width: Side, bottom: Int?) -> Squares fails Fault {
  var squares = blank_squares
  for y, line in lines {
    is_border = y == 0 or y == bottom
    read_row(line, y, width, is_border, edit squares) catch problem { fail line.fault(problem) }
  }

  squares
}

// Reads the line of the grid that has y lines above it.
fn read_row(line: Line, y: Size, width: Side, is_border: Bool, edit squares: Squares)
    fails Problem {
  right = 2 * width
  if line.is_music() { fail :out_of_order }
  if line.text.size != right + 1 { fail :uneven }
  for x, mark in line.text {
    if is_border or x == 0 or x == right or (x % 2 == 0 and y % 2 == 0) {
      if mark != '#' { fail :bad_frame }
      continue
    }

    edit square = squares[(y - 1) / 2][(x - 1) / 2]
    if x % 2 == 0 {
      square.door_right = read_boundary(mark)
    } else if y % 2 == 0 {
      square.door_below = read_boundary(mark)
    } else {
      square.on_route = read_cell(mark)
    }
  }
}

fn read_cell(mark: u8) -> Bool? fails Problem {
  match mark {
    'o' => true
    '.' => false
    '?' => none
    else => fail :bad_cell
  }
}

fn read_boundary(mark: u8) -> Bool? fails Problem {
  match mark {
    '.' => true
    '#' => false
    '?' => none
    else => fail :bad_boundary
  }
}

// Adds the sketch to the end of `out`.
pub fn write(sketch: Sketch, edit out: Text) {
  out.add("key {name_of(sketch.key, key_names)}\n")
  for bar in sketch.bars {
    out.add("bar {name_of(bar.chord, chord_names)}")
    for note in bar.lead { out.add(" {name_of(note, note_names)}") }
    out.push('\n')
  }

  border = "#".repeat(2 * sketch.width + 1)
  out.add("{border}\n")
  for row in 0..sketch.height {
    var cells = "#", below = "#"
    for column, square in sketch.squares[row][..sketch.width] {
      cells.add(cell_mark(square.on_route))
      cells.add(if column + 1 < sketch.width { boundary_mark(square.door_right) } else { "#" })
      below.add("{boundary_mark(square.door_below)}#")
    }

    out.add("{cells}\n{if row + 1 < sketch.height { below } else { border }}\n")
  }
}

fn name_of(number: Int?, names: [Str]) -> Str {
  if number is some(known) { names[known] } else { "?" }
}

table cell_mark(on_route: Bool?) -> Str {
  some(true)  => "o"
  some(false) => "."
  none        => "?"
}

table boundary_mark(is_door: Bool?) -> Str {
  some(true)  => "."
  some(false) => "#"
  none        => "?"
}
