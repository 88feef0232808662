// A sketch as text. FORMATS.md describes it.
import ./grid { Side, max_side }
import ./sketch { Bar, Sketch, eighths }

const key_names = ["C", "D", "Eb", "F", "G", "A", "Bb"]
const chord_names = ["I", "ii", "IV", "V", "vi"]
const note_names = ["1", "2", "3", "4", "5", "6", "7", "8", "-"]

pub table Problem | complaint: Str {
  unknown_line    | "expected a key, a bar or the top of a grid"
  out_of_order    | "one key comes first, then the bars, and then the grid"
  bad_key         | "expected one key, which is C, D, Eb, F, G, A, Bb or ?"
  bad_bar         | "expected a chord and eight eighths"
  bad_chord       | "a chord is I, ii, IV, V, vi or ?"
  bad_note        | "an eighth is 1 to 8, - or ?"
  too_many_bars   | "that's more bars than this maze's file has"
  bad_width       | "a grid is an odd number of marks across, from 15 to 33"
  bad_height      | "a grid has an odd number of lines, from 15 to 33"
  uneven          | "it isn't as long as the top of the grid"
  bad_frame       | "the border and the corners between cells are #"
  bad_boundary    | "a boundary is #, . or ?"
  bad_cell        | "a cell is o, . or ?"
}

// Lines are counted from 1, and blank ones count.
pub data Fault { line: Int, problem: Problem }

Fault is Shown {
  fn text(self) -> Text { "line {@line} of the sketch: {@problem.complaint}" }
}

// Some Windows editors start a file with this.
const byte_order_mark = "\u{feff}"

data Line { number: Int, text: [u8] }

// Reads a sketch, or fails with its first fault. The width and the height are for one with no grid.
pub fn read(text: [u8], width: Side, height: Side) -> Sketch fails Fault {
  lines = filled_lines(text.strip_prefix(byte_order_mark) else text)
  grid_start = lines.find_where(line => line.text.starts_with("#")) else lines.size
  (music, rows) = (lines[..grid_start], lines[grid_start..])

  // The size comes first, since it says how many bars there may be. Where a grid fails to give a
  // side, the largest stands in until that fault is reached, so that no bar is blamed for it.
  var sketch = Sketch { width, height }
  line_count = rows.count(line => not line.is_music())
  if rows.first() is some(top) {
    sketch.width = side_with(top.text.size) else max_side
    sketch.height = side_with(line_count) else max_side
  }

  for i, line in music {
    read_music(line, is_first: i == 0, edit sketch) catch problem { fail line.fault(problem) }
  }

  for y, line in rows {
    is_last = y + 1 == line_count
    read_row(line, y, is_last, edit sketch) catch problem { fail line.fault(problem) }
  }

  if rows.last() is some(last) and side_with(rows.size) is none { fail last.fault(:bad_height) }
  sketch
}

const line_end = ascii_set(" \r")

// Returns the lines that aren't blank, without what's ignored at their ends.
fn filled_lines(text: [u8]) -> List<Line> {
  var lines = List<Line>(), number = 0
  for line in text.split('\n') {
    number += 1
    last = line.find_last_where(byte => not line_end.has(byte)) else continue
    lines.push(Line { number, text: line[line.skip(0, " ")..last + 1] })
  }

  lines
}

fn Line.fault(self, problem: Problem) -> Fault { Fault { line: @number, problem } }

fn Line.is_music(self) -> Bool { @text.starts_with("key") or @text.starts_with("bar") }

// Returns the side that takes this many marks to draw.
fn side_with(marks: Size) -> Side? {
  if marks % 2 == 1 { Side.of(marks / 2) } else { none }
}

fn read_music(line: Line, is_first: Bool, edit sketch: Sketch) fails Problem {
  words = line.text.split(' ').filter(word => not word.is_empty())
  if words[0] == "key" {
    if not is_first { fail :out_of_order }
    if words.size != 2 { fail :bad_key }
    sketch.key = number_of(words[1], key_names, :bad_key)
  } else if words[0] == "bar" {
    if sketch.bars.size == sketch.bar_count() { fail :too_many_bars }
    if words.size != 2 + eighths { fail :bad_bar }
    var bar = Bar { chord: number_of(words[1], chord_names, :bad_chord) }
    for i, word in words[2..] { bar.lead[i] = number_of(word, note_names, :bad_note) }
    sketch.bars.push(bar)
  } else {
    fail :unknown_line
  }
}

fn number_of(word: [u8], names: [Str], problem: Problem) -> Int? fails Problem {
  if word == "?" { return none }
  names.find_where(name => word == name) else fail problem
}

// Reads the line of the grid that has y lines above it.
fn read_row(line: Line, y: Size, is_last: Bool, edit sketch: Sketch) fails Problem {
  (right, bottom) = (2 * sketch.width, 2 * sketch.height)
  if line.is_music() { fail :out_of_order }
  if y > bottom { fail :bad_height }
  if line.text.size != right + 1 {
    fail if y == 0 { :bad_width } else { :uneven }
  }

  // The height may be a stand-in, so it alone doesn't say where the bottom border is.
  if is_last and y % 2 == 1 and line.text.all(mark => mark == '#') { fail :bad_height }
  is_border = y == 0 or (is_last and y == bottom)
  for x, mark in line.text {
    if is_border or x == 0 or x == right or (x % 2 == 0 and y % 2 == 0) {
      if mark != '#' { fail :bad_frame }
      continue
    }

    edit square = sketch.squares[(y - 1) / 2][(x - 1) / 2]
    if x % 2 == 0 {
      square.door_right = read_boundary(mark)
    } else if y % 2 == 0 {
      square.door_below = read_boundary(mark)
    } else {
      square.on_route = read_cell(mark)
    }
  }
}

fn read_cell(mark: u8) -> Bool? fails Problem {
  match mark {
    'o' => true
    '.' => false
    '?' => none
    else => fail :bad_cell
  }
}

fn read_boundary(mark: u8) -> Bool? fails Problem {
  match mark {
    '.' => true
    '#' => false
    '?' => none
    else => fail :bad_boundary
  }
}

// Adds the sketch to the end of `out`.
pub fn write(sketch: Sketch, edit out: Text) {
  out.add("key {name_of(sketch.key, key_names)}\n")
  for bar in sketch.bars {
    out.add("bar {name_of(bar.chord, chord_names)}")
    for note in bar.lead { out.add(" {name_of(note, note_names)}") }
    out.push('\n')
  }

  border = "#".repeat(2 * sketch.width + 1)
  out.add("{border}\n")
  for row in 0..sketch.height {
    var cells = "#", below = "#"
    for column, square in sketch.squares[row][..sketch.width] {
      cells.add(cell_mark(square.on_route))
      cells.add(if column + 1 < sketch.width { boundary_mark(square.door_right) } else { "#" })
      below.add("{boundary_mark(square.door_below)}#")
    }

    out.add("{cells}\n{if row + 1 < sketch.height { below } else { border }}\n")
  }
}

fn name_of(number: Int?, names: [Str]) -> Str {
  if number is some(known) { names[known] } else { "?" }
}

table cell_mark(on_route: Bool?) -> Str {
  some(true)  => "o"
  some(false) => "."
  none        => "?"
}

table boundary_mark(is_door: Bool?) -> Str {
  some(true)  => "."
  some(false) => "#"
  none        => "?"
}
