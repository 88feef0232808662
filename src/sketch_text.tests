import random { Rng }
import ./samples { monogram }
import ./sketch { Square }
import ./sketches { blank_grid, text_of }

const blank_bar = "bar ? ? ? ? ? ? ? ? ?\n"

fn fault_in(text: [u8], side: Side = 12) -> (Int, Problem)? {
  _ = read(text, side, side) catch fault { return (fault.line, fault.problem) }
  none
}

// Returns the monogram with one of its lines, counted from 1, replaced.
fn with_line(number: Int, text: Str) -> Text {
  var lines = monogram.lines()
  lines[number - 1] = text
  lines.join("\n")
}

test "it reads each part of a sketch" {
  sketch = read(monogram, 12, 12)
  expect sketch.width == 7 and sketch.height == 7 and sketch.key == 4
  expect sketch.bars == [
    Bar { chord: 0, lead: [0, 1, 2, 8, 4, 6, 7, 8] },
    Bar { lead: [6, 8, none, none, none, none, none, none] },
  ]

  expect sketch.squares[0][6] == Square { on_route: true }
  expect sketch.squares[6][0] == Square { on_route: false }
  expect sketch.squares[1][1] == Square { door_right: true, door_below: false }
  expect sketch.squares[2][2] == Square { door_right: false, door_below: true }
  expect text_of(sketch) == "{monogram}\n"
}

test "each part is optional, and only a grid sets the size" {
  expect read(each("", "\n \r\n", "key ?"), 9, 10) == Sketch { width: 9, height: 10 }
  expect read("key Bb", 9, 10) == Sketch { width: 9, height: 10, key: 6 }
  expect read(blank_bar, 9, 10) == Sketch { width: 9, height: 10, bars: [Bar {}] }
  expect read(blank_grid(16, 7), 9, 10) == Sketch { width: 16, height: 7 }
}

test "blank lines, extra spaces and carriage returns at line ends are ignored" {
  loose = monogram.replace(" ", "   ").replace("\n", each("\r\n", " \r\n\r\n  ", "\n \n"))
  expect read("\n {loose} \r", 12, 12) == read(monogram, 12, 12)
}

fn outcome(text: [u8]) -> (Sketch?, Fault?) {
  sketch = read(text, 12, 12) catch fault { return (none, fault) }
  (sketch, none)
}

test "a byte order mark at the start changes nothing, whatever follows" (tail: List<u8>) {
  for start in ["", "\r\n", "  key G\n", blank_bar, blank_grid(7, 9), monogram] {
    for text in [copy start.bytes, concat([start, tail])] {
      if not text.starts_with("\u{feff}") {
        expect outcome(concat(["\u{feff}", text])) == outcome(text)
      }
    }
  }
}

test "a byte order mark anywhere else is a fault on its line" {
  text = "{each("\u{feff}", " ", "\n")}{monogram}\n".bytes
  for at in 1..=text.size {
    marked = concat([text[..at], "\u{feff}", text[at..]])
    expect fault_in(marked)?.0 == text[..at].count(byte => byte == '\n') + 1
  }
}

test "a file's whole sketch reads back the same" (width: Side, height: Side, seed: u64) {
  whole = sketches.forged(width, height, seed)
  expect whole.bars.size == whole.bar_count()
  expect read(text_of(whole), 12, 12) == whole
  expect not text_of(whole).has('?')
}

test "a fault is reported with its line" {
  faults: List<(Int, Str, Problem)> = [
    (1, "tempo 120", :unknown_line),
    (1, "key", :bad_key),
    (1, "key g", :bad_key),
    (1, "key G A", :bad_key),
    (2, "key G", :out_of_order),
    (3, "key G", :out_of_order),
    (2, "bar I 1 2 3 - 5 7 8", :bad_bar),
    (2, "bar I 1 2 3 - 5 7 8 - -", :bad_bar),
    (2, "bar iii 1 2 3 - 5 7 8 -", :bad_chord),
    (2, "bar I 0 2 3 - 5 7 8 -", :bad_note),
    (2, "bar I 1 2 3 - 5 7 8 9", :bad_note),
    (2, "bar I 1\r 2 3 - 5 7 8 -", :bad_note),
    (4, "#############", :bad_width),
    (4, "################", :bad_width),
    (4, "#.#############", :bad_frame),
    (5, "?????????????o#", :bad_frame),
    (5, "#????????????o.", :bad_frame),
    (5, "#?????????????o#", :uneven),
    (5, "#?o??????????o#", :bad_boundary),
    (5, "##???????????o#", :bad_cell),
    (6, "#??######?#?#?#", :bad_frame),
    (6, "#o#######?#?#?#", :bad_boundary),
    (9, "bar I 1 2 3 - 5 7 8 -", :out_of_order),
    (18, "#############?#", :bad_frame),
  ]

  for (line, text, problem) in faults {
    expect fault_in(with_line(line, text)) == (line, problem)
    expect fault_in("\r\n\n{with_line(line, text)}") == (line + 2, problem)
  }

  expect fault_in(concat(["key C\n", [u8(0xff)]])) == (2, :unknown_line)
  expect fault_in("{monogram}\nkey C") == (19, :out_of_order)
}

test "a grid that's too short, too tall or unfinished is at fault where it ends" {
  (border, rows) = ("###############\n", "#?????????????#\n###############\n")
  expect fault_in(border + rows.repeat(6)) == (13, :bad_height)
  expect fault_in(border + rows.repeat(7) + "#?????????????#\n\n") == (16, :bad_height)
  expect fault_in(border + rows.repeat(16)) is none
  expect fault_in(border + rows.repeat(20)) == (34, :bad_height)
  expect fault_in("#".repeat(35)) == (1, :bad_width)
}

test "a wrong height comes after the faults of its line and below, unless it's plain there" {
  (border, cells) = ("###############\n", "#?????????????#\n")
  (short, tall) = (border + (cells + border).repeat(5), border + (cells + border).repeat(16))
  faults: List<(Text, Int, Problem)> = [
    // It's plain at a 34th line of the grid, and at a border where cells belong.
    (tall + "#x\n", 34, :bad_height),
    (tall + cells + "key C", 34, :bad_height),
    (short + border + "key C", 12, :bad_height),

    (tall + "key C\n" + cells, 34, :out_of_order),
    (short + "key C", 12, :out_of_order),
    (short + cells + "key C", 13, :out_of_order),
    (short + "####", 12, :uneven),
    (short + cells.replace("?#", "x#"), 12, :bad_cell),
    (short + border + cells, 12, :bad_cell),
    ("##\n##", 1, :bad_width),
  ]

  for (text, line, problem) in faults { expect fault_in(text) == (line, problem) }
}

test "a blank grid of 12 by 17 is at fault for its height" {
  (border, cells, corners) = ("#".repeat(25), "#{"?".repeat(23)}#", "{"#?".repeat(12)}#")
  tall = "{border}\n{"{cells}\n{corners}\n".repeat(16)}{cells}\n{border}\n"
  expect fault_in(tall) == (34, :bad_height)
}

// Returns the marks that may stand at a place in a grid, and what's wrong with any other.
fn rule_at(x: Int, y: Int, right: Int, bottom: Int) -> (Str, Problem) {
  if x == 0 or x == right or y == 0 or y == bottom { return ("#", :bad_frame) }
  match x % 2 + y % 2 {
    0 => ("#", :bad_frame)
    1 => ("#.?", :bad_boundary)
    else => ("o.?", :bad_cell)
  }
}

// Returns the lines of a grid that has a border all around, and no mark out of place.
fn random_grid(right: Int, bottom: Int, edit rng: Rng) -> List<List<u8>> {
  List.filled_by(bottom + 1, y => {
    List.filled_by(right + 1, x => rng.choice(rule_at(x, y, right, bottom).0.bytes) else never)
  })
}

test "a grid of any height is blamed for just its first real fault" (width: Side, seed: u64) {
  var rng = random.new(seed)
  for line_count in 2..=44 {
    (right, bottom) = (2 * width, line_count - 1)
    var lines = random_grid(right, bottom, edit rng)
    last_read = min(line_count, 34)
    if line_count % 2 == 1 and 15 <= line_count <= 33 {
      expect fault_in(lines.join("\n".bytes)) is none
    } else {
      expect fault_in(lines.join("\n".bytes)) == (last_read, :bad_height)
    }

    // A stray mark on any earlier line comes first.
    for y in reverse 0..last_read - 1 {
      x = rng.between(1, right)
      lines[y][x] = 'x'
      expect fault_in(lines.join("\n".bytes)) == (y + 1, rule_at(x, y, right, bottom).1)
    }
  }
}

test "the first bar that the size has no room for is at fault" {
  (side, room) = each((7, 2), (12, 7), (16, 14))
  grid = blank_grid(side, side)
  expect read(blank_bar.repeat(room), side, side).bars.size == room
  expect read(blank_bar.repeat(room) + grid, 8, 8).bars.size == room
  expect fault_in(blank_bar.repeat(20), side) == (room + 1, :too_many_bars)
  expect fault_in(blank_bar.repeat(20) + grid) == (room + 1, :too_many_bars)
}

test "of several faults, it's the first that's reported" {
  expect fault_in(with_line(5, "#").replace("key G", "key H")) == (1, :bad_key)

  // A bar too many comes before a fault in the grid, unless that fault hides the grid's size.
  one_more = "{blank_bar}###############"
  expect fault_in(with_line(4, one_more).replace("o", "x")) == (4, :too_many_bars)
  expect fault_in(with_line(4, one_more) + "\nkey C") == (4, :too_many_bars)
  expect fault_in(with_line(4, "{one_more}#")) == (5, :bad_width)
}

test "a damaged sketch is read or refused, and never crashes" (at: u8, byte: u8, size: u16) {
  var text = copy monogram.bytes
  text[at] = byte
  text.truncate(size)
  if fault_in(text) is some((line, _)) { expect 1 <= line <= text.count(b => b == '\n') + 1 }
}
