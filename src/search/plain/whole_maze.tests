// Builds a file for a sketch that gives every wall and door, by trying all that there is to try.
//
// It's written from FORMATS.md, and uses nothing of the search's.
import /src/sketch { Sketch, hold }

// For each byte of a file, the values that it may have.
pub type Options = List<List<u8>>

// Returns none if no file meets the sketch. Its doors have to make a maze, and its key is ignored.
pub fn file_for(sketch: Sketch) -> List<u8>? {
  var options = any_bytes(2 + 2 * sketch.width * sketch.height - sketch.width - sketch.height)
  options[0].retain(value => value % 16 == sketch.width - 1)
  options[1].retain(value => value % 16 == sketch.height - 1)

  var doors = List<Bool?>()
  route = try way_out(sketch, [(0, 0)])
  for row in 0..sketch.height {
    squares = sketch.squares[row][..sketch.width]
    doors += squares[..sketch.width - 1].map(square => square.door_right)
    if row + 1 < sketch.height { doors += squares.map(square => square.door_below) }
    for column, square in squares {
      if square.on_route == not route.has((column, row)) { return none }
    }
  }

  for i, door in doors {
    options[2 + i].retain(value => door == (value.count_ones() % 2 == 0))
  }

  for i, digit in route.flat_map(((column, row)) => [column, row]) {
    at = options.size - 1 - i
    if at < 2 { return none }
    options[at].retain(value => value % 16 == digit)
  }

  for number, bar in sketch.bars {
    at = 2 + 33 * number
    if bar.chord is some(chord) { options[at].retain(value => value % 5 == chord) }
    for eighth, given in bar.lead {
      if given is some(note) {
        options[at + 1 + 4 * eighth].retain(value => value % 9 == note)
      }
    }
  }

  jingle_among(options)
}

pub fn any_bytes(size: Int) -> Options {
  List.filled(size, List.filled_by(256, value => u8(value)))
}

// Returns the columns and rows of the way to the exit that begins with these.
fn way_out(sketch: Sketch, way: [(Int, Int)]) -> List<(Int, Int)>? {
  (column, row) = way[way.size - 1]
  if column == sketch.width - 1 and row == sketch.height - 1 { return copy way }
  for (next, is_open) in [
    ((column + 1, row), sketch.squares[row][column].door_right == true),
    ((column, row + 1), sketch.squares[row][column].door_below == true),
    ((column - 1, row), column > 0 and sketch.squares[row][column - 1].door_right == true),
    ((column, row - 1), row > 0 and sketch.squares[row - 1][column].door_below == true),
  ] {
    if is_open and not way.has(next) and way_out(sketch, way + [next]) is some(found) {
      return found
    }
  }

  none
}

const next_chords: List<List<Int>> = [[1, 2, 3, 4], [3], [0, 1, 3], [0, 4], [1, 2]]

const chord_notes: List<List<Int>> = [
  [0, 2, 4, 7],
  [1, 3, 5],
  [3, 5, 0, 7],
  [4, 6, 1],
  [5, 0, 2, 7],
]

// Beats are numbered from the start of the jingle. The holds are the lead's, in the first two bars.
data Beat { number: Int, chord: Int, lead: Int, harmony: Int, holds: List<Bool> }

type Composer { options: Options, file: List<u8>, tried: Set<Beat> = Set() }

// Returns a jingle that has one of its options for each byte, or none if there isn't one.
pub fn jingle_among(options: Options) -> List<u8>? {
  if options.any(values => values.is_empty()) { return none }
  var composer = Composer { options, file: options.map(values => values[0]) }
  for lead in chord_notes[0] {
    for harmony in chord_notes[0] {
      if composer.finishes(Beat { number: 0, chord: 0, lead, harmony, holds: [] }) {
        return composer.file
      }
    }
  }

  none
}

// Gives the byte a value that has one of these remainders, if it can.
fn Composer.write(edit self, at: Int, modulus: Int, remainders: [Int]) -> Bool {
  value = @options[at].first_where(value => remainders.has(Int(value) % modulus)) else return false
  @file[at] = value
  true
}

// Writes the jingle from this beat on, if it can.
fn Composer.finishes(edit self, now: Beat) -> Bool {
  if @tried.has(now) { return false }
  @tried.add(now)

  (bar, count, bar_count) = (now.number / 4, now.number % 4, (@file.size - 5) / 33)
  start = 2 + 33 * bar
  if bar == bar_count {
    return now.lead == 7
      and now.harmony is 2 | 4
      and @write(start, 9, [7])
      and @write(start + 1, 9, [now.harmony])
      and @write(start + 2, 9, [0])
  }

  at = start + 1 + 8 * count
  if bar == bar_count - 1 and now.chord != 3 { return false }
  if not @write(start, 5, [now.chord]) or not @accompanies(now, at) { return false }
  for chord in if count == 3 { next_chords[now.chord] } else { [now.chord] } {
    for lead in chord_notes[chord] {
      if not (1 <= (lead - now.lead).abs() <= 4) { continue }
      for is_held in [true, false] {
        if bar >= 2 and is_held != now.holds[now.number % 8] { continue }
        bridges = [lead - 1, lead, lead + 1].filter(n => n < hold and (n - now.lead).abs() <= 2)
        if not @write(at + 4, 9, if is_held { [hold] } else { bridges }) { continue }
        holds = if bar >= 2 { copy now.holds } else { now.holds + [is_held] }
        for harmony in chord_notes[chord] {
          next = Beat { number: now.number + 1, chord, lead, harmony, holds }
          if (harmony - now.harmony).abs() <= 3 and @finishes(next) { return true }
        }
      }
    }
  }

  false
}

// Writes all of a beat and its off-beat but the off-beat's lead, if it can.
fn Composer.accompanies(edit self, now: Beat, at: Int) -> Bool {
  if now.lead % 7 == now.harmony % 7
      or not @write(at, 9, [now.lead])
      or not @write(at + 1, 9, [now.harmony])
      or not @write(at + 5, 9, [now.harmony, hold])
      or not @write(at + 3, 3, [now.number % 2])
      or not @write(at + 7, 3, [0, 2]) {
    return false
  }

  notes = chord_notes[now.chord]
  for bass in notes {
    fits = bass % 7 == notes[0] or (now.number % 4 > 0 and bass % 7 == notes[2])
    if fits and @write(at + 2, 9, [bass]) and @write(at + 6, 9, [bass, hold]) { return true }
  }

  false
}
