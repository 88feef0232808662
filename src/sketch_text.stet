// A sketch as text. FORMATS.md describes it.
import ./sketch { Sketch }

const key_names = ["C", "D", "Eb", "F", "G", "A", "Bb"]
const chord_names = ["I", "ii", "IV", "V", "vi"]
const note_names = ["1", "2", "3", "4", "5", "6", "7", "8", "-"]

// Adds the sketch to the end of `out`.
pub fn write(sketch: Sketch, edit out: Text) {
  out.add("key {name_of(sketch.key, key_names)}\n")
  for bar in sketch.bars {
    out.add("bar {name_of(bar.chord, chord_names)}")
    for note in bar.lead { out.add(" {name_of(note, note_names)}") }
    out.push('\n')
  }

  border = "#".repeat(2 * sketch.width + 1)
  out.add("{border}\n")
  for row in 0..sketch.height {
    var cells = "#", below = "#"
    for column, square in sketch.squares[row][..sketch.width] {
      cells.add(cell_mark(square.on_route))
      cells.add(if column + 1 < sketch.width { boundary_mark(square.door_right) } else { "#" })
      below.add("{boundary_mark(square.door_below)}#")
    }

    out.add("{cells}\n{if row + 1 < sketch.height { below } else { border }}\n")
  }
}

fn name_of(number: Int?, names: [Str]) -> Str {
  if number is some(known) { names[known] } else { "?" }
}

table cell_mark(on_route: Bool?) -> Str {
  some(true)  => "o"
  some(false) => "."
  none        => "?"
}

table boundary_mark(is_door: Bool?) -> Str {
  some(true)  => "."
  some(false) => "#"
  none        => "?"
}
