// Prints a jingle as a score, with a line for each voice and a column for each eighth note.
import ./jingle { Degree, Drum, Jingle, MajorKey }

const bars_per_line = 2

// The lines that each group of bars has.
table Line | label: Str {
  chord    | "       "
  lead     | "   lead"
  harmony  | "harmony"
  bass     | "   bass"
  drum     | "   drum"
}

const lead_octave = 5
const harmony_octave = 4
const bass_octave = 3

// What an eighth note has on one line: a space, and then a name of up to three letters.
type Column = [Ascii; 4]

const empty = column("")
const held = column("-")

// The index is the key, the octave from the bass's up, and the degree.
const note_columns: [[[Column; 8]; 3]; 7] = tabulate_notes()

table scale(key: MajorKey) -> [Str; 7] {
  :c      => ["C", "D", "E", "F", "G", "A", "B"]
  :d      => ["D", "E", "F#", "G", "A", "B", "C#"]
  :e_flat => ["Eb", "F", "G", "Ab", "Bb", "C", "D"]
  :f      => ["F", "G", "A", "Bb", "C", "D", "E"]
  :g      => ["G", "A", "B", "C", "D", "E", "F#"]
  :a      => ["A", "B", "C#", "D", "E", "F#", "G#"]
  :b_flat => ["Bb", "C", "D", "Eb", "F", "G", "A"]
}

table drum_symbol(drum: Drum) -> Str {
  :kick   => "K"
  :snare  => "S"
  :hi_hat => "x"
}

// Adds the score to the end of `out`.
pub fn write(jingle: Jingle, edit out: Text) {
  out.add("{scale(jingle.key)[0]} major, {jingle.tempo} beats a minute, in eighth notes\n")

  // The final chord comes after the last bar, and rings for a whole one.
  for first in 0..=jingle.bars.size by bars_per_line {
    out.push('\n')
    for line in Line.all {
      out.add(line.label)
      out.add(" |")
      for bar in first..min(first + bars_per_line, jingle.bars.size + 1) {
        for letters in measure(jingle, bar, line) {
          for letter in letters { out.push(letter) }
        }

        out.add(" |")
      }

      out.push('\n')
    }
  }
}

fn measure(jingle: Jingle, at: Size, line: Line) -> [Column; 8] {
  bar = jingle.bars.get(at) else return final_measure(jingle, line)
  var columns = [empty; 8]
  if line == :chord { columns[0] = column(bar.chord.numeral) }
  for count, beat in bar.beats {
    (columns[2 * count], columns[2 * count + 1]) = match line {
      :chord => break
      :lead => pair(jingle.key, lead_octave, beat.notes.lead, beat.off_beat.lead)
      :harmony => pair(jingle.key, harmony_octave, beat.notes.harmony, beat.off_beat.harmony)
      :bass => pair(jingle.key, bass_octave, beat.notes.bass, beat.off_beat.bass)
      :drum => (column(drum_symbol(beat.drum)), column(drum_symbol(beat.off_beat.drum)))
    }
  }

  columns
}

fn final_measure(jingle: Jingle, line: Line) -> [Column; 8] {
  (first, rest) = match line {
    :chord => (column("I"), empty)
    :lead => pair(jingle.key, lead_octave, jingle.ending.lead, none)
    :harmony => pair(jingle.key, harmony_octave, jingle.ending.harmony, none)
    :bass => pair(jingle.key, bass_octave, jingle.ending.bass, none)
    :drum => (empty, empty)
  }

  var columns = [rest; 8]
  columns[0] = first
  columns
}

fn pair(key: MajorKey, octave: Int, beat: Degree, off_beat: Degree?) -> (Column, Column) {
  notes = note_columns[Int(key)][octave - bass_octave]
  (notes[beat], off_beat.map(note => notes[note]) else held)
}

fn column(name: Str) -> Column {
  var letters: Column = [' '; 4]
  for i, letter in name.bytes { letters[i + 1] = letter }
  letters
}

fn tabulate_notes() -> [[[Column; 8]; 3]; 7] {
  var columns = [[[empty; 8]; 3]; 7]
  for key in MajorKey.all {
    for octave in bass_octave..=lead_octave {
      for degree in 0..8 {
        columns[Int(key)][octave - bass_octave][degree] = column(note_name(key, octave, degree))
      }
    }
  }

  columns
}

// Octave numbers go up at each C. The keys are in the order of their letters, starting from C.
fn note_name(key: MajorKey, octave: Int, degree: Degree) -> Text {
  "{scale(key)[degree % 7]}{octave + (Int(key) + degree) / 7}"
}
