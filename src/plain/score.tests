// The plain way to print a score, which the tests compare the fast one with.
import /src/jingle { Bar, Beat, Degree, Drum, Jingle, MajorKey }

const bars_per_line = 2
const column_width = 4
const labels: [Str; 5] = ["", "lead", "harmony", "bass", "drum"]

const lead_octave = 5
const harmony_octave = 4
const bass_octave = 3

// What a bar puts on each of the labeled lines.
type Measure = [Text; 5]

table scale(key: MajorKey) -> [Str; 7] {
  :c      => ["C", "D", "E", "F", "G", "A", "B"]
  :d      => ["D", "E", "F#", "G", "A", "B", "C#"]
  :e_flat => ["Eb", "F", "G", "Ab", "Bb", "C", "D"]
  :f      => ["F", "G", "A", "Bb", "C", "D", "E"]
  :g      => ["G", "A", "B", "C", "D", "E", "F#"]
  :a      => ["A", "B", "C#", "D", "E", "F#", "G#"]
  :b_flat => ["Bb", "C", "D", "Eb", "F", "G", "A"]
}

table drum_symbol(drum: Drum) -> Str {
  :kick   => "K"
  :snare  => "S"
  :hi_hat => "x"
}

pub fn write(jingle: Jingle) -> Text {
  var measures = jingle.bars.map(bar => measure(jingle.key, bar))
  measures.push(final_measure(jingle))

  var score = "{scale(jingle.key)[0]} major, {jingle.tempo} beats a minute, in eighth notes\n"
  for group in measures.chunks(bars_per_line) {
    score.add("\n")
    for line, label in labels {
      var text = label.pad_start(7)
      for lines in group { text.add(" | {lines[line].pad_end(8 * column_width - 1)}") }
      score.add("{text} |\n")
    }
  }

  score
}

fn measure(key: MajorKey, bar: Bar) -> Measure {
  var lead = List<Text>(), harmony = List<Text>(), bass = List<Text>(), drum = List<Text>()
  for Beat { notes, drum: stroke, off_beat } in bar.beats {
    lead.append(pair(key, lead_octave, notes.lead, off_beat.lead))
    harmony.append(pair(key, harmony_octave, notes.harmony, off_beat.harmony))
    bass.append(pair(key, bass_octave, notes.bass, off_beat.bass))
    drum.append([drum_symbol(stroke), drum_symbol(off_beat.drum)])
  }

  [bar.chord.numeral, columns(lead), columns(harmony), columns(bass), columns(drum)]
}

// The final chord rings for a whole bar.
fn final_measure(jingle: Jingle) -> Measure {
  [
    "I",
    held(note_name(jingle.key, lead_octave, jingle.ending.lead)),
    held(note_name(jingle.key, harmony_octave, jingle.ending.harmony)),
    held(note_name(jingle.key, bass_octave, jingle.ending.bass)),
    "",
  ]
}

fn held(note: Str) -> Text {
  columns(List.filled_by(8, i => if i == 0 { "{note}" } else { "-" }))
}

fn pair(key: MajorKey, octave: Int, beat: Degree, off_beat: Degree?) -> List<Text> {
  [note_name(key, octave, beat), off_beat.map(note => note_name(key, octave, note)) else "-"]
}

// Octave numbers go up at each C. The keys are in the order of their letters, starting from C.
fn note_name(key: MajorKey, octave: Int, degree: Degree) -> Text {
  "{scale(key)[degree % 7]}{octave + (Int(key) + degree) / 7}"
}

fn columns(items: [Text]) -> Text { items.map(item => item.pad_end(column_width - 1)).join(" ") }
