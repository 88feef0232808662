import random
import ./samples

table Part | offset: Int {
  lead     | 0
  harmony  | 1
  bass     | 2
  drum     | 3
}

// Reads the sample with one byte changed. A bar's eighths are its beats and off-beats, from 0 to 7.
fn read_with(bar: Int, eighth: Int, part: Part, value: u8) -> Jingle {
  read_with_byte(3 + 33 * bar + 4 * eighth + part.offset, value)
}

fn read_with_byte(at: Int, value: u8) -> Jingle {
  var file = samples.fanfare()
  file[at] = value
  read(file)
}

test "a jingle has the key, tempo, chords and notes that its bytes give" {
  jingle = read(samples.fanfare())
  expect jingle.key == :d and jingle.tempo == 130
  expect jingle.bars.map(bar => bar.chord) == [:one, :four, :five]
  expect jingle.bars[0].beats[0] == Beat {
    notes: Notes { lead: 0, harmony: 2, bass: 0 },
    drum: :kick,
    off_beat: OffBeat { lead: 1, harmony: none, bass: 0, drum: :hi_hat },
  }

  expect jingle.ending == Notes { lead: 7, harmony: 4, bass: 0 }
}

test "only remainders count, and bytes that are too few for a bar aren't read" {
  file = samples.fanfare()
  disguised = concat([file[..2], file[2..].map(byte => byte + 225), List.filled(32, u8(0xff))])
  expect read(disguised) == read(file)
}

test "it needs two bars" {
  expect read([]) fails :too_short
  expect read(samples.fanfare()[..70]) fails :too_short
}

test "the chords have to start on I, follow one another and end on V" {
  expect read_with_byte(2, 4) fails :breaks(:chords, 0)
  expect read_with_byte(35, 0) fails :breaks(:chords, 0)
  expect read_with_byte(68, 4) fails :breaks(:chords, 1)
  expect read_with_byte(68, 0) fails :breaks(:chords, 2)
}

test "a beat has to fit its chord" {
  expect read_with(0, 0, :lead, 1) fails :breaks(:beats, 0)
  expect read_with(0, 0, :harmony, 3) fails :breaks(:beats, 0)
  expect read_with(0, 0, :harmony, 7) fails :breaks(:beats, 0)  // It doubles the lead.
  expect read_with(1, 0, :bass, 0) fails :breaks(:beats, 1)     // The fifth is on the first beat.
  expect read_with(1, 2, :bass, 5) fails :breaks(:beats, 1)
  expect read_with(2, 2, each(Part.lead, Part.harmony, Part.bass), 8) fails :breaks(:beats, 2)
}

test "voices have to move by small steps" {
  expect read_with(0, 2, :lead, 0) fails :breaks(:movement, 0)
  expect read_with(0, 2, :lead, 7) fails :breaks(:movement, 0)
  expect read_with(0, 2, :harmony, 7) fails :breaks(:movement, 0)
  expect read_with(1, 0, :harmony, 0) fails :breaks(:movement, 0)
}

test "an off-beat has to stay near its beats" {
  expect read_with(0, 1, :lead, 3) fails :breaks(:off_beats, 0)
  expect read_with(0, 1, :lead, 0) fails :breaks(:off_beats, 0)
  expect read_with(0, 1, each(Part.harmony, Part.bass), 4) fails :breaks(:off_beats, 0)
}

test "the lead's rhythm has to repeat every two bars" {
  expect read_with(2, 1, :lead, 8) fails :breaks(:rhythm, 2)
  expect read_with(0, 3, :lead, 3) fails :breaks(:rhythm, 2)
  expect read_with(1, 1, :lead, 8).bars[1].beats[0].off_beat.lead is none
}

test "the drum has to keep time" {
  expect read_with(1, each(0, 1), :drum, 1) fails :breaks(:drums, 1)
  expect read_with(1, 2, :drum, each(0, 2)) fails :breaks(:drums, 1)
}

test "it has to end in victory" {
  expect read_with_byte(each(101, 102), each(0, 8)) fails :no_victory
  expect read_with_byte(103, 7) fails :no_victory
}

test "noise isn't a jingle" (seed: u64) {
  var rng = random.new(seed)
  expect read(rng.bytes(266)) fails _
}
