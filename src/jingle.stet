// The jingle reader. FORMATS.md describes the format.
must not panic

part proofs/jingle

import ./formats/damage
import ./formats/jingle as format

const header_size = 2
const beat_size = 8
const bar_size = 1 + 4 * beat_size
const ending_size = 3
const min_bars = 2

// A step of the major scale, from the low tonic to the high one.
pub type Degree = Int where 0 <= it <= 7

pub type MajorKey = c | d | e_flat | f | g | a | b_flat
pub type Drum = kick | snare | hi_hat

pub table Chord | numeral: Str | root: Degree {
  one           | "I"          | 0
  two           | "ii"         | 1
  four          | "IV"         | 3
  five          | "V"          | 4
  six           | "vi"         | 5
}

pub data Notes { lead: Degree, harmony: Degree, bass: Degree }

// A voice that has none holds its note.
pub data OffBeat { lead: Degree?, harmony: Degree?, bass: Degree?, drum: Drum }

pub data Beat { notes: Notes, drum: Drum, off_beat: OffBeat }
pub data Bar { chord: Chord, beats: [Beat; 4] }
pub data Jingle { key: MajorKey, tempo: Int, bars: List<Bar>, ending: Notes }

pub table Rule | complaint: Str {
  chords       | "a chord is out of place"
  beats        | "a beat doesn't fit its chord"
  movement     | "a voice leaps too far, or the lead stands still"
  off_beats    | "an off-beat strays from its beat"
  rhythm       | "the lead's rhythm isn't that of two bars before"
  drums        | "the drum is out of step"
}

// Bars are counted from 0.
pub type Flaw = too_short | breaks(Rule, bar: Size) | no_victory

Flaw is Shown {
  fn text(self) -> Text {
    match self {
      :too_short => "it's too short for {min_bars} bars and a final chord"
      :breaks(rule, bar) => "in bar {bar + 1}, {rule.complaint}"
      :no_victory => "it doesn't end on the victory chord"
    }
  }
}

pub fn read(file: [u8]) -> Jingle fails Flaw {
  // It accepts just the files that follow the music's rules, and gives the notes that they spell.
  claim succeeds == format.is_jingle(file)
  claim if succeeds { result.is_spelled_by(file) }
  claim terminates

  jingle = decode(file)
  prove every bar in 0..jingle.bars.size {
    (jingle.broken_rule(bar) is none) == format.is_good_bar(file, bar)
  } by {
    judges_bar(jingle, file, bar)
  }

  if jingle.ending is not Notes { lead: 7, harmony: 2 | 4, bass: 0 } { fail :no_victory }
  for bar in 0..jingle.bars.size {
    if jingle.broken_rule(bar) is some(rule) { fail :breaks(rule, bar) }
  }

  jingle
}

pub spec fn Jingle.is_spelled_by(self, file: [u8]) -> Bool {
  @key == [MajorKey.c, :d, :e_flat, :f, :g, :a, :b_flat][format.byte(file, 0) % 7]
    and @tempo == 120 + format.byte(file, 1) / 4
    and @bars.size == format.bar_count(file)
    and @ending.is_at(file, format.ending_start(file))
    and every i, bar in @bars { bar.is_at(file, format.bar_start(i)) }
}

// These three say that the file spells a part of the jingle, from this byte on.
spec fn Bar.is_at(self, file: [u8], at: Int) -> Bool {
  @chord == [Chord.one, :two, :four, :five, :six][format.byte(file, at) % 5]
    and every count in 0..4 { @beats[count].is_at(file, at + 1 + 8 * count) }
}

spec fn Beat.is_at(self, file: [u8], at: Int) -> Bool {
  drums = [Drum.kick, :snare, :hi_hat]
  @notes.is_at(file, at)
    and @drum == drums[format.drum(file, at + 3)]
    and (@off_beat.lead else 8) == format.note(file, at + 4)
    and (@off_beat.harmony else 8) == format.note(file, at + 5)
    and (@off_beat.bass else 8) == format.note(file, at + 6)
    and @off_beat.drum == drums[format.drum(file, at + 7)]
}

spec fn Notes.is_at(self, file: [u8], at: Int) -> Bool {
  @lead == format.note(file, at)
    and @harmony == format.note(file, at + 1)
    and @bass == format.note(file, at + 2)
}

// Whether the byte is in the header, a bar or the final chord.
pub fn Jingle.reads(self, at: Size) -> Bool {
  at < header_size + @bars.size * bar_size + ending_size
}

// Whether flipping one of the byte's bits makes the reader refuse the file, or read something else.
pub spec fn Jingle.depends_on(self, file: [u8], at: Int) -> Bool {
  require 0 <= at < file.size <= 1 << 48

  any bit in 0..8 {
    not (read(damage.flipped(file, at, bit)) returns other and other == self)
  }
}

// `reads` names just the bytes that matter.
pub proof fn reads_what_matters(jingle: Jingle, file: [u8], at: Size) {
  require at < file.size <= 1 << 48, format.is_jingle(file), jingle.is_spelled_by(file)
  claim jingle.reads(at) == jingle.depends_on(file, at)

  if jingle.reads(at) {
    // Flipping that bit changes what the byte means to every format.
    damage.changes_every_reading(file[at])
    notices_change(jingle, file, damage.flipped(file, at, damage.telling_bit), at)
  } else {
    prove every bit in 0..8 {
      read(damage.flipped(file, at, bit)) returns other and other == jingle
    } by {
      ignores_the_rest(jingle, file, damage.flipped(file, at, bit))
    }
  }
}

fn decode(file: [u8]) -> Jingle fails Flaw {
  claim if succeeds { result.is_spelled_by(file) and result.bars.size >= 2 }
  claim if format.is_jingle(file) { succeeds }

  bar_count = (file.size - header_size - ending_size) / bar_size
  if bar_count < min_bars { fail :too_short }

  var bars = List<Bar>()
  for bar in 0..bar_count {
    invariant bars.size == bar and every i, done in bars { done.is_at(file, format.bar_start(i)) }

    start = header_size + bar * bar_size
    proof decodes_bar(file, bar)
    bars.push(decode_bar(file[start..start + bar_size]) else fail :breaks(:beats, bar))
  }

  end = header_size + bar_count * bar_size
  ending = decode_notes(file[end..]) else fail :no_victory
  Jingle { key: MajorKey.all[file[0] % 7], tempo: 120 + Int(file[1]) / 4, bars, ending }
}

// This and the two below return none if a voice holds where it has to strike a note.
fn decode_bar(bytes: [u8]) -> Bar? {
  require bytes.size == bar_size

  beats = [
    try decode_beat(bytes[1..]),
    try decode_beat(bytes[1 + beat_size..]),
    try decode_beat(bytes[1 + 2 * beat_size..]),
    try decode_beat(bytes[1 + 3 * beat_size..]),
  ]

  Bar { chord: Chord.all[bytes[0] % 5], beats }
}

fn decode_beat(bytes: [u8]) -> Beat? {
  require bytes.size >= beat_size

  off_beat = OffBeat {
    lead: degree(bytes[4]),
    harmony: degree(bytes[5]),
    bass: degree(bytes[6]),
    drum: Drum.all[bytes[7] % 3],
  }

  Beat { notes: try decode_notes(bytes), drum: Drum.all[bytes[3] % 3], off_beat }
}

fn decode_notes(bytes: [u8]) -> Notes? {
  require bytes.size >= 3

  Notes { lead: try degree(bytes[0]), harmony: try degree(bytes[1]), bass: try degree(bytes[2]) }
}

fn degree(byte: u8) -> Degree? { Degree.of(Int(byte % 9)) }

fn Jingle.broken_rule(self, at: Size) -> Rule? {
  require at < @bars.size

  bar = @bars[at]
  next_bar = @bars.get(at + 1)
  leads_on = if next_bar is some(next) {
    may_follow(bar.chord, next.chord)
  } else {
    bar.chord == :five
  }

  if not leads_on or (at == 0 and bar.chord != :one) { return :chords }

  next_downbeat = if next_bar is some(next) { next.beats[0].notes } else { @ending }
  for count, beat in bar.beats {
    next = if count < 3 { bar.beats[count + 1].notes } else { next_downbeat }
    if not fits_chord(beat.notes, bar.chord, count == 0) { return :beats }
    if not moves_well(beat.notes, next) { return :movement }
    if not bridges(beat.notes, beat.off_beat, next) { return :off_beats }
    if at >= 2 and lead_holds(beat) != lead_holds(@bars[at - 2].beats[count]) { return :rhythm }
    if not keeps_time(beat, count) { return :drums }
  }

  none
}

table may_follow(chord: Chord, next: Chord) -> Bool {
  :one  | :two or :four or :five or :six => true
  :two  | :five                          => true
  :four | :one or :two or :five          => true
  :five | :one or :six                   => true
  :six  | :two or :four                  => true
  _     | _                              => false
}

fn fits_chord(notes: Notes, chord: Chord, is_downbeat: Bool) -> Bool {
  lead = above_root(notes.lead, chord)
  harmony = above_root(notes.harmony, chord)
  bass = above_root(notes.bass, chord)
  lead is 0 | 2 | 4
    and harmony is 0 | 2 | 4
    and harmony != lead
    and (bass == 0 or (bass == 4 and not is_downbeat))
}

// A chord's root is 0 degrees above itself in any octave, its third is 2 and its fifth is 4.
fn above_root(note: Degree, chord: Chord) -> Int { (note + 7 - chord.root) % 7 }

fn moves_well(from: Notes, to: Notes) -> Bool {
  1 <= distance(from.lead, to.lead) <= 4 and distance(from.harmony, to.harmony) <= 3
}

fn bridges(before: Notes, off_beat: OffBeat, after: Notes) -> Bool {
  if off_beat.harmony is some(note) and note != before.harmony { return false }
  if off_beat.bass is some(note) and note != before.bass { return false }
  lead = off_beat.lead else return true
  distance(before.lead, lead) <= 2 and distance(lead, after.lead) <= 1
}

fn lead_holds(beat: Beat) -> Bool { beat.off_beat.lead is none }

fn keeps_time(beat: Beat, count: Int) -> Bool {
  beat.drum == (if count % 2 == 0 { :kick } else { :snare }) and beat.off_beat.drum != :snare
}

fn distance(from: Degree, to: Degree) -> Int { (from - to).abs() }
