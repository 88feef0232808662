// The jingle's format, for claims. It's written from FORMATS.md, on the raw bytes, and uses nothing
// of the reader's or the search's.

pub spec fn is_jingle(file: [u8]) -> Bool {
  bar_count(file) >= 2
    and ends_in_victory(file)
    and every bar in 0..bar_count(file) { is_good_bar(file, bar) }
}

pub spec fn bar_count(file: [u8]) -> Int { (file.size - 5) / 33 }

// These three say where a part of the jingle starts.
pub spec fn bar_start(bar: Int) -> Int { 2 + 33 * bar }

pub spec fn beat_start(bar: Int, count: Int) -> Int { bar_start(bar) + 1 + 8 * count }

pub spec fn ending_start(file: [u8]) -> Int { bar_start(bar_count(file)) }

// 0 to 4 are I, ii, IV, V and vi.
pub spec fn chord(file: [u8], bar: Int) -> Int { byte(file, bar_start(bar)) % 5 }

// 0 to 7 are degrees of the scale, and 8 holds the note before.
pub spec fn note(file: [u8], at: Int) -> Int { byte(file, at) % 9 }

// 0 to 2 are a kick, a snare and a hi-hat.
pub spec fn drum(file: [u8], at: Int) -> Int { byte(file, at) % 3 }

pub spec fn byte(file: [u8], at: Int) -> Int { Int(file.get(at) else 0) }

pub spec fn is_good_bar(file: [u8], bar: Int) -> Bool {
  is_chord_in_place(file, bar) and every count in 0..4 { is_good_beat(file, bar, count) }
}

pub spec fn is_good_beat(file: [u8], bar: Int, count: Int) -> Bool {
  at = beat_start(bar, count)
  next = next_beat_start(file, bar, count)
  is_in_chord(file, at, chord(file, bar), count)
    and moves_by_steps(file, at, next)
    and is_good_off_beat(file, at, next)
    and repeats_rhythm(file, bar, count)
    and is_in_time(file, at, count)
}

pub spec fn next_beat_start(file: [u8], bar: Int, count: Int) -> Int {
  if count < 3 { return beat_start(bar, count + 1) }
  if bar + 1 < bar_count(file) { beat_start(bar + 1, 0) } else { ending_start(file) }
}

// Rule 1.
pub spec fn is_chord_in_place(file: [u8], bar: Int) -> Bool {
  (now, next) = (chord(file, bar), chord(file, bar + 1))
  if bar == 0 and now != 0 { return false }
  if bar == bar_count(file) - 1 { return now == 3 }
  match now {
    0 => next != 0
    1 => next == 3
    2 => next is 0 | 1 | 3
    3 => next is 0 | 4
    else => next is 1 | 2
  }
}

// Rule 2.
pub spec fn is_in_chord(file: [u8], at: Int, chord_number: Int, count: Int) -> Bool {
  (root, third, fifth) = match chord_number {
    0 => (0, 2, 4)
    1 => (1, 3, 5)
    2 => (3, 5, 0)
    3 => (4, 6, 1)
    else => (5, 0, 2)
  }

  lead = pitch(note(file, at))
  harmony = pitch(note(file, at + 1))
  bass = pitch(note(file, at + 2))
  (lead == root or lead == third or lead == fifth)
    and (harmony == root or harmony == third or harmony == fifth)
    and harmony != lead
    and (bass == root or (bass == fifth and count > 0))
}

// The high tonic is the low one, an octave up. A hold stays 8, which is in no chord.
spec fn pitch(degree: Int) -> Int {
  if degree == 7 { 0 } else { degree }
}

// Rule 3.
pub spec fn moves_by_steps(file: [u8], at: Int, next: Int) -> Bool {
  lead = note(file, next) - note(file, at)
  harmony = note(file, next + 1) - note(file, at + 1)
  lead != 0 and -4 <= lead <= 4 and -3 <= harmony <= 3
}

// Rule 4.
pub spec fn is_good_off_beat(file: [u8], at: Int, next: Int) -> Bool {
  (lead, harmony, bass) = (note(file, at + 4), note(file, at + 5), note(file, at + 6))
  (harmony == 8 or harmony == note(file, at + 1))
    and (bass == 8 or bass == note(file, at + 2))
    and (lead == 8 or (-2 <= lead - note(file, at) <= 2 and -1 <= lead - note(file, next) <= 1))
}

// Rule 5.
pub spec fn repeats_rhythm(file: [u8], bar: Int, count: Int) -> Bool {
  holds = note(file, beat_start(bar, count) + 4) == 8
  bar < 2 or holds == (note(file, beat_start(bar - 2, count) + 4) == 8)
}

// Rule 6.
pub spec fn is_in_time(file: [u8], at: Int, count: Int) -> Bool {
  drum(file, at + 3) == (if count is 0 | 2 { 0 } else { 1 }) and drum(file, at + 7) is 0 | 2
}

// Rule 7.
pub spec fn ends_in_victory(file: [u8]) -> Bool {
  at = ending_start(file)
  note(file, at) == 7 and note(file, at + 1) is 2 | 4 and note(file, at + 2) == 0
}
