// The lemmas that tie the jingle reader to its format.
part of jingle

proof fn decodes_beat(file: [u8], at: Size, bytes: [u8]) {
  require 8 <= bytes.size <= 33, every i in 0..8 { bytes[i] == format.byte(file, at + i) }
  claim if decode_beat(bytes) is some(beat) {
    beat.is_at(file, at)
  } else {
    format.note(file, at) == 8 or format.note(file, at + 1) == 8 or format.note(file, at + 2) == 8
  }
}

proof fn decodes_bar(file: [u8], bar: Size) {
  require file.size <= 1 << 48, bar < format.bar_count(file)

  spec start = format.bar_start(bar)
  spec bytes = file[start..start + bar_size]
  claim if decode_bar(bytes) is some(decoded) {
    decoded.is_at(file, start)
  } else {
    not format.is_good_bar(file, bar)
  }

  decodes_beat(file, start + 1, bytes[1..])
  decodes_beat(file, start + 9, bytes[9..])
  decodes_beat(file, start + 17, bytes[17..])
  decodes_beat(file, start + 25, bytes[25..])
  prove if format.is_good_bar(file, bar) {
    format.is_good_beat(file, bar, 0)
      and format.is_good_beat(file, bar, 1)
      and format.is_good_beat(file, bar, 2)
      and format.is_good_beat(file, bar, 3)
  }
}

proof fn judges_chord(notes: Notes, chord: Chord, file: [u8], at: Int, count: Int) {
  require notes.is_at(file, at), count >= 0
  claim fits_chord(notes, chord, count == 0) == format.is_in_chord(file, at, Int(chord), count)
}

proof fn judges_bar(jingle: Jingle, file: [u8], at: Size) {
  require jingle.is_spelled_by(file), at < jingle.bars.size
  claim (jingle.broken_rule(at) is none) == format.is_good_bar(file, at)

  spec bar = jingle.bars[at]
  prove every count in 0..4 {
    fits_chord(bar.beats[count].notes, bar.chord, count == 0)
      == format.is_in_chord(file, format.beat_start(at, count), format.chord(file, at), count)
  } by {
    judges_chord(bar.beats[count].notes, bar.chord, file, format.beat_start(at, count), count)
  }
}

proof fn notices_change(jingle: Jingle, file: [u8], other: [u8], at: Size) {
  require jingle.is_spelled_by(file), at < format.ending_start(file) + 3, other.size == file.size
  require (format.byte(other, at) - format.byte(file, at)).abs() == 4
  claim not jingle.is_spelled_by(other)

  if 2 <= at < format.ending_start(file) {
    spec bar = (at - 2) / 33
    spec start = format.bar_start(bar)
    if at > start {
      spec count = (at - start - 1) / 8
      beat_notices_change(jingle.bars[bar].beats[count], file, other, start + 1 + 8 * count, at)
    }
  }
}

proof fn beat_notices_change(beat: Beat, file: [u8], other: [u8], start: Int, at: Int) {
  require beat.is_at(file, start), start <= at < start + 8
  require (format.byte(other, at) - format.byte(file, at)).abs() == 4
  claim not beat.is_at(other, start)
}

proof fn ignores_the_rest(jingle: Jingle, file: [u8], other: [u8]) {
  require format.is_jingle(file), jingle.is_spelled_by(file), other.size == file.size <= 1 << 48
  require every at in 0..format.ending_start(file) + 3 {
    format.byte(other, at) == format.byte(file, at)
  }

  claim read(other) returns again and again == jingle

  prove every i, bar in jingle.bars { bar.is_at(other, format.bar_start(i)) }
  prove jingle.is_spelled_by(other)
  prove every bar in 0..jingle.bars.size { format.is_good_bar(other, bar) } by {
    judges_bar(jingle, file, bar)
    judges_bar(jingle, other, bar)
  }

  prove format.is_jingle(other)

  spec again = read(other)
  prove every i, bar in jingle.bars { again.bars[i] == bar } by {
    one_bar_is_at(again.bars[i], bar, other, format.bar_start(i))
  }
}

proof fn one_bar_is_at(first: Bar, second: Bar, file: [u8], at: Int) {
  require first.is_at(file, at), second.is_at(file, at)
  claim first == second
}
