// The jingle's rules, as a network over the bytes. Each add_ function is a rule in FORMATS.md.
part jingle_fit

import ./byte_set { is_within }
import ./domains { Change, Domains, Mark, Position, capacity }
import ./remainders { Rulebook, Networks, Sets, Slot }
import /src/sketch { Bar }

const first_bar = 2
const bar_size = 33
const ending_size = 3

// These are the bars that fit in the smallest maze's file, and in the largest.
const min_bars = 2
const max_bars = 14
const network_count = max_bars - min_bars + 1

// What a voice's remainder means, apart from the degrees between.
const low_tonic = 0
const high_tonic = 7
const hold = 8

const kick = 0
const snare = 1

// A chord's remainder is its place here. Each has its root, and the chords that it may lead to.
table Chord | root: Int | leads_to: Str {
  one       | 0         | "two four five six"
  two       | 1         | "five"
  four      | 3         | "one two five"
  five      | 4         | "one six"
  six       | 5         | "two four"
}

// The bytes of a beat, an off-beat or the final chord, which has no drum.
data Voices { lead: Slot, harmony: Slot, bass: Slot, drum: Slot }

const networks: Networks<network_count> = remainders.pack<network_count>((number, edit rules) => {
  add_rules(edit rules, min_bars + number)
})

type NetworkNumber = Int where 0 <= it < network_count

pub type JingleRules { network: NetworkNumber }

pub fn JingleRules.new(file_size: Size) -> JingleRules {
  JingleRules { network: (file_size - first_bar - ending_size) / bar_size - min_bars }
}

pub fn JingleRules.alike(self, at: Size, value: u8) -> u16 { networks.alike(@network, at, value) }

pub fn JingleRules.is_unsettled(self, at: Size, remainders: u16) -> Bool {
  networks.is_unsettled(@network, at, remainders)
}

pub fn JingleRules.link_count(self, at: Size) -> Int { networks.link_count(@network, at) }

pub fn JingleRules.allows(self, sets: Sets) -> Bool { networks.allows(@network, sets) }

// Nothing that the links allow is still possible.
pub spec fn JingleRules.rules_out(self, domains: Domains) -> Bool {
  every sets: Sets {
    if @allows(sets) {
      any at in 0..capacity { not is_within(sets[at], domains.remainders[at]) }
    }
  }
}

// Nothing that they allow was possible before, for the emptied byte and for those on the trail
// since the mark. Of the bytes that were narrowed later, only those with several links count.
pub spec fn JingleRules.explains(
  self,
  before: Domains,
  trail: [Change],
  mark: Mark,
  emptied: Position,
) -> Bool {
  networks.explains(@network, before, trail, mark, emptied)
}

pub fn JingleRules.narrow_all(self, edit domains: Domains) {
  networks.narrow_all(@network, edit domains)
}

pub fn JingleRules.narrow_since(self, edit domains: Domains, mark: Mark) {
  claim domains.extends(old domains) and (old domains).trail.is_prefix_of(domains.trail)
  claim if fails contradiction {
    contradiction.emptied is some(emptied) and @explains(old domains, domains.trail, mark, emptied)
  }

  claim if fails { @rules_out(old domains) }

  networks.narrow_since(@network, edit domains, mark)
}

// Keeps just the chords and the notes that a sketch gives, for its bars from the first on.
pub fn narrow_to(bars: [Bar], edit domains: Domains) {
  for number, bar in bars {
    if bar.chord is some(given) { chord(number).narrow_to(given, edit domains) }
    for eighth, note in bar.lead {
      if note is some(given) { voices(number, eighth).lead.narrow_to(given, edit domains) }
    }
  }
}

fn add_rules(edit rules: Rulebook, bar_count: Size) {
  add_chords(edit rules, bar_count)
  add_victory(edit rules, final_chord(bar_count))
  for bar in 0..bar_count {
    for count in 0..4 {
      beat = voices(bar, 2 * count)
      off_beat = voices(bar, 2 * count + 1)
      next = if count < 3 {
        voices(bar, 2 * count + 2)
      } else if bar + 1 < bar_count {
        voices(bar + 1, 0)
      } else {
        final_chord(bar_count)
      }

      add_beat(edit rules, chord(bar), beat, is_downbeat: count == 0)
      add_movement(edit rules, beat, next)
      add_off_beat(edit rules, beat, off_beat, next)
      if bar >= 2 {
        add_rhythm(edit rules, voices(bar - 2, 2 * count + 1), off_beat)
      }

      add_drums(edit rules, beat, off_beat, count)
    }
  }
}

fn chord(bar: Size) -> Slot { Slot { at: first_bar + bar * bar_size, modulus: 5 } }

fn voices(bar: Size, eighth: Size) -> Voices { voices_at(chord(bar).at + 1 + 4 * eighth) }

fn final_chord(bar_count: Size) -> Voices { voices_at(first_bar + bar_count * bar_size) }

fn voices_at(at: Size) -> Voices {
  Voices {
    lead: Slot { at, modulus: 9 },
    harmony: Slot { at: at + 1, modulus: 9 },
    bass: Slot { at: at + 2, modulus: 9 },
    drum: Slot { at: at + 3, modulus: 3 },
  }
}

fn add_chords(edit rules: Rulebook, bar_count: Size) {
  rules.restrict(chord(0), c => Chord.all[c] == :one)
  rules.restrict(chord(bar_count - 1), c => Chord.all[c] == :five)
  for bar in 1..bar_count { rules.link(chord(bar - 1), chord(bar), may_follow) }
}

fn may_follow(chord_number: Int, next: Int) -> Bool {
  Chord.all[chord_number].leads_to.words().has(Chord.all[next].name)
}

fn add_beat(edit rules: Rulebook, chord_slot: Slot, beat: Voices, is_downbeat: Bool) {
  for voice in [beat.lead, beat.harmony] { rules.link(chord_slot, voice, is_in_chord) }
  rules.link(
    chord_slot,
    beat.bass,
    (c, note) => is_tone(c, 0, note) or (not is_downbeat and is_tone(c, 4, note)),
  )
  rules.link(beat.lead, beat.harmony, (a, b) => not doubles(a, b))
}

fn is_in_chord(chord_number: Int, note: Int) -> Bool {
  [0, 2, 4].any(interval => is_tone(chord_number, interval, note))
}

fn doubles(lead: Int, harmony: Int) -> Bool { lead % 7 == harmony % 7 }

// Whether the note is the interval above the chord's root, in any octave.
fn is_tone(chord_number: Int, interval: Int, note: Int) -> Bool {
  note != hold and note % 7 == (Chord.all[chord_number].root + interval) % 7
}

fn add_movement(edit rules: Rulebook, beat: Voices, next: Voices) {
  rules.link(beat.lead, next.lead, is_lead_move)
  rules.link(beat.harmony, next.harmony, is_harmony_move)
}

fn is_lead_move(from: Int, to: Int) -> Bool { 1 <= (from - to).abs() <= 4 }

fn is_harmony_move(from: Int, to: Int) -> Bool { (from - to).abs() <= 3 }

fn add_off_beat(edit rules: Rulebook, beat: Voices, off_beat: Voices, next: Voices) {
  rules.link(off_beat.harmony, beat.harmony, (off, on) => off == hold or off == on)
  rules.link(off_beat.bass, beat.bass, (off, on) => off == hold or off == on)
  rules.link(off_beat.lead, beat.lead, may_leave)
  rules.link(off_beat.lead, next.lead, may_approach)
}

// These two say whether the lead may have an off-beat, after one beat and before the next.
fn may_leave(off: Int, last: Int) -> Bool { off == hold or (off - last).abs() <= 2 }

fn may_approach(off: Int, next: Int) -> Bool { off == hold or (off - next).abs() <= 1 }

fn add_rhythm(edit rules: Rulebook, earlier: Voices, off_beat: Voices) {
  rules.link(earlier.lead, off_beat.lead, (a, b) => (a == hold) == (b == hold))
}

fn add_drums(edit rules: Rulebook, beat: Voices, off_beat: Voices, count: Int) {
  rules.restrict(beat.drum, drum => drum == [kick, snare, kick, snare][count])
  rules.restrict(off_beat.drum, drum => drum != snare)
}

fn add_victory(edit rules: Rulebook, ending: Voices) {
  rules.restrict(ending.lead, note => note == high_tonic)
  rules.restrict(ending.harmony, note => note is 2 | 4)
  rules.restrict(ending.bass, note => note == low_tonic)
}
