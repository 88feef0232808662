// Decides whether any jingle fits the bytes' sets, with no guesses.
//
// Narrowing alone can't tell, as it looks at one link at a time. It's enough for the drums, the
// bass and the harmony's off-beats, since each of those follows one other byte at most. It's enough
// for the rhythm too: off-beats that are tied are all left a hold or none is, and a hold fits
// between any two beats. The rest is swept a beat at a time, keeping each voicing that's in reach.
part of jingle_rules

// What a beat's bytes mean, of those that the next beat depends on.
data Voicing { chord: Int, lead: Int, harmony: Int }

pub fn JingleRules.has_jingle(self, take domains: Domains) -> Bool {
  @narrow_all(edit domains) catch _ { return false }

  bar_count = min_bars + @network
  var reached = voicings(domains, 0, bar_count)
  for beat in 0..4 * bar_count {
    (bar, count) = (beat / 4, beat % 4)
    off_beats = voices(bar, 2 * count + 1).lead.remainders_in(domains)
    reached = voicings(domains, beat + 1, bar_count).filter(next => reached.any(last => {
      last.may_move_to(next, is_new_bar: count == 3)
        and off_beats.any(off => may_leave(off, last.lead) and may_approach(off, next.lead))
    }))
  }

  not reached.is_empty()
}

// Returns the ways to voice a beat, counting from the jingle's first. The one after the last bar is
// the final chord, which is I.
fn voicings(domains: Domains, beat: Size, bar_count: Size) -> List<Voicing> {
  var chords: List<Int> = [Int(Chord.one)], slots = final_chord(bar_count)
  if beat < 4 * bar_count {
    chords = chord(beat / 4).remainders_in(domains)
    slots = voices(beat / 4, 2 * (beat % 4))
  }

  (leads, harmonies) = (slots.lead.remainders_in(domains), slots.harmony.remainders_in(domains))
  var found = List<Voicing>()
  for number in chords {
    for lead in leads {
      if not is_in_chord(number, lead) { continue }
      for harmony in harmonies {
        if is_in_chord(number, harmony) and not doubles(lead, harmony) {
          found.push(Voicing { chord: number, lead, harmony })
        }
      }
    }
  }

  found
}

fn Voicing.may_move_to(self, next: Voicing, is_new_bar: Bool) -> Bool {
  is_lead_move(@lead, next.lead)
    and is_harmony_move(@harmony, next.harmony)
    and if is_new_bar { may_follow(@chord, next.chord) } else { @chord == next.chord }
}
