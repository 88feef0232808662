import ./domains { Domains }
import /src/jingle
import ./pinning { allows, has_just, partly_pinned, pin, pinned, succeeds_at }
import /src/samples { fanfare }

test "a choice spreads to the bytes that are linked to it" {
  rules = JingleRules.new(fanfare().size)
  var domains = Domains.new()
  rules.narrow_all(edit domains)
  bass = voices(1, 0).bass.at
  expect has_just(domains, bass, value => value % 9 is 1 | 3)  // It's ii or IV.

  mark = domains.mark()
  pin(edit domains, bass, 3)
  rules.narrow_since(edit domains, mark)
  expect has_just(domains, chord(1).at, value => value % 5 == Int(Chord.four))
}

test "a jingle that fits the bytes so far is never ruled out" (seed: u64) {
  var domains = partly_pinned(fanfare(), seed)
  JingleRules.new(fanfare().size).narrow_all(edit domains)
  expect allows(domains, fanfare())
}

test "with every byte chosen, the rules agree with the reader" {
  rules = JingleRules.new(fanfare().size)
  var file = fanfare()
  at = each(0..104)
  for value in 0..9 {
    file[at] = u8(value)
    var domains = pinned(file)
    expect succeeds_at(() => rules.narrow_all(edit domains))
      == succeeds_at(() => { _ = jingle.read(file) })
  }
}
