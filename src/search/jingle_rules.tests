import ./domains { Domains }
import /src/jingle
import ./pinning { allows, has_just, partly_pinned, pin, pinned, succeeds_at }
import /src/samples { fanfare }
import ./search
import /src/sketch { Sketch }

test "a choice spreads to the bytes that are linked to it" {
  rules = JingleRules.new(fanfare().size)
  var domains = Domains.new()
  rules.narrow_all(edit domains)
  bass = voices(1, 0).bass.at
  expect has_just(domains, bass, value => value % 9 is 1 | 3)  // It's ii or IV.

  mark = domains.mark()
  pin(edit domains, bass, 3)
  rules.narrow_since(edit domains, mark)
  expect has_just(domains, chord(1).at, value => value % 5 == Int(Chord.four))
}

test "a jingle that fits the bytes so far is never ruled out" (seed: u64) {
  var domains = partly_pinned(fanfare(), seed)
  JingleRules.new(fanfare().size).narrow_all(edit domains)
  expect allows(domains, fanfare())
}

test "with every byte chosen, the rules agree with the reader" {
  rules = JingleRules.new(fanfare().size)
  var file = fanfare()
  at = each(0..104)
  for value in 0..9 {
    file[at] = u8(value)
    var domains = pinned(file)
    expect succeeds_at(() => rules.narrow_all(edit domains))
      == succeeds_at(() => { _ = jingle.read(file) })
  }
}

// The claims on contradictions are about what the links allow, and would be empty if that's
// nothing.
test "the links allow a jingle of each length, and not one with a wrong note" {
  size = Sketch { width: each(7..=16), height: each(7, 13, 16) }
  file = search.find(size, 1, 100_000).file
  rules = JingleRules.new(file.size)
  var domains = pinned(file)
  rules.narrow_all(edit domains)
  expect rules.allows(domains.remainders)

  var sets = copy domains.remainders
  sets[voices(0, 0).bass.at] = 1 << 1  // The first chord has no second degree.
  expect not rules.allows(sets)
}
