import ./byte_set
import ./domains { Domains }
import /src/jingle
import ./pinning { allows, partly_pinned, pinned, succeeds_at }
import /src/samples { fanfare }

test "a choice spreads to the bytes that are linked to it" {
  rules = network(fanfare().size)
  var domains = Domains.new(fanfare().size)
  rules.narrow_all(edit domains)
  bass = voices(1, 0).bass.at
  expect domains.sets[bass] == byte_set.matching(value => value % 9 is 1 | 3)  // It's ii or IV.

  mark = domains.mark()
  domains.narrow(bass, byte_set.only(3))
  rules.narrow_since(edit domains, mark)
  expect domains.sets[chord(1).at] == byte_set.matching(value => value % 5 == Int(Chord.four))
}

test "a jingle that fits the bytes so far is never ruled out" (seed: u64) {
  var domains = partly_pinned(fanfare(), seed)
  network(fanfare().size).narrow_all(edit domains)
  expect allows(domains, fanfare())
}

test "with every byte chosen, the rules agree with the reader" {
  rules = network(fanfare().size)
  var file = fanfare()
  at = each(0..104)
  for value in 0..9 {
    file[at] = u8(value)
    var domains = pinned(file)
    expect succeeds_at(() => rules.narrow_all(edit domains))
      == succeeds_at(() => { _ = jingle.read(file) })
  }
}
