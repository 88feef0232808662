import random
import ./domains { Domains }
import /src/jingle
import ./pinning { allows, has_just, partly_pinned, pin, pinned, succeeds_at }
import ./plain/whole_maze as plain
import /src/samples { fanfare }

test "a choice spreads to the bytes that are linked to it" {
  rules = JingleRules.new(fanfare().size)
  var domains = Domains.new()
  rules.narrow_all(edit domains)
  bass = voices(1, 0).bass.at
  expect has_just(domains, bass, value => value % 9 is 1 | 3)  // It's ii or IV.

  mark = domains.mark()
  pin(edit domains, bass, 3)
  rules.narrow_since(edit domains, mark)
  expect has_just(domains, chord(1).at, value => value % 5 == Int(Chord.four))
}

test "a jingle that fits the bytes so far is never ruled out" (seed: u64) {
  var domains = partly_pinned(fanfare(), seed)
  JingleRules.new(fanfare().size).narrow_all(edit domains)
  expect allows(domains, fanfare())
}

test "with every byte chosen, the rules agree with the reader" {
  rules = JingleRules.new(fanfare().size)
  var file = fanfare()
  at = each(0..104)
  for value in 0..9 {
    file[at] = u8(value)
    var domains = pinned(file)
    expect succeeds_at(() => rules.narrow_all(edit domains))
      == succeeds_at(() => { _ = jingle.read(file) })
  }
}

// The claims on contradictions are about what the links allow, and would be empty if that's
// nothing.
test "the links allow a jingle of each length, and not one with a wrong note" {
  file = samples.forge(each(7..=16), each(7, 13, 16), seed: 1)
  rules = JingleRules.new(file.size)
  var domains = pinned(file)
  rules.narrow_all(edit domains)
  expect rules.allows(domains.remainders)

  var sets = copy domains.remainders
  sets[voices(0, 0).bass.at] = 1 << 1  // The first chord has no second degree.
  expect not rules.allows(sets)
}

fn plain_jingle(domains: Domains, size: Size) -> List<u8>? {
  var options = plain.any_bytes(size)
  for at in 0..size { options[at].retain(value => domains.set(at).has(value)) }
  plain.jingle_among(options)
}

// It takes notes away, and puts one back if no jingle is said to be left. So each no is
// checked as it comes, and if any yes was wrong, there's no jingle at the end.
test "it has a jingle just if the plain solver finds one" (seed: u64) {
  set_time_limit(120s)
  var rng = random.new(seed)
  bar_count = rng.between(2, 5)
  size = first_bar + bar_count * bar_size + ending_size
  rules = JingleRules.new(size)
  var domains = Domains.new()
  rules.narrow_all(edit domains)
  for _ in 0..60 * bar_count {
    (bar, eighth) = (rng.below(bar_count), rng.below(8))
    slot = if rng.chance(0.6) { voices(bar, eighth).lead } else { voices(bar, eighth).harmony }
    unwanted = rng.choice(slot.remainders_in(domains)) else never
    mark = domains.mark()
    if not succeeds_at(() => {
      domains.keep_remainders(slot.at, ~(u16(1) << unwanted))
      rules.narrow_since(edit domains, mark)
    }) {
      domains.undo(mark)
    } else if not rules.has_jingle(domains) {
      expect plain_jingle(domains, size) is none
      domains.undo(mark)
    }
  }

  expect jingle.read(plain_jingle(domains, size) else []) succeeds
}
