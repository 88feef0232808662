import random
import ./domains { Contradiction }

// Narrows a new file by the last contradiction's premises, and by nothing else.
fn meet_last_premises(known: KnownContradictions, jingle: JingleRules) {
  last = known.entries[known.entries.size - 1]
  var domains = Domains.new()
  for premise in known.premises[last.start..last.end] {
    domains.keep_remainders(premise.at, premise.remainders)
  }

  jingle.narrow_all(edit domains)
}

// Expects all that's foreseen to be a contradiction, and returns how many were.
fn count_foreseen(seed: u64) -> Int {
  var rng = random.new(seed), known = KnownContradictions.new(), domains = Domains.new()
  jingle = JingleRules.new(170)
  jingle.narrow_all(edit domains)

  // Narrowings are tried and undone, and only a few are kept, so that the same ones come up again.
  var foreseen = 0
  for _ in 0..6000 {
    (at, mark) = (rng.between(35, 100), domains.mark())
    domains.keep_remainders(at, u16.wrap(rng.next())) catch _ { continue }
    is_foreseen = known.foresee(domains, at)
    foreseen += Int(is_foreseen)

    since = domains.mark()
    spec before = domains
    jingle.narrow_since(edit domains, mark) catch e {
      if not is_foreseen and e.emptied is some(emptied) {
        known.learn(edit domains, jingle, u16(at), since, emptied, proof_only(before))
        expect known.foresee(domains, at)
        expect meet_last_premises(known, jingle) fails Contradiction { .. }
      }

      domains.undo(mark)
      continue
    }

    expect not is_foreseen
    if not rng.chance(0.05) { domains.undo(mark) }
    if rng.chance(0.005) {
      domains.undo(0)
      jingle.narrow_all(edit domains)
    }
  }

  foreseen
}

test "what it foresees is always a contradiction" (seed: u64) { _ = count_foreseen(seed) }

test "it does foresee those that come up again" {
  expect List.filled_by(40, seed => count_foreseen(u64(seed))).sum() > 100
}
