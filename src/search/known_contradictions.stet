// Remembers contradictions that the jingle's rules found by themselves, so as to see them coming.
//
// The search backs out of its choices in order, even those that had no part in a contradiction, so
// it meets the same one dozens of times. This changes none of its steps, and only saves the work.
part proofs/known_contradictions

import ./byte_set { Remainders, is_within }
import ./domains { Change, Domains, Mark, Position, capacity }
import ./jingle_rules { JingleRules }
import ./remainders { Sets }

// A byte has no remainders but these.
data Premise { at: Position, remainders: Remainders }

// No jingle meets all of these premises, which run from start to end in their list. It's filed
// under the byte whose narrowing led to it.
data KnownContradiction { at: Position, start: u16, end: u16 }

pub type KnownContradictions {
  entries: List<KnownContradiction> = [],
  premises: List<Premise> = [],
}
  claim every known in @entries { known.start <= known.end <= @premises.size }

// Nothing that the jingle's links allow meets all of any entry's premises. That says nothing of the
// search's sets, so no undo or restart can make it false.
pub spec fn KnownContradictions.are_true(self, jingle: JingleRules) -> Bool {
  opaque

  every known in @entries { is_impossible(@premises[known.start..known.end], jingle) }
}

spec fn is_impossible(premises: [Premise], jingle: JingleRules) -> Bool {
  opaque

  every sets: Sets {
    if jingle.allows(sets) { not meets(sets, premises) }
  }
}

spec fn meets(sets: Sets, premises: [Premise]) -> Bool {
  every premise in premises { is_within(sets[premise.at], premise.remainders) }
}

// When it has this many premises it starts afresh, so that it stays small and quick to look
// through.
const max_premises = 1000

pub fn KnownContradictions.new() -> KnownContradictions { KnownContradictions {} }

pub fn KnownContradictions.clear(edit self) {
  @entries.clear()
  @premises.clear()
}

// Whether the byte that was just narrowed is known to lead to a contradiction.
pub inline fn KnownContradictions.foresee(self, domains: Domains, at: Int) -> Bool {
  claim every jingle: JingleRules {
    if result and @are_true(jingle) { jingle.rules_out(domains) }
  }

  prove every jingle: JingleRules {
    every known in @entries {
      premises = @premises[known.start..known.end]
      if is_impossible(premises, jingle) and meets(domains.remainders, premises) {
        jingle.rules_out(domains)
      }
    }
  }

  @entries.any(known => {
    known.at == at and @premises[known.start..known.end].all(premise => {
      is_within(domains.remainders[premise.at], premise.remainders)
    })
  })
}

// Learns from a contradiction, and undoes the changes that led to it. Those have to be the
// jingle's alone, and to have come of narrowing the one byte that's last on the trail before them.
pub fn KnownContradictions.learn(
  edit self,
  edit domains: Domains,
  jingle: JingleRules,
  at: Position,
  since: Mark,
  emptied: Position,
  before: ProofOnly<Domains>,
) {
  proved require since == before.mark() and since > 0 and before.trail[since - 1].at == at
  proved require domains.extends(before) and before.trail.is_prefix_of(domains.trail)
  proved require jingle.explains(before, domains.trail, since - 1, emptied)
  claim if (old self).are_true(jingle) { @are_true(jingle) }
  claim domains.extends(before)

  if @premises.size >= max_premises { @clear() }
  if @premises.is_empty() { @premises.reserve(max_premises) }
  start = @premises.size
  spec (kept, trail) = (@premises, domains.trail)
  @premises.push(Premise { at, remainders: 0 })
  @premises.push(Premise { at: emptied, remainders: 0 })

  // Each step took its reasons from the byte that it narrowed, and from one that had been narrowed
  // before. A byte with one link only follows that one, so it's never a reason.
  for change in domains.trail[since..] {
    if jingle.link_count(change.at) > 1 { @premises.push(Premise { at: change.at, remainders: 0 }) }
  }

  domains.undo(since)
  spec blank = @premises[start..]
  for edit premise in @premises[start..] { premise.remainders = domains.remainders[premise.at] }
  proof is_learned(blank, @premises[start..], jingle, before, trail, emptied)
  prove every known in @entries {
    @premises[known.start..known.end] == kept[known.start..known.end]
  }

  @entries.push(KnownContradiction { at, start: u16(start), end: u16(@premises.size) })
}
