// Remembers contradictions that the jingle's rules found by themselves, so as to see them coming.
//
// The search backs out of its choices in order, even those that had no part in a contradiction, so
// it meets the same one dozens of times. This changes none of its steps, and only saves the work.
import ./byte_set { Remainders }
import ./domains { Domains, Mark, Position }
import ./jingle_rules { JingleRules }

// A byte has no remainders but these.
data Premise { at: Position, remainders: Remainders }

// No jingle meets all of a dead end's premises, which run from start to end in their list. It's
// filed under the byte whose narrowing led to it.
data DeadEnd { at: Position, start: u16, end: u16 }

pub type DeadEnds { known: List<DeadEnd> = [], premises: List<Premise> = [] }

// When it has this many premises it starts afresh, so that it stays small and quick to look
// through.
const max_premises = 1000

pub fn DeadEnds.new() -> DeadEnds { DeadEnds {} }

pub fn DeadEnds.clear(edit self) {
  @known.clear()
  @premises.clear()
}

// Whether the byte that was just narrowed is known to lead to a contradiction.
pub inline fn DeadEnds.foresee(self, domains: Domains, at: Int) -> Bool {
  @known.any(dead_end => {
    dead_end.at == at and @premises[dead_end.start..dead_end.end].all(premise => {
      domains.remainders[premise.at] & ~premise.remainders == 0
    })
  })
}

// Learns from a contradiction, and undoes the changes that led to it. Those have to be the
// jingle's alone, from the mark on, and to have come of narrowing one byte once all was settled.
pub fn DeadEnds.learn(
  edit self,
  edit domains: Domains,
  jingle: JingleRules,
  at: Position,
  since: Mark,
  emptied: Position,
) {
  if @premises.size >= max_premises { @clear() }
  if @premises.is_empty() { @premises.reserve(max_premises) }
  start = @premises.size
  @premises.push(Premise { at, remainders: 0 })
  @premises.push(Premise { at: emptied, remainders: 0 })

  // Each step took its reasons from the byte that it narrowed, and from one that had been narrowed
  // before. A byte with one link only follows that one, so it's never a reason.
  for change in domains.trail[since..] {
    if jingle.link_count(change.at) > 1 { @premises.push(Premise { at: change.at, remainders: 0 }) }
  }

  domains.undo(since)
  for edit premise in @premises[start..] { premise.remainders = domains.remainders[premise.at] }
  @known.push(DeadEnd { at, start: u16(start), end: u16(@premises.size) })
}
