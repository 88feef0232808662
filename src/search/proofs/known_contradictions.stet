// Why a known contradiction is true when it's learned.
part of known_contradictions

spec fn names(premises: [Premise], at: Position) -> Bool {
  premises.any(premise => premise.at == at)
}

// The premises are the blank ones, filled in with what was possible before.
proof fn is_learned(
  blank: [Premise],
  premises: [Premise],
  jingle: JingleRules,
  before: Domains,
  trail: [Change],
  emptied: Position,
) {
  require 0 < before.mark() <= trail.size,
    jingle.explains(before, trail, before.mark() - 1, emptied)
  require names(blank, emptied), names(blank, trail[before.mark() - 1].at)
  require every i in before.mark()..trail.size {
    if jingle.link_count(trail[i].at) > 1 { names(blank, trail[i].at) }
  }

  require premises.size == blank.size,
    every i, premise in blank {
      premises[i].at == premise.at and premises[i].remainders == before.remainders[premise.at]
    }

  claim is_impossible(premises, jingle)
}
