// Why a dead end is true when it's learned, and a real contradiction when it's foreseen.
part of dead_ends

spec fn names(premises: [Premise], at: Position) -> Bool {
  premises.any(premise => premise.at == at)
}

// The premises are the blank ones, filled in with what was possible before.
proof fn is_learned(
  blank: [Premise],
  premises: [Premise],
  jingle: JingleRules,
  before: Domains,
  trail: [Change],
  emptied: Position,
) {
  require 0 < before.mark() <= trail.size,
    jingle.explains(before, trail, before.mark() - 1, emptied)
  require names(blank, emptied), names(blank, trail[before.mark() - 1].at)
  require every i in before.mark()..trail.size {
    if jingle.link_count(trail[i].at) > 1 { names(blank, trail[i].at) }
  }

  require premises.size == blank.size,
    every i, premise in blank {
      premises[i].at == premise.at and premises[i].remainders == before.remainders[premise.at]
    }

  claim is_impossible(premises, jingle)

  prove every sets: Sets {
    if jingle.allows(sets) { not meets(sets, premises) }
  } by {
    if meets(sets, premises) {
      prove every i, premise in blank {
        is_within(sets[premise.at], before.remainders[premise.at])
      } by {
        prove is_within(sets[premises[i].at], premises[i].remainders)
      }

      prove is_within(sets[emptied], before.remainders[emptied])
    }
  }
}

proof fn is_ruled_out(premises: [Premise], jingle: JingleRules, domains: Domains) {
  claim if is_impossible(premises, jingle) and meets(domains.remainders, premises) {
    jingle.rules_out(domains)
  }

  if is_impossible(premises, jingle) and meets(domains.remainders, premises) {
    prove every sets: Sets {
      if jingle.allows(sets) {
        any at in 0..capacity { not is_within(sets[at], domains.remainders[at]) }
      }
    } by {
      prove not meets(sets, premises)
      if premises.first_where(premise => not is_within(sets[premise.at], premise.remainders))
          is some(unmet) {
        prove not is_within(sets[unmet.at], domains.remainders[unmet.at])
      }
    }
  }
}
