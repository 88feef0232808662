// Why following links rules out nothing that they allow.
part of remainders

spec fn Networks.has_lost_nothing(
  self,
  network: Int,
  before: Domains,
  now: Domains,
  mark: Mark,
) -> Bool {
  every sets: Sets {
    if @allows(network, sets) and @fits_reasons(network, sets, before, now.trail, mark) {
      every at in 0..capacity {
        if is_within(sets[at], before.remainders[at]) { is_within(sets[at], now.remainders[at]) }
      }
    }
  }
}

proof fn more_have_more_partners<n>(
  networks: Networks<n>,
  fewer: u16,
  more: u16,
  relation: RelationNumber,
) {
  require is_within(fewer, more)
  claim is_within(networks.partners_of(fewer, relation), networks.partners_of(more, relation))

  spec (a, b) = ((fewer | (fewer >> 9)) & 0x1ff, (more | (more >> 9)) & 0x1ff)
  prove is_within(a & 31, b & 31) and is_within(a >> 5, b >> 5) by bits
  prove is_within(networks.low_partners[a & 31][relation], networks.low_partners[b & 31][relation])
  prove is_within(
    networks.high_partners[a >> 5][relation],
    networks.high_partners[b >> 5][relation],
  )
}

// Whatever the links allow, given the reasons, has only the allowed remainders for the byte.
spec fn Networks.forces(
  self,
  network: Int,
  before: Domains,
  trail: [Change],
  mark: Mark,
  at: Int,
  allowed: u16,
) -> Bool {
  every sets: Sets {
    if @allows(network, sets) and @fits_reasons(network, sets, before, trail, mark) {
      if sets.get(at) is some(set) { is_within(set, allowed) } else { true }
    }
  }
}

proof fn fits_fewer_reasons<n>(
  networks: Networks<n>,
  network: Int,
  sets: Sets,
  before: Domains,
  shorter: [Change],
  longer: [Change],
  mark: Mark,
) {
  require shorter.is_prefix_of(longer), networks.fits_reasons(network, sets, before, longer, mark)
  claim networks.fits_reasons(network, sets, before, shorter, mark)
}

// The link is one of a reason's, whose remainders were read at the start.
proof fn follows_link<n>(
  networks: Networks<n>,
  network: Int,
  before: Domains,
  start: Domains,
  now: Domains,
  mark: Mark,
  reason: Size,
  link: Link,
) {
  require 0 <= network < n, mark <= reason < start.trail.size, start.trail.is_prefix_of(now.trail)

  spec at = start.trail[reason].at
  spec node = networks.nodes[networks.layouts[network].nodes[at]]

  require reason < before.mark() or node.link_count > 1, node.links[..node.link_count].has(link)
  require networks.has_lost_nothing(network, before, start, mark)
  require networks.has_lost_nothing(network, before, now, mark)

  spec to = Int(at) + link.offset
  spec allowed = networks.partners_of(start.remainders[at], link.relation)
  claim networks.forces(network, before, now.trail, mark, to, allowed)
  claim if 0 <= to < capacity and now.remainders[to] & allowed == 0 {
    networks.explains(network, before, now.trail, mark, u16(to))
  }

  prove every sets: Sets {
    if networks.allows(network, sets)
        and networks.fits_reasons(network, sets, before, now.trail, mark) {
      networks.has_partners(sets, to, start.remainders[at], link.relation)
    }
  } by {
    fits_fewer_reasons(networks, network, sets, before, start.trail, now.trail, mark)
    prove is_within(sets[at], before.remainders[at])
    prove is_within(sets[at], start.remainders[at])
    prove networks.has_partners(sets, to, sets[at], link.relation)
    more_have_more_partners(networks, sets[at], start.remainders[at], link.relation)
  }

  if 0 <= to < capacity and now.remainders[to] & allowed == 0 {
    prove every sets: Sets {
      if networks.allows(network, sets)
          and networks.fits_reasons(network, sets, before, now.trail, mark) {
        not is_within(sets[to], before.remainders[to])
      }
    } by {
      prove sets[to] != 0 and is_within(sets[to], allowed)
      prove not is_within(sets[to], now.remainders[to])
    }
  }
}

proof fn loses_nothing<n>(
  networks: Networks<n>,
  network: Int,
  before: Domains,
  was: Domains,
  now: Domains,
  mark: Mark,
  to: Int,
  allowed: u16,
) {
  require networks.has_lost_nothing(network, before, was, mark), was.trail.is_prefix_of(now.trail)
  require networks.forces(network, before, was.trail, mark, to, allowed)
  require every at in 0..capacity {
    now.remainders[at] == if at == to { was.remainders[at] & allowed } else { was.remainders[at] }
  }

  claim networks.has_lost_nothing(network, before, now, mark)
}
