// A network of rules about bytes' remainders, each of which ties one byte or two.
import ./byte_set { Remainders, any_remainder, remainder_bits }
import ./domains { Domains, Mark }

// A remainder by 3 is kept as three remainders by 9.
pub type Modulus = Int where it is 1 | 3 | 5 | 9

// A byte, and what it's divided by.
pub data Slot { at: Size, modulus: Modulus }

// partners[r] has the remainders of the other byte that go with bit r of this one's.
data Link { other: Size, partners: [Remainders; remainder_bits] }

// What the rules say of one byte. Until one names it, its modulus is 1, and all values are alike.
type Node { modulus: Modulus = 1, allowed: Remainders = any_remainder, links: List<Link> = [] }

pub type Network { nodes: List<Node> }

pub fn Network.new(file_size: Size) -> Network {
  Network { nodes: List.filled(file_size, Node {}) }
}

pub fn Network.restrict(edit self, slot: Slot, is_allowed: fn(Int) -> Bool) {
  edit node = @nodes[slot.at]
  node.modulus = slot.modulus
  node.allowed &= select(slot.modulus, is_allowed)
}

pub fn Network.link(edit self, first: Slot, second: Slot, go_together: fn(Int, Int) -> Bool) {
  @link_one_way(first, second, (a, b) => go_together(a, b))
  @link_one_way(second, first, (b, a) => go_together(a, b))
}

fn Network.link_one_way(edit self, from: Slot, to: Slot, go_together: fn(Int, Int) -> Bool) {
  var partners: [Remainders; remainder_bits] = [0; remainder_bits]
  for a in 0..from.modulus {
    partners[select(from.modulus, r => r == a).trailing_zeros()] =
      select(to.modulus, b => go_together(a, b))
  }

  @restrict(from, _ => true)
  @nodes[from.at].links.push(Link { other: to.at, partners })
}

// Returns the remainders that mean the same to these rules as the given value's does.
pub fn Network.alike(self, at: Size, value: u8) -> Remainders {
  modulus = @nodes[at].modulus
  if modulus == 1 { any_remainder } else { select(modulus, r => r == Int(value) % modulus) }
}

// Applies every rule, until none has more to take. After that, `narrow_since` is enough.
pub fn Network.narrow_all(self, edit domains: Domains) {
  start = domains.mark()
  for at, node in @nodes {
    domains.keep_remainders(at, node.allowed)
    @spread(edit domains, at)
  }

  @narrow_since(edit domains, start)
}

// Follows up each change since the mark, including those that this makes.
pub fn Network.narrow_since(self, edit domains: Domains, mark: Mark) {
  var next = mark
  while next < domains.mark() {
    @spread(edit domains, domains.trail[next].at)
    next += 1
  }
}

// Takes from the bytes that are linked to this one the values that it has no partner left for.
fn Network.spread(self, edit domains: Domains, at: Size) {
  left = domains.remainders[at]
  for link in @nodes[at].links {
    var supported: u16 = 0
    for r, partners in link.partners { supported |= partners * ((left >> r) & 1) }
    domains.keep_remainders(link.other, supported)
  }
}

fn select(modulus: Modulus, is_selected: fn(Int) -> Bool) -> Remainders {
  var selected: u16 = 0
  if modulus == 5 {
    for r in 0..5 { selected |= u16(Int(is_selected(r))) << (9 + r) }
  } else {
    for r in 0..9 { selected |= u16(Int(is_selected(r % modulus))) << r }
  }

  selected
}
