// A network of rules about bytes' remainders, each of which ties one byte or two.
import ./byte_set { ByteSet }
import ./domains { Domains, Mark }

const max_modulus = 9

pub type Modulus = Int where 1 <= it <= max_modulus

// A set of remainders, with a bit for each.
type Remainders = u16

// A byte, and what it's divided by.
pub data Slot { at: Size, modulus: Modulus }

// classes[m][r] has the values that leave r when they're divided by m.
const classes: Classes = sort_into_classes()

type Classes = [[ByteSet; max_modulus]; max_modulus + 1]

fn sort_into_classes() -> Classes {
  var sets = [[byte_set.nothing; max_modulus]; max_modulus + 1]
  for m in 1..=max_modulus {
    for r in 0..m { sets[m][r] = byte_set.matching(value => Int(value) % m == r) }
  }

  sets
}

// partners[r] has the remainders of the other byte that go with a remainder of r in this one.
data Link { other: Slot, partners: [Remainders; max_modulus] }

// What the rules say of one byte. Until one names it, its modulus is 1, and all values are alike.
type Node { modulus: Modulus = 1, allowed: ByteSet = byte_set.anything, links: List<Link> = [] }

pub type Network { nodes: List<Node> }

pub fn Network.new(file_size: Size) -> Network {
  Network { nodes: List.filled(file_size, Node {}) }
}

pub fn Network.restrict(edit self, slot: Slot, is_allowed: fn(Int) -> Bool) {
  edit node = @nodes[slot.at]
  node.modulus = slot.modulus
  node.allowed = node.allowed.intersection(values(slot.modulus, select(slot.modulus, is_allowed)))
}

pub fn Network.link(edit self, first: Slot, second: Slot, go_together: fn(Int, Int) -> Bool) {
  @link_one_way(first, second, (a, b) => go_together(a, b))
  @link_one_way(second, first, (b, a) => go_together(a, b))
}

fn Network.link_one_way(edit self, from: Slot, to: Slot, go_together: fn(Int, Int) -> Bool) {
  var partners = [u16(0); max_modulus]
  for a in 0..from.modulus { partners[a] = select(to.modulus, b => go_together(a, b)) }
  @nodes[from.at].modulus = from.modulus
  @nodes[from.at].links.push(Link { other: to, partners })
}

// Returns the values that mean the same to these rules as the given one does.
pub fn Network.alike(self, at: Size, value: u8) -> ByteSet {
  modulus = @nodes[at].modulus
  classes[modulus][Int(value) % modulus]
}

// Applies every rule, until none has more to take. After that, `narrow_since` is enough.
pub fn Network.narrow_all(self, edit domains: Domains) {
  start = domains.mark()
  for at, node in @nodes {
    domains.narrow(at, node.allowed)
    @spread(edit domains, at)
  }

  @narrow_since(edit domains, start)
}

// Follows up each change since the mark, including those that this makes.
pub fn Network.narrow_since(self, edit domains: Domains, mark: Mark) {
  var next = mark
  while next < domains.mark() {
    @spread(edit domains, domains.narrowed_after(next))
    next += 1
  }
}

// Takes from the bytes that are linked to this one the values that it has no partner left for.
fn Network.spread(self, edit domains: Domains, at: Size) {
  node = @nodes[at]
  left = select(node.modulus, r => domains.sets[at].overlaps(classes[node.modulus][r]))
  for link in node.links {
    var supported: Remainders = 0
    for r, partners in link.partners { supported |= partners * ((left >> r) & 1) }
    domains.narrow(link.other.at, values(link.other.modulus, supported))
  }
}

fn select(modulus: Modulus, is_selected: fn(Int) -> Bool) -> Remainders {
  var selected: Remainders = 0
  for r in 0..modulus { selected |= u16(Int(is_selected(r))) << r }
  selected
}

fn values(modulus: Modulus, remainders: Remainders) -> ByteSet {
  var set = byte_set.nothing
  for r in 0..modulus {
    if (remainders >> r) & 1 == 1 { set = set.union(classes[modulus][r]) }
  }

  set
}
