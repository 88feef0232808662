// A network of rules about bytes' remainders, each of which ties one byte or two.
//
// Rules are written into a Draft, and drafts are packed into Networks while the program is built.
import ./byte_set { Remainders, any_remainder }
import ./domains { Domains, Mark, capacity }

// A remainder by 3 is kept as three remainders by 9.
pub type Modulus = u8 where it is 1 | 3 | 5 | 9

// A byte, and what it's divided by.
pub data Slot { at: Size, modulus: Modulus }

// For each remainder of one byte, the remainders of another that go with it.
type Relation = [Remainders; 9]

// A chord is tied to the chords on each side, and to three voices on each of its four beats.
const max_links = 14
const max_relations = 32

type RelationNumber = u8 where it < max_relations
type LinkCount = u8 where it <= max_links

// The offset is from this byte to the other.
data Link { offset: i8 = 0, relation: RelationNumber = 0 }

// What the rules say of one byte. Until one names it, its modulus is 1, and all values are alike.
data Node {
  allowed: Remainders = any_remainder,
  modulus: Modulus = 1,
  link_count: LinkCount = 0,
  links: [Link; max_links] = [Link {}; max_links],
}

pub type Draft { nodes: List<Node>, relations: List<Relation> }

pub fn Draft.restrict(edit self, slot: Slot, is_allowed: fn(Int) -> Bool) {
  edit node = @nodes[slot.at]
  node.modulus = slot.modulus
  node.allowed &= select(slot.modulus, is_allowed)
}

pub fn Draft.link(edit self, first: Slot, second: Slot, go_together: fn(Int, Int) -> Bool) {
  @link_one_way(first, second, (a, b) => go_together(a, b))
  @link_one_way(second, first, (b, a) => go_together(a, b))
}

fn Draft.link_one_way(edit self, from: Slot, to: Slot, go_together: fn(Int, Int) -> Bool) {
  var relation: Relation = [0; 9]
  for a in 0..Int(from.modulus) { relation[a] = select(to.modulus, b => go_together(a, b)) }
  @restrict(from, _ => true)
  number = u8(number_of(relation, edit @relations))
  edit node = @nodes[from.at]
  node.links[node.link_count] = Link { offset: i8(to.at - from.at), relation: number }
  node.link_count += 1
}

// Returns the item's place in the list, and adds it if it's new.
fn number_of<T: Equal + Plain>(item: T, edit known: List<T>) -> Int {
  from item

  if known.find(item) is some(number) { return number }
  known.push(item)
  known.size - 1
}

fn select(modulus: Modulus, is_selected: fn(Int) -> Bool) -> Remainders {
  var selected: u16 = 0
  if modulus == 5 {
    for r in 0..5 { selected |= u16(Int(is_selected(r))) << (9 + r) }
  } else {
    for r in 0..9 { selected |= u16(Int(is_selected(r % Int(modulus)))) << r }
  }

  selected
}

const max_nodes = 128

type NodeNumber = u8 where it < max_nodes

// Which node each byte of a file has.
pub data Layout { nodes: [NodeNumber; capacity] = [0; capacity] }

// Several networks. Their bytes are much alike, so they share their nodes and relations.
pub type Networks<n> {
  layouts: [Layout; n],
  nodes: [Node; max_nodes],

  // For a set of remainders from 0 to 4, or from 5 to 8, what goes with it in each relation.
  low_partners: [[u16; max_relations]; 32],
  high_partners: [[u16; max_relations]; 16],
}

pub fn pack<n>(write_rules: fn(Int, edit Draft)) -> Networks<n> {
  var draft = Draft { nodes: [], relations: [] }, known = List<Node>()
  var networks = Networks<n> {
    layouts: [Layout {}; n],
    nodes: [Node {}; max_nodes],
    low_partners: [[0; max_relations]; 32],
    high_partners: [[0; max_relations]; 16],
  }

  for number in 0..n {
    draft.nodes = List.filled(capacity, Node {})
    write_rules(number, edit draft)
    for at, node in draft.nodes {
      networks.layouts[number].nodes[at] = u8(number_of(node, edit known))
    }
  }

  networks.nodes[..known.size].copy_from(known)
  for number, relation in draft.relations {
    for bits in 0..32 {
      networks.low_partners[bits][number] = partners(relation[..5], bits)
    }

    for bits in 0..16 {
      networks.high_partners[bits][number] = partners(relation[5..], bits)
    }
  }

  networks
}

fn partners(relation: [Remainders], bits: Int) -> u16 {
  var found: u16 = 0
  for r, remainders in relation {
    if (bits >> r) & 1 == 1 { found |= remainders }
  }

  found
}

// Returns the remainders that mean the same to a network's rules as the given value's does.
pub inline fn Networks.alike(self, network: Int, at: Int, value: u8) -> u16 {
  remainders = byte_set.remainders_of(value)
  match @nodes[@layouts[network].nodes[at]].modulus {
    9 => remainders & 0x1ff
    5 => remainders & ~0x1ff
    3 => u16(0b001_001_001) << (value % 3)
    else => any_remainder
  }
}

// Whether the remainders differ in what they mean to a network's rules.
pub inline fn Networks.is_unsettled(self, network: Int, at: Int, remainders: u16) -> Bool {
  meanings = match @nodes[@layouts[network].nodes[at]].modulus {
    1 => 0
    3 => (remainders | (remainders >> 3) | (remainders >> 6)) & 0b111
    else => remainders
  }

  meanings.count_ones() > 1
}

pub inline fn Networks.link_count(self, network: Int, at: Int) -> Int {
  @nodes[@layouts[network].nodes[at]].link_count
}

// Applies every rule, until none has more to take. After that, `narrow_since` is enough.
pub fn Networks.narrow_all(self, network: Int, edit domains: Domains) {
  for at, number in @layouts[network].nodes { domains.keep_remainders(at, @nodes[number].allowed) }

  // Each byte that has a rule is on the trail by now, since it has lost one kind of remainder.
  @narrow_since(network, edit domains, 0)
}

// Follows up each change since the mark, including those that this makes.
pub inline fn Networks.narrow_since(self, network: Int, edit domains: Domains, mark: Mark) {
  claim domains.extends(old domains)

  layout = @layouts[network]
  since = domains.mark()
  var next = mark
  while next < domains.mark() {
    change = domains.trail[next]
    next += 1
    left = domains.remainders[change.at]
    if left == change.remainders { continue }

    // If a byte's only link has narrowed it, it has nothing to tell the byte at the other end.
    node = @nodes[layout.nodes[change.at]]
    if (next > since) & (node.link_count <= 1) { continue }

    // The bytes that are linked to this one lose the remainders that it has no partner left for.
    bits = (left | (left >> 9)) & 0x1ff
    low = @low_partners[bits & 31]
    high = @high_partners[bits >> 5]
    for link in node.links[..node.link_count] {
      domains.keep_remainders(
        Int(change.at) + link.offset,
        low[link.relation] | high[link.relation],
      )
    }
  }
}
