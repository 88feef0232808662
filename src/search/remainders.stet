// A network of rules about bytes' remainders, each of which ties one byte or two.
//
// Rules are written into a Rulebook, and those are packed into Networks as the program is built.
part proofs/remainders

import ./byte_set { Remainders, any_remainder, is_within }
import ./domains { Change, Domains, Mark, Position, capacity }

// A remainder by 3 is kept as three remainders by 9.
pub type Modulus = u8 where it is 1 | 3 | 5 | 9

// A byte, and what it's divided by.
pub data Slot { at: Size, modulus: Modulus }

pub fn Slot.narrow_to(self, remainder: Int, edit domains: Domains) {
  domains.keep_remainders(@at, select(@modulus, other => other == remainder))
}

// Returns the remainders that the byte may still have.
pub fn Slot.remainders_in(self, domains: Domains) -> List<Int> {
  List.filled_by(Int(@modulus), remainder => remainder).filter(remainder => {
    domains.remainders[@at] & select(@modulus, other => other == remainder) != 0
  })
}

// For each remainder of one byte, the remainders of another that go with it.
type Relation = [Remainders; 9]

// A chord is tied to the chords on each side, and to three voices on each of its four beats.
const max_links = 14
const max_relations = 32

type RelationNumber = u8 where it < max_relations
type LinkCount = u8 where it <= max_links

// The offset is from this byte to the other.
data Link { offset: i8 = 0, relation: RelationNumber = 0 }

// What the rules say of one byte. Until one names it, its modulus is 1, and all values are alike.
data Node {
  allowed: Remainders = any_remainder,
  modulus: Modulus = 1,
  link_count: LinkCount = 0,
  links: [Link; max_links] = [Link {}; max_links],
}

pub type Rulebook { nodes: List<Node>, relations: List<Relation> }

pub fn Rulebook.restrict(edit self, slot: Slot, is_allowed: fn(Int) -> Bool) {
  edit node = @nodes[slot.at]
  node.modulus = slot.modulus
  node.allowed &= select(slot.modulus, is_allowed)
}

pub fn Rulebook.link(edit self, first: Slot, second: Slot, go_together: fn(Int, Int) -> Bool) {
  @link_one_way(first, second, (a, b) => go_together(a, b))
  @link_one_way(second, first, (b, a) => go_together(a, b))
}

fn Rulebook.link_one_way(edit self, from: Slot, to: Slot, go_together: fn(Int, Int) -> Bool) {
  var relation: Relation = [0; 9]
  for a in 0..Int(from.modulus) { relation[a] = select(to.modulus, b => go_together(a, b)) }
  @restrict(from, _ => true)
  number = u8(number_of(relation, edit @relations))
  edit node = @nodes[from.at]
  node.links[node.link_count] = Link { offset: i8(to.at - from.at), relation: number }
  node.link_count += 1
}

// Returns the item's place in the list, and adds it if it's new.
fn number_of<T: Equal + Plain>(item: T, edit known: List<T>) -> Int {
  from item

  if known.find(item) is some(number) { return number }
  known.push(item)
  known.size - 1
}

fn select(modulus: Modulus, is_selected: fn(Int) -> Bool) -> Remainders {
  var selected: u16 = 0
  if modulus == 5 {
    for r in 0..5 { selected |= u16(Int(is_selected(r))) << (9 + r) }
  } else {
    for r in 0..9 { selected |= u16(Int(is_selected(r % Int(modulus)))) << r }
  }

  selected
}

const max_nodes = 128

type NodeNumber = u8 where it < max_nodes

// Which node each byte of a file has.
pub data Layout { nodes: [NodeNumber; capacity] = [0; capacity] }

// Several networks. Their bytes are much alike, so they share their nodes and relations.
pub type Networks<n> {
  layouts: [Layout; n],
  nodes: [Node; max_nodes],

  // For a set of remainders from 0 to 4, or from 5 to 8, what goes with it in each relation.
  low_partners: [[u16; max_relations]; 32],
  high_partners: [[u16; max_relations]; 16],
} where only_grows(low_partners) and only_grows(high_partners)

// A larger set of remainders has all the partners that a smaller one has.
fn only_grows(table: [[u16; max_relations]]) -> Bool {
  table.size <= 32 and every fewer in 0..table.size {
    every more in 0..table.size {
      not is_within(u16(fewer), u16(more))
        or every number in 0..max_relations { is_within(table[fewer][number], table[more][number]) }
    }
  }
}

pub fn pack<n>(write_rules: fn(Int, edit Rulebook)) -> Networks<n> {
  var rules = Rulebook { nodes: [], relations: [] }, known = List<Node>()
  var layouts = [Layout {}; n], nodes = [Node {}; max_nodes]
  for number in 0..n {
    rules.nodes = List.filled(capacity, Node {})
    write_rules(number, edit rules)
    for at, node in rules.nodes { layouts[number].nodes[at] = u8(number_of(node, edit known)) }
  }

  nodes[..known.size].copy_from(known)
  var low_partners = [[u16(0); max_relations]; 32], high_partners = [[u16(0); max_relations]; 16]
  for number, relation in rules.relations {
    for bits in 0..32 { low_partners[bits][number] = partners(relation[..5], bits) }

    for bits in 0..16 { high_partners[bits][number] = partners(relation[5..], bits) }
  }

  Networks<n> { layouts, nodes, low_partners, high_partners }
}

fn partners(relation: [Remainders], bits: Int) -> u16 {
  var found: u16 = 0
  for r, remainders in relation {
    if (bits >> r) & 1 == 1 { found |= remainders }
  }

  found
}

// Returns the remainders that mean the same to a network's rules as the given value's does.
pub inline fn Networks.alike(self, network: Int, at: Int, value: u8) -> u16 {
  remainders = byte_set.remainders_of(value)
  match @nodes[@layouts[network].nodes[at]].modulus {
    9 => remainders & 0x1ff
    5 => remainders & ~0x1ff
    3 => u16(0b001_001_001) << (value % 3)
    else => any_remainder
  }
}

// Whether the remainders differ in what they mean to a network's rules.
pub inline fn Networks.is_unsettled(self, network: Int, at: Int, remainders: u16) -> Bool {
  meanings = match @nodes[@layouts[network].nodes[at]].modulus {
    1 => 0
    3 => (remainders | (remainders >> 3) | (remainders >> 6)) & 0b111
    else => remainders
  }

  meanings.count_ones() > 1
}

pub inline fn Networks.link_count(self, network: Int, at: Int) -> Int {
  @nodes[@layouts[network].nodes[at]].link_count
}

// Some remainders for each byte. A single file has one for each.
pub type Sets = [Remainders; capacity]

// Whether each byte has a remainder, and only those that have a partner across each of its links.
// Only claims and tests ask this.
pub fn Networks.allows(self, network: Int, sets: Sets) -> Bool {
  0 <= network < n and every at in 0..capacity {
    node = @nodes[@layouts[network].nodes[at]]
    sets[at] != 0 and node.links[..node.link_count].all(link => {
      @has_partners(sets, at + link.offset, sets[at], link.relation)
    })
  }
}

fn Networks.has_partners(self, sets: Sets, at: Int, among: u16, relation: RelationNumber) -> Bool {
  if sets.get(at) is some(set) { is_within(set, @partners_of(among, relation)) } else { true }
}

fn Networks.partners_of(self, remainders: u16, relation: RelationNumber) -> u16 {
  bits = (remainders | (remainders >> 9)) & 0x1ff
  @low_partners[bits & 31][relation] | @high_partners[bits >> 5][relation]
}

// Nothing that the links allow was possible before, for both the emptied byte and the reasons.
pub spec fn Networks.explains(
  self,
  network: Int,
  before: Domains,
  trail: [Change],
  mark: Mark,
  emptied: Position,
) -> Bool {
  every sets: Sets {
    if @allows(network, sets) and @fits_reasons(network, sets, before, trail, mark) {
      not is_within(sets[emptied], before.remainders[emptied])
    }
  }
}

// The sets were possible before for each reason, which is a byte that `narrow_since` follows up.
pub spec fn Networks.fits_reasons(
  self,
  network: Int,
  sets: Sets,
  before: Domains,
  trail: [Change],
  mark: Mark,
) -> Bool {
  0 <= network < n and every i in mark..trail.size {
    at = trail[i].at
    if i < before.mark() or @link_count(network, at) > 1 {
      is_within(sets[at], before.remainders[at])
    }
  }
}

// Applies every rule, until none has more to take. After that, `narrow_since` is enough.
pub fn Networks.narrow_all(self, network: Int, edit domains: Domains) {
  for at, number in @layouts[network].nodes { domains.keep_remainders(at, @nodes[number].allowed) }

  // Each byte that has a rule is on the trail by now, since it has lost one kind of remainder.
  @narrow_since(network, edit domains, 0)
}

// Follows up each change since the mark, including those that this makes.
pub inline fn Networks.narrow_since(self, network: Int, edit domains: Domains, mark: Mark) {
  claim domains.extends(old domains)
  claim (old domains).trail.is_prefix_of(domains.trail)

  // A contradiction is real, and comes of just the emptied byte and those that it followed up.
  claim if fails contradiction {
    contradiction.emptied is some(emptied)
      and @explains(network, old domains, domains.trail, mark, emptied)
  }

  layout = @layouts[network]
  since = domains.mark()
  var next = mark
  while next < domains.mark() {
    // Following a link never rules out anything that the links allow.
    invariant @has_lost_nothing(network, old domains, domains, mark)

    change = domains.trail[next]
    next += 1
    left = domains.remainders[change.at]
    if left == change.remainders { continue }

    // If a byte's only link has narrowed it, it has nothing to tell the byte at the other end.
    node = @nodes[layout.nodes[change.at]]
    if (next > since) & (node.link_count <= 1) { continue }

    // The bytes that are linked to this one lose the remainders that it has no partner left for.
    bits = (left | (left >> 9)) & 0x1ff
    low = @low_partners[bits & 31]
    high = @high_partners[bits >> 5]
    spec start = domains
    for link in node.links[..node.link_count] {
      (to, allowed) = (Int(change.at) + link.offset, low[link.relation] | high[link.relation])
      spec was = domains
      proof follows_link(self, network, old domains, start, was, mark, next - 1, link)
      domains.keep_remainders(to, allowed)
      proof loses_nothing(self, network, old domains, was, domains, mark, to, allowed)
    }
  }
}
