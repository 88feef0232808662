// Narrows the bytes to those that can still make a maze with one way between any two cells.
//
// Doors join cells into rooms, and walls join corners into fences. A door within a room would close
// a loop, and a wall within a fence would cut some cells off. So when two rooms or two fences
// become one, every other boundary between them has to be of the opposite kind. That adds no work
// of its own, since such a boundary can't be part of any loop of its kind.
part proofs/maze_rules

import ./byte_set { Faces }
import ./domains { Domains, Mark }
import ./shape { Shape, doors, header_size, is_unsettled, walls }

// A node is a cell or a corner. A cell's number is that of the byte on its right, plus first_cell,
// and the corner at its bottom right has the same, plus first_corner. So all four neighbors of a
// node have numbers, even at the edge. The corners' spare numbers stand for the outer wall.
const first_cell = 32
const first_corner = 576
const outer_wall = first_corner - 30
const node_count = first_corner + 512

type Node = u16 where it < node_count

// The byte that was narrowed at the mark made the leader `kept` take over the group of `absorbed`.
data Merge { mark: u16, kept: Node, absorbed: Node }

// How doors or walls join nodes. The four steps lead from a node to its neighbors, and to the bytes
// between. The ends lead from a byte to its nodes, if it's beside a cell and if it's below one.
data Joint { opposite: Faces, to_nodes: [i16; 4], to_bytes: [i16; 4], ends: [[i16; 2]; 2] }

// A group is a room or a fence. Each of its nodes names its leader, and `next` links them in a
// ring.
pub type Groups { leaders: [Node; node_count], next: [Node; node_count], sizes: [u16; node_count] }

Groups is Equal

pub type MazeRules {
  pub readonly shape: Shape,
  joints: [Joint; 2],
  pub readonly groups: Groups,
  merges: List<Merge> = [],

  // The groups as they really were before each merge, and as they are now.
  history: ProofOnly<List<RankedGroups>>,
}
  claim is_history(@history, @merges) and @history[@merges.size].groups == @groups

pub fn MazeRules.new(shape: Shape) -> MazeRules {
  claim result.shape == shape and result.is_fresh()

  groups = Groups.apart(shape)
  spec first = ranked_at_start(groups)
  proof starts_well(groups)
  var rules = MazeRules {
    shape,
    joints: joints(i16(shape.width)),
    groups,
    history: proof_only([first]),
  }

  rules.merges.reserve(shape.file_size())
  rules
}

// Forgets every door and wall.
pub fn MazeRules.restart(edit self) {
  claim @shape == old @shape and @is_fresh()

  @merges.clear()
  @groups = Groups.apart(@shape)
  @history = proof_only([ranked_at_start(@groups)])
  proof starts_well(@groups)
}

// Returns the groups of a maze that has only its outer wall.
fn Groups.apart(shape: Shape) -> Groups {
  claim result.are_apart()

  var groups = Groups { leaders: [0; node_count], next: [0; node_count], sizes: [1; node_count] }
  groups.sizes[outer_wall] = node_count  // As the largest group, it's never walked.
  for node in 0..node_count { groups.next[node] = u16(node) }
  for node in 0..node_count { groups.leaders[node] = min(groups.next[node], outer_wall) }
  for row in 0..shape.height - 1 {
    start = first_corner + shape.right_of(0, row)
    for node in start..start + shape.width - 1 { groups.leaders[node] = u16(node) }
  }

  groups
}

// Keeps the groups as they are for good, when the trail is emptied.
pub fn MazeRules.commit(edit self) {
  claim @shape == old @shape and @groups == old @groups and @is_at(0)

  @history = proof_only([@history[@merges.size]])
  @merges.clear()
}

// Nothing is left of any earlier attempt.
pub spec fn MazeRules.is_fresh(self) -> Bool { @groups == Groups.apart(@shape) and @is_at(0) }

// No group has been joined for a change since the mark.
pub spec fn MazeRules.is_at(self, mark: Int) -> Bool {
  every merge in @merges { merge.mark < mark }
}

// The groups that a mark stands for.
pub spec fn MazeRules.groups_as_of(self, mark: Int) -> Groups {
  claim if @is_at(mark) { result == @groups }

  @history[count_before(@merges, mark)].groups
}

// Each mark up to this one still stands for the same groups.
pub spec fn MazeRules.keeps_marks(self, before: MazeRules, last: Int) -> Bool {
  @shape == before.shape
    and every mark in 0..=last { @groups_as_of(mark) == before.groups_as_of(mark) }
}

fn joints(width: i16) -> [Joint; 2] {
  row = 2 * width - 1
  to_nodes = [1, -1, row, -row]
  door = Joint {
    opposite: walls,
    to_nodes,
    to_bytes: [-first_cell, -1 - first_cell, width - 1 - first_cell, -width - first_cell],
    ends: [[first_cell, first_cell + 1], [first_cell + 1 - width, first_cell + width]],
  }

  wall = Joint {
    opposite: doors,
    to_nodes,
    to_bytes: [width - first_corner, width - 1 - first_corner, row - first_corner, -first_corner],
    ends: [[first_corner - row, first_corner], [first_corner - width, first_corner + 1 - width]],
  }

  [door, wall]
}

// Follows up each door and wall that has been settled since the mark.
pub fn MazeRules.narrow_since(edit self, edit domains: Domains, mark: Mark) {
  proved require @is_at(mark)
  claim @keeps_marks(old self, mark)
  claim @is_at(max(mark, (old domains).mark()))
  claim domains.extends(old domains)

  for since in mark..domains.mark() {
    invariant @keeps_marks(old self, mark) and @is_at(since)

    change = domains.trail[since]
    is_new = is_unsettled(change.faces) != is_unsettled(domains.faces[change.at])
    if is_new and change.at >= header_size { @join(edit domains, change.at, since) }
  }
}

inline fn MazeRules.join(edit self, edit domains: Domains, at: Int, mark: Mark) {
  proved require @is_at(mark)
  claim @keeps_marks(old self, mark) and @is_at(mark + 1)
  claim domains.extends(old domains)

  joint = @joints[Int(domains.faces[at] & doors == 0)]
  ends = joint.ends[Int(@shape.cell_before(at).1)]
  (first, second) = (@groups.leaders[at + ends[0]], @groups.leaders[at + ends[1]])
  if first == second { return }  // The byte is on the trail twice.

  absorbed = if @groups.sizes[first] < @groups.sizes[second] { first } else { second }
  kept = first ^ second ^ absorbed
  var node = absorbed
  loop {
    var between: u8 = 0
    for way in 0..4 {
      is_between = @groups.leaders[Int(node) + joint.to_nodes[way]] == kept
      between |= u8(Int(is_between & (Int(node) + joint.to_bytes[way] != at))) << way
    }

    while between != 0 {
      domains.keep_faces(Int(node) + joint.to_bytes[between.trailing_zeros()], joint.opposite)
      between &= between - 1
    }

    node = @groups.next[node]
    if node == absorbed { break }
  }

  spec before = @history[@merges.size]
  proof is_never_the_outer_wall(before, first, second)
  @merge(Merge { mark: u16(mark), kept, absorbed })
}

inline fn MazeRules.merge(edit self, merge: Merge) {
  proved require @is_at(merge.mark) and @groups.can_merge(merge)
  claim @keeps_marks(old self, merge.mark) and @is_at(merge.mark + 1)

  spec before = @history[@merges.size]
  @groups.set_leader(merge.absorbed, merge.kept, proof_only(before))
  @groups.next.swap(merge.kept, merge.absorbed)  // This makes one ring of two, or two of one.
  @groups.sizes[merge.kept] += @groups.sizes[merge.absorbed]
  proof merges_well(before, @groups, merge)
  @history = proof_only(@history + [ranked_after_merge(before, @groups, merge)])
  @merges.push(merge)
}

// Splits the groups that were joined for changes since the mark.
pub fn MazeRules.undo(edit self, mark: Mark) {
  // The groups are exactly as they were at the mark, and earlier marks are as good as before.
  claim @groups == (old self).groups_as_of(mark) and @is_at(mark)
  claim @keeps_marks(old self, mark)
  claim terminates

  while @merges.last() is some(merge) and merge.mark >= mark {
    invariant @keeps_marks(old self, mark)

    @split_last()
  }
}

inline fn MazeRules.split_last(edit self) {
  proved require @merges.size > 0
  claim @merges.size == old @merges.size - 1
  claim @keeps_marks(old self, (old @merges)[@merges.size].mark)

  merge = @merges.pop() else never
  spec before = @history[@merges.size]
  @groups.sizes[merge.kept] -= @groups.sizes[merge.absorbed]
  @groups.next.swap(merge.kept, merge.absorbed)
  @groups.set_leader(merge.absorbed, merge.absorbed, proof_only(before))
  @history = proof_only(@history[..@merges.size + 1])
}

// The ring is that of a leader in the groups as they were.
inline fn Groups.set_leader(edit self, ring: Node, leader: Node, was: ProofOnly<RankedGroups>) {
  proved require was.is_sound() and @next == was.groups.next
  proved require ring != outer_wall and was.groups.leaders[ring] == ring
  claim @next == old @next and @sizes == old @sizes
  claim every n in 0..node_count {
    @leaders[n] == if was.groups.leaders[n] == ring { leader } else { (old @leaders)[n] }
  }

  var node = ring
  loop {
    invariant was.groups.leaders[node] == ring
    invariant every n in 0..node_count {
      is_done = was.groups.leaders[n] == ring and was.rank(n) < was.rank(node)
      @leaders[n] == if is_done { leader } else { (old @leaders)[n] }
    }

    decreases was.groups.sizes[ring] - was.rank(node)

    @leaders[node] = leader
    node = @next[node]
    if node == ring { return }
  }
}
