// Narrows the bytes to those that can still make a maze with one way between any two cells.
//
// Doors join cells into rooms, and walls join corners into fences. A door within a room would close
// a loop, and a wall within a fence would cut some cells off. So when two rooms or two fences
// become one, every other boundary between them has to be of the opposite kind. That adds no work
// of its own, since such a boundary can't be part of any loop of its kind.
import ./byte_set { Faces }
import ./domains { Domains, Mark }
import ./shape { Shape, doors, header_size, is_unsettled, walls }

// A node is a cell or a corner. A cell's number is that of the byte on its right, plus first_cell,
// and the corner at its bottom right has the same, plus first_corner. So all four neighbors of a
// node have numbers, even at the edge. The corners' spare numbers stand for the outer wall.
const first_cell = 32
const first_corner = 576
const outer_wall = first_corner - 30
const node_count = first_corner + 512

type Node = u16 where it < node_count

// The byte that was narrowed at the mark made the leader `kept` take over the group of `absorbed`.
data Merge { mark: u16, kept: Node, absorbed: Node }

// How doors or walls join nodes. The four steps lead from a node to its neighbors, and to the bytes
// between. The ends lead from a byte to its nodes, if it's beside a cell and if it's below one.
data Joint { opposite: Faces, to_nodes: [i16; 4], to_bytes: [i16; 4], ends: [[i16; 2]; 2] }

// A group is a room or a fence. Each of its nodes names its leader, and `next` links them in a
// ring.
pub type MazeRules {
  shape: Shape,
  joints: [Joint; 2],
  leaders: [Node; node_count] = [0; node_count],
  next: [Node; node_count] = [0; node_count],
  sizes: [u16; node_count] = [1; node_count],
  merges: List<Merge> = [],
}

pub fn MazeRules.new(shape: Shape) -> MazeRules {
  var rules = MazeRules { shape, joints: joints(i16(shape.width)) }
  rules.merges.reserve(shape.file_size())
  rules.restart()
  rules
}

// Forgets every door and wall.
pub fn MazeRules.restart(edit self) {
  @merges.clear()
  @sizes.fill(1)
  @sizes[outer_wall] = node_count  // As the largest group, it's never walked.
  for node in 0..node_count { @next[node] = u16(node) }
  for node in 0..node_count { @leaders[node] = min(@next[node], outer_wall) }
  for row in 0..@shape.height - 1 {
    start = first_corner + @shape.right_of(0, row)
    for node in start..start + @shape.width - 1 { @leaders[node] = u16(node) }
  }
}

// Keeps the groups as they are for good, when the trail is emptied.
pub fn MazeRules.commit(edit self) { @merges.clear() }

fn joints(width: i16) -> [Joint; 2] {
  row = 2 * width - 1
  to_nodes = [1, -1, row, -row]
  door = Joint {
    opposite: walls,
    to_nodes,
    to_bytes: [-first_cell, -1 - first_cell, width - 1 - first_cell, -width - first_cell],
    ends: [[first_cell, first_cell + 1], [first_cell + 1 - width, first_cell + width]],
  }

  wall = Joint {
    opposite: doors,
    to_nodes,
    to_bytes: [width - first_corner, width - 1 - first_corner, row - first_corner, -first_corner],
    ends: [[first_corner - row, first_corner], [first_corner - width, first_corner + 1 - width]],
  }

  [door, wall]
}

// Follows up each door and wall that has been settled since the mark.
pub fn MazeRules.narrow_since(edit self, edit domains: Domains, mark: Mark) {
  claim domains.extends(old domains)

  for since in mark..domains.mark() {
    change = domains.trail[since]
    is_new = is_unsettled(change.faces) != is_unsettled(domains.faces[change.at])
    if is_new and change.at >= header_size { @join(edit domains, change.at, since) }
  }
}

inline fn MazeRules.join(edit self, edit domains: Domains, at: Int, mark: Mark) {
  claim domains.extends(old domains)

  joint = @joints[Int(domains.faces[at] & doors == 0)]
  ends = joint.ends[Int(@shape.cell_before(at).1)]
  (first, second) = (@leaders[at + ends[0]], @leaders[at + ends[1]])
  if first == second { return }  // The byte is on the trail twice.

  absorbed = if @sizes[first] < @sizes[second] { first } else { second }
  kept = first ^ second ^ absorbed
  var node = absorbed
  loop {
    var between: u8 = 0
    for way in 0..4 {
      is_between = @leaders[Int(node) + joint.to_nodes[way]] == kept
      between |= u8(Int(is_between & (Int(node) + joint.to_bytes[way] != at))) << way
    }

    while between != 0 {
      domains.keep_faces(Int(node) + joint.to_bytes[between.trailing_zeros()], joint.opposite)
      between &= between - 1
    }

    node = @next[node]
    if node == absorbed { break }
  }

  @set_leader(absorbed, kept)
  @next.swap(kept, absorbed)  // This makes one ring of two, or two of one.
  @sizes[kept] += @sizes[absorbed]
  @merges.push(Merge { mark: u16(mark), kept, absorbed })
}

// Splits the groups that were joined for changes since the mark.
pub fn MazeRules.undo(edit self, mark: Mark) {
  while @merges.last() is some(merge) and merge.mark >= mark {
    @sizes[merge.kept] -= @sizes[merge.absorbed]
    @next.swap(merge.kept, merge.absorbed)
    @set_leader(merge.absorbed, merge.absorbed)
    @merges.pop()
  }
}

inline fn MazeRules.set_leader(edit self, ring: Node, leader: Node) {
  var node = ring
  loop {
    @leaders[node] = leader
    node = @next[node]
    if node == ring { return }
  }
}
