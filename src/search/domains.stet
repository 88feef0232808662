// The values that are still possible for each byte of a file, with cheap undo.
//
// Nothing is copied when a choice is made. Each narrowing leaves the set that it replaced on a
// trail, and undoing pops the trail, so it costs only as much as what changed. The trail also tells
// the rules which bytes to look at again.
import ./byte_set { ByteSet, Digits, Faces, Remainders }

// This is room for the largest file, and for a vector that starts at its last byte.
pub const capacity = 512

pub type Position = u16 where it < capacity

// A byte, and the set that it had before it was narrowed.
pub data Change { faces: Faces, remainders: Remainders, at: Position }

// The sets are tight. Their two parts are kept apart, since most rules read only one.
pub type Domains {
  pub readonly faces: [Faces; capacity] = [byte_set.anything.faces; capacity],
  pub readonly remainders: [Remainders; capacity] = [byte_set.anything.remainders; capacity],
  pub readonly trail: List<Change> = [],
}

// A point to undo to, which is how many changes had been made by then.
pub type Mark = Size

// No file can meet the rules, given the choices that have been made. It may name the byte that has
// no value left.
pub data Contradiction { emptied: Position? = none }

// A search seldom holds more changes than this. Room that it doesn't use costs no memory.
const usual_changes = 6000

pub fn Domains.new() -> Domains {
  var domains = Domains {}
  domains.trail.reserve(usual_changes)
  domains
}

// This and the next empty the trail, so that the sets as they leave them are those of mark 0.
pub fn Domains.commit(edit self) { @trail.clear() }

pub fn Domains.restart_from(edit self, other: Domains) {
  @faces = other.faces
  @remainders = other.remainders
  @trail.clear()
}

pub fn Domains.set(self, at: Int) -> ByteSet {
  require 0 <= at < capacity

  ByteSet { faces: @faces[at], remainders: @remainders[at] }
}

pub fn Domains.digits(self, at: Int) -> Digits {
  require 0 <= at < capacity

  byte_set.digits_of(@faces[at])
}

pub fn Domains.mark(self) -> Mark {
  // A new mark stands for the sets as they are now.
  claim every byte in 0..capacity { @set_as_of(result, byte) == @set(byte) }

  @trail.size
}

// This and the next rule out the byte's values that aren't allowed. They fail, and change nothing,
// if that's all of them.
pub inline fn Domains.keep_faces(edit self, at: Int, allowed: Faces) fails Contradiction {
  require 0 <= at < capacity

  claim fails == ((old self).faces[at] & allowed == 0)
  claim if fails { identical(self, old self) }
  claim if succeeds and @mark() > old @mark() { @set(at) == (old self).set(at).with_faces(allowed) }
  claim if succeeds { @faces[at] == (old self).faces[at] & allowed }
  claim @follows(old self)

  faces = @faces[at] & allowed
  if faces == 0 { fail Contradiction { emptied: u16(at) } }
  if faces != @faces[at] { @replace(at, @set(at).with_faces(allowed)) }
}

pub inline fn Domains.keep_remainders(edit self, at: Int, allowed: u16) fails Contradiction {
  require 0 <= at < capacity

  claim fails == ((old self).remainders[at] & allowed == 0)
  claim if fails { identical(self, old self) }
  claim if succeeds and @mark() > old @mark() {
    @set(at) == (old self).set(at).with_remainders(allowed)
  }

  claim if succeeds { @remainders[at] == (old self).remainders[at] & allowed }
  claim @follows(old self)

  remainders = @remainders[at] & allowed
  if remainders == 0 { fail Contradiction { emptied: u16(at) } }
  if remainders != @remainders[at] { @replace(at, @set(at).with_remainders(allowed)) }
}

inline fn Domains.replace(edit self, at: Int, set: ByteSet) {
  require 0 <= at < capacity

  claim @set(at) == set and @follows(old self)

  @trail.push(Change { faces: @faces[at], remainders: @remainders[at], at: u16(at) })
  @faces[at] = set.faces
  @remainders[at] = set.remainders
}

pub fn Domains.undo(edit self, mark: Mark) {
  require mark <= @trail.size

  // Each byte gets back the set that it had at the mark, and earlier marks are as good as before.
  claim @mark() == mark
  claim every byte in 0..capacity { @set(byte) == (old self).set_as_of(mark, byte) }
  claim every earlier in 0..=mark {
    every byte in 0..capacity {
      @set_as_of(earlier, byte) == (old self).set_as_of(earlier, byte)
    }
  }

  while @trail.size > mark {
    change = @trail.pop() else never
    @faces[change.at] = change.faces
    @remainders[change.at] = change.remainders
  }
}

// The trail has grown by one change at most, and every earlier mark still stands for the same sets.
spec fn Domains.follows(self, before: Domains) -> Bool {
  @extends(before) and @trail.size <= before.trail.size + 1
}

// Every mark that could be undone to before still stands for the same sets.
pub spec fn Domains.extends(self, before: Domains) -> Bool {
  before.trail.size <= @trail.size and every mark in 0..=before.trail.size {
    every byte in 0..capacity { @set_as_of(mark, byte) == before.set_as_of(mark, byte) }
  }
}

// The set that a mark stands for, for one byte.
pub spec fn Domains.set_as_of(self, mark: Int, byte: Int) -> ByteSet {
  rewound(if 0 <= byte < capacity { @set(byte) } else { byte_set.anything }, byte, @trail, mark)
}

spec fn rewound(set: ByteSet, byte: Int, trail: [Change], mark: Int) -> ByteSet {
  last = trail.last() else return set
  if trail.size <= mark { return set }
  before = ByteSet { faces: last.faces, remainders: last.remainders }
  rewound(if last.at == byte { before } else { set }, byte, trail[..trail.size - 1], mark)
}
