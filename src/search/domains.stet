// The values that are still possible for each byte of a file, with cheap undo.
//
// Nothing is copied when a choice is made. Each narrowing leaves the set that it replaced on a
// trail, and undoing pops the trail, so it costs only as much as what changed. The trail also tells
// the rules which bytes to look at again.
import ./byte_set { ByteSet }

type Change { at: Size, before: ByteSet }

pub type Domains { pub readonly sets: List<ByteSet>, trail: List<Change> }
  claim every change in @trail { change.at < @sets.size }

// A point to undo to, which is how many changes had been made by then.
pub type Mark = Size

// No file can meet the rules, given the choices that have been made.
pub data Contradiction {}

pub fn Domains.new(size: Size) -> Domains {
  Domains { sets: List.filled(size, byte_set.anything), trail: [] }
}

pub fn Domains.mark(self) -> Mark {
  // A new mark stands for the sets as they are now.
  claim every byte in 0..@sets.size { @set_as_of(result, byte) == @sets[byte] }

  @trail.size
}

// Returns the byte that was narrowed right after the mark was made.
pub fn Domains.narrowed_after(self, mark: Mark) -> Size { @trail[mark].at }

// Rules out the byte's values that aren't allowed. It fails, and changes nothing, if that's all of
// them.
pub fn Domains.narrow(edit self, at: Size, allowed: ByteSet) fails Contradiction {
  claim fails == (old @sets)[at].intersection(allowed).is_empty()
  claim if fails { identical(self, old self) }
  claim @sets.size == (old @sets).size
  claim if succeeds { @sets[at] == (old @sets)[at].intersection(allowed) }

  // The trail grows by one change at most, and every earlier mark still stands for the same sets.
  claim old @mark() <= @mark() <= old @mark() + 1
  claim every mark in 0..=old @mark() {
    every byte in 0..@sets.size { @set_as_of(mark, byte) == (old self).set_as_of(mark, byte) }
  }

  before = @sets[at]
  after = before.intersection(allowed)
  if after.is_empty() { fail Contradiction {} }
  if after == before { return }
  @trail.push(Change { at, before })
  @sets[at] = after
}

pub fn Domains.undo(edit self, mark: Mark) {
  require mark <= @trail.size

  // Each byte gets back the set that it had at the mark, and earlier marks are as good as before.
  claim @mark() == mark and @sets.size == (old @sets).size
  claim every byte in 0..@sets.size { @sets[byte] == (old self).set_as_of(mark, byte) }
  claim every earlier in 0..=mark {
    every byte in 0..@sets.size {
      @set_as_of(earlier, byte) == (old self).set_as_of(earlier, byte)
    }
  }

  while @trail.size > mark {
    change = @trail.pop() else never
    @sets[change.at] = change.before
  }
}

// The set that a mark stands for, for one byte.
pub spec fn Domains.set_as_of(self, mark: Int, byte: Int) -> ByteSet {
  rewound(@sets.get(byte) else byte_set.nothing, byte, @trail, mark)
}

spec fn rewound(set: ByteSet, byte: Int, trail: [Change], mark: Int) -> ByteSet {
  last = trail.last() else return set
  if trail.size <= mark { return set }
  rewound(if last.at == byte { last.before } else { set }, byte, trail[..trail.size - 1], mark)
}
