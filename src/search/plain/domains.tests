// The values that are still possible for each byte of a file, with cheap undo.
//
// Nothing is copied when a choice is made. Each narrowing leaves the set that it replaced on a
// trail, and undoing pops the trail, so it costs only as much as what changed. The trail also tells
// the rules which bytes to look at again.
import ./byte_set { ByteSet }

type Change { at: Size, before: ByteSet }

pub type Domains { pub readonly sets: List<ByteSet>, trail: List<Change> }

// A point to undo to, which is how many changes had been made by then.
pub type Mark = Size

// No file can meet the rules, given the choices that have been made.
pub data Contradiction {}

pub fn Domains.new(size: Size) -> Domains {
  Domains { sets: List.filled(size, byte_set.anything), trail: [] }
}

pub fn Domains.mark(self) -> Mark { @trail.size }

// Returns the byte that was narrowed right after the mark was made.
pub fn Domains.narrowed_after(self, mark: Mark) -> Size { @trail[mark].at }

// Rules out the byte's values that aren't allowed. It fails, and changes nothing, if that's all of
// them.
pub fn Domains.narrow(edit self, at: Size, allowed: ByteSet) fails Contradiction {
  before = @sets[at]
  after = before.intersection(allowed)
  if after.is_empty() { fail Contradiction {} }
  if after == before { return }
  @trail.push(Change { at, before })
  @sets[at] = after
}

pub fn Domains.undo(edit self, mark: Mark) {
  require mark <= @trail.size

  while @trail.size > mark {
    change = @trail.pop() else never
    @sets[change.at] = change.before
  }
}
