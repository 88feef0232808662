// A set of byte values, as 256 bits.

// The value v is bit v % 64 of word v / 64. So each 16 bits hold one value of each digit, which is
// a byte's low four bits, and a word holds four such lanes.
pub type ByteSet { words: [u64; 4] }

ByteSet is Equal

// A set of digits, with a bit for each.
pub type Digits = u16

pub const nothing = ByteSet { words: [0; 4] }
pub const anything = ByteSet { words: [u64.max_value(); 4] }

pub fn matching(is_member: fn(u8) -> Bool) -> ByteSet {
  var set = nothing
  for value in 0..256 {
    if is_member(u8(value)) { set = set.union(only(u8(value))) }
  }

  set
}

pub fn only(value: u8) -> ByteSet {
  var words = [u64(0); 4]
  words[value / 64] = u64(1) << (value % 64)
  ByteSet { words }
}

pub fn with_digits(digits: Digits) -> ByteSet {
  ByteSet { words: [u64(digits) * 0x0001_0001_0001_0001; 4] }
}

pub fn ByteSet.has(self, value: u8) -> Bool { (@words[value / 64] >> (value % 64)) & 1 == 1 }

pub fn ByteSet.is_empty(self) -> Bool { (@words[0] | @words[1] | @words[2] | @words[3]) == 0 }

pub fn ByteSet.size(self) -> Int { @words.sum(word => word.count_ones()) }

pub fn ByteSet.overlaps(self, other: ByteSet) -> Bool { not @intersection(other).is_empty() }

pub fn ByteSet.intersection(self, other: ByteSet) -> ByteSet {
  var words = @words
  for i in 0..4 { words[i] &= other.words[i] }
  ByteSet { words }
}

pub fn ByteSet.union(self, other: ByteSet) -> ByteSet {
  var words = @words
  for i in 0..4 { words[i] |= other.words[i] }
  ByteSet { words }
}

pub fn ByteSet.complement(self) -> ByteSet {
  var words = @words
  for i in 0..4 { words[i] = ~words[i] }
  ByteSet { words }
}

// Returns the digits of the set's values, by folding its sixteen lanes into one.
pub fn ByteSet.digits(self) -> Digits {
  var lanes = @words[0] | @words[1] | @words[2] | @words[3]
  lanes |= lanes >> 32
  u16.wrap(lanes | (lanes >> 16))
}

// Returns the value that has this many below it in the set.
pub fn ByteSet.nth(self, rank: Size) -> u8? {
  var left: Size = rank
  for i, word in @words {
    var rest = word
    while rest != 0 {
      if left == 0 { return u8(64 * i + rest.trailing_zeros()) }
      left -= 1
      rest &= rest - 1  // This clears the lowest bit that's set.
    }
  }

  none
}
