// A set of byte values, kept as what the formats can tell of them.
//
// Every rule is about a byte's digit, its parity or its remainder. So whatever the rules leave is
// the values that have one of some faces and one of some remainders, and that takes 6 bytes.
must not panic

// A set of digits, which are a byte's low four bits, with a bit for each.
pub type Digits = u16

// A value's face is its digit, plus 16 if its high four bits have an odd number of 1s. That gives
// its parity too. This is a set of faces, with a bit for each.
pub type Faces = u32

// Bits 0 to 8 are the remainders by 9, and bits 9 to 13 are those by 5. A value needs only one of
// its two bits, so all the rules about a byte have to use the same kind.
pub type Remainders = u16 where it <= any_remainder

pub const remainder_bits = 14
pub const any_remainder = (1 << remainder_bits) - 1

// A set is tight if each of its faces and remainders is that of a value in it.
pub data ByteSet { faces: Faces = u32.max_value(), remainders: Remainders = any_remainder }

pub const anything = ByteSet {}

// The faces of the values that have an even number of 1 bits.
pub const even_faces: Faces = 0x6996_9669

claim every value: u8 {
  (face_of(value) & even_faces != 0) == (value.count_ones() % 2 == 0)
}

fn face_of(value: u8) -> Faces {
  u32(1) << (Int(value % 16) + 16 * ((value / 16).count_ones() % 2))
}

pub fn remainders_of(value: u8) -> Remainders {
  (u16(1) << (value % 9)) | (u16(512) << (value % 5))
}

// Whether each of the first set's remainders is in the second.
pub inline fn is_within(some_of: u16, all_of: u16) -> Bool { some_of & ~all_of == 0 }

pub fn faces_with(digits: Digits) -> Faces {
  claim every value: u8 {
    (face_of(value) & result != 0) == ((digits >> (value % 16)) & 1 == 1)
  }

  u32(digits) * 0x1_0001
}

pub fn digits_of(faces: Faces) -> Digits {
  claim every digit in 0..16 {
    ((result >> digit) & 1 == 1) == (faces & faces_with(u16(1) << digit) != 0)
  }

  u16.wrap(faces | (faces >> 16))
}

pub fn ByteSet.has(self, value: u8) -> Bool {
  @faces & face_of(value) != 0 and @remainders & remainders_of(value) != 0
}

// Returns a tight set's values that have one of the faces, as a tight set.
pub inline fn ByteSet.with_faces(self, allowed: Faces) -> ByteSet {
  claim every value: u8 {
    result.has(value) == (@has(value) and face_of(value) & allowed != 0)
  }

  faces = @faces & allowed
  possible = remainders_by_faces[0][faces & 0xff]
    | remainders_by_faces[1][(faces >> 8) & 0xff]
    | remainders_by_faces[2][(faces >> 16) & 0xff]
    | remainders_by_faces[3][faces >> 24]
  ByteSet { faces, remainders: @remainders & possible }
}

// Returns a tight set's values that have one of the remainders, as a tight set.
pub inline fn ByteSet.with_remainders(self, allowed: u16) -> ByteSet {
  claim every value: u8 {
    result.has(value) == (@has(value) and remainders_of(value) & @remainders & allowed != 0)
  }

  remainders = @remainders & allowed
  possible = faces_by_remainders[0][remainders & 0x7f] | faces_by_remainders[1][remainders >> 7]
  ByteSet { faces: @faces & possible, remainders }
}

// A set's values, as 256 bits. The value v is bit v % 64 of word v / 64.
pub type Values { words: [u64; 4] }

pub inline fn ByteSet.values(self) -> Values {
  // The high digits 0 to 3 have an even, an odd, an odd and an even number of 1s, and so have 12
  // to 15. For the two words between, it's the other way around.
  outer = u64(@faces) | (u64(@faces.rotate_left(16)) << 32)
  inner = outer.rotate_left(32)
  var words = [outer, inner, inner, outer]
  for i in 0..4 {
    words[i] &= values_by_remainders[0][@remainders & 31][i]
      | values_by_remainders[1][(@remainders >> 5) & 31][i]
      | values_by_remainders[2][@remainders >> 10][i]
  }

  Values { words }
}

pub inline fn Values.size(self) -> Int {
  @words[0].count_ones() + @words[1].count_ones() + @words[2].count_ones() + @words[3].count_ones()
}

// Returns the value that has this many below it. It halves the range eight times, with no branch.
pub inline fn Values.nth(self, rank: Int) -> u8 {
  require 0 <= rank < @size()

  in_low_half = @words[0].count_ones() + @words[1].count_ones()
  half = Int(rank >= in_low_half)
  var left = rank - in_low_half * half
  in_low_word = @words[2 * half].count_ones()
  quarter = Int(left >= in_low_word)
  left -= in_low_word * quarter

  word = @words[2 * half + quarter]
  var bit = 0
  for width in [32, 16, 8, 4, 2, 1] {
    bit |= width * Int((word & ((u64(1) << (bit | width)) - 1)).count_ones() <= left)
  }

  u8(128 * half + 64 * quarter + bit)
}

// Each table is indexed by a piece of a set, and then by that piece's bits.
const remainders_by_faces: [[u16; 256]; 4] = tabulate_remainders()
const faces_by_remainders: [[Faces; 128]; 2] = tabulate_faces()
const values_by_remainders: [[[u64; 4]; 32]; 3] = tabulate_values()

fn tabulate_remainders() -> [[u16; 256]; 4] {
  var found = [[u16(0); 256]; 4]
  for piece in 0..4 {
    for bits in 0..256 {
      set = ByteSet { faces: u32(bits) << (8 * piece) }
      for value in 0..256 {
        if set.has(u8(value)) { found[piece][bits] |= remainders_of(u8(value)) }
      }
    }
  }

  found
}

fn tabulate_faces() -> [[Faces; 128]; 2] {
  var found = [[u32(0); 128]; 2]
  for piece in 0..2 {
    for bits in 0..128 {
      for value in 0..256 {
        if Int(remainders_of(u8(value)) >> (7 * piece)) & bits != 0 {
          found[piece][bits] |= face_of(u8(value))
        }
      }
    }
  }

  found
}

fn tabulate_values() -> [[[u64; 4]; 32]; 3] {
  var found = [[[u64(0); 4]; 32]; 3]
  for piece in 0..3 {
    for bits in 0..32 {
      for value in 0..256 {
        if Int(remainders_of(u8(value)) >> (5 * piece)) & bits != 0 {
          found[piece][bits][value / 64] |= u64(1) << (value % 64)
        }
      }
    }
  }

  found
}
