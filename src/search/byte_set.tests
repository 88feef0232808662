const every_value: List<u8> = List.filled_by(256, value => u8(value))

fn members(set: ByteSet) -> List<u8> { every_value.filter(value => set.has(value)) }

// A set is narrowed by one kind of remainder, and the test tries both.
type Step = digits(Digits) | parity(Bool) | remainders(u16)

test "it agrees with a plain list, and stays tight" (steps: List<Step>, is_by_five: Bool) {
  (modulus, first_bit) = if is_by_five { (u8(5), u8(9)) } else { (u8(9), u8(0)) }
  own_bits = ((u16(1) << modulus) - 1) << first_bit
  var set = anything.with_remainders(own_bits), model = copy every_value
  for step in steps {
    match step {
      :digits(digits) => {
        set = set.with_faces(faces_with(digits))
        model.retain(value => (digits >> (value % 16)) & 1 == 1)
      }
      :parity(is_even) => {
        set = set.with_faces(if is_even { even_faces } else { ~even_faces })
        model.retain(value => (value.count_ones() % 2 == 0) == is_even)
      }
      :remainders(bits) => {
        set = set.with_remainders(bits <<% first_bit)
        model.retain(value => (bits >> (value % modulus)) & 1 == 1)
      }
    }

    var tight = ByteSet { faces: 0, remainders: 0 }
    for value in model {
      tight.faces |= face_of(value)
      tight.remainders |= remainders_of(value) & own_bits
    }

    expect members(set) == model and set == tight
    for digit in 0..16 {
      expect ((digits_of(set.faces) >> digit) & 1 == 1) == model.any(value => value % 16 == digit)
    }
  }
}

test "a set's values are counted and ranked in order" (set: ByteSet) {
  expect set.values().size() == members(set).size
  for rank, value in members(set) { expect set.values().nth(rank) == value }
}

test "each value has its own rank, its digit and its parity" {
  value = u8(each(0..256))
  expect anything.values().nth(value) == value
  expect digits_of(face_of(value)) == u16(1) << (value % 16)
  expect (face_of(value) & even_faces != 0) == (value.count_ones() % 2 == 0)
}
