const every_value: List<u8> = List.filled_by(256, value => u8(value))

fn members(set: ByteSet) -> List<u8> { every_value.filter(value => set.has(value)) }

test "it agrees with plain lists" (left: List<u8>, right: List<u8>) {
  a = matching(value => left.has(value))
  b = matching(value => right.has(value))
  sorted = every_value.filter(value => left.has(value))
  expect members(a) == sorted and a.size() == sorted.size and a.is_empty() == left.is_empty()
  expect members(a.intersection(b)) == sorted.filter(value => right.has(value))
  expect members(a.union(b)) == every_value.filter(value => left.has(value) or right.has(value))
  expect members(a.complement()) == every_value.filter(value => not left.has(value))
  expect a.overlaps(b) == left.any(value => right.has(value))
  for rank in 0..=sorted.size { expect a.nth(rank) == sorted.get(rank) }
  for digit in 0..16 {
    expect ((a.digits() >> digit) & 1 == 1) == left.any(value => value % 16 == digit)
  }
}

test "each value has its own bit and its digit" {
  value = u8(each(0..256))
  expect members(only(value)) == [value] and anything.nth(value) == value
  expect only(value).digits() == u16(1) << (value % 16)
  expect members(with_digits(only(value).digits())) == every_value.filter(v => v % 16 == value % 16)
}
