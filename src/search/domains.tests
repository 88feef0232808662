type Position = Int where 0 <= it < 3
type Step = narrow(Position, digits: u16) | choose | undo

test "undo restores what a full copy would" (steps: List<Step>) {
  var domains = Domains.new(3), model = List.filled(3, byte_set.anything)
  var copies = List<(Mark, List<ByteSet>)>()
  for step in steps {
    match step {
      :narrow(at, digits) => {
        allowed = byte_set.with_digits(digits)
        if model[at].overlaps(allowed) {
          domains.narrow(at, allowed)
          model[at] = model[at].intersection(allowed)
        } else {
          expect domains.narrow(at, allowed) fails Contradiction {}
        }
      }
      :choose => copies.push((domains.mark(), model))
      :undo => if copies.pop() is some((mark, sets)) {
        domains.undo(mark)
        model = sets
      }
    }

    expect domains.sets == model
  }
}

test "the trail holds only what changed, however large the file" {
  var domains = Domains.new(10_000)
  domains.narrow(7, byte_set.with_digits(0b11))
  domains.narrow(7, byte_set.with_digits(0b111))
  domains.narrow(9, byte_set.anything)
  domains.narrow(8, byte_set.only(1))
  expect domains.mark() == 2 and domains.narrowed_after(0) == 7 and domains.narrowed_after(1) == 8
}
