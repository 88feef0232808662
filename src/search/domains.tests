type Few = Int where 0 <= it < 3
type Step = digits(Few, u16) | remainders(Few, u8) | choose | undo

test "undo restores what a full copy would" (steps: List<Step>) {
  var domains = Domains.new(), model = List.filled(3, byte_set.anything)
  var copies = List<(Mark, List<ByteSet>)>()
  for step in steps {
    match step {
      :digits(at, digits) => {
        allowed = byte_set.faces_with(digits)
        if model[at].with_faces(allowed).values().size() > 0 {
          domains.keep_faces(at, allowed)
          model[at] = model[at].with_faces(allowed)
        } else {
          expect domains.keep_faces(at, allowed) fails Contradiction { emptied: some(_) }
        }
      }
      :remainders(at, allowed) => if model[at].with_remainders(allowed).values().size() > 0 {
        domains.keep_remainders(at, allowed)
        model[at] = model[at].with_remainders(allowed)
      } else {
        expect domains.keep_remainders(at, allowed) fails Contradiction { emptied: some(_) }
      }
      :choose => copies.push((domains.mark(), model))
      :undo => if copies.pop() is some((mark, sets)) {
        domains.undo(mark)
        model = sets
      }
    }

    expect List.filled_by(3, at => domains.set(at)) == model
  }
}

test "the trail holds only what changed, however large the file" {
  var domains = Domains.new()
  domains.keep_faces(7, byte_set.faces_with(0b11))
  domains.keep_faces(7, byte_set.faces_with(0b111))
  domains.keep_remainders(9, byte_set.any_remainder)
  domains.keep_remainders(capacity - 1, 0b10)
  expect domains.trail.map(change => change.at) == [7, capacity - 1]
}
