import ./samples { forged }

test "a forged file passes, and each byte is counted for the readers that it matters to" {
  polyglot = check(forged())

  // The maze needs every byte, the jingle the first 71, and the route the header and the last 46.
  expect polyglot.route.steps() == 22
  expect polyglot.reader_counts
    == List.filled_by(86, at => 1 + Int(at < 71) + Int(at < 2 or at >= 40))
}

test "a file that any one reader refuses is refused" {
  var file = forged()
  file[84] ^= 0x10
  expect check(file) fails maze.Flaw(_)

  file[84] ^= 0x01
  expect check(file) fails route.Flaw(_)

  file = forged()
  file[2] ^= 0x03
  expect check(file) fails jingle.Flaw(_)
}

test "a good maze and a good route are refused if the route crosses a wall" {
  // This moves a door that the route uses one cell to the right.
  var file = forged()
  file[76] ^= 0x10
  file[77] ^= 0x10
  expect check(file) fails Flaw.crosses_wall(19)
}

test "no single flipped bit goes unnoticed past the header" {
  var file = forged()
  file[each(2..86)] ^= u8(1) << each(0..8)
  expect check(file) fails _
}
