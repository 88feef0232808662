import ./pinning { allows, partly_pinned, pinned, succeeds_at }
import /src/samples { comb, comb_solution, with_route }

const comb_shape = Shape { width: 8, height: 7 }

fn narrow_for(steps: Size, edit domains: Domains) {
  var rules = RouteRules.new(comb_shape)
  rules.start(edit domains, steps)
  rules.narrow(edit domains)
}

fn accepts(file: [u8], steps: Size) -> Bool {
  var domains = pinned(file)
  succeeds_at(() => narrow_for(steps, edit domains))
}

test "a waypoint is kept within reach of both ends" {
  var domains = Domains.new()
  narrow_for(13, edit domains)
  expect domains.digits(column_byte(comb_shape, 2)) == 0b0000_0111
  expect domains.digits(column_byte(comb_shape, 12)) == 0b1100_0000
  expect domains.digits(column_byte(comb_shape, 12) - 1) == 0b0110_0000
}

test "a route that's too short, or has the wrong parity, is a contradiction" {
  var domains = Domains.new()
  expect narrow_for(each(11, 12, 14), edit domains) fails Contradiction { .. }
}

test "a wall steers the route, and the route opens a door" {
  var domains = Domains.new()
  domains.keep_faces(comb_shape.right_of(0, 0), ~doors)
  narrow_for(13, edit domains)
  expect domains.digits(column_byte(comb_shape, 1)) == 0b1
  expect domains.faces[comb_shape.below(0, 0)] == doors
}

test "a route that has more steps left than cells to take them in is a contradiction" {
  // Walls leave one corridor, of 14 cells, down the left side and along the bottom.
  var domains = Domains.new()
  for row in 0..6 { domains.keep_faces(comb_shape.right_of(0, row), ~doors) }

  for column in 1..8 { domains.keep_faces(comb_shape.below(column, 5), ~doors) }

  expect narrow_for(15, edit domains) fails Contradiction { .. }
}

test "a route that fits the bytes so far is never ruled out" (seed: u64) {
  file = with_route(comb(), comb_solution)
  var domains = partly_pinned(file, seed)
  narrow_for(13, edit domains)
  expect allows(domains, file)
}

test "with every byte chosen, only the true route is accepted" {
  expect accepts(with_route(comb(), comb_solution), 13)
  expect not accepts(with_route(comb(), "EEEEEEESSSSSS"), 13)    // It crosses a wall.
  expect not accepts(with_route(comb(), "SNEEEEESSSSSSEE"), 15)  // It comes back to a cell.
  expect not accepts(with_route(comb(), "EEEEESSSSSSE"), 12)     // It stops short.

  var file = with_route(comb(), comb_solution)
  file[each(71..99)] ^= u8(each(0x11, 0x12, 0x14, 0x18))
  expect not accepts(file, 13)
}
