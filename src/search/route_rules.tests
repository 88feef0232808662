import random { Rng }
import ./byte_set { Faces }
import ./pinning { allows, partly_pinned, pinned, succeeds_at }
import ./plain/byte_set as plain_set
import ./plain/domains as plain_domains
import ./plain/route_rules as plain_rules
import ./plain/shape as plain_shape
import /src/samples { comb, comb_solution, with_route }

const comb_shape = Shape { width: 8, height: 7 }

fn narrow_for(steps: Size, edit domains: Domains) {
  var rules = RouteRules.new(comb_shape)
  rules.start(edit domains, steps)
  rules.narrow(edit domains)
}

fn accepts(file: [u8], steps: Size) -> Bool {
  var domains = pinned(file)
  succeeds_at(() => narrow_for(steps, edit domains))
}

test "a waypoint is kept within reach of both ends" {
  var domains = Domains.new()
  narrow_for(13, edit domains)
  expect domains.digits(column_byte(comb_shape, 2)) == 0b0000_0111
  expect domains.digits(column_byte(comb_shape, 12)) == 0b1100_0000
  expect domains.digits(column_byte(comb_shape, 12) - 1) == 0b0110_0000
}

test "a route that's too short, or has the wrong parity, is a contradiction" {
  var domains = Domains.new()
  expect narrow_for(each(11, 12, 14), edit domains) fails Contradiction { .. }
}

test "a wall steers the route, and the route opens a door" {
  var domains = Domains.new()
  domains.keep_faces(comb_shape.right_of(0, 0), ~doors)
  narrow_for(13, edit domains)
  expect domains.digits(column_byte(comb_shape, 1)) == 0b1
  expect domains.faces[comb_shape.below(0, 0)] == doors
}

test "a route that has more steps left than cells to take them in is a contradiction" {
  // Walls leave one corridor, of 14 cells, down the left side and along the bottom.
  var domains = Domains.new()
  for row in 0..6 { domains.keep_faces(comb_shape.right_of(0, row), ~doors) }

  for column in 1..8 { domains.keep_faces(comb_shape.below(column, 5), ~doors) }

  expect narrow_for(15, edit domains) fails Contradiction { .. }
}

test "a route that fits the bytes so far is never ruled out" (seed: u64) {
  file = with_route(comb(), comb_solution)
  var domains = partly_pinned(file, seed)
  narrow_for(13, edit domains)
  expect allows(domains, file)
}

test "with every byte chosen, only the true route is accepted" {
  expect accepts(with_route(comb(), comb_solution), 13)
  expect not accepts(with_route(comb(), "EEEEEEESSSSSS"), 13)    // It crosses a wall.
  expect not accepts(with_route(comb(), "SNEEEEESSSSSSEE"), 15)  // It comes back to a cell.
  expect not accepts(with_route(comb(), "EEEEESSSSSSE"), 12)     // It stops short.

  var file = with_route(comb(), comb_solution)
  file[each(71..99)] ^= u8(each(0x11, 0x12, 0x14, 0x18))
  expect not accepts(file, 13)
}

// The rules, beside the plain ones, which keep nothing from one call to the next.
type SideBySide {
  shape: Shape,
  rules: RouteRules,
  domains: Domains,
  plain: plain_rules.RouteRules,
  model: plain_domains.Domains,
  marks: List<(Mark, Mark)> = [],
}

fn SideBySide.new(shape: Shape) -> SideBySide {
  SideBySide {
    shape,
    rules: RouteRules.new(shape),
    domains: Domains.new(),
    plain: plain_rules.RouteRules.new(same_shape(shape), 1),
    model: plain_domains.Domains.new(shape.file_size()),
  }
}

fn same_shape(shape: Shape) -> plain_shape.Shape {
  plain_shape.Shape { width: shape.width, height: shape.height }
}

// Begins a route of any length that the shape has room for, with the rules that the last one used.
fn SideBySide.restart(edit self, edit rng: Rng) {
  shortest = @shape.width + @shape.height - 2
  steps = shortest + 2 * rng.below((@shape.cell_count() / 2 - shortest) / 2 + 1)
  @marks.clear()
  @domains.restart_from(Domains.new())
  @rules.start(edit @domains, steps)
  @model.undo(0)
  @plain = plain_rules.RouteRules.new(same_shape(@shape), steps)
  expect @settle()
}

// Narrows both sides until nothing changes. Returns false on a contradiction, which both must find.
fn SideBySide.settle(edit self) -> Bool {
  holds = succeeds_at(() => {
    @rules.walk(edit @domains)
    loop {
      mark = @domains.mark()
      @rules.narrow(edit @domains)
      if @domains.mark() == mark { break }
    }
  })

  expect holds == succeeds_at(() => {
    loop {
      mark = @model.mark()
      @plain.narrow(edit @model)
      if @model.mark() == mark { break }
    }
  })

  holds
}

// This and the next make a choice, and return false on a contradiction.
fn SideBySide.choose_faces(edit self, at: Int, faces: Faces, values: plain_set.ByteSet) -> Bool {
  // As in the search, an answer rules out some of a byte's values, and not all of them.
  if @domains.faces[at] & faces == 0 or @domains.faces[at] & ~faces == 0 { return true }
  @marks.push((@domains.mark(), @model.mark()))
  @domains.keep_faces(at, faces)
  @model.narrow(at, values)
  @settle()
}

// A byte that has one remainder has so few values that its digit may make it a wall.
fn SideBySide.choose_remainder(edit self, at: Int, remainder: Int) -> Bool {
  bit = u16(1) << remainder
  if @domains.remainders[at] & bit == 0 or @domains.remainders[at] == bit { return true }
  @marks.push((@domains.mark(), @model.mark()))
  @domains.keep_remainders(at, bit)
  @model.narrow(at, plain_set.matching(value => value % 9 == remainder))
  @settle()
}

fn SideBySide.choose(edit self, edit rng: Rng) -> Bool {
  waypoint = if rng.chance(0.3) { @rules.path.size } else { rng.below(@rules.steps) }
  at = column_byte(@shape, waypoint) - rng.below(2)
  digits = u16.wrap(rng.next())
  match rng.below(3) {
    0 => @choose_faces(at, byte_set.faces_with(digits), plain_set.with_digits(digits))
    1 => @choose_remainder(at, rng.below(9))
    else => @choose_faces(rng.between(2, @shape.file_size() - 1), ~doors, plain_shape.walls)
  }
}

fn SideBySide.undo(edit self) {
  (mark, model_mark) = @marks.pop() else return
  @domains.undo(mark)
  @rules.undo(@domains)
  @model.undo(model_mark)
}

fn SideBySide.expect_same_sets(self) {
  for at, set in @model.sets {
    expect @domains.digits(at) == set.digits()
    expect (@domains.faces[at] & doors != 0) == set.overlaps(plain_shape.doors)
    expect (@domains.faces[at] & ~doors != 0) == set.overlaps(plain_shape.walls)
  }
}

fn expect_same_throughout(shape: Shape, seed: u64) {
  var both = SideBySide.new(shape), rng = random.new(seed)
  for _ in 0..3 {
    both.restart(edit rng)
    for _ in 0..150 {
      if not both.choose(edit rng) { both.undo() }
      while rng.chance(0.1) { both.undo() }
      both.expect_same_sets()
    }
  }
}

test "through choices, undos and restarts, it settles what the plain rules do" (
  shape: Shape,
  seed: u64,
) {
  set_time_limit(120s)
  expect_same_throughout(shape, seed)
}

test "it does so when a door settles a waypoint that's out of reach of the one before" {
  expect_same_throughout(Shape { width: 10, height: 9 }, 27)
}
