import random
import ./samples

fn cell(column: Int, row: Int) -> Cell { Cell { column, row } }

test "a maze has the size and the doors that its bytes give" {
  maze = read(samples.comb())
  expect maze.width == 8 and maze.height == 7 and maze.exit() == cell(7, 6)
  expect maze.has_door(cell(0, 0), cell(1, 0)) and maze.has_door(cell(0, 1), cell(0, 0))
  expect maze.has_door(cell(7, 6), cell(6, 6))
  expect not maze.has_door(cell(0, 1), cell(1, 1)) and not maze.has_door(cell(7, 5), cell(7, 6))
}

test "no door leads out of the maze, or to a cell that isn't a neighbor" {
  maze = read(samples.comb())
  for to in [cell(8, 0), cell(7, 0), cell(5, 0), cell(6, 1), cell(0, 1)] {
    expect not maze.has_door(cell(7, 0), to)
  }
}

test "only the header's digits and the other bytes' parity count" {
  file = samples.comb()
  disguised = concat([[file[0] | 0xa0, file[1] | 0x70], file[2..].map(byte => byte ^ 0b1101_0111)])
  expect read(disguised) == read(file)
}

test "a bad header or size is refused" {
  expect read([7]) fails :no_header
  expect read([5, 6]) fails :too_small
  expect read([6, 5]) fails :too_small
  expect read(samples.comb()[..98]) fails :wrong_size(99)
  expect read(samples.comb() + [0]) fails :wrong_size(99)
}

test "one more wall cuts a cell off, and one more door makes a loop" {
  var file = samples.comb()
  at = each(2..99)
  file[at] ^= 0x10
  if samples.comb()[at] == 0 {
    expect read(file) fails :cut_off(_)
  } else {
    expect read(file) fails :has_loop
  }
}

test "the right number of doors isn't enough" {
  var file = samples.comb()
  file.swap(17, 98)
  expect read(file) fails :cut_off(Cell { column: 7, row: 6 })
}

test "noise isn't a maze, even with a good header" (seed: u64) {
  var rng = random.new(seed)
  expect read(concat([[11, 11], rng.bytes(264)])) fails _
}
