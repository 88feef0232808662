import ./grid { Side }
import ./samples { forged }

test "a forged file passes, and each byte is counted for the readers that it matters to" {
  polyglot = check(forged())

  // The maze needs every byte, the jingle the first 71, and the route the header and the last 46.
  expect polyglot.route.steps() == 22
  expect polyglot.reader_counts
    == List.filled_by(86, at => u8(1 + Int(at < 71) + Int(at < 2 or at >= 40)))
}

test "a file that any one reader refuses is refused" {
  var file = forged()
  file[84] ^= 0x10
  expect check(file) fails maze.Flaw(_)

  file[84] ^= 0x01
  expect check(file) fails route.Flaw(_)

  file = forged()
  file[2] ^= 0x03
  expect check(file) fails jingle.Flaw(_)
}

test "a good maze and a good route are refused if the route crosses a wall" {
  // This moves a door that the route uses one cell to the right.
  var file = forged()
  file[76] ^= 0x10
  file[77] ^= 0x10
  expect check(file) fails Flaw.crosses_wall(19)
}

test "more than half of the bytes have to matter to more than one reader" {
  expect check_sharing([2, 1, 3]) succeeds
  expect check_sharing([1, 2, 2, 2]) succeeds
  expect check_sharing([1, 3, 3, 1]) fails Flaw.too_little_shared  // Just half isn't most.
  expect check_sharing([3, 1, 1]) fails Flaw.too_little_shared
  expect check_sharing([]) fails Flaw.too_little_shared
  expect "{Flaw.too_little_shared}" == "half of the bytes or more matter to only one reader"
}

test "no single flipped bit goes unnoticed past the header" {
  var file = forged()
  file[each(2..86)] ^= u8(1) << each(0..8)
  expect check(file) fails _
}

// A byte matters to a reader if flipping one of its bits makes it fail, or read something else.
fn count_reader<E>(edit counts: [u8], file: [u8], reads_the_same: fn([u8]) -> Bool fails E) {
  require counts.size == file.size

  var damaged = copy file
  for at, byte in file {
    for bit in 0..8 {
      damaged[at] = byte ^ (u8(1) << bit)
      if not (reads_the_same(damaged) catch _ { false }) {
        counts[at] += 1
        break
      }
    }

    damaged[at] = byte
  }
}

fn counts_by_flipping(file: [u8]) -> List<u8> {
  (the_maze, the_route, the_jingle) = (maze.read(file), route.read(file), jingle.read(file))
  var counts = List.filled(file.size, u8(0))
  count_reader(edit counts, file, other => maze.read(other) == the_maze)
  count_reader(edit counts, file, other => route.read(other) == the_route)
  count_reader(edit counts, file, other => jingle.read(other) == the_jingle)
  counts
}

expect check(forged()).reader_counts == counts_by_flipping(forged())

test "the bytes that a reader reads are those that matter" (width: Side, height: Side, seed: u64) {
  file = samples.forge(width, height, seed)
  expect check(file).reader_counts == counts_by_flipping(file)
}

test "a file is refused if it lacks any one thing that a sketch gives" {
  var wanted = check(forged()).whole_sketch()
  expect check_against(forged(), wanted) == check(forged())
  expect check_against(forged(), Sketch { width: 7, height: 7 }) succeeds

  match each(0..9) {
    0 => wanted.width = 8
    1 => wanted.height = 8
    2 => wanted.key = wanted.key.map(key => (key + 1) % 7)
    3 => wanted.bars.push(sketch.Bar {})
    4 => wanted.bars[1].chord = 0
    5 => wanted.bars[1].lead[each(0..8)] = 0
    6 => flip(edit wanted.squares[each(0..7)][each(0..7)].on_route)
    7 => flip(edit wanted.squares[each(0..7)][each(0..6)].door_right)
    else => flip(edit wanted.squares[each(0..6)][each(0..7)].door_below)
  }

  expect check_against(forged(), wanted) fails Flaw.misses_sketch
}

fn flip(edit mark: Bool?) { mark = mark == false }
