import random
import ./samples { route_file, walk }

const detour = "EESWSSSSSEEEEEE"

test "waypoints are read from the end of the file" {
  expect read(route_file(7, 6, walk(detour)))
    == Route { goal: Cell { column: 7, row: 6 }, cells: walk(detour) }
  expect route_file(7, 6, walk("ES")) == [7, 6, 1, 1, 0, 1, 0, 0]
}

test "high bits, and the bytes past the goal, aren't read" {
  file = route_file(7, 6, walk(detour))
  padded = concat([file[..2], "padding", file[2..]])
  expect read(padded.map(byte => byte | 0xb0)) == read(file)
}

test "each rule is enforced" {
  expect read([7]) fails :no_header
  expect read(route_file(5, 6, walk("EEEEESSSSSS"))) fails :goal_too_near
  expect read(route_file(6, 5, walk("EEEEEESSSSS"))) fails :goal_too_near
  expect read(route_file(7, 6, walk(detour)[1..])) fails :wrong_start
  expect read(route_file(7, 6, walk("EEEEEEEE"))) fails :strays(8)
  expect read(route_file(7, 6, walk("SSSSSSS"))) fails :strays(7)
  expect read(route_file(7, 6, walk("E") + walk(detour)[3..])) fails :jumps(2)
  expect read(route_file(7, 6, walk("ESWN"))) fails :revisits(4)
  expect read(route_file(7, 6, walk("EESWSSSSSEEEEE"))) fails :never_arrives
}

test "the header doesn't count as a waypoint" {
  file = route_file(7, 7, walk("EEEEEEESSSSSS"))
  expect read(file) fails :never_arrives
}

test "noise isn't a route, even with a good header and start" (seed: u64) {
  var rng = random.new(seed)
  expect read(concat([[11, 11], rng.bytes(262), [0, 0]])) fails _
}
