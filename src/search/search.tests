import codec
import /src/grid { Side }
import /src/jingle
import /src/maze
import /src/polyglot
import /src/route
import ./pinning { allows, partly_pinned, pinned, succeeds_at }
import ./plain/search as plain
import ./plain/shape as plain_shape
import /src/samples
import /src/sketch { Bar, blank_squares }
import /src/sketches

const dozen = Sketch { width: 12, height: 12 }

test "what it finds opens in all three readers" (width: Side, height: Side, seed: u64) {
  file = samples.forge(width, height, seed)
  drawn = maze.read(file)
  expect drawn.width == width and drawn.height == height
  expect route.read(file).goal == drawn.exit()
  expect jingle.read(file).bars.size >= 2
  expect 2 * polyglot.check(file).bytes_shared_by(2) > file.size
}

// Returns the file, if there is one, and the choices, contradictions and attempts that it took.
fn outcome(sketch: Sketch, seed: u64, budget: Size, tempo: Tempo? = none) -> (List<u8>?, [Int; 3]) {
  found = find(sketch, seed, budget, tempo) catch e {
    return (none, [e.effort.choices, e.effort.contradictions, e.effort.attempts])
  }

  (found.file, [found.effort.choices, found.effort.contradictions, found.effort.attempts])
}

fn plain_outcome(
  sketch: Sketch,
  seed: u64,
  budget: Size,
  tempo: Tempo? = none,
) -> (List<u8>?, [Int; 3]) {
  found = plain.find(sketch, seed, budget, tempo) catch e {
    return (none, [e.effort.choices, e.effort.contradictions, e.effort.attempts])
  }

  (found.file, [found.effort.choices, found.effort.contradictions, found.effort.attempts])
}

test "it does just what the plain search does" (shape: Shape, seed: u64, short_budget: u8) {
  set_time_limit(120s)
  blank = Sketch { width: shape.width, height: shape.height }
  for budget in [Int(short_budget), 100_000] {
    expect outcome(blank, seed, budget) == plain_outcome(blank, seed, budget)
  }
}

test "it does so on a puzzle maker's batch too" {
  (side, seed) = if each(true, false) { (12, each(1..=10)) } else { (16, each(2, 3, 12, 17)) }
  blank = Sketch { width: side, height: side }
  expect outcome(blank, u64(seed), 100_000) == plain_outcome(blank, u64(seed), 100_000)
}

test "a seed still gives the file that it always has" {
  hex = """
    f64691a677e17b0c65361a8951aba33e7ecff62851bba88fabcd1a8e5ce81f7441cd1d1cee88c1480686a6
    4596f45504c525e5c6947664757474743384825552d6f2a64185c1b44163b19342627252f1f2c0e1d0a0c0
    """
  (file, effort) = outcome(Sketch { width: 7, height: 7 }, 1, 100_000)
  expect file == codec.from_hex(hex.replace("\n", ""))
  expect effort[..2] == [69, 0]
}

// Returns a search for files of the same size as a good one.
fn search_like(file: [u8]) -> Search {
  drawn = maze.read(file)
  Search.new(Sketch { width: drawn.width, height: drawn.height }, 0, 0)
}

test "the three sets of rules together never rule out a good file" (side: Side, seed: u64) {
  file = samples.forge(side, side, seed)
  var search = search_like(file)
  search.domains = partly_pinned(file, seed)
  search.open()
  search.start(route.read(file).steps())
  expect allows(search.domains, file)
}

test "the rules and the readers agree on which changes to a byte spoil a file" {
  seed = u64(each(0..4))
  good = samples.forge(12, 12, seed)
  steps = route.read(good).steps()
  var search = search_like(good), rng = random.new(seed)
  for at in 2..good.size {
    // The parity is kept, since a moved wall would hide what the route and the jingle say.
    var file = copy good
    file[at] ^= u8(rng.below(256))
    if (file[at] ^ good[at]).count_ones() % 2 == 1 { file[at] ^= 0x80 }

    search.maze.restart()
    search.domains = pinned(file)
    expect succeeds_at(() => {
      search.open()
      search.start(steps)
    }) == succeeds_at(() => { _ = polyglot.check(file) })
  }
}

test "a seed repeats its file, and another seed gives another" {
  expect find(dozen, 1, 100_000) == find(dozen, 1, 100_000)
  expect find(dozen, 1, 100_000).file != find(dozen, 2, 100_000).file
}

test "it recovers from contradictions, and from attempts that are doomed" {
  efforts = List
    .filled_by(10, seed => seed)
    .map(seed => find(Sketch { width: 16, height: 16 }, u64(seed), 100_000).effort)
  expect efforts.any(effort => effort.attempts == 1 and effort.contradictions > 0)
  expect efforts.any(effort => effort.attempts > 1)
}

test "it makes as many choices as its budget allows, and no more" (seed: u64) {
  found = find(dozen, seed, 100_000)
  needed = found.effort.choices
  expect find(dozen, seed, needed) == found
  for budget in [0, needed - 1] {
    _ = find(dozen, seed, budget) catch e {
      expect e.effort.choices == budget
      continue
    }

    panic("it overspent")
  }
}

// Doors that are chosen one by one leave over a quarter of the cells as dead ends.
test "false paths are long, so there are few dead ends" {
  plain_dozen = plain_shape.Shape { width: 12, height: 12 }
  var dead_ends = 0
  for seed in 0..10 {
    drawn = maze.read(samples.forge(12, 12, u64(seed)))
    for number in 0..144 {
      cell = grid.Cell { column: number % 12, row: number / 12 }
      dead_ends += Int(plain_dozen.neighbors(cell).count(next => drawn.has_door(cell, next)) == 1)
    }
  }

  expect dead_ends < 10 * 144 / 5
}

test "a file has the key that's asked for, at every width" {
  sketch = Sketch { width: each(7..=16), height: 7, key: each(0..7) }
  sketches.expect_met(sketch, find(sketch, 1, 100_000).file)
}

test "a file has the tempo that's asked for, and is otherwise the seed's own" (
  shape: Shape,
  seed: u64,
) {
  for sketch in [Sketch { width: shape.width, height: shape.height }, sketches.monogram()] {
    var expected = find(sketch, seed, 100_000)
    expected.file[1] ^= u8(seed % 16) << 4  // The high digit is the tempo's alone.
    tempo = polyglot.check(expected.file).jingle.tempo
    expect find(sketch, seed, 100_000, tempo) == expected
  }
}

test "it does just what the plain search does with a tempo" {
  (sketch, tempo) = each((dozen, 122), (sketches.monogram(), 181))
  expect outcome(sketch, 1, 100_000, tempo) == plain_outcome(sketch, 1, 100_000, tempo)
}

test "a file has all that the monogram asks for" (seed: u64) {
  _ = route_steps(sketches.monogram(), seed)
}

test "it does just what the plain search does with a sketch" (seed: u64) {
  set_time_limit(120s)
  var rng = random.new(seed)
  whole = sketches.forged(8, 7, seed)
  for sketch in [
    sketches.monogram(),
    Sketch { width: 8, height: 7, bars: whole.bars },
    sketches.faded(whole, edit rng),
    sketches.clues(7, edit rng),
    sketches.patch(sketches.random_maze(8, edit rng), 4, edit rng),
  ] {
    expect outcome(sketch, seed, 300) == plain_outcome(sketch, seed, 300)
  }
}

test "bars that ask for nothing leave a seed's file as it was" (seed: u64) {
  blank_bars = Sketch { ..dozen, bars: List.filled(7, Bar {}) }
  expect find(blank_bars, seed, 100_000) == find(dozen, seed, 100_000)
}

// Expects to find a file that meets the sketch on the default budget, and returns its route's
// length.
fn route_steps(sketch: Sketch, seed: u64) -> Int {
  file = find(sketch, seed, 100_000).file
  sketches.expect_met(sketch, file)
  route.read(file).steps()
}

test "a file's own sketch is found, whole or without its bars or its grid" (
  shape: Shape,
  first_seed: u64,
  seed: u64,
) {
  whole = sketches.forged(shape.width, shape.height, first_seed)
  _ = route_steps(whole, seed)
  _ = route_steps(Sketch { ..whole, bars: [] }, seed)
  _ = route_steps(Sketch { ..whole, squares: blank_squares }, seed)
}

test "doors along the top and down the right side get the shortest route" (seed: u64) {
  expect route_steps(sketches.along_the_edge(12), seed) == 22
}

test "a route is short if the sketch leaves it several ways, but no long one" {
  var sketch = sketches.along_the_edge(7)
  sketch.squares[0][0].door_right = none
  for row in 2..7 { sketch.squares[row][0].on_route = false }
  for column in 2..6 { sketch.squares[1][column].on_route = false }
  sketch.squares[2][1].on_route = false
  expect route_steps(sketch, 1) is 12 | 14
}

test "a route is of the usual length if the sketch leaves room" (seed: u64) {
  var sketch = Sketch { ..dozen, bars: sketches.monogram().bars }
  expect 50 <= route_steps(sketch, seed) <= 72
  sketch.squares[3][8].on_route = true
  sketch.squares[5][5].door_right = false
  expect 50 <= route_steps(sketch, seed) <= 72
}

test "patches of mazes are found, and so are three cells on the route and three off" {
  set_time_limit(120s)
  seed = u64(each(0..40))
  var rng = random.new(seed)
  maze_sketch = sketches.random_maze(12, edit rng)
  _ = route_steps(sketches.patch(maze_sketch, 5, edit rng), seed)
  _ = route_steps(sketches.clues(12, edit rng), seed)
}

test "a file's own sketch is found with half of its marks left out" {
  set_time_limit(120s)
  seed = u64(each(0..10))
  var rng = random.new(seed)
  whole = sketches.forged(10, 10, seed)
  _ = route_steps(sketches.faded(whole, edit rng), seed)
}

test "a search for a sketch keeps to its budget, which doesn't change its file" (seed: u64) {
  found = find(sketches.monogram(), seed, 100_000)
  expect find(sketches.monogram(), seed, found.effort.choices) == found
  for budget in [0, 1, 5, found.effort.choices - 1] {
    (file, effort) = outcome(sketches.monogram(), seed, budget)
    expect file is none and effort[0] == budget
  }
}

test "a sketch that no route fits runs out of budget" {
  var sketch = sketches.along_the_edge(7)
  match each(0..4) {
    0 => sketch.squares[3][3].on_route = true
    1 => sketch.squares[0][3].on_route = false
    2 => sketch.squares[0][0].on_route = false
    else => sketch.squares[6][6].on_route = false
  }

  expect find(sketch, 1, 500) fails OutOfBudget { .. }
}
