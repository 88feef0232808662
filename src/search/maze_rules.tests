import /src/maze
import ./pinning { allows, partly_pinned, pinned, pinned_where, succeeds_at }
import /src/samples

const comb_shape = Shape { width: 8, height: 7 }

test "a boundary that would close a loop becomes a wall" {
  at = comb_shape.right_of(0, 1)
  around = [comb_shape.right_of(0, 0), comb_shape.below(0, 0), comb_shape.below(1, 0)]
  var domains = pinned_where(samples.comb(), other => around.has(other))
  mark = domains.mark()
  MazeRules.new(comb_shape).narrow(edit domains)
  expect domains.faces[at] == walls and domains.mark() == mark + 1
}

test "the last way into a cell becomes a door" {
  var domains = pinned_where(samples.comb(), at => at == comb_shape.below(7, 5))
  mark = domains.mark()
  MazeRules.new(comb_shape).narrow(edit domains)
  expect domains.faces[comb_shape.right_of(6, 6)] == doors and domains.mark() == mark + 1
}

test "a maze that fits the bytes so far is never ruled out" (seed: u64) {
  var domains = partly_pinned(samples.comb(), seed)
  MazeRules.new(comb_shape).narrow(edit domains)
  expect allows(domains, samples.comb())
}

test "with every byte chosen, the rules agree with the reader" {
  rules = MazeRules.new(comb_shape)
  first = each(2..99)
  for second in first..99 {
    var file = samples.comb()
    file[first] ^= 1
    if second != first { file[second] ^= 1 }
    var domains = pinned(file)
    expect succeeds_at(() => rules.narrow(edit domains))
      == succeeds_at(() => { _ = maze.read(file) })
  }
}
