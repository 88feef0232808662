import random
import /src/maze
import ./pinning { allows, partly_pinned, pinned, pinned_where, succeeds_at }
import ./plain/domains as plain_domains
import ./plain/maze_rules as plain_rules
import ./plain/shape as plain_shape
import /src/samples

const comb_shape = Shape { width: 8, height: 7 }

fn narrow_all(edit domains: Domains) {
  var rules = MazeRules.new(comb_shape)
  rules.narrow_since(edit domains, 0)
}

test "a boundary that would close a loop becomes a wall" {
  at = comb_shape.right_of(0, 1)
  around = [comb_shape.right_of(0, 0), comb_shape.below(0, 0), comb_shape.below(1, 0)]
  var domains = pinned_where(samples.comb(), other => around.has(other))
  mark = domains.mark()
  narrow_all(edit domains)
  expect domains.faces[at] == walls and domains.mark() == mark + 1
}

test "the last way into a cell becomes a door" {
  var domains = pinned_where(samples.comb(), at => at == comb_shape.below(7, 5))
  mark = domains.mark()
  narrow_all(edit domains)
  expect domains.faces[comb_shape.right_of(6, 6)] == doors and domains.mark() == mark + 1
}

test "a maze that fits the bytes so far is never ruled out" (seed: u64) {
  var domains = partly_pinned(samples.comb(), seed)
  narrow_all(edit domains)
  expect allows(domains, samples.comb())
}

test "with every byte chosen, the rules agree with the reader" {
  first = each(2..99)
  for second in first..99 {
    var file = samples.comb()
    file[first] ^= 1
    if second != first { file[second] ^= 1 }
    var domains = pinned(file)
    expect succeeds_at(() => narrow_all(edit domains)) == succeeds_at(() => { _ = maze.read(file) })
  }
}

test "through choices and undos, it settles what the plain rules do" (shape: Shape, seed: u64) {
  plain = plain_rules.MazeRules.new(plain_shape.Shape { width: shape.width, height: shape.height })
  var rules = MazeRules.new(shape), domains = Domains.new(), rng = random.new(seed)
  var model = plain_domains.Domains.new(shape.file_size()), marks = List<(Mark, Mark)>()
  for _ in 0..shape.file_size() {
    marks.push((domains.mark(), model.mark()))
    (at, is_door) = (rng.between(header_size, shape.file_size() - 1), rng.chance(0.5))
    holds = succeeds_at(() => {
      mark = domains.mark()
      domains.keep_faces(at, if is_door { doors } else { walls })
      rules.narrow_since(edit domains, mark)
    })

    expect holds == succeeds_at(() => {
      model.narrow(at, if is_door { plain_shape.doors } else { plain_shape.walls })
      plain.narrow(edit model)
    })

    while (not holds or rng.chance(0.1)) and marks.pop() is some((mark, model_mark)) {
      domains.undo(mark)
      rules.undo(mark)
      model.undo(model_mark)
      if not holds { break }
    }

    for byte, set in model.sets {
      expect (domains.faces[byte] & doors != 0) == set.overlaps(plain_shape.doors)
      expect (domains.faces[byte] & walls != 0) == set.overlaps(plain_shape.walls)
    }
  }
}
