// The `make` command: what it refuses, what it searches for and what it saves. The rules on every
// save, which no other command can go round, are at the top of main.stet.
part of main

import ./grid { Side }
import ./search/search
import ./search/tempos { Tempo }
import ./sketch { Sketch }

data Make {
  // the walls, doors, cells, key, chords and notes that the file must have
  sketch: cli.File? = none,
  width: Side? = none,     // the maze's columns: 12, unless the sketch has a grid
  height: Side? = none,    // the maze's rows: 12, unless the sketch has a grid
  tempo: Tempo? = none,    // the jingle's beats a minute: each height allows every fourth one
  seed: u64?,              // repeat an earlier search
  budget: Size = 100_000,  // the most choices that the search may make
}

Make is cli.Cli

const default_side = 12

// Returns the seed of the file that it wrote.
fn make(path: Path, options: Make, edit out: Text) -> u64 {
  // It searches once, on the budget that it was given, and says so just when that ran out.
  claim search.find.calls.size <= 1
  claim before search.find(_, _, budget, _) { budget == options.budget }
  claim (fails GaveUp) == (search.find failed _)

  // It searches for the size and with the seed that were asked for.
  claim before search.find(wanted, tried, _, _) {
    (options.width is none or options.width == wanted.width)
      and (options.height is none or options.height == wanted.height)
      and (options.seed is none or options.seed == tried)
  }

  // It searches for what the sketch's file says, and with no sketch, for nothing but a size.
  claim before search.find(wanted, _, _, _) {
    (width, height) = (options.width else 12, options.height else 12)
    if options.sketch is some(file) {
      any io.read(source, _) returned text {
        source == file.path() and wanted == sketch_text.read(text, width, height)
      }
    } else {
      wanted == Sketch { width, height }
    }
  }

  // What it writes has passed the check against that very sketch.
  claim before io.save(_, bytes, _) {
    any search.find(wanted, _, _, _) returned _ { polyglot.check_against(bytes, wanted) returned _ }
  }

  // What it writes has just the tempo that was asked for, when the jingle reader opens it.
  claim before io.save(_, bytes, _) {
    if options.tempo is some(tempo) { jingle.read(bytes) returns tune and tune.tempo == tempo }
  }

  // It refuses a tempo only if no byte spells both that and the height, as FORMATS.md has them.
  claim if fails TempoMisfit(misfit) {
    options.tempo == misfit.tempo
      and (any sketch_for(_) returned wanted { wanted.height == misfit.height })
      and not tempos.can_share_byte(misfit.tempo, misfit.height)
  }

  // It refuses every such tempo, before it has searched or written.
  claim before search.find(wanted, _, _, tempo) {
    tempo == options.tempo
      and if tempo is some(beats) { tempos.can_share_byte(beats, wanted.height) }
  }

  claim if fails TempoMisfit(_) { search.find never called and io.save never called }

  // It never writes until the system has said that the file isn't the sketch.
  claim before io.save(destination, _, _) {
    if options.sketch is some(file) { io.is_same_file(destination, file.path()) returned false }
  }

  // A sketch is looked over before any search, and one that's refused is neither searched for nor
  // written.
  claim before search.find(wanted, _, _, _) { obstacles.check(wanted) returned _ }
  claim if fails SizeMisfit(_) or fails sketch_text.Fault(_) or fails Obstacle(_) {
    search.find never called and io.save never called
  }

  // It writes only where it was told to, and doesn't succeed without having written.
  claim before io.save(destination, _, _) { destination == path }
  claim if succeeds { io.save returned _ }

  // Once it has written, it succeeds, and returns the seed that it searched with.
  claim if io.save returned _ { succeeds }
  claim if succeeds {
    any search.find(_, tried, _, _) returned _ { tried == result }
  }

  // If it refuses the place, it hasn't searched or written.
  claim if fails Clash(_) { search.find never called and io.save never called }

  check_places(path, options.sketch)
  sketch = sketch_for(options)
  if options.tempo is some(tempo) and tempos.byte_for(tempo, sketch.height) is none {
    fail TempoMisfit { tempo, height: sketch.height }
  }

  obstacles.check(sketch)

  seed = options.seed else u64(Random.below(1_000_000_000))
  found = search.find(sketch, seed, options.budget, options.tempo) catch _ {
    fail GaveUp { seed, budget: options.budget, is_sketched: sketch.asks_for_anything() }
  }

  // The readers have the last word. If they refuse, the search has a bug.
  checked = polyglot.check_against(found.file, sketch) catch e {
    panic("seed {seed} gave a bad file: {e}")
  }

  if options.tempo is some(tempo) and checked.jingle.tempo != tempo {
    panic("seed {seed} gave a tempo of {checked.jingle.tempo}, and not {tempo}")
  }

  io.save(path, found.file)

  choices = found.effort.choices.with_noun("choice", "choices")
  contradictions = found.effort.contradictions.with_noun("contradiction", "contradictions")
  describe(checked, edit out)
  out.add("Seed {seed} took {choices}, and met {contradictions}.\n")
  seed
}

// Returns what's asked of the file. With no sketch, that's just its size.
fn sketch_for(options: Make) -> Sketch {
  (width, height) = (options.width else default_side, options.height else default_side)
  file = options.sketch else return Sketch { width, height }
  sketch = sketch_text.read(load(file), width, height)
  if (options.width else sketch.width) != sketch.width
      or (options.height else sketch.height) != sketch.height {
    fail SizeMisfit { width: sketch.width, height: sketch.height }
  }

  sketch
}
