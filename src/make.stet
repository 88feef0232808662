// The `make` command: what it refuses, what it searches for and what it saves. The rules on every
// save, which no other command can go round, are at the top of main.stet.
part of main

import ./grid { Side }
import ./search/search
import ./search/tempos { Tempo }
import ./sketch { Sketch }

data Make {
  // the walls, doors, cells, key, chords and notes that the file must have
  sketch: cli.File? = none,
  width: Side? = none,     // the maze's columns: 12, unless the sketch has a grid
  height: Side? = none,    // the maze's rows: 12, unless the sketch has a grid
  tempo: Tempo? = none,    // the jingle's beats a minute: each height allows every fourth one
  seed: u64?,              // repeat an earlier search
  budget: Size = 100_000,  // the most choices that the search may make
}

Make is cli.Cli

const default_side = 12

// Returns the seed of the file that it wrote. Its claims follow its three steps: it refuses what
// can't be done, it searches, and it saves.
fn make(path: Path, options: Make, edit out: Text) -> u64 {
  // 1. Refusing. Here are its refusals, in their order. None comes after a search or a save.
  claim if fails Clash(_)
      or fails TooLarge(_)
      or fails sketch_text.Fault(_)
      or fails SizeMisfit(_)
      or fails TempoMisfit(_)
      or fails Obstacle(_) {
    search.find never called and io.save never called
  }

  // It refuses a tempo only if no byte spells both that and the height, as FORMATS.md has them.
  claim if fails TempoMisfit(misfit) {
    options.tempo == misfit.tempo
      and (any sketch_for(_) returned wanted { wanted.height == misfit.height })
      and not tempos.can_share_byte(misfit.tempo, misfit.height)
  }

  // It never goes on with such a tempo, or with a sketch that it hasn't looked over.
  claim before search.find(wanted, _, _, _) { obstacles.check(wanted) returned _ }
  claim before search.find(wanted, _, _, tempo) {
    if tempo is some(beats) { tempos.can_share_byte(beats, wanted.height) }
  }

  // 2. Searching. It searches once, as the options ask, and gives up just when the search does.
  claim search.find.calls.size <= 1
  claim (fails GaveUp) == (search.find failed _)
  claim before search.find(wanted, seed, budget, tempo) {
    (options.width is none or options.width == wanted.width)
      and (options.height is none or options.height == wanted.height)
      and (options.seed is none or options.seed == seed)
      and options.budget == budget
      and options.tempo == tempo
  }

  // It searches for what the sketch's file says, and with no sketch, for nothing but a size.
  claim before search.find(wanted, _, _, _) {
    (width, height) = (options.width else 12, options.height else 12)
    if options.sketch is some(file) {
      any io.read(source, _) returned text {
        source == file.path() and wanted == sketch_text.read(text, width, height)
      }
    } else {
      wanted == Sketch { width, height }
    }
  }

  // 3. Saving. It writes only where it was told to, once the system has said that's not the sketch.
  claim before io.save(destination, _, _) { destination == path }
  claim before io.save(destination, _, _) {
    if options.sketch is some(file) { io.is_same_file(destination, file.path()) returned false }
  }

  // What it writes has passed the check against the very sketch that it searched for.
  claim before io.save(_, bytes, _) {
    any search.find(wanted, _, _, _) returned _ { polyglot.check_against(bytes, wanted) returned _ }
  }

  // What it writes has just the tempo that was asked for, when the jingle reader opens it.
  claim before io.save(_, bytes, _) {
    if options.tempo is some(tempo) { jingle.read(bytes) returns tune and tune.tempo == tempo }
  }

  // It succeeds just if it has written, and returns the seed that it searched with.
  claim succeeds == (io.save returned _)
  claim if succeeds {
    any search.find(_, tried, _, _) returned _ { tried == result }
  }

  check_places(path, options.sketch)
  sketch = sketch_for(options)
  check_size(options, sketch)
  check_tempo(options, sketch)
  obstacles.check(sketch)

  seed = options.seed else u64(Random.below(1_000_000_000))
  found = search.find(sketch, seed, options.budget, options.tempo) catch _ {
    fail GaveUp { seed, budget: options.budget, is_sketched: sketch.asks_for_anything() }
  }

  checked = confirm(found.file, sketch, options.tempo, seed)
  io.save(path, found.file)
  describe(checked, edit out)
  describe_effort(seed, found.effort, edit out)
  seed
}

// Returns what's asked of the file. With no sketch, that's just its size.
fn sketch_for(options: Make) -> Sketch {
  (width, height) = (options.width else default_side, options.height else default_side)
  file = options.sketch else return Sketch { width, height }
  sketch_text.read(load(file), width, height)
}

fn check_size(options: Make, sketch: Sketch) {
  (width, height) = (sketch.width, sketch.height)
  if (options.width else width) != width or (options.height else height) != height {
    fail SizeMisfit { width, height }
  }
}

fn check_tempo(options: Make, sketch: Sketch) {
  if options.tempo is some(tempo) and tempos.byte_for(tempo, sketch.height) is none {
    fail TempoMisfit { tempo, height: sketch.height }
  }
}

// Returns what the readers make of the search's file. They have the last word, and if they refuse
// it, the search has a bug.
fn confirm(file: [u8], sketch: Sketch, tempo: Tempo?, seed: u64) -> Polyglot {
  checked = polyglot.check_against(file, sketch) catch e {
    panic("seed {seed} gave a bad file: {e}")
  }

  if tempo is some(wanted) and checked.jingle.tempo != wanted {
    panic("seed {seed} gave a tempo of {checked.jingle.tempo}, and not {wanted}")
  }

  checked
}

fn describe_effort(seed: u64, effort: search.Effort, edit out: Text) {
  choices = effort.choices.with_noun("choice", "choices")
  contradictions = effort.contradictions.with_noun("contradiction", "contradictions")
  out.add("Seed {seed} took {choices}, and met {contradictions}.\n")
}
