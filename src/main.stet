// The command line. This is the only module that touches files or prints.
part complaints, places

import cli
import io
import ./drawing
import ./grid { Side }
import ./jingle
import ./maze
import ./polyglot { Polyglot }
import ./route
import ./score
import ./search/obstacles { Obstacle }
import ./search/search
import ./search/tempos { Tempo }
import ./sketch { Sketch }
import ./sketch_text

// Nothing is ever written but what the search found within its budget, and all three readers
// passed.
claim before io.save(_, bytes, _) { polyglot.check(bytes) returned _ }

claim before io.save(_, bytes, _) {
  any search.find(_, _, _, _) returned found { found.file == bytes }
}

// Nothing is written where either output goes, as far as the system can tell, unless it's all
// thrown away.
claim before io.save(path, _, _) {
  (was_not_matched(path, "/dev/stdout") and was_not_matched(path, "/dev/stderr"))
    or was_compared(path, "/dev/null", true)
}

// The system was asked whether these are one file, and gave this answer.
spec fn was_compared(path: Path, name: Str, is_same: Bool) -> Bool {
  any io.is_same_file(first, second) returned answer {
    first == path and second.bytes == name.bytes and answer == is_same
  }
}

// The system was asked whether these are one file, and said no or couldn't tell.
spec fn was_not_matched(path: Path, name: Str) -> Bool {
  was_compared(path, name, false)
    or any io.is_same_file(first, second) failed _ { first == path and second.bytes == name.bytes }
}

// Every file is read with a limit of 1 MiB, so none can use up the memory.
claim before io.read(_, max_bytes) { max_bytes == 1 << 20 }

claim never uses files except [io.read, io.save, io.is_same_file]

// Forges and reads files that are a maze, the route through it and a victory jingle, all at once.
type Command =
  | make(file: cli.File, Make)  // search for such a file, write it and show it
  | show(file: cli.File)        // check a file in all three readers, and show what they read
  | maze(file: cli.File)        // read a file as a maze, and draw it
  | route(file: cli.File)       // read a file as a route, and draw it
  | jingle(file: cli.File)      // read a file as a jingle, and print its score
  | sketch(file: cli.File)      // check a file in all three readers, and print its whole sketch

data Make {
  // the walls, doors, cells, key, chords and notes that the file must have
  sketch: cli.File? = none,
  width: Side? = none,     // the maze's columns: 12, unless the sketch has a grid
  height: Side? = none,    // the maze's rows: 12, unless the sketch has a grid
  tempo: Tempo? = none,    // the jingle's beats a minute: each height allows every fourth one
  seed: u64?,              // repeat an earlier search
  budget: Size = 100_000,  // the most choices that the search may make
}

const default_side = 12

Command is cli.Cli
Make is cli.Cli

// This is room for all that `make` prints of the largest file.
const report_bytes = 10_000

// A route's or a jingle's format allows any size, but a reader needs several times as much memory.
// This is over 2,000 times the largest file that `make` writes.
const max_file_bytes = 1 << 20

// What to print, and the seed of the file that was written, if one was.
data Outcome { report: Text, written_seed: u64? }

fn run(command: Command) -> Outcome {
  // It doesn't fail once a file is written, and has a seed just if one was.
  claim if io.save returned _ { succeeds }
  claim if succeeds { (result.written_seed is not none) == (io.save returned _) }

  var out = "", written_seed: u64? = none
  out.reserve(report_bytes)
  match command {
    :make(file, options) => written_seed = make(file.path(), options, edit out)
    :show(file) => describe(polyglot.check(load(file)), edit out)
    :maze(file) => drawing.draw_maze(maze.read(load(file)), edit out)
    :route(file) => drawing.draw_route(route.read(load(file)), edit out)
    :jingle(file) => score.write(jingle.read(load(file)), edit out)
    :sketch(file) => sketch_text.write(polyglot.check(load(file)).whole_sketch(), edit out)
  }

  Outcome { report: out, written_seed }
}

fn load(file: cli.File) -> List<u8> {
  io.read(file.path(), max_bytes: max_file_bytes) catch io.Error { reason: :too_large, path, .. } {
    fail TooLarge { path }
  }
}

// Returns the seed of the file that it wrote.
fn make(path: Path, options: Make, edit out: Text) -> u64 {
  // It searches once, on the budget that it was given, and says so just when that ran out.
  claim search.find.calls.size <= 1
  claim before search.find(_, _, budget, _) { budget == options.budget }
  claim (fails GaveUp) == (search.find failed _)

  // It searches for the size and with the seed that were asked for.
  claim before search.find(wanted, tried, _, _) {
    (options.width is none or options.width == wanted.width)
      and (options.height is none or options.height == wanted.height)
      and (options.seed is none or options.seed == tried)
  }

  // It searches for what the sketch's file says, and with no sketch, for nothing but a size.
  claim before search.find(wanted, _, _, _) {
    (width, height) = (options.width else 12, options.height else 12)
    if options.sketch is some(file) {
      any io.read(source, _) returned text {
        source == file.path() and wanted == sketch_text.read(text, width, height)
      }
    } else {
      wanted == Sketch { width, height }
    }
  }

  // What it writes has passed the check against that very sketch.
  claim before io.save(_, bytes, _) {
    any search.find(wanted, _, _, _) returned _ { polyglot.check_against(bytes, wanted) returned _ }
  }

  // What it writes has just the tempo that was asked for, when the jingle reader opens it.
  claim before io.save(_, bytes, _) {
    if options.tempo is some(tempo) { jingle.read(bytes) returns tune and tune.tempo == tempo }
  }

  // It refuses a tempo only if no byte spells both that and the height, as FORMATS.md has them.
  claim if fails TempoMisfit(misfit) {
    options.tempo == misfit.tempo
      and (any sketch_for(_) returned wanted { wanted.height == misfit.height })
      and not tempos.can_share_byte(misfit.tempo, misfit.height)
  }

  // It refuses every such tempo, before it has searched or written.
  claim before search.find(wanted, _, _, tempo) {
    tempo == options.tempo
      and if tempo is some(beats) { tempos.can_share_byte(beats, wanted.height) }
  }

  claim if fails TempoMisfit(_) { search.find never called and io.save never called }

  // It never writes until the system has said that the file isn't the sketch.
  claim before io.save(destination, _, _) {
    if options.sketch is some(file) { io.is_same_file(destination, file.path()) returned false }
  }

  // A sketch is looked over before any search, and one that's refused is neither searched for nor
  // written.
  claim before search.find(wanted, _, _, _) { obstacles.check(wanted) returned _ }
  claim if fails SizeMisfit(_) or fails sketch_text.Fault(_) or fails Obstacle(_) {
    search.find never called and io.save never called
  }

  // It writes only where it was told to, and doesn't succeed without having written.
  claim before io.save(destination, _, _) { destination == path }
  claim if succeeds { io.save returned _ }

  // Once it has written, it succeeds, and returns the seed that it searched with.
  claim if io.save returned _ { succeeds }
  claim if succeeds {
    any search.find(_, tried, _, _) returned _ { tried == result }
  }

  // If it refuses the place, it hasn't searched or written.
  claim if fails Clash(_) { search.find never called and io.save never called }

  check_places(path, options.sketch)
  sketch = sketch_for(options)
  if options.tempo is some(tempo) and tempos.byte_for(tempo, sketch.height) is none {
    fail TempoMisfit { tempo, height: sketch.height }
  }

  obstacles.check(sketch)

  seed = options.seed else u64(Random.below(1_000_000_000))
  found = search.find(sketch, seed, options.budget, options.tempo) catch _ {
    fail GaveUp { seed, budget: options.budget, is_sketched: sketch.asks_for_anything() }
  }

  // The readers have the last word. If they refuse, the search has a bug.
  checked = polyglot.check_against(found.file, sketch) catch e {
    panic("seed {seed} gave a bad file: {e}")
  }

  if options.tempo is some(tempo) and checked.jingle.tempo != tempo {
    panic("seed {seed} gave a tempo of {checked.jingle.tempo}, and not {tempo}")
  }

  io.save(path, found.file)

  choices = found.effort.choices.with_noun("choice", "choices")
  contradictions = found.effort.contradictions.with_noun("contradiction", "contradictions")
  describe(checked, edit out)
  out.add("Seed {seed} took {choices}, and met {contradictions}.\n")
  seed
}

// Returns what's asked of the file. With no sketch, that's just its size.
fn sketch_for(options: Make) -> Sketch {
  (width, height) = (options.width else default_side, options.height else default_side)
  file = options.sketch else return Sketch { width, height }
  sketch = sketch_text.read(load(file), width, height)
  if (options.width else sketch.width) != sketch.width
      or (options.height else sketch.height) != sketch.height {
    fail SizeMisfit { width: sketch.width, height: sketch.height }
  }

  sketch
}

fn describe(found: Polyglot, edit out: Text) {
  out.add("A maze of {found.maze.width} by {found.maze.height}, ")
  out.add("and its route of {found.route.steps()} steps\n\n")
  drawing.draw_solution(found.maze, found.route, edit out)
  out.push('\n')
  score.write(found.jingle, edit out)
  out.add("\nOf {found.reader_counts.size} bytes, {found.bytes_shared_by(2)} matter to more than ")
  out.add("one reader, and {found.bytes_shared_by(3)} to all three.\n")
}

fn main() -> u8 {
  command = cli.read<Command>("forge") catch e { return cli.report(e) }
  outcome = run(command) catch e {
    return match e {
      Clash(clash) => complain(2, "{clash}")
      GaveUp(spent) => complain(1, "{spent}")
      SizeMisfit(misfit) => complain(2, "{misfit}")
      TempoMisfit(misfit) => complain(2, "{misfit}")
      sketch_text.Fault(fault) => complain(2, "{fault}")
      Obstacle(obstacle) => complain(1, "no file can meet the sketch: {obstacle}")
      maze.Flaw(flaw) => complain(1, "not a maze: {flaw}")
      route.Flaw(flaw) => complain(1, "not a route: {flaw}")
      jingle.Flaw(flaw) => complain(1, "not a jingle: {flaw}")
      polyglot.Flaw(flaw) => complain(1, "{flaw}")
      TooLarge(file) => complain(2, "{file}")
      io.Error(error) => complain(2, "{error}")
    }
  }

  io.with_stdout(add => add(outcome.report)) catch e {
    seed = outcome.written_seed else return complain(2, "output was lost: {e}")
    return complain(2, "output was lost: {e}, but the file was written, with seed {seed}")
  }

  0
}
