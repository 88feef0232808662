// The commands. This module, with its parts, is the only one that touches files or prints.
part complaints, make, places

import cli
import io
import ./drawing
import ./jingle
import ./maze
import ./polyglot { Polyglot }
import ./route
import ./score
import ./search/obstacles { Obstacle }
import ./sketch_text

// Nothing is ever written but what the search found within its budget, and all three readers
// passed.
claim before io.save(_, bytes, _) { polyglot.check(bytes) returned _ }

claim before io.save(_, bytes, _) {
  any search.find(_, _, _, _) returned found { found.file == bytes }
}

// Nothing is written where either output goes, as far as the system can tell, unless it's all
// thrown away.
claim before io.save(path, _, _) {
  (was_not_matched(path, "/dev/stdout") and was_not_matched(path, "/dev/stderr"))
    or was_compared(path, "/dev/null", true)
}

// The system was asked whether these are one file, and gave this answer.
spec fn was_compared(path: Path, name: Str, is_same: Bool) -> Bool {
  any io.is_same_file(first, second) returned answer {
    first == path and second.bytes == name.bytes and answer == is_same
  }
}

// The system was asked whether these are one file, and said no or couldn't tell.
spec fn was_not_matched(path: Path, name: Str) -> Bool {
  was_compared(path, name, false)
    or any io.is_same_file(first, second) failed _ { first == path and second.bytes == name.bytes }
}

// Every file is read with a limit of 1 MiB, so none can use up the memory.
claim before io.read(_, max_bytes) { max_bytes == 1 << 20 }

claim never uses files except [io.read, io.save, io.is_same_file]

// Forges and reads files that are a maze, the route through it and a victory jingle, all at once.
type Command =
  | make(file: cli.File, Make)  // search for such a file, write it and show it
  | show(file: cli.File)        // check a file in all three readers, and show what they read
  | maze(file: cli.File)        // read a file as a maze, and draw it
  | route(file: cli.File)       // read a file as a route, and draw it
  | jingle(file: cli.File)      // read a file as a jingle, and print its score
  | sketch(file: cli.File)      // check a file in all three readers, and print its whole sketch

Command is cli.Cli

// This is room for all that `make` prints of the largest file.
const report_bytes = 10_000

// A route's or a jingle's format allows any size, but a reader needs several times as much memory.
// This is over 2,000 times the largest file that `make` writes.
const max_file_bytes = 1 << 20

// What to print, and the seed of the file that was written, if one was.
data Outcome { report: Text, written_seed: u64? }

fn run(command: Command) -> Outcome {
  // It doesn't fail once a file is written, and has a seed just if one was.
  claim if io.save returned _ { succeeds }
  claim if succeeds { (result.written_seed is not none) == (io.save returned _) }

  var out = "", written_seed: u64? = none
  out.reserve(report_bytes)
  match command {
    :make(file, options) => written_seed = make(file.path(), options, edit out)
    :show(file) => describe(polyglot.check(load(file)), edit out)
    :maze(file) => drawing.draw_maze(maze.read(load(file)), edit out)
    :route(file) => drawing.draw_route(route.read(load(file)), edit out)
    :jingle(file) => score.write(jingle.read(load(file)), edit out)
    :sketch(file) => sketch_text.write(polyglot.check(load(file)).whole_sketch(), edit out)
  }

  Outcome { report: out, written_seed }
}

fn load(file: cli.File) -> List<u8> {
  io.read(file.path(), max_bytes: max_file_bytes) catch io.Error { reason: :too_large, path, .. } {
    fail TooLarge { path }
  }
}

fn describe(found: Polyglot, edit out: Text) {
  out.add("A maze of {found.maze.width} by {found.maze.height}, ")
  out.add("and its route of {found.route.steps()} steps\n\n")
  drawing.draw_solution(found.maze, found.route, edit out)
  out.push('\n')
  score.write(found.jingle, edit out)
  out.add("\nOf {found.reader_counts.size} bytes, {found.bytes_shared_by(2)} matter to more than ")
  out.add("one reader, and {found.bytes_shared_by(3)} to all three.\n")
}

fn main() -> u8 {
  command = cli.read<Command>("forge") catch e { return cli.report(e) }
  outcome = run(command) catch e {
    return match e {
      Clash(clash) => complain(2, "{clash}")
      GaveUp(spent) => complain(1, "{spent}")
      SizeMisfit(misfit) => complain(2, "{misfit}")
      TempoMisfit(misfit) => complain(2, "{misfit}")
      sketch_text.Fault(fault) => complain(2, "{fault}")
      Obstacle(obstacle) => complain(1, "no file can meet the sketch: {obstacle}")
      maze.Flaw(flaw) => complain(1, "not a maze: {flaw}")
      route.Flaw(flaw) => complain(1, "not a route: {flaw}")
      jingle.Flaw(flaw) => complain(1, "not a jingle: {flaw}")
      polyglot.Flaw(flaw) => complain(1, "{flaw}")
      TooLarge(file) => complain(2, "{file}")
      io.Error(error) => complain(2, "{error}")
    }
  }

  io.with_stdout(add => add(outcome.report)) catch e {
    seed = outcome.written_seed else return complain(2, "output was lost: {e}")
    return complain(2, "output was lost: {e}, but the file was written, with seed {seed}")
  }

  0
}
