// The command line. This is the only module that touches files or prints.
import cli
import io
import system
import ./drawing
import ./jingle
import ./maze
import ./polyglot { Polyglot }
import ./route
import ./score

// Forges and reads files that are a maze, the route through it and a victory jingle, all at once.
type Command =
  | show(file: cli.File)    // check a file in all three readers, and show what they read
  | maze(file: cli.File)    // read a file as a maze, and draw it
  | route(file: cli.File)   // read a file as a route, and draw it
  | jingle(file: cli.File)  // read a file as a jingle, and print its score

Command is cli.Cli

// Returns what to print.
fn run(command: Command) -> Text {
  match command {
    :show(file) => describe(polyglot.check(io.read(file.path())))
    :maze(file) => drawing.draw_maze(maze.read(io.read(file.path())))
    :route(file) => drawing.draw_route(route.read(io.read(file.path())))
    :jingle(file) => score.write(jingle.read(io.read(file.path())))
  }
}

fn describe(found: Polyglot) -> Text {
  """
    A maze of {found.maze.width} by {found.maze.height}, and its route of {found.route.steps()} steps

    {drawing.draw_solution(found.maze, found.route)}
    {score.write(found.jingle)}
    Of {found.reader_counts.size} bytes, {found.bytes_shared_by(2)} matter to more than one reader, and {found.bytes_shared_by(3)} to all three.

    """
}

fn report(exit_code: u8, message: Str) -> u8 {
  io.report(exit_code, "forge: {system.unquoted_line(message)}")
}

fn main() -> u8 {
  command = cli.read<Command>("forge") catch e { return cli.report(e) }
  output = run(command) catch e {
    return match e {
      maze.Flaw(flaw) => report(1, "not a maze: {flaw}")
      route.Flaw(flaw) => report(1, "not a route: {flaw}")
      jingle.Flaw(flaw) => report(1, "not a jingle: {flaw}")
      polyglot.Flaw(flaw) => report(1, "{flaw}")
      io.Error(error) => report(2, "{error}")
    }
  }

  io.with_stdout(add => add(output)) catch e { return report(2, "output was lost: {e}") }
  0
}
