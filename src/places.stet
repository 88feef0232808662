// Which places `make` may write to. Its file, its sketch and what it prints have to be kept apart,
// whatever each place is called.
part of main

import unix

// The places where `make` prints, each with its two names.
table Output      | stream: unix.Stream | path: Path    | descriptor_path: Str {
  standard_output | :output             | "/dev/stdout" | "/dev/fd/1"
  standard_error  | :error              | "/dev/stderr" | "/dev/fd/2"
}

// Two things would share a place.
type Clash = file_is_output(Output) | file_is_sketch | report_is_sketch

Clash is Shown {
  fn text(self) -> Text {
    match self {
      :file_is_output(:standard_output) =>
        "the file can't go to standard output, since the report is printed there"
      :file_is_output(:standard_error) =>
        "the file can't go to standard error, since complaints are printed there"
      :file_is_sketch => "the file can't be the sketch, since it would replace it"
      :report_is_sketch =>
        "standard output can't go to the sketch, since the report would change it"
    }
  }
}

fn check_places(file: Path, sketch: cli.File?) {
  if Output.standard_output.is_at(file) { fail Clash.file_is_output(:standard_output) }
  if Output.standard_error.is_at(file) { fail Clash.file_is_output(:standard_error) }

  source = sketch else return
  if io.is_same_file(file, source.path()) { fail Clash.file_is_sketch }

  // A terminal keeps nothing, so a sketch may be typed where the report is shown.
  if not Terminal.is_terminal(:output) and Output.standard_output.is_kept_in(source.path()) {
    fail Clash.report_is_sketch
  }
}

// /dev/null keeps nothing, so it's let off unless it's called by the output's own name.
fn Output.is_at(self, path: Path) -> Bool { @is_named(path.display()) or @is_kept_in(path) }

fn Output.is_kept_in(self, path: Path) -> Bool {
  is_known_same(path, @path) and not is_known_same(path, "/dev/null")
}

fn Output.is_named(self, path: Str) -> Bool {
  if not path.starts_with("/") { return false }
  name = "/{path.split('/').filter(step => step is not "" | ".").join("/")}"

  // The system takes this for a device of its own, and not the terminal that it stands for.
  if name == "/dev/tty" { return Terminal.is_terminal(@stream) }
  name == @path.display() or name == @descriptor_path
}

// Returns false for a place that can't be compared, such as a report's file whose path is too long.
// Any other failure stops `make`, since the answer might have been yes.
fn is_known_same(first: Path, second: Path) -> Bool {
  io.is_same_file(first, second) catch io.Error { reason: :denied | :invalid | :unsupported, .. } {
    false
  }
}
