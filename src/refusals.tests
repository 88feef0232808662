// The refusals that the tests of several commands expect.
import server/scenarios { CommandResult, read_file, run_command, write_file }

pub fn refusal(exit_code: u8, message: Str) -> CommandResult {
  CommandResult { exit_code, stderr: "forge: {message}\n" }
}

pub fn gave_up_on_sketch(budget: Int) -> CommandResult {
  doubt = "the sketch may have no file, or may be too hard for the search"
  refusal(1, "seed 1 used up its budget of {budget} choices, so nothing was written: {doubt}")
}

// Expects make to refuse the sketch before it searches, and to leave both files as they were.
pub fn expect_sketch_refused(sketch: Str, options: Str, exit_code: u8, message: Str) {
  write_file("plan", sketch)
  write_file("prize", "keep me")
  for budget in [0, 100_000] {
    expect run_command("make prize --sketch plan --seed 1 --budget {budget} {options}".trim())
      == refusal(exit_code, message)
  }

  expect read_file("prize") == "keep me" and read_file("plan") == sketch
}
