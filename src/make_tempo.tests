// `make --tempo`: what it changes, and what it refuses.
import server/scenarios { CommandResult, read_file, run_command, write_file }
import ./main { with_tool }
import ./refusals { refusal }
import ./samples
import ./sketches { grid_with }

// Expects make to refuse the options before it searches, and to write nothing.
fn expect_options_refused(options: Str, message: Str) {
  write_file("old", "keep me")
  for place in ["old", "new", "new --budget 0"] {
    expect run_command("make {place} {options}") == refusal(2, message)
  }

  expect read_file("new") is none and read_file("old") == "keep me"
}

test "make --tempo changes the tempo, and nothing else" with scenarios {
  with_tool(() => {
    write_file("plan", samples.monogram)
    (options, tempo, key, effort) = each(
      ("--width 7 --height 7 --seed 3", 145, "F", "68 choices, and met 0"),
      ("--seed 7", 150, "D", "216 choices, and met 0"),
      ("--width 7 --height 16 --seed 2", 183, "F", "635 choices, and met 209"),
      ("--sketch plan --seed 1", 169, "G", "101 choices, and met 6"),
    )

    usual = run_command("make usual {options}").stdout
    heading = usual.lines().first_where(line => line.contains("major")) else panic("no score")
    wanted = "{key} major, {tempo} beats a minute, in eighth notes"
    expect heading != wanted and usual.ends_with(" took {effort} contradictions.\n")

    expect run_command("make prize {options} --tempo {tempo}")
      == CommandResult { stdout: usual.replace(heading, wanted) }
    expect run_command("jingle prize")
      == CommandResult { stdout: run_command("jingle usual").stdout.replace(heading, wanted) }
    for command in ["maze", "route", "sketch"] {
      expect run_command("{command} prize") == run_command("{command} usual")
    }
  })
}

test "a tempo that isn't a whole number from 120 to 183 is a bad option" with scenarios {
  with_tool(() => {
    for options in [
      "--seed 1 --tempo 119",
      "--width 7 --height 7 --seed 4 --tempo 184",
      "--tempo -150",
    ] {
      expect_options_refused(options, "--tempo must be 120 to 183 (see --help)")
    }

    refused = run_command("make new --tempo {each("150.5", "brisk", "")}".trim())
    expect refused.exit_code == 2 and refused.stdout == "" and refused.stderr.contains("tempo")
    expect read_file("new") is none
  })
}

test "a tempo that the height rules out is refused, with those that it allows" with scenarios {
  with_tool(() => {
    write_file("plan", samples.monogram)
    write_file("unmet", samples.monogram.replace("bar I", "bar V"))
    write_file("no_entrance", grid_with(1, 1, ["."]))
    for (options, tempo, height, allowed) in [
      ("--seed 7", 120, 12, "122 to 182"),
      ("--seed 7", 183, 12, "122 to 182"),
      ("--height 8", 150, 8, "121 to 181"),
      ("--height 13", 150, 13, "123 to 183"),
      ("--sketch plan", 150, 7, "121 to 181"),
      ("--sketch unmet", 150, 7, "121 to 181"),
      ("--sketch no_entrance --seed 1", 150, 7, "121 to 181"),
    ] {
      expect_options_refused(
        "{options} --tempo {tempo}",
        "a maze of {height} rows can't have a tempo of {tempo}, since one byte holds both: "
          + "choose from {allowed}, in steps of 4",
      )
    }
  })
}

test "make's help lists the tempo" with scenarios {
  with_tool(() => {
    expect run_command("make --help").stdout.contains("--tempo N")
  })
}
