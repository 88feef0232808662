// `make` with no sketch: its seed, its budget and its save. The make_*.tests files have the rest.
import server/scenarios {
  check_all_or_nothing, check_concurrent, read_file, read_file_bytes, run_command, write_file,
}
import ./refusals { refusal }
import ./samples

test "make writes a file that the readers open, and shows what show does" with scenarios {
  with_tool(() => {
    made = run_command("make out --width 9 --height 8 --seed 5")
    shown = run_command("show out")
    expect made.exit_code == 0 and shown.exit_code == 0
    expect shown.stdout.starts_with("A maze of 9 by 8")
    expect made.stdout.starts_with("{shown.stdout}Seed 5 took ")
    for reader in ["maze", "route", "jingle"] { expect run_command("{reader} out").exit_code == 0 }
  })
}

test "make prints the seed that it picked, which forges the same file again" with scenarios {
  with_tool(() => {
    made = run_command("make first")
    seed = made.stdout.lines().last()?.words().get(1) else panic("no seed was printed")
    expect run_command("make second --seed {seed}") == made
    expect read_file_bytes("first") == read_file_bytes("second")
    expect read_file_bytes("first")?.size == 266
  })
}

test "a search that runs out of budget says so, and writes nothing" with scenarios {
  with_tool(() => {
    write_file("old", "keep me")
    (budget, spent) = each((0, "0 choices"), (1, "1 choice"), (2, "2 choices"), (50, "50 choices"))
    gave_up = refusal(1, "seed 1 used up its budget of {spent}, so nothing was written")
    expect run_command("make new --seed 1 --budget {budget}") == gave_up
    expect run_command("make old --seed 1 --budget {budget}") == gave_up
    expect read_file("new") is none and read_file("old") == "keep me"
  })
}

test "no budget but 1 is spoken of in the singular" with scenarios {
  with_tool(() => {
    for budget in 0..=101 {
      complaint = run_command("make out --seed 1 --budget {budget}").stderr
      expect complaint.contains(" {budget} choices,") == (budget != 1)
    }
  })
}

test "a large budget is reported as it was given, without commas" with scenarios {
  with_tool(() => {
    expect run_command("make out --width 16 --height 16 --seed 1 --budget 1000")
      == refusal(1, "seed 1 used up its budget of 1000 choices, so nothing was written")
  })
}

test "bad options and a place that can't be written are refused" with scenarios {
  with_tool(() => {
    options = each("--width 6", "--height 17", "--budget -1", "--seed x")
    expect run_command("make out {options}").exit_code == 2 and read_file("out") is none
    expect run_command("make nowhere/out") == refusal(2, "\"nowhere/out\": no such file or folder")
  })
}

test "whatever fails during make, the file is the old one or the new one" with scenarios {
  with_tool(() => {
    write_file("out", samples.forged())
    check_all_or_nothing("make out --width 7 --height 7 --seed 1", reads: ["show out"])
  })
}

test "a file that's shown while it's forged is the old one or the new one" with scenarios {
  with_tool(() => {
    write_file("out", samples.forged())
    other = each("show out", "make out --width 8 --height 7 --seed 2")
    check_concurrent("make out --width 7 --height 7 --seed 1", other)
  })
}
