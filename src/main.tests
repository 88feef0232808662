// These tests run the real main on a simulated machine.
import server/scenarios {
  CommandResult, check_all_or_nothing, check_concurrent, read_file, read_file_bytes, run_command,
  write_file,
}
import system { FakeDisk }
import ./refusals { expect_sketch_refused, gave_up_on_sketch, refusal }
import ./samples
import ./sketch { Square }
import ./sketches { blank_grid, grid_with }

pub fn with_tool(scene: fn()) {
  scenarios.run(main, autostart: false, files: [("empty", "")], scene)
}

test "maze draws a maze" with scenarios {
  with_tool(() => {
    write_file("comb", samples.comb())
    picture = """
      ╷   ╶───────────────────────────┐
      │                               │
      │   ╷   ╷   ╷   ╷   ╷   ╷   ╷   │
      │   │   │   │   │   │   │   │   │
      │   │   │   │   │   │   │   │   │
      │   │   │   │   │   │   │   │   │
      │   │   │   │   │   │   │   │   │
      │   │   │   │   │   │   │   │   │
      │   │   │   │   │   │   │   │   │
      │   │   │   │   │   │   │   │   │
      │   │   │   │   │   │   │   │   │
      │   │   │   │   │   │   │   │   │
      │   │   │   │   │   │   └───┴───┤
      │   │   │   │   │   │           │
      └───┴───┴───┴───┴───┴───────╴   ╵
      """
    expect run_command("maze comb") == CommandResult { stdout: "{picture}\n" }
  })
}

test "route draws a route, with no walls" with scenarios {
  with_tool(() => {
    write_file("detour", samples.route_file(6, 6, samples.walk("EESWSSSSSEEEEE")))
    picture = """

        ● ● ● ● ●   ·   ·   ·   ·
                ●
        ·   ● ● ●   ·   ·   ·   ·
            ●
        ·   ●   ·   ·   ·   ·   ·
            ●
        ·   ●   ·   ·   ·   ·   ·
            ●
        ·   ●   ·   ·   ·   ·   ·
            ●
        ·   ●   ·   ·   ·   ·   ·
            ●
        ·   ● ● ● ● ● ● ● ● ● ● ●

      """
    expect run_command("route detour") == CommandResult { stdout: "{picture}\n" }
  })
}

test "a maze may be typed by hand, and is then no route" with scenarios {
  with_tool(() => {
    write_file(
      "typed",
      "67.#.#...##..##.#...#.#..##...###..#.#..#.###.."
        + ".#...##.#...#.##..#.#..#..#.#.##.#.#.#......#..###.#",
    )

    picture = """
      ╷   ╶───┬───────┬───────────┐
      │       │       │           │
      │   ╶───┼───╴   ╵   ╶───┬───┤
      │       │               │   │
      │   ╶───┘   ╷   ┌───┬───┘   │
      │           │   │   │       │
      │   ╶───┐   ├───┤   ╵   ╶───┤
      │       │   │   │           │
      │   ╶───┤   ╵   ╵   ╶───┬───┤
      │       │               │   │
      │   ┌───┴───╴   ╷   ╶───┘   │
      │   │           │           │
      ├───┤   ╶───┐   └───┬───╴   │
      │   │       │       │       │
      │   ╵   ╷   │   ╷   └───┐   │
      │       │   │   │       │   │
      └───────┴───┴───┴───────┘   ╵
      """
    expect run_command("maze typed") == CommandResult { stdout: "{picture}\n" }
    expect run_command("show typed")
      == refusal(1, "not a route: it doesn't start in the top left cell")
  })
}

test "a route may be typed by hand, with bytes that aren't read" with scenarios {
  with_tool(() => {
    write_file("typed", "66 not read 665646455554535242434434241413122221201000")
    picture = """

        ●   ·   ·   ·   ·   ·   ·
        ●
        ●   ·   ● ● ● ● ●   ·   ·
        ●       ●       ●
        ● ● ● ● ●   ·   ●   ·   ·
                        ●
        ·   ·   ·   ·   ●   ·   ·
                        ●
        ·   ·   ● ● ● ● ●   ● ● ●
                ●           ●   ●
        ·   ·   ● ● ● ● ● ● ●   ●
                                ●
        ·   ·   ·   ·   ·   ·   ●

      """
    expect run_command("route typed") == CommandResult { stdout: "{picture}\n" }
  })
}

test "jingle prints a score" with scenarios {
  with_tool(() => {
    write_file("fanfare", samples.fanfare())
    sheet = """
      D major, 130 beats a minute, in eighth notes

              | I                               | IV                              |
         lead | D5  E5  F#5 -   A5  G5  F#5 -   | G5  A5  B5  -   D6  C#6 B5  -   |
      harmony | F#4 -   A4  -   F#4 F#4 A4  -   | B4  -   G4  -   B4  -   G4  -   |
         bass | D3  D3  A3  -   D3  D3  A3  -   | G3  -   D3  -   G3  -   D3  -   |
         drum | K   x   S   x   K   K   S   x   | K   x   S   x   K   x   S   x   |

              | V                               | I                               |
         lead | A5  B5  C#6 -   A5  B5  C#6 -   | D6  -   -   -   -   -   -   -   |
      harmony | E4  -   A4  -   E4  -   A4  -   | A4  -   -   -   -   -   -   -   |
         bass | A3  -   E3  -   A3  -   E3  -   | D3  -   -   -   -   -   -   -   |
         drum | K   x   S   x   K   x   S   x   |                                 |
      """
    expect run_command("jingle fanfare") == CommandResult { stdout: "{sheet}\n" }
  })
}

const forged_report: [u8] = embed "../test/forged.out"

test "show draws the route in the maze, and prints the tune" with scenarios {
  with_tool(() => {
    write_file("forged", samples.forged())
    expect run_command("show forged") == CommandResult { stdout: forged_report.utf8_lossy() }
  })
}

test "a file that's refused or missing is reported" with scenarios {
  with_tool(() => {
    expect run_command("maze empty") == refusal(1, "not a maze: it has no header")
    expect run_command("route empty") == refusal(1, "not a route: it has no header")
    expect run_command("jingle empty")
      == refusal(1, "not a jingle: it's too short for 2 bars and a final chord")
    expect run_command("maze x") == refusal(2, "\"x\": no such file or folder")
  })
}

test "a file of more than 1 MiB is refused before any reader sees it" with scenarios {
  with_tool(() => {
    write_file("film", List.filled((1 << 20) + 1, u8(0)))
    command = each("maze", "route", "jingle", "show", "sketch")
    expect run_command("{command} film")
      == refusal(2, "\"film\": it has more than 1,048,576 bytes, which is the most that's read")
  })
}

// Expects the reader's own command to refuse the file, and for this reason.
fn expect_refused(reader: Str, file: [u8], reason: Str) {
  write_file("bad", file)
  expect run_command("{reader} bad") == refusal(1, "not a {reader}: {reason}")
}

fn flipped(file: [u8], at: Size, bits: u8) -> List<u8> {
  var damaged = copy file
  damaged[at] ^= bits
  damaged
}

test "maze says what's wrong with a damaged file" with scenarios {
  with_tool(() => {
    comb = samples.comb()
    expect_refused("maze", [5, 6], "a side is shorter than 7 cells")
    expect_refused("maze", comb[..98], "its header calls for 99 bytes")
    expect_refused("maze", flipped(comb, 98, 1), "there's no way to column 7, row 6")
    expect_refused("maze", flipped(comb, 17, 1), "its passages form a loop")
  })
}

test "route says what's wrong with a damaged file" with scenarios {
  with_tool(() => {
    for (goal_column, cells, reason) in [
      (5, samples.walk("E"), "its goal is too near the start"),
      (7, copy samples.walk("E")[1..], "it doesn't start in the top left cell"),
      (7, samples.walk("SSSSSSS"), "step 7 goes off the map"),
      (7, samples.walk("EE") + samples.walk(""), "step 3 doesn't go to a neighboring cell"),
      (7, samples.walk("ESWN"), "step 4 returns to an earlier cell"),
      (7, samples.walk("ES"), "it never reaches its goal"),
    ] {
      expect_refused("route", samples.route_file(u8(goal_column), 6, cells), reason)
    }
  })
}

test "jingle says what's wrong with a damaged file, and counts bars from 1" with scenarios {
  with_tool(() => {
    for (at, bits, reason) in [
      (2, 4, "in bar 1, a chord is out of place"),
      (38, 1, "in bar 2, a beat doesn't fit its chord"),
      (11, 2, "in bar 1, a voice leaps too far, or the lead stands still"),
      (7, 2, "in bar 1, an off-beat strays from its beat"),
      (73, 13, "in bar 3, the lead's rhythm isn't that of two bars before"),
      (39, 1, "in bar 2, the drum is out of step"),
      (101, 7, "it doesn't end on the victory chord"),
    ] {
      expect_refused("jingle", flipped(samples.fanfare(), at, u8(bits)), reason)
    }
  })
}

test "show refuses a route that crosses a wall, though each reader accepts it" with scenarios {
  with_tool(() => {
    write_file("moved", flipped(flipped(samples.forged(), 76, 0x10), 77, 0x10))
    for reader in ["maze", "route", "jingle"] {
      expect run_command("{reader} moved").exit_code == 0
    }

    expect run_command("show moved") == refusal(1, "step 19 of the route crosses a wall")
  })
}

test "make writes a file that the readers open, and shows what show does" with scenarios {
  with_tool(() => {
    made = run_command("make out --width 9 --height 8 --seed 5")
    shown = run_command("show out")
    expect made.exit_code == 0 and shown.exit_code == 0
    expect shown.stdout.starts_with("A maze of 9 by 8")
    expect made.stdout.starts_with("{shown.stdout}Seed 5 took ")
    for reader in ["maze", "route", "jingle"] { expect run_command("{reader} out").exit_code == 0 }
  })
}

test "make prints the seed that it picked, which forges the same file again" with scenarios {
  with_tool(() => {
    made = run_command("make first")
    seed = made.stdout.lines().last()?.words().get(1) else panic("no seed was printed")
    expect run_command("make second --seed {seed}") == made
    expect read_file_bytes("first") == read_file_bytes("second")
    expect read_file_bytes("first")?.size == 266
  })
}

test "a search that runs out of budget says so, and writes nothing" with scenarios {
  with_tool(() => {
    write_file("old", "keep me")
    (budget, spent) = each((0, "0 choices"), (1, "1 choice"), (2, "2 choices"), (50, "50 choices"))
    gave_up = refusal(1, "seed 1 used up its budget of {spent}, so nothing was written")
    expect run_command("make new --seed 1 --budget {budget}") == gave_up
    expect run_command("make old --seed 1 --budget {budget}") == gave_up
    expect read_file("new") is none and read_file("old") == "keep me"
  })
}

test "no budget but 1 is spoken of in the singular" with scenarios {
  with_tool(() => {
    for budget in 0..=101 {
      complaint = run_command("make out --seed 1 --budget {budget}").stderr
      expect complaint.contains(" {budget} choices,") == (budget != 1)
    }
  })
}

test "a large budget is reported as it was given, without commas" with scenarios {
  with_tool(() => {
    expect run_command("make out --width 16 --height 16 --seed 1 --budget 1000")
      == refusal(1, "seed 1 used up its budget of 1000 choices, so nothing was written")
  })
}

test "bad options and a place that can't be written are refused" with scenarios {
  with_tool(() => {
    options = each("--width 6", "--height 17", "--budget -1", "--seed x")
    expect run_command("make out {options}").exit_code == 2 and read_file("out") is none
    expect run_command("make nowhere/out") == refusal(2, "\"nowhere/out\": no such file or folder")
  })
}

test "make won't send its file to standard output, where the report goes" with scenarios {
  with_tool(() => {
    expect run_command("make /dev/stdout --seed 1")
      == refusal(2, "the file can't go to standard output, since the report is printed there")
  })
}

test "make won't send its file to standard error, and says so before it searches" with scenarios {
  with_tool(() => {
    arguments = each("/dev/stderr --seed 1", "/dev/fd/2 --seed 1 --budget 0")
    expect run_command("make {arguments}")
      == refusal(2, "the file can't go to standard error, since complaints are printed there")
  })
}

const seed_3_report: [u8] = embed "../test/seed_3.out"

test "make /dev/null shows a seed just as a make that keeps it does" with scenarios {
  with_tool(() => {
    shown = seed_3_report.utf8_lossy()
    for place in ["/dev/null", "prize"] {
      expect run_command("make {place} --width 7 --height 7 --seed 3")
        == CommandResult { stdout: "{shown}Seed 3 took 68 choices, and met 0 contradictions.\n" }
    }

    expect run_command("show prize") == CommandResult { stdout: shown }
  })
}

test "make stops if a comparison breaks" with Fs, Disk, FileInfo, FileControl = FakeDisk.new() {
  reason = each<system.FsError>(:other, :too_many)
  FileInfo.stat.answer_next(:failed(reason))
  var out = ""
  expect make("prize", Make { seed: 1 }, edit out) fails io.Error { .. }
  expect not Fs.files.has("prize")
}

test "whatever fails during make, the file is the old one or the new one" with scenarios {
  with_tool(() => {
    write_file("out", samples.forged())
    check_all_or_nothing("make out --width 7 --height 7 --seed 1", reads: ["show out"])
  })
}

test "a file that's shown while it's forged is the old one or the new one" with scenarios {
  with_tool(() => {
    write_file("out", samples.forged())
    other = each("show out", "make out --width 8 --height 7 --seed 2")
    check_concurrent("make out --width 7 --height 7 --seed 1", other)
  })
}

test "sketch prints a file's whole sketch" with scenarios {
  with_tool(() => {
    expect run_command("make prize --width 8 --height 7 --seed 3").exit_code == 0
    whole = """
      key G
      bar I 3 - 1 - 5 - 3 5
      bar V 5 - 2 4 5 7 7 -
      #################
      #o.o#.......#...#
      ###.#.#.###.###.#
      #o.o#.#.#.......#
      #.#####.#########
      #o.o.o.o.o.o.o.o#
      #######.#######.#
      #...........#o.o#
      #.#.#########.###
      #.#.#.#o.o.o.o#.#
      #.#.#.#.#######.#
      #.#.#.#o.o..#o.o#
      #.###.###.###.#.#
      #.......#o.o.o#o#
      #################
      """
    expect run_command("sketch prize") == CommandResult { stdout: "{whole}\n" }
  })
}

test "sketch refuses what show refuses, in the same way" with scenarios {
  with_tool(() => {
    write_file("no_route", flipped(samples.forged(), 84, 0x11))
    write_file("no_jingle", flipped(samples.forged(), 2, 0x03))
    write_file("moved", flipped(flipped(samples.forged(), 76, 0x10), 77, 0x10))
    file = each("missing", "empty", "no_route", "no_jingle", "moved")
    refused = run_command("show {file}")
    expect refused.exit_code != 0 and run_command("sketch {file}") == refused
  })
}

test "make forges a file that has all that the sketch asks for, and again the same" with scenarios {
  with_tool(() => {
    write_file("plan", samples.monogram)
    made = run_command("make prize --sketch plan --seed 1")
    expect made.stdout.starts_with("{run_command("show prize").stdout}Seed 1 took ")
    sketches.expect_met(sketches.monogram(), read_file_bytes("prize") else [])

    expect run_command("make again --sketch plan --seed 1 --width 7 --height 7") == made
    expect read_file_bytes("again") == read_file_bytes("prize")
    expect read_file("plan") == samples.monogram
  })
}

test "a file's sketch forges a file with the same sketch" with scenarios {
  with_tool(() => {
    write_file("first", samples.forged())
    printed = run_command("sketch first")
    write_file("plan", printed.stdout)
    expect run_command("make second --sketch plan").exit_code == 0
    expect run_command("sketch second") == printed
  })
}

test "a sketch that asks for nothing gives the same file and report as none" with scenarios {
  with_tool(() => {
    write_file("plan", "key ?\r\n\r\nbar  ? ? ? ? ? ? ? ? ? \r\n{blank_grid(8, 7)}")
    plain = run_command("make plain --width 8 --height 7 --seed 3")
    expect plain.stdout.ends_with("Seed 3 took 78 choices, and met 0 contradictions.\n")

    options = each("--sketch plan", "--sketch empty --width 8 --height 7")
    expect run_command("make prize {options} --seed 3") == plain
    expect read_file_bytes("prize") == read_file_bytes("plain")
  })
}

test "a sketch may start with a byte order mark" with scenarios {
  with_tool(() => {
    write_file("plain", "key G\r\n")
    write_file("marked", "\u{feff}key G\r\n")
    options = "--seed 1 --width 7 --height 7"
    made = run_command("make prize --sketch marked {options}")
    expect made == run_command("make other --sketch plain {options}")
    expect made.stdout.contains("G major, 137 beats a minute")
    expect read_file_bytes("prize") == read_file_bytes("other")
  })
}

test "a sketch that's malformed, too large or of another size exits with 2" with scenarios {
  with_tool(() => {
    expect_sketch_refused(
      "key C\n\nbar I ? ? ? ? ? ? ? ?\nbar ? ? ? ? ? ? ? ? ?\nbar V ? ? ? ? ? ? ? ?\n",
      "--width 7 --height 7",
      2,
      "line 5 of the sketch: that's more bars than this maze's file has",
    )

    too_large = "\"plan\": it has more than 1,048,576 bytes, which is the most that's read"
    expect_sketch_refused("\n".repeat((1 << 20) + 1), "", 2, too_large)

    // These come first, even if the sketch can't be met.
    for sketch in [samples.monogram, samples.monogram.replace("bar I", "bar V")] {
      for options in ["--width 12", "--height 12", "--width 7 --height 8"] {
        expect_sketch_refused(
          sketch,
          options,
          2,
          "the sketch's grid sets the size, which is 7 by 7",
        )
      }
    }

    expect run_command("make out --sketch x") == refusal(2, "\"x\": no such file or folder")
  })
}

test "a grid whose bottom border follows its corners is at fault for its height" with scenarios {
  with_tool(() => {
    expect_sketch_refused(
      "key G\n{grid_with(1, 14, ["?#?#?#?#?#?#?"])}\n###############\n",
      "",
      2,
      "line 17 of the sketch: a grid has an odd number of lines, from 15 to 33",
    )
  })
}

test "a sketch that plainly has no file exits with 1" with scenarios {
  with_tool(() => {
    for (sketch, reason) in [
      (grid_with(5, 5, ["?.?", ".#.", "?.?"]), "its doors form a loop through column 2, row 3"),
      (grid_with(4, 4, ["#####", "#???#", "#####"]), "its walls cut off column 2, row 2"),
      (grid_with(1, 1, ["."]), "it keeps the route off the entrance"),
      (grid_with(13, 13, ["."]), "it keeps the route off the exit"),
      ("key D\nbar I 1 2 3 - 5 7 8 -\nbar V 6 ? ? ? ? ? ? ?\n", "bar 2 breaks a rule of the music"),
      (
        "bar I ? ? ? ? ? ? ? ?\nbar ? ? - ? ? ? ? ? ?\n"
          + "bar ? ? ? ? ? ? ? ? ?\nbar ? ? 3 ? ? ? ? ? ?\n",
        "it breaks a rule of the music from bar 2 to bar 4",
      ),
    ] {
      expect_sketch_refused(sketch, "", 1, "no file can meet the sketch: {reason}")
    }
  })
}

test "any other sketch that has no file runs out of budget" with scenarios {
  with_tool(() => {
    write_file("plan", grid_with(1, 1, ["??.", "?#?", ".??"]))
    expect run_command("make prize --sketch plan --seed 1 --budget 500") == gave_up_on_sketch(500)
    expect read_file("prize") is none
  })
}

test "a kept route that isn't found may be too hard for the search" with scenarios {
  with_tool(() => {
    var kept = sketches.forged(12, 12, seed: 1)
    for edit row in kept.squares {
      for edit square in row {
        square = Square { on_route: if square.on_route == true { true } else { none } }
      }
    }

    write_file("plan", sketches.text_of(Sketch { ..kept, key: none, bars: [] }))
    expect run_command("make prize --sketch plan --seed 1 --budget 100") == gave_up_on_sketch(100)
  })
}

test "running out of budget is put down to the sketch just if it asks for anything" with scenarios {
  with_tool(() => {
    blank = "key ?\nbar ? ? ? ? ? ? ? ? ?\nbar ? ? ? ? ? ? ? ? ?\n{blank_grid(7, 7)}"
    command = "make prize --sketch plan --seed 1 --budget 0"
    for sketch in ["", "key ?", blank] {
      write_file("plan", sketch)
      expect run_command(command) == run_command("make prize --seed 1 --budget 0")
    }

    for sketch in [
      "key C",
      "bar I ? ? ? ? ? ? ? ?",
      "bar ? ? ? ? ? ? ? ? ?\nbar ? ? ? ? ? ? ? ? -",
      grid_with(2, 1, ["#"]),
      grid_with(13, 12, ["."]),
      grid_with(13, 13, ["o"]),
      grid_with(5, 5, ["."]),
    ] {
      write_file("plan", sketch)
      expect run_command(command) == gave_up_on_sketch(0)
    }
  })
}

test "make won't write its file over the sketch" with scenarios {
  with_tool(() => {
    write_file("plan", samples.monogram)
    expect run_command("make {each("plan", "./plan")} --sketch plan --seed 3")
      == refusal(2, "the file can't be the sketch, since it would replace it")
    expect read_file("plan") == samples.monogram
  })
}

test "make --tempo changes the tempo, and nothing else" with scenarios {
  with_tool(() => {
    write_file("plan", samples.monogram)
    (options, tempo, key, effort) = each(
      ("--width 7 --height 7 --seed 3", 145, "F", "68 choices, and met 0"),
      ("--seed 7", 150, "D", "216 choices, and met 0"),
      ("--width 7 --height 16 --seed 2", 183, "F", "635 choices, and met 209"),
      ("--sketch plan --seed 1", 169, "G", "101 choices, and met 6"),
    )

    usual = run_command("make usual {options}").stdout
    heading = usual.lines().first_where(line => line.contains("major")) else panic("no score")
    wanted = "{key} major, {tempo} beats a minute, in eighth notes"
    expect heading != wanted and usual.ends_with(" took {effort} contradictions.\n")

    expect run_command("make prize {options} --tempo {tempo}")
      == CommandResult { stdout: usual.replace(heading, wanted) }
    expect run_command("jingle prize")
      == CommandResult { stdout: run_command("jingle usual").stdout.replace(heading, wanted) }
    for command in ["maze", "route", "sketch"] {
      expect run_command("{command} prize") == run_command("{command} usual")
    }
  })
}

// Expects make to refuse the options before it searches, and to write nothing.
fn expect_options_refused(options: Str, message: Str) {
  write_file("old", "keep me")
  for place in ["old", "new", "new --budget 0"] {
    expect run_command("make {place} {options}") == refusal(2, message)
  }

  expect read_file("new") is none and read_file("old") == "keep me"
}

test "a tempo that isn't a whole number from 120 to 183 is a bad option" with scenarios {
  with_tool(() => {
    for options in [
      "--seed 1 --tempo 119",
      "--width 7 --height 7 --seed 4 --tempo 184",
      "--tempo -150",
    ] {
      expect_options_refused(options, "--tempo must be 120 to 183 (see --help)")
    }

    refused = run_command("make new --tempo {each("150.5", "brisk", "")}".trim())
    expect refused.exit_code == 2 and refused.stdout == "" and refused.stderr.contains("tempo")
    expect read_file("new") is none
  })
}

test "a tempo that the height rules out is refused, with those that it allows" with scenarios {
  with_tool(() => {
    write_file("plan", samples.monogram)
    write_file("unmet", samples.monogram.replace("bar I", "bar V"))
    write_file("no_entrance", grid_with(1, 1, ["."]))
    for (options, tempo, height, allowed) in [
      ("--seed 7", 120, 12, "122 to 182"),
      ("--seed 7", 183, 12, "122 to 182"),
      ("--height 8", 150, 8, "121 to 181"),
      ("--height 13", 150, 13, "123 to 183"),
      ("--sketch plan", 150, 7, "121 to 181"),
      ("--sketch unmet", 150, 7, "121 to 181"),
      ("--sketch no_entrance --seed 1", 150, 7, "121 to 181"),
    ] {
      expect_options_refused(
        "{options} --tempo {tempo}",
        "a maze of {height} rows can't have a tempo of {tempo}, since one byte holds both: "
          + "choose from {allowed}, in steps of 4",
      )
    }
  })
}

test "make's help lists the tempo" with scenarios {
  with_tool(() => {
    expect run_command("make --help").stdout.contains("--tempo N")
  })
}

const readme: [u8] = embed "../README.md"

test "the README's sketch is the one that's tested" {
  expect readme.contains(samples.monogram.lines().map(line => "    {line}\n").join(""))
}
