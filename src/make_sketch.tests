// `make --sketch`: what it forges, what it refuses and what it gives up on.
import server/scenarios { read_file, read_file_bytes, run_command, write_file }
import ./main { with_tool }
import ./refusals { expect_sketch_refused, gave_up_on_sketch, refusal }
import ./samples
import ./sketch { Sketch, Square }
import ./sketches { blank_grid, grid_with }

test "make forges a file that has all that the sketch asks for, and again the same" with scenarios {
  with_tool(() => {
    write_file("plan", samples.monogram)
    made = run_command("make prize --sketch plan --seed 1")
    expect made.stdout.starts_with("{run_command("show prize").stdout}Seed 1 took ")
    sketches.expect_met(sketches.monogram(), read_file_bytes("prize") else [])

    expect run_command("make again --sketch plan --seed 1 --width 7 --height 7") == made
    expect read_file_bytes("again") == read_file_bytes("prize")
    expect read_file("plan") == samples.monogram
  })
}

test "a file's sketch forges a file with the same sketch" with scenarios {
  with_tool(() => {
    write_file("first", samples.forged())
    printed = run_command("sketch first")
    write_file("plan", printed.stdout)
    expect run_command("make second --sketch plan").exit_code == 0
    expect run_command("sketch second") == printed
  })
}

test "a sketch that asks for nothing gives the same file and report as none" with scenarios {
  with_tool(() => {
    write_file("plan", "key ?\r\n\r\nbar  ? ? ? ? ? ? ? ? ? \r\n{blank_grid(8, 7)}")
    plain = run_command("make plain --width 8 --height 7 --seed 3")
    expect plain.stdout.ends_with("Seed 3 took 78 choices, and met 0 contradictions.\n")

    options = each("--sketch plan", "--sketch empty --width 8 --height 7")
    expect run_command("make prize {options} --seed 3") == plain
    expect read_file_bytes("prize") == read_file_bytes("plain")
  })
}

test "a sketch may start with a byte order mark" with scenarios {
  with_tool(() => {
    write_file("plain", "key G\r\n")
    write_file("marked", "\u{feff}key G\r\n")
    options = "--seed 1 --width 7 --height 7"
    made = run_command("make prize --sketch marked {options}")
    expect made == run_command("make other --sketch plain {options}")
    expect made.stdout.contains("G major, 137 beats a minute")
    expect read_file_bytes("prize") == read_file_bytes("other")
  })
}

test "a sketch that's malformed, too large or of another size exits with 2" with scenarios {
  with_tool(() => {
    expect_sketch_refused(
      "key C\n\nbar I ? ? ? ? ? ? ? ?\nbar ? ? ? ? ? ? ? ? ?\nbar V ? ? ? ? ? ? ? ?\n",
      "--width 7 --height 7",
      2,
      "line 5 of the sketch: that's more bars than this maze's file has",
    )

    too_large = "\"plan\": it has more than 1,048,576 bytes, which is the most that's read"
    expect_sketch_refused("\n".repeat((1 << 20) + 1), "", 2, too_large)

    // These come first, even if the sketch can't be met.
    for sketch in [samples.monogram, samples.monogram.replace("bar I", "bar V")] {
      for options in ["--width 12", "--height 12", "--width 7 --height 8"] {
        expect_sketch_refused(
          sketch,
          options,
          2,
          "the sketch's grid sets the size, which is 7 by 7",
        )
      }
    }

    expect run_command("make out --sketch x") == refusal(2, "\"x\": no such file or folder")
  })
}

test "a grid whose bottom border follows its corners is at fault for its height" with scenarios {
  with_tool(() => {
    expect_sketch_refused(
      "key G\n{grid_with(1, 14, ["?#?#?#?#?#?#?"])}\n###############\n",
      "",
      2,
      "line 17 of the sketch: a grid has an odd number of lines, from 15 to 33",
    )
  })
}

test "a sketch that plainly has no file exits with 1" with scenarios {
  with_tool(() => {
    for (sketch, reason) in [
      (grid_with(5, 5, ["?.?", ".#.", "?.?"]), "its doors form a loop through column 2, row 3"),
      (grid_with(4, 4, ["#####", "#???#", "#####"]), "its walls cut off column 2, row 2"),
      (grid_with(1, 1, ["."]), "it keeps the route off the entrance"),
      (grid_with(13, 13, ["."]), "it keeps the route off the exit"),
      ("key D\nbar I 1 2 3 - 5 7 8 -\nbar V 6 ? ? ? ? ? ? ?\n", "bar 2 breaks a rule of the music"),
      (
        "bar I ? ? ? ? ? ? ? ?\nbar ? ? - ? ? ? ? ? ?\n"
          + "bar ? ? ? ? ? ? ? ? ?\nbar ? ? 3 ? ? ? ? ? ?\n",
        "it breaks a rule of the music from bar 2 to bar 4",
      ),
    ] {
      expect_sketch_refused(sketch, "", 1, "no file can meet the sketch: {reason}")
    }
  })
}

test "any other sketch that has no file runs out of budget" with scenarios {
  with_tool(() => {
    write_file("plan", grid_with(1, 1, ["??.", "?#?", ".??"]))
    expect run_command("make prize --sketch plan --seed 1 --budget 500") == gave_up_on_sketch(500)
    expect read_file("prize") is none
  })
}

test "a kept route that isn't found may be too hard for the search" with scenarios {
  with_tool(() => {
    var kept = sketches.forged(12, 12, seed: 1)
    for edit row in kept.squares {
      for edit square in row {
        square = Square { on_route: if square.on_route == true { true } else { none } }
      }
    }

    write_file("plan", sketches.text_of(Sketch { ..kept, key: none, bars: [] }))
    expect run_command("make prize --sketch plan --seed 1 --budget 100") == gave_up_on_sketch(100)
  })
}

test "running out of budget is put down to the sketch just if it asks for anything" with scenarios {
  with_tool(() => {
    blank = "key ?\nbar ? ? ? ? ? ? ? ? ?\nbar ? ? ? ? ? ? ? ? ?\n{blank_grid(7, 7)}"
    command = "make prize --sketch plan --seed 1 --budget 0"
    for sketch in ["", "key ?", blank] {
      write_file("plan", sketch)
      expect run_command(command) == run_command("make prize --seed 1 --budget 0")
    }

    for sketch in [
      "key C",
      "bar I ? ? ? ? ? ? ? ?",
      "bar ? ? ? ? ? ? ? ? ?\nbar ? ? ? ? ? ? ? ? -",
      grid_with(2, 1, ["#"]),
      grid_with(13, 12, ["."]),
      grid_with(13, 13, ["o"]),
      grid_with(5, 5, ["."]),
    ] {
      write_file("plan", sketch)
      expect run_command(command) == gave_up_on_sketch(0)
    }
  })
}
