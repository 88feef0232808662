// `make --sketch`, with a grid that gives every wall and door.
import server/scenarios { CommandResult, read_file_bytes, run_command, write_file }
import ./main { with_tool }
import ./refusals { expect_sketch_refused, gave_up_on_sketch }
import ./search/plain/whole_maze as plain
import ./sketch { Sketch }
import ./sketch_text
import ./sketches
import ./whole_mazes

const opening = "bar I 1 2 3 - 5 7 8 -"

test "a kept maze that takes the tune is forged" with scenarios {
  with_tool(() => {
    write_file("plan", whole_mazes.tuneful)
    made = run_command("make prize --sketch plan --seed 1")
    expect made.stdout.ends_with("Seed 1 took 66 choices, and met 0 contradictions.\n")
    sketches.expect_met(
      sketch_text.read(whole_mazes.tuneful, 8, 8),
      read_file_bytes("prize") else [],
    )
  })
}

test "a kept maze that can't take the tune is refused for its tune" with scenarios {
  with_tool(() => {
    kept = sketches.text_of(Sketch { ..sketches.forged(12, 12, seed: 2), key: none, bars: [] })
    reason = "its tune doesn't fit the bytes that spell its maze and route"
    expect_sketch_refused(
      kept.replace("key ?", opening),
      "",
      1,
      "no file can meet the sketch: {reason}",
    )
  })
}

test "a whole maze whose route can't be the file's is refused for its grid" with scenarios {
  with_tool(() => {
    for (sketch, reason) in [
      (
        whole_mazes.tuneful.replace("#o.o.o#.....", "#o.o.o#o...."),
        "misses the o at column 3, row 0",
      ),
      (
        whole_mazes.tuneful.replace("#o.o.o#.....", "#o...o#....."),
        "goes through the . at column 1, row 0",
      ),
      (whole_mazes.astray, "misses the o at column 5, row 3"),
      (whole_mazes.serpentine, "has 48 steps, and the file has room for 41"),
    ] {
      expect_sketch_refused(
        sketch,
        "",
        1,
        "no file can meet the sketch: its grid's only route {reason}",
      )
    }
  })
}

test "a whole maze that has no file is refused for its grid, with or without bars" with scenarios {
  with_tool(() => {
    reason = "no jingle fits the bytes that spell its grid's maze and route"
    for sketch in [whole_mazes.tuneless, "{opening}\n{whole_mazes.tuneless}"] {
      expect_sketch_refused(sketch, "", 1, "no file can meet the sketch: {reason}")
    }
  })
}

test "a whole maze that has a file is searched for, even if that's in vain" with scenarios {
  with_tool(() => {
    winding = sketch_text.read(whole_mazes.winding, 7, 7)
    sketches.expect_met(winding, plain.file_for(winding) else [])
    write_file("plan", whole_mazes.winding)
    for budget in [0, 500] {
      expect run_command("make prize --sketch plan --seed 1 --budget {budget}")
        == gave_up_on_sketch(budget)
    }
  })
}
