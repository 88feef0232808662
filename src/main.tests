// The commands that read a file. The tests of `make` use `with_tool` too.
import server/scenarios { CommandResult, run_command, write_file }
import ./refusals { refusal }
import ./samples

const forged_report: [u8] = embed "../test/forged.out"

// Runs the real main on a simulated machine.
pub fn with_tool(scene: fn()) {
  scenarios.run(main, autostart: false, files: [("empty", "")], scene)
}

// Expects the reader's own command to refuse the file, and for this reason.
fn expect_refused(reader: Str, file: [u8], reason: Str) {
  write_file("bad", file)
  expect run_command("{reader} bad") == refusal(1, "not a {reader}: {reason}")
}

fn flipped(file: [u8], at: Size, bits: u8) -> List<u8> {
  var damaged = copy file
  damaged[at] ^= bits
  damaged
}

test "maze draws a maze" with scenarios {
  with_tool(() => {
    write_file("comb", samples.comb())
    picture = """
      ╷   ╶───────────────────────────┐
      │                               │
      │   ╷   ╷   ╷   ╷   ╷   ╷   ╷   │
      │   │   │   │   │   │   │   │   │
      │   │   │   │   │   │   │   │   │
      │   │   │   │   │   │   │   │   │
      │   │   │   │   │   │   │   │   │
      │   │   │   │   │   │   │   │   │
      │   │   │   │   │   │   │   │   │
      │   │   │   │   │   │   │   │   │
      │   │   │   │   │   │   │   │   │
      │   │   │   │   │   │   │   │   │
      │   │   │   │   │   │   └───┴───┤
      │   │   │   │   │   │           │
      └───┴───┴───┴───┴───┴───────╴   ╵
      """
    expect run_command("maze comb") == CommandResult { stdout: "{picture}\n" }
  })
}

test "route draws a route, with no walls" with scenarios {
  with_tool(() => {
    write_file("detour", samples.route_file(6, 6, samples.walk("EESWSSSSSEEEEE")))
    picture = """

        ● ● ● ● ●   ·   ·   ·   ·
                ●
        ·   ● ● ●   ·   ·   ·   ·
            ●
        ·   ●   ·   ·   ·   ·   ·
            ●
        ·   ●   ·   ·   ·   ·   ·
            ●
        ·   ●   ·   ·   ·   ·   ·
            ●
        ·   ●   ·   ·   ·   ·   ·
            ●
        ·   ● ● ● ● ● ● ● ● ● ● ●

      """
    expect run_command("route detour") == CommandResult { stdout: "{picture}\n" }
  })
}

test "a maze may be typed by hand, and is then no route" with scenarios {
  with_tool(() => {
    write_file(
      "typed",
      "67.#.#...##..##.#...#.#..##...###..#.#..#.###.."
        + ".#...##.#...#.##..#.#..#..#.#.##.#.#.#......#..###.#",
    )

    picture = """
      ╷   ╶───┬───────┬───────────┐
      │       │       │           │
      │   ╶───┼───╴   ╵   ╶───┬───┤
      │       │               │   │
      │   ╶───┘   ╷   ┌───┬───┘   │
      │           │   │   │       │
      │   ╶───┐   ├───┤   ╵   ╶───┤
      │       │   │   │           │
      │   ╶───┤   ╵   ╵   ╶───┬───┤
      │       │               │   │
      │   ┌───┴───╴   ╷   ╶───┘   │
      │   │           │           │
      ├───┤   ╶───┐   └───┬───╴   │
      │   │       │       │       │
      │   ╵   ╷   │   ╷   └───┐   │
      │       │   │   │       │   │
      └───────┴───┴───┴───────┘   ╵
      """
    expect run_command("maze typed") == CommandResult { stdout: "{picture}\n" }
    expect run_command("show typed")
      == refusal(1, "not a route: it doesn't start in the top left cell")
  })
}

test "a route may be typed by hand, with bytes that aren't read" with scenarios {
  with_tool(() => {
    write_file("typed", "66 not read 665646455554535242434434241413122221201000")
    picture = """

        ●   ·   ·   ·   ·   ·   ·
        ●
        ●   ·   ● ● ● ● ●   ·   ·
        ●       ●       ●
        ● ● ● ● ●   ·   ●   ·   ·
                        ●
        ·   ·   ·   ·   ●   ·   ·
                        ●
        ·   ·   ● ● ● ● ●   ● ● ●
                ●           ●   ●
        ·   ·   ● ● ● ● ● ● ●   ●
                                ●
        ·   ·   ·   ·   ·   ·   ●

      """
    expect run_command("route typed") == CommandResult { stdout: "{picture}\n" }
  })
}

test "jingle prints a score" with scenarios {
  with_tool(() => {
    write_file("fanfare", samples.fanfare())
    sheet = """
      D major, 130 beats a minute, in eighth notes

              | I                               | IV                              |
         lead | D5  E5  F#5 -   A5  G5  F#5 -   | G5  A5  B5  -   D6  C#6 B5  -   |
      harmony | F#4 -   A4  -   F#4 F#4 A4  -   | B4  -   G4  -   B4  -   G4  -   |
         bass | D3  D3  A3  -   D3  D3  A3  -   | G3  -   D3  -   G3  -   D3  -   |
         drum | K   x   S   x   K   K   S   x   | K   x   S   x   K   x   S   x   |

              | V                               | I                               |
         lead | A5  B5  C#6 -   A5  B5  C#6 -   | D6  -   -   -   -   -   -   -   |
      harmony | E4  -   A4  -   E4  -   A4  -   | A4  -   -   -   -   -   -   -   |
         bass | A3  -   E3  -   A3  -   E3  -   | D3  -   -   -   -   -   -   -   |
         drum | K   x   S   x   K   x   S   x   |                                 |
      """
    expect run_command("jingle fanfare") == CommandResult { stdout: "{sheet}\n" }
  })
}

test "show draws the route in the maze, and prints the tune" with scenarios {
  with_tool(() => {
    write_file("forged", samples.forged())
    expect run_command("show forged") == CommandResult { stdout: forged_report.utf8_lossy() }
  })
}

test "a file that's refused or missing is reported" with scenarios {
  with_tool(() => {
    expect run_command("maze empty") == refusal(1, "not a maze: it has no header")
    expect run_command("route empty") == refusal(1, "not a route: it has no header")
    expect run_command("jingle empty")
      == refusal(1, "not a jingle: it's too short for 2 bars and a final chord")
    expect run_command("maze x") == refusal(2, "\"x\": no such file or folder")
  })
}

test "a file of more than 1 MiB is refused before any reader sees it" with scenarios {
  with_tool(() => {
    write_file("film", List.filled((1 << 20) + 1, u8(0)))
    command = each("maze", "route", "jingle", "show", "sketch")
    expect run_command("{command} film")
      == refusal(2, "\"film\": it has more than 1,048,576 bytes, which is the most that's read")
  })
}

test "maze says what's wrong with a damaged file" with scenarios {
  with_tool(() => {
    comb = samples.comb()
    expect_refused("maze", [5, 6], "a side is shorter than 7 cells")
    expect_refused("maze", comb[..98], "its header calls for 99 bytes")
    expect_refused("maze", flipped(comb, 98, 1), "there's no way to column 7, row 6")
    expect_refused("maze", flipped(comb, 17, 1), "its passages form a loop")
  })
}

test "route says what's wrong with a damaged file" with scenarios {
  with_tool(() => {
    for (goal_column, cells, reason) in [
      (5, samples.walk("E"), "its goal is too near the start"),
      (7, copy samples.walk("E")[1..], "it doesn't start in the top left cell"),
      (7, samples.walk("SSSSSSS"), "step 7 goes off the map"),
      (7, samples.walk("EE") + samples.walk(""), "step 3 doesn't go to a neighboring cell"),
      (7, samples.walk("ESWN"), "step 4 returns to an earlier cell"),
      (7, samples.walk("ES"), "it never reaches its goal"),
    ] {
      expect_refused("route", samples.route_file(u8(goal_column), 6, cells), reason)
    }
  })
}

test "jingle says what's wrong with a damaged file, and counts bars from 1" with scenarios {
  with_tool(() => {
    for (at, bits, reason) in [
      (2, 4, "in bar 1, a chord is out of place"),
      (38, 1, "in bar 2, a beat doesn't fit its chord"),
      (11, 2, "in bar 1, a voice leaps too far, or the lead stands still"),
      (7, 2, "in bar 1, an off-beat strays from its beat"),
      (73, 13, "in bar 3, the lead's rhythm isn't that of two bars before"),
      (39, 1, "in bar 2, the drum is out of step"),
      (101, 7, "it doesn't end on the victory chord"),
    ] {
      expect_refused("jingle", flipped(samples.fanfare(), at, u8(bits)), reason)
    }
  })
}

test "show refuses a route that crosses a wall, though each reader accepts it" with scenarios {
  with_tool(() => {
    write_file("moved", flipped(flipped(samples.forged(), 76, 0x10), 77, 0x10))
    for reader in ["maze", "route", "jingle"] {
      expect run_command("{reader} moved").exit_code == 0
    }

    expect run_command("show moved") == refusal(1, "step 19 of the route crosses a wall")
  })
}

test "sketch prints a file's whole sketch" with scenarios {
  with_tool(() => {
    expect run_command("make prize --width 8 --height 7 --seed 3").exit_code == 0
    whole = """
      key G
      bar I 3 - 1 - 5 - 3 5
      bar V 5 - 2 4 5 7 7 -
      #################
      #o.o#.......#...#
      ###.#.#.###.###.#
      #o.o#.#.#.......#
      #.#####.#########
      #o.o.o.o.o.o.o.o#
      #######.#######.#
      #...........#o.o#
      #.#.#########.###
      #.#.#.#o.o.o.o#.#
      #.#.#.#.#######.#
      #.#.#.#o.o..#o.o#
      #.###.###.###.#.#
      #.......#o.o.o#o#
      #################
      """
    expect run_command("sketch prize") == CommandResult { stdout: "{whole}\n" }
  })
}

test "sketch refuses what show refuses, in the same way" with scenarios {
  with_tool(() => {
    write_file("no_route", flipped(samples.forged(), 84, 0x11))
    write_file("no_jingle", flipped(samples.forged(), 2, 0x03))
    write_file("moved", flipped(flipped(samples.forged(), 76, 0x10), 77, 0x10))
    file = each("missing", "empty", "no_route", "no_jingle", "moved")
    refused = run_command("show {file}")
    expect refused.exit_code != 0 and run_command("sketch {file}") == refused
  })
}
