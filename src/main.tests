// These tests run the real main on a simulated machine.
import server/scenarios { CommandResult, run_command, write_file }
import ./samples

fn with_tool(scene: fn()) {
  scenarios.run(main, autostart: false, files: [("empty", "")], scene)
}

fn refusal(exit_code: u8, message: Str) -> CommandResult {
  CommandResult { exit_code, stderr: "forge: {message}\n" }
}

test "maze draws a maze" with scenarios {
  with_tool(() => {
    write_file("comb", samples.comb())
    picture = """
      ╷   ╶───────────────────────────┐
      │                               │
      │   ╷   ╷   ╷   ╷   ╷   ╷   ╷   │
      │   │   │   │   │   │   │   │   │
      │   │   │   │   │   │   │   │   │
      │   │   │   │   │   │   │   │   │
      │   │   │   │   │   │   │   │   │
      │   │   │   │   │   │   │   │   │
      │   │   │   │   │   │   │   │   │
      │   │   │   │   │   │   │   │   │
      │   │   │   │   │   │   │   │   │
      │   │   │   │   │   │   │   │   │
      │   │   │   │   │   │   └───┴───┤
      │   │   │   │   │   │           │
      └───┴───┴───┴───┴───┴───────╴   ╵
      """
    expect run_command("maze comb") == CommandResult { stdout: "{picture}\n" }
  })
}

test "route draws a route, with no walls" with scenarios {
  with_tool(() => {
    write_file("detour", samples.route_file(6, 6, samples.walk("EESWSSSSSEEEEE")))
    picture = """

        ● ● ● ● ●   ·   ·   ·   ·
                ●
        ·   ● ● ●   ·   ·   ·   ·
            ●
        ·   ●   ·   ·   ·   ·   ·
            ●
        ·   ●   ·   ·   ·   ·   ·
            ●
        ·   ●   ·   ·   ·   ·   ·
            ●
        ·   ●   ·   ·   ·   ·   ·
            ●
        ·   ● ● ● ● ● ● ● ● ● ● ●

      """
    expect run_command("route detour") == CommandResult { stdout: "{picture}\n" }
  })
}

test "jingle prints a score" with scenarios {
  with_tool(() => {
    write_file("fanfare", samples.fanfare())
    sheet = """
      D major, 130 beats a minute, in eighth notes

              | I                               | IV                              |
         lead | D5  E5  F#5 -   A5  G5  F#5 -   | G5  A5  B5  -   D6  C#6 B5  -   |
      harmony | F#4 -   A4  -   F#4 F#4 A4  -   | B4  -   G4  -   B4  -   G4  -   |
         bass | D3  D3  A3  -   D3  D3  A3  -   | G3  -   D3  -   G3  -   D3  -   |
         drum | K   x   S   x   K   K   S   x   | K   x   S   x   K   x   S   x   |

              | V                               | I                               |
         lead | A5  B5  C#6 -   A5  B5  C#6 -   | D6  -   -   -   -   -   -   -   |
      harmony | E4  -   A4  -   E4  -   A4  -   | A4  -   -   -   -   -   -   -   |
         bass | A3  -   E3  -   A3  -   E3  -   | D3  -   -   -   -   -   -   -   |
         drum | K   x   S   x   K   x   S   x   |                                 |
      """
    expect run_command("jingle fanfare") == CommandResult { stdout: "{sheet}\n" }
  })
}

const forged_report: [u8] = embed "../test/forged.out"

test "show draws the route in the maze, and prints the tune" with scenarios {
  with_tool(() => {
    write_file("forged", samples.forged())
    expect run_command("show forged") == CommandResult { stdout: forged_report.utf8_lossy() }
  })
}

test "a file that's refused or missing is reported" with scenarios {
  with_tool(() => {
    expect run_command("maze empty") == refusal(1, "not a maze: it has no header")
    expect run_command("route empty") == refusal(1, "not a route: it has no header")
    expect run_command("jingle empty")
      == refusal(1, "not a jingle: it's too short for 2 bars and a final chord")
    expect run_command("maze x") == refusal(2, "\"x\": no such file or folder")
  })
}
