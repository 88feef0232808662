// These tests run the real main on a simulated machine.
import server/scenarios { CommandResult, run_command, write_file }
import ./samples

fn with_tool(scene: fn()) {
  scenarios.run(main, autostart: false, files: [("empty", "")], scene)
}

fn refusal(exit_code: u8, message: Str) -> CommandResult {
  CommandResult { exit_code, stderr: "forge: {message}\n" }
}

test "maze draws a maze" with scenarios {
  with_tool(() => {
    write_file("comb", samples.comb())
    picture = """
      ╷   ╶───────────────────────────┐
      │                               │
      │   ╷   ╷   ╷   ╷   ╷   ╷   ╷   │
      │   │   │   │   │   │   │   │   │
      │   │   │   │   │   │   │   │   │
      │   │   │   │   │   │   │   │   │
      │   │   │   │   │   │   │   │   │
      │   │   │   │   │   │   │   │   │
      │   │   │   │   │   │   │   │   │
      │   │   │   │   │   │   │   │   │
      │   │   │   │   │   │   │   │   │
      │   │   │   │   │   │   │   │   │
      │   │   │   │   │   │   └───┴───┤
      │   │   │   │   │   │           │
      └───┴───┴───┴───┴───┴───────╴   ╵
      """
    expect run_command("maze comb") == CommandResult { stdout: "{picture}\n" }
  })
}

test "route draws a route, with no walls" with scenarios {
  with_tool(() => {
    write_file("detour", samples.route_file(6, 6, samples.walk("EESWSSSSSEEEEE")))
    picture = """

        ● ● ● ● ●   ·   ·   ·   ·
                ●
        ·   ● ● ●   ·   ·   ·   ·
            ●
        ·   ●   ·   ·   ·   ·   ·
            ●
        ·   ●   ·   ·   ·   ·   ·
            ●
        ·   ●   ·   ·   ·   ·   ·
            ●
        ·   ●   ·   ·   ·   ·   ·
            ●
        ·   ● ● ● ● ● ● ● ● ● ● ●

      """
    expect run_command("route detour") == CommandResult { stdout: "{picture}\n" }
  })
}

test "a file that's refused or missing is reported" with scenarios {
  with_tool(() => {
    expect run_command("maze empty") == refusal(1, "not a maze: it has no header")
    expect run_command("route empty") == refusal(1, "not a route: it has no header")
    expect run_command("maze x") == refusal(2, "\"x\": no such file or folder")
  })
}
