// Keeps the examples in README.md true.
import server/scenarios { run_command }
import ./main { with_tool }
import ./samples

const readme: [u8] = embed "../README.md"

// Whether the README has the text as a block of its own.
fn shows(text: Str) -> Bool {
  lines = text.lines().map(line => if line.is_empty() { "\n" } else { "    {line}\n" })
  readme.contains("\n\n{lines.join("")}\n")
}

test "the README's first command prints what the README shows" with scenarios {
  with_tool(() => {
    command = "make prize.bin --width 7 --height 7 --seed 3"
    made = run_command(command)
    expect made.exit_code == 0 and made.stderr == ""
    expect shows("stet build\ntmp/main {command}") and shows(made.stdout)
  })
}

test "the README's sketch is the one that's tested" { expect shows(samples.monogram) }
