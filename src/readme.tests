// Keeps the examples in README.md true.
import ./samples

const readme: [u8] = embed "../README.md"

test "the README's sketch is the one that's tested" {
  expect readme.contains(samples.monogram.lines().map(line => "    {line}\n").join(""))
}
