// Sketches for the tests of several modules.
import ./polyglot
import ./samples
import ./sketch { Sketch }
import ./sketch_text

pub fn monogram() -> Sketch { sketch_text.read(samples.monogram, 7, 7) }

pub fn text_of(sketch: Sketch) -> Text {
  var text = ""
  sketch_text.write(sketch, edit text)
  text
}

// Expects the file to pass all three readers, and to have each word and mark that isn't a ?.
pub fn expect_met(sketch: Sketch, file: [u8]) {
  var whole = polyglot.check(file).whole_sketch()
  whole.bars.truncate(sketch.bars.size)
  (asked_text, found_text) = (text_of(sketch), text_of(whole))
  (asked, found) = (asked_text.words().list(), found_text.words().list())
  expect asked.size == found.size
  for i, word in asked {
    if word == "?" { continue }
    expect word.size == found[i].size
    for k, mark in word.bytes { expect mark == '?' or mark == found[i][k] }
  }
}
