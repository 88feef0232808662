import /src/jingle
import /src/maze
import /src/samples

// Returns each tempo that the readers find at this height, with its byte, by trying every byte.
fn tempos_by_reading(height: Side) -> Map<Int, u8> {
  var file = samples.forge(7, height, seed: 1), found = Map<Int, u8>()
  for value in 0..256 {
    file[1] = u8(value)
    _ = maze.read(file) catch _ { continue }
    found[jingle.read(file).tempo] = file[1]
  }

  found
}

test "a tempo has a byte just if a file of that height can have it" {
  height = each(7..=16)
  possible = tempos_by_reading(height)
  expect possible.size == 16 and allowed_by(height) == possible.keys()
  for tempo in 120..=183 { expect byte_for(tempo, height) == possible.get(tempo) }
}
