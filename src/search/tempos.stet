// Byte 1 of a file is both the jingle's tempo and the maze's height. The tempo is its top six bits
// and the height is its low four, so the two have to agree on the two bits that they share.
import /src/grid { Side }

const slowest = 120
const fastest = 183

pub type Tempo = Int where slowest <= it <= fastest

// This is the byte's meaning in FORMATS.md.
spec fn spells(byte: Int, tempo: Int, height: Int) -> Bool {
  120 + byte / 4 == tempo and byte % 16 + 1 == height
}

pub spec fn can_share_byte(tempo: Int, height: Int) -> Bool {
  any byte in 0..256 { spells(byte, tempo, height) }
}

// Returns the one byte that spells both, or none if they don't agree.
pub fn byte_for(tempo: Tempo, height: Side) -> u8? {
  claim if result is some(found) { spells(found, tempo, height) }
  claim (result is not none) == can_share_byte(tempo, height)

  last_row = height - 1
  byte = 4 * (tempo - slowest) + last_row % 4
  if byte % 16 == last_row { u8(byte) } else { none }
}

// Returns the tempos that a maze of this height can have, from the slowest. That's every fourth
// one.
pub fn allowed_by(height: Side) -> List<Int> {
  every_tempo = List.filled_by(fastest - slowest + 1, i => slowest + i)
  every_tempo.filter(tempo => byte_for(tempo, height) is not none)
}
