// The damage that shows whether a byte matters to a reader, as NOTES.md has it.

pub spec fn flipped(file: [u8], at: Int, bit: Int) -> [u8] {
  require 0 <= at < file.size, 0 <= bit < 8
  claim result.size == file.size

  file.with_item_at(at, file[at] ^ (u8(1) << bit))
}

// One bit serves for all three formats, since flipping it adds 4 or takes 4 away.
pub const telling_bit = 2

pub proof fn changes_every_reading(byte: u8) {
  spec other = byte ^ (u8(1) << telling_bit)
  claim other == byte + 4 or other == byte - 4
  claim other % 16 != byte % 16 and other.count_ones() % 2 != byte.count_ones() % 2
}
