// Helpers that set the search's rules beside the readers.
import random
import ./byte_set
import ./domains { Domains }

// Returns domains in which each byte has just the values that mean the same as the file's.
pub fn pinned(file: [u8]) -> Domains { pinned_where(file, _ => true) }

pub fn pinned_where(file: [u8], is_pinned: fn(Int) -> Bool) -> Domains {
  var domains = Domains.new()
  for at, value in file {
    if is_pinned(at) {
      pin(edit domains, at, value) catch _ { never }
    }
  }

  domains
}

pub fn pin(edit domains: Domains, at: Int, value: u8) {
  parity = if value.count_ones() % 2 == 0 { byte_set.even_faces } else { ~byte_set.even_faces }
  domains.keep_faces(at, byte_set.faces_with(u16(1) << (value % 16)) & parity)
  domains.keep_remainders(at, byte_set.remainders_of(value))
}

// The seed chooses how many of the bytes are pinned, and which.
pub fn partly_pinned(file: [u8], seed: u64) -> Domains {
  var rng = random.new(seed)
  share = rng.float()
  pinned_where(file, _ => rng.chance(share))
}

pub fn allows(domains: Domains, file: [u8]) -> Bool {
  for at, value in file {
    if not domains.set(at).has(value) { return false }
  }

  true
}

pub fn has_just(domains: Domains, at: Int, is_member: fn(u8) -> Bool) -> Bool {
  for value in 0..256 {
    if domains.set(at).has(u8(value)) != is_member(u8(value)) { return false }
  }

  true
}

pub fn succeeds_at<E>(action: fn() fails E) -> Bool {
  action() catch _ { return false }
  true
}
