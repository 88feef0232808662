// Helpers that set the search's rules beside the readers.
import random
import ./byte_set
import ./domains { Domains }

// Returns domains in which each byte has just the file's value.
pub fn pinned(file: [u8]) -> Domains { pinned_where(file, _ => true) }

pub fn pinned_where(file: [u8], is_pinned: fn(Int) -> Bool) -> Domains {
  var domains = Domains.new(file.size)
  for at, value in file {
    if is_pinned(at) {
      domains.narrow(at, byte_set.only(value)) catch _ { never }
    }
  }

  domains
}

// The seed chooses how many of the bytes are pinned, and which.
pub fn partly_pinned(file: [u8], seed: u64) -> Domains {
  var rng = random.new(seed)
  share = rng.float()
  pinned_where(file, _ => rng.chance(share))
}

pub fn allows(domains: Domains, file: [u8]) -> Bool {
  for at, value in file {
    if not domains.sets[at].has(value) { return false }
  }

  true
}

pub fn succeeds_at<E>(action: fn() fails E) -> Bool {
  action() catch _ { return false }
  true
}
