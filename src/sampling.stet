// Decides which visitors are sampled: those whose hash is below a cutoff.
import splitmix

part proofs/hashing

// The cutoff that every hash is below. It's one too large for a u64.
pub const keep_all: i128 = 1 << 64

pub type Cutoff = i128 where 1 <= it <= keep_all

// Without this, visitor 0 would have the hash 0, and be in every sample. It's the fraction of pi.
const offset: u64 = 0x243f_6a88_85a3_08d3

// Each step can be undone, so no two visitors share a hash, which exact counts depend on. The
// multiplication spreads out consecutive numbers, as SplitMix64 was designed to have them.
pub inline fn hash_of(visitor: u64) -> u64 { splitmix.mix(visitor *% splitmix.increment +% offset) }

pub proof fn no_two_share_a_hash(a: u64, b: u64) {
  claim if hash_of(a) == hash_of(b) { a == b }

  hash_can_be_undone(a)
  hash_can_be_undone(b)
}

// The cutoff that follows this one when a table is full. Lowering it by a fixed ratio, and not to
// one of the stored hashes, needs no search, and makes the order of the visitors irrelevant.
pub fn lowered(cutoff: Cutoff) -> Cutoff {
  require cutoff > 1
  claim result < cutoff

  cutoff * 3 / 4
}

// Falling by quarters from `start` comes to this cutoff.
pub spec fn falls_to(start: Int, cutoff: Int) -> Bool {
  decreases max(start, 0)
  claim if result { cutoff <= start }

  start == cutoff or (start > 1 and falls_to(start * 3 / 4, cutoff))
}

// Only these cutoffs occur. So of any two, the higher falls to the lower, and not past it.
pub spec fn is_reachable(cutoff: Int) -> Bool { falls_to(keep_all, cutoff) }

pub fn can_reach(cutoff: Cutoff) -> Bool {
  claim result == is_reachable(cutoff)

  var reached: Cutoff = keep_all
  while reached > cutoff { reached = lowered(reached) }
  reached == cutoff
}

pub proof fn falls_further(start: Int, middle: Int, end: Int) {
  require falls_to(start, middle), falls_to(middle, end)
  decreases max(start, 0)
  claim falls_to(start, end)

  if start != middle { falls_further(start * 3 / 4, middle, end) }
}

// A snapshot doesn't name its visitors, so claims work them out from its hashes.
pub spec fn visitor_with(hash: u64) -> u64 {
  opaque

  claim hash_of(result) == hash by { every_hash_has_a_visitor(hash) }

  visitor_of(hash)
}
