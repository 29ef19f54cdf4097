// Decides which visitors are sampled: those whose hash is below a cutoff.
import splitmix

part proofs/hashing

// The cutoff that every hash is below. It's one too large for a u64.
pub const keep_all: i128 = 1 << 64

pub type Cutoff = i128 where 1 <= it <= keep_all

// Without this, visitor 0 would have the hash 0, and be in every sample. It's the fraction of pi.
const offset: u64 = 0x243f_6a88_85a3_08d3

// Each step can be undone, so no two visitors share a hash, which exact counts depend on. The
// multiplication spreads out consecutive numbers, as SplitMix64 was designed to have them.
pub inline fn hash_of(visitor: u64) -> u64 { splitmix.mix(visitor *% splitmix.increment +% offset) }

pub proof fn no_two_share_a_hash(a: u64, b: u64) {
  claim if hash_of(a) == hash_of(b) { a == b }

  hash_can_be_undone(a)
  hash_can_be_undone(b)
}

// The cutoff that follows this one when a table is full. Lowering it by a fixed ratio, and not to
// one of the stored hashes, needs no search, and makes the order of the visitors irrelevant.
pub fn lowered(cutoff: Cutoff) -> Cutoff {
  require cutoff > 1
  claim result < cutoff

  cutoff * 3 / 4
}

// Whether falling by quarters ever reaches this cutoff.
pub fn is_reachable(cutoff: Cutoff) -> Bool {
  var reached: Cutoff = keep_all
  while reached > cutoff { reached = lowered(reached) }
  reached == cutoff
}
