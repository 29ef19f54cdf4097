// Lets a test choose or generate hashes, and the visitors who have them.
import random

// Undoes the package's hash, so that a test can choose the hashes that a sketch sees.
pub fn visitor_with_hash(hash: u64) -> u64 {
  var n = (hash ^ (hash >> 31) ^ (hash >> 62)) *% 0x3196_42b2_d24d_8ec3
  n = (n ^ (n >> 27) ^ (n >> 54)) *% 0x96de_1b17_3f11_9089
  n = n ^ (n >> 30) ^ (n >> 60)
  (n -% 0x243f_6a88_85a3_08d3) *% 0xf1de_83e1_9937_733d
}

// A test's visitor, by its hash. These repeat often, and reach both ends of the range.
pub type Visit = spread(u8) | least(u8) | greatest(u8) | anywhere(u64)

pub fn Visit.hash(self) -> u64 {
  match self {
    :spread(n) => u64(n.reverse_bits()) << 56  // Some of these are equal to a cutoff.
    :least(n) => n
    :greatest(n) => u64.max_value() - n
    :anywhere(hash) => hash
  }
}

// Two ascending lists that overlap by any amount. Their lengths fall on both sides of a block's,
// and their hashes may be spread out, crowded together, or at either end of the range.
pub fn overlapping_lists(seed: Int) -> (List<u64>, List<u64>) {
  var rng = random.new(seed), left = List<u64>(), right = List<u64>()
  (left_share, right_share) = (any_share(edit rng), any_share(edit rng))
  (shift, crowding) = (rng.below(2) * rng.below(60), rng.float())
  var hash: u64 = 0
  for _ in 0..rng.below(1 << rng.between(3, 10)) {
    if rng.chance(crowding) { hash +%= u64(rng.below(3)) } else { hash = rng.next() >> shift }
    if rng.chance(left_share) { left.push(hash) }
    if rng.chance(right_share) { right.push(hash) }
  }

  for end in [0, u64.max_value() - 1, u64.max_value()] {
    if rng.chance(0.2) { left.push(end) }
    if rng.chance(0.2) { right.push(end) }
  }

  (Set.of(left).keys().sorted(), Set.of(right).keys().sorted())
}

fn any_share(edit rng: random.Rng) -> F64 { [0.03, 0.3, 0.7, 1.0][rng.below(4)] }
