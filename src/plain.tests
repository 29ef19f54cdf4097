// Helpers and slow, obvious models that the tests share.

// Undoes the package's hash, so that a test can choose the hashes that a sketch sees.
pub fn visitor_with_hash(hash: u64) -> u64 {
  var n = (hash ^ (hash >> 31) ^ (hash >> 62)) *% 0x3196_42b2_d24d_8ec3
  n = (n ^ (n >> 27) ^ (n >> 54)) *% 0x96de_1b17_3f11_9089
  n = n ^ (n >> 30) ^ (n >> 60)
  (n -% 0x243f_6a88_85a3_08d3) *% 0xf1de_83e1_9937_733d
}

pub type SmallCapacity = Int where 1 <= it <= 12

// A test's visitor, by its hash. These repeat often, and reach both ends of the range.
pub type Visit = spread(u8) | least(u8) | greatest(u8) | anywhere(u64)

pub fn Visit.hash(self) -> u64 {
  match self {
    :spread(n) => u64(n.reverse_bits()) << 56  // Some of these are equal to a cutoff.
    :least(n) => n
    :greatest(n) => u64.max_value() - n
    :anywhere(hash) => hash
  }
}

pub data Sample { hashes: List<u64>, cutoff: i128 }

// What a sketch should hold: the hashes below the first cutoff at which they all fit.
pub fn sample(hashes: [u64], capacity: Int) -> Sample {
  distinct = Set.of(hashes).keys().sorted()
  var cutoff: i128 = 1 << 64
  while distinct.count(hash => hash < cutoff) > capacity { cutoff = cutoff * 3 / 4 }
  Sample { hashes: distinct.filter(hash => hash < cutoff), cutoff }
}
