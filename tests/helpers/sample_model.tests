// A slow, plain model of what a sketch holds.

pub type SmallCapacity = Int where 1 <= it <= 12

pub data Sample { hashes: List<u64>, cutoff: i128 }

// What a sketch should hold: the hashes below the first cutoff at which they all fit.
pub fn sample(hashes: [u64], capacity: Int, start: i128 = 1 << 64) -> Sample {
  distinct = Set.of(hashes).keys().sorted()
  var cutoff = start
  while distinct.count(hash => hash < cutoff) > capacity { cutoff = cutoff * 3 / 4 }
  Sample { hashes: distinct.filter(hash => hash < cutoff), cutoff }
}
