// Counts one campaign's visitors in a fixed amount of memory.
import masks
import ./estimates { Estimate }
import ./hash_table { HashTable }
import ./sampling { Cutoff, hash_of, keep_all }
import ./snapshots { Snapshot }

// How many visitors `add_all` hashes together, which is one for each bit of a mask.
const block = 64

// The most hashes that a sketch holds.
pub type Capacity = Size where it >= 1

// Holds the hash of each visitor that it has seen, if that's below its cutoff.
pub type Sketch { hashes: HashTable, pub readonly cutoff: Cutoff }

// Makes a sketch that counts up to `capacity` different visitors exactly, and estimates from there.
// It takes 16 bytes for each, after rounding the capacity up to a power of two.
pub fn Sketch.new(capacity: Capacity = 4096) -> Sketch {
  claim result.cutoff == keep_all

  Sketch { hashes: HashTable.new(capacity), cutoff: keep_all }
}

// Records that a visitor saw the campaign.
pub fn Sketch.add(edit self, visitor: u64) {
  claim never allocates
  claim @cutoff <= old @cutoff
  claim if old @hashes.size < old @hashes.capacity { @cutoff == old @cutoff }
  claim if hash_of(visitor) >= old @cutoff or (old @hashes).has(hash_of(visitor)) {
    identical(self, old self)
  }

  @add_hash(hash_of(visitor))
}

// Has the same effect as calling `add` on each visitor, and is faster on a large audience.
pub simd fn Sketch.add_all(edit self, visitors: [u64]) {
  claim never allocates
  claim @cutoff <= old @cutoff

  // Most of a large audience is above the cutoff, so whole blocks are hashed and ruled out at once.
  var hashes = [u64(0); block], at = 0
  while at + block <= visitors.size {
    for k in 0..block { hashes[k] = hash_of(visitors[at + k]) }
    highest = u64(@cutoff - 1)
    var sampled = masks.bitmask_x64(k => hashes[k] <= highest)
    while sampled != 0 {
      @add_hash(hashes[masks.first_set_bit(sampled)])
      sampled = masks.clear_first_set_bit(sampled)
    }

    at += block
  }

  for visitor in visitors[at..] { @add(visitor) }
}

inline fn Sketch.add_hash(edit self, hash: u64) {
  // A lower cutoff may free no slot, or may rule out the new hash itself.
  while hash < @cutoff and not @hashes.try_add(hash) {
    @cutoff = sampling.lowered(@cutoff)
    @hashes.keep_below(@cutoff)
  }
}

// How many different visitors it has seen.
pub fn Sketch.estimate(self) -> Estimate {
  claim result.samples == @hashes.size
  claim (result.quality is :exact) == (@cutoff == keep_all)

  estimates.from_samples(@hashes.size, @cutoff)
}

// Copies what the sketch holds now, to be combined with others. The sketch can go on counting.
pub fn Sketch.snapshot(self) -> Snapshot {
  claim result.cutoff == @cutoff

  snapshots.from_sorted(@hashes.sorted(), @cutoff)
}
