// Counts one campaign's visitors in a fixed amount of memory.
import ./estimates { Estimate }
import ./hash_table { HashTable }
import ./sampling { Cutoff, hash_of, keep_all }
import ./snapshots { Snapshot }

// The most hashes that a sketch holds.
pub type Capacity = Size where it >= 1

// Holds the hash of each visitor that it has seen, if that's below its cutoff.
pub type Sketch { hashes: HashTable, pub readonly cutoff: Cutoff }

// Makes a sketch that counts up to `capacity` different visitors exactly, and estimates from there.
// It takes 16 bytes for each, after rounding the capacity up to a power of two.
pub fn Sketch.new(capacity: Capacity = 4096) -> Sketch {
  claim result.cutoff == keep_all

  Sketch { hashes: HashTable.new(capacity), cutoff: keep_all }
}

// Records that a visitor saw the campaign.
pub fn Sketch.add(edit self, visitor: u64) {
  claim never allocates
  claim @cutoff <= old @cutoff

  @add_hash(hash_of(visitor))
}

fn Sketch.add_hash(edit self, hash: u64) {
  // A lower cutoff may free no slot, or may rule out the new hash itself.
  while hash < @cutoff and not @hashes.try_add(hash) {
    @cutoff = sampling.lowered(@cutoff)
    @hashes.keep_below(@cutoff)
  }
}

// How many different visitors it has seen.
pub fn Sketch.estimate(self) -> Estimate { estimates.from_samples(@hashes.size, @cutoff) }

// Copies what the sketch holds now, to be combined with others. The sketch can go on counting.
pub fn Sketch.snapshot(self) -> Snapshot {
  claim result.cutoff == @cutoff

  snapshots.from_sorted(@hashes.sorted(), @cutoff)
}
