// Compares built sketches and their combinations with plain sets, and exits with 1 if they differ.
import audience { Sketch, Snapshot }
import random

// Undoes the package's hash. A build can't import the copy in tests/helpers/chosen_hashes.tests.
fn visitor_with_hash(hash: u64) -> u64 {
  var n = (hash ^ (hash >> 31) ^ (hash >> 62)) *% 0x3196_42b2_d24d_8ec3
  n = (n ^ (n >> 27) ^ (n >> 54)) *% 0x96de_1b17_3f11_9089
  n = n ^ (n >> 30) ^ (n >> 60)
  (n -% 0x243f_6a88_85a3_08d3) *% 0xf1de_83e1_9937_733d
}

// Hashes that may be spread out, crowded together, all in one bucket, or at the edges of a u64.
fn odd_hashes(edit rng: random.Rng) -> List<u64> {
  var hashes: List<u64> = [0, (1 << 63) - 1, 1 << 63, u64.max_value() - 1, u64.max_value()]
  (high_zeros, low_zeros) = (rng.below(2) * rng.below(60), rng.below(2) * rng.below(40))
  crowding = rng.float()
  var hash: u64 = 0
  for _ in 0..rng.below(1 << rng.between(3, 10)) {
    hash = if rng.chance(crowding) { hash +% 1 } else { (rng.next() >> high_zeros) <<% low_zeros }
    hashes.push(hash)
  }

  hashes
}

// Unlike its snapshot, it remembers everyone.
type Campaign { hashes: Set<u64>, cutoff: i128, snapshot: Snapshot }

fn Campaign.new(pool: [u64], edit rng: random.Rng) -> Campaign {
  capacity = rng.between(1, 2 * pool.size)
  var sketch = Sketch.new(capacity), hashes = Set<u64>()
  for _ in 0..rng.below(6) {
    batch = List.filled_by(rng.below(pool.size), _ => pool[rng.below(pool.size)])
    hashes.extend(batch)
    if rng.chance(0.5) {
      sketch.add_all(batch.map(hash => visitor_with_hash(hash)))
    } else {
      for hash in batch { sketch.add(visitor_with_hash(hash)) }
    }
  }

  var cutoff: i128 = 1 << 64
  while hashes.count(hash => hash < cutoff) > capacity { cutoff = cutoff * 3 / 4 }
  Campaign { hashes, cutoff, snapshot: sketch.snapshot() }
}

fn is_sample(snapshot: Snapshot, everyone: Set<u64>, cutoff: i128) -> Bool {
  snapshot.cutoff == cutoff
    and snapshot.hashes == everyone.keys().filter(hash => hash < cutoff).sorted()
}

fn agrees_with_sets(seed: Int) -> Bool {
  var rng = random.new(seed)
  pool = odd_hashes(edit rng)
  one = Campaign.new(pool, edit rng)
  two = Campaign.new(pool, edit rng)
  (a, b) = (one.snapshot, two.snapshot)
  cutoff = min(one.cutoff, two.cutoff)
  is_sample(a, one.hashes, one.cutoff)
    and is_sample(a.union(b), one.hashes.union(two.hashes), cutoff)
    and is_sample(Snapshot.union_of([a, b]), one.hashes.union(two.hashes), cutoff)
    and is_sample(a.intersection(b), one.hashes.intersection(two.hashes), cutoff)
    and is_sample(a.difference(b), one.hashes.difference(two.hashes), cutoff)
    and rolls_up(one, two, rng.between(1, pool.size))
}

fn rolls_up(one: Campaign, two: Campaign, capacity: Int) -> Bool {
  var sketch = Sketch.new(capacity)
  for campaign in [one, two] { sketch.take_in(Snapshot.load(campaign.snapshot.save())) }

  everyone = one.hashes.union(two.hashes)
  var cutoff = min(one.cutoff, two.cutoff)
  while everyone.count(hash => hash < cutoff) > capacity { cutoff = cutoff * 3 / 4 }
  is_sample(sketch.snapshot(), everyone, cutoff)
}

fn main() -> u8 {
  for seed in 0..30_000 {
    if not agrees_with_sets(seed) {
      Log.line("a snapshot is wrong with seed {seed}")
      return 1
    }
  }

  0
}
