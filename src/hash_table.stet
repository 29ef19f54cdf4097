// A set of hashes in one flat list. It allocates only when it's made.
//
// The slots come in buckets of eight, which are searched whole, without a branch for each slot. A
// hash goes in the bucket that its low bits choose (a cutoff makes the high ones zero), or if
// that's full, in the next that isn't.
import sorted/numbers
import ./sampling { Cutoff, keep_all }

// Marks an empty slot. It's also one visitor's hash, which is kept in `has_marker` instead.
const empty: u64 = 0xffff_ffff_ffff_ffff
const width = 8

// Its hashes come first, and then its empty slots.
type Bucket = [u64; width]

// At least half of the slots are always empty, so probes are short, and always end.
pub type HashTable {
  buckets: List<Bucket>,
  has_marker: Bool = false,
  pub readonly capacity: Size,
  pub readonly size: Size = 0,
} where buckets.size >= 1

pub fn HashTable.new(capacity: Size) -> HashTable {
  var count = 1
  while count * width < 2 * capacity { count *= 2 }
  HashTable { buckets: List.filled(count, [empty; width]), capacity }
}

inline fn is_full(bucket: Bucket) -> Bool { bucket[width - 1] != empty }

inline fn holds(bucket: Bucket, hash: u64) -> Bool {
  var found = false
  for k in 0..width { found |= bucket[k] == hash }
  found
}

inline fn used_slots(bucket: Bucket) -> Int {
  var used = 0
  for k in 0..width { used += Int(bucket[k] != empty) }
  used
}

inline fn put(edit bucket: Bucket, hash: u64) { bucket[used_slots(bucket)] = hash }

// The first bucket to try. The number of buckets is a power of two.
inline fn home_of(hash: u64, count: Size) -> Int { Int(hash & u64(count - 1)) }

// Returns the bucket that has this hash, or else the one where it belongs, and whether it's there.
inline fn probe(buckets: [Bucket], hash: u64) -> (Int, Bool) {
  require buckets.size >= 1

  var at = home_of(hash, buckets.size)
  loop {
    if holds(buckets[at], hash) { return (at, true) }
    if not is_full(buckets[at]) { return (at, false) }
    at = (at + 1) & (buckets.size - 1)
  }
}

pub inline fn HashTable.has(self, hash: u64) -> Bool {
  if hash == empty { return @has_marker }

  // A bucket is seldom full, so this is easier to predict than a probe's branch on the answer.
  bucket = @buckets[home_of(hash, @buckets.size)]
  if is_full(bucket) { probe(@buckets, hash).1 } else { holds(bucket, hash) }
}

// Returns false, and changes nothing, if the hash is new and there's no room for it.
pub inline fn HashTable.try_add(edit self, hash: u64) -> Bool {
  (at, is_held) = if hash == empty { (0, @has_marker) } else { probe(@buckets, hash) }
  if is_held { return true }
  if @size >= @capacity { return false }

  if hash == empty { @has_marker = true } else { put(edit @buckets[at], hash) }
  @size += 1
  true
}

// Discards the hashes that aren't below the cutoff, and closes the gaps in place.
pub fn HashTable.keep_below(edit self, cutoff: Cutoff) {
  if cutoff == keep_all { return }
  @has_marker = false
  @size = rebuild(edit @buckets, u64(cutoff))
}

// Returns how many hashes are left.
simd fn rebuild(edit buckets: [Bucket], cutoff: u64) -> Size {
  require buckets.size >= 1

  // No probe passes a bucket that has room. So if we start just after one, and put the hashes back
  // in order, each lands at or before its old bucket, having passed only those that are settled.
  last = buckets.find_where(bucket => not is_full(bucket)) else panic("half the slots are empty")
  var kept = 0, may_hold_overflow = false
  for step in 1..=buckets.size {
    at = (last + step) & (buckets.size - 1)
    hashes = replace(edit buckets[at], [empty; width])
    if may_hold_overflow {
      for hash in hashes {
        if hash >= cutoff { continue }
        (target, _) = probe(buckets, hash)
        put(edit buckets[target], hash)
        kept += 1
      }
    } else {
      kept += copy_below(hashes, cutoff, edit buckets[at])
    }

    may_hold_overflow = is_full(hashes)
  }

  kept
}

// Fills an empty bucket with the hashes that are below the cutoff, and counts them.
inline fn copy_below(hashes: Bucket, cutoff: u64, edit bucket: Bucket) -> Int {
  var used = 0
  for k in 0..width {
    bucket[used] = hashes[k]
    used += Int(hashes[k] < cutoff)
  }

  if used < width { bucket[used] = empty }
  used
}

// The hashes in ascending order.
pub fn HashTable.sorted(self) -> List<u64> {
  // Each bucket is copied whole, and the next one overwrites its empty slots.
  var hashes = List.filled(@size + width, empty), size = 0
  for bucket in @buckets {
    hashes[size..size + width].copy_from(bucket)
    size += used_slots(bucket)
  }

  hashes.truncate(size)
  numbers.sort_u64s(edit hashes)
  if @has_marker { hashes.push(empty) }
  hashes
}
