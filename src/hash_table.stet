// A set of hashes in one flat list. It only grows when it's asked to.
//
// The slots come in buckets of eight, which are searched whole, without a branch for each slot. A
// hash goes in the bucket that its low bits choose (a cutoff makes the high ones zero), or if
// that's full, in the next that isn't. It can be in any slot of its bucket.
import ./rows { Mask, Row, lanes_where, width }
import ./sampling { Cutoff, keep_all }

// Marks an empty slot. It's also one visitor's hash, which is kept in `has_marker` instead.
const empty: u64 = 0xffff_ffff_ffff_ffff

type Bucket = Row

// At least half of the slots are always empty, so probes are short, and always end.
pub type HashTable {
  buckets: List<Bucket>,
  has_marker: Bool = false,
  pub readonly capacity: Size,
  pub readonly size: Size = 0,
} where buckets.size >= 1

pub fn HashTable.new(capacity: Size) -> HashTable {
  var count = 1
  while count * width < 2 * capacity { count *= 2 }
  HashTable { buckets: List.filled(count, [empty; width]), capacity }
}

inline fn slots_with(bucket: Bucket, hash: u64) -> Mask { lanes_where(k => bucket[k] == hash) }

inline fn is_full(bucket: Bucket) -> Bool { slots_with(bucket, empty) == 0 }

// The first bucket to try. The number of buckets is a power of two.
inline fn home_of(hash: u64, count: Size) -> Int { Int(hash & u64(count - 1)) }

// The slot that holds a hash, or else an empty one where it belongs.
type Place { bucket: Int, slot: Int, is_held: Bool }

// Whether a hash is held can't be predicted, so the only branch is for a full bucket without it.
inline fn probe(buckets: [Bucket], hash: u64) -> Place {
  require buckets.size >= 1

  var at = home_of(hash, buckets.size)
  loop {
    (held, free) = (slots_with(buckets[at], hash), slots_with(buckets[at], empty))
    slots = if held != 0 { held } else { free }
    if slots != 0 {
      return Place { bucket: at, slot: slots.trailing_zeros(), is_held: held != 0 }
    }

    at = (at + 1) & (buckets.size - 1)
  }
}

pub inline fn HashTable.has(self, hash: u64) -> Bool {
  if hash == empty { @has_marker } else { probe(@buckets, hash).is_held }
}

// Adds hashes in order, and stops before a new one that there's no room for. Returns how many of
// them it got through.
pub simd fn HashTable.add_while_room(edit self, hashes: [u64]) -> Size {
  claim result <= hashes.size

  edit buckets = @buckets[..]

  // Asking for all the buckets first lets the waits for memory overlap.
  for hash in hashes { buckets[home_of(hash, buckets.size)].prefetch(0) }

  var room = @capacity - @size, done = 0
  while done < hashes.size {
    hash = hashes[done]
    if hash == empty {
      if not @has_marker and room == 0 { break }
      room -= Int(not @has_marker)
      @has_marker = true
    } else {
      // A hash that's already held is stored over itself, which takes less time than a branch.
      place = probe(buckets, hash)
      if room < Int(not place.is_held) { break }
      room -= Int(not place.is_held)
      edit bucket = buckets[place.bucket]
      for k in 0..width {
        bucket[k] = if k == place.slot { hash } else { bucket[k] }
      }
    }

    done += 1
  }

  @size = @capacity - room
  done
}

// Makes sure of room for `more` new hashes, by moving to a larger table if it has to.
pub fn HashTable.reserve(edit self, more: Size) {
  if @size + more <= @capacity { return }
  hashes = @list()
  self = HashTable.new(2 * (@size + more))
  _ = @add_while_room(hashes)
}

// Discards the hashes that aren't below the cutoff, and closes the gaps in place.
pub fn HashTable.keep_below(edit self, cutoff: Cutoff) {
  if cutoff == keep_all { return }
  @has_marker = false
  @size = rebuild(edit @buckets, u64(cutoff))
}

// Returns how many hashes are left.
simd fn rebuild(edit buckets: [Bucket], cutoff: u64) -> Size {
  require buckets.size >= 1

  // No probe passes a bucket that has room. So if we start just after one, and put the hashes back
  // in order, each lands at or before its old bucket, having passed only those that are settled.
  last = buckets.find_where(bucket => not is_full(bucket)) else panic("half the slots are empty")
  var kept = 0, may_hold_overflow = false
  for step in 1..=buckets.size {
    at = (last + step) & (buckets.size - 1)
    hashes = rows.load(buckets[at], 0)
    kept += lanes_where(k => hashes[k] < cutoff).count_ones()
    if may_hold_overflow {
      buckets[at] = [empty; width]
      put_back(edit buckets, hashes, cutoff)
    } else {
      for k in 0..width {
        buckets[at][k] = if hashes[k] < cutoff { hashes[k] } else { empty }
      }
    }

    may_hold_overflow = is_full(hashes)
  }

  kept
}

inline fn put_back(edit buckets: [Bucket], hashes: Row, cutoff: u64) {
  var kept = [empty; width]
  count = rows.pack(edit kept, 0, hashes, lanes_where(k => hashes[k] < cutoff))
  for hash in kept[..count] {
    place = probe(buckets, hash)
    buckets[place.bucket][place.slot] = hash
  }
}

// The hashes, in no order, in a list that has space for `spare` more.
pub simd fn HashTable.list(self, spare: Size = 0) -> List<u64> {
  var hashes = List.filled(@size + max(spare, width), empty), size = 0
  for bucket in @buckets {
    size = rows.pack(edit hashes, size, rows.load(bucket, 0), ~slots_with(bucket, empty))
  }

  hashes.truncate(size)
  if @has_marker { hashes.push(empty) }
  hashes
}
