// Crosses hashes off many lists at once, and counts what's left of each, without looking through
// the lists.
//
// A hash's high bits choose a shard, which is small enough to be built in the processor's cache.
// Its low bits choose a bucket there, which has an entry for each list that has the hash.
import ./hash_lists { is_ascending }

// A bucket has up to this many entries on average.
const bucket_size = 16

// With fewer hashes than this, more shards would save nothing.
const min_shard_size = 1 << 16

// How many buckets or lists ahead one is fetched from memory.
const read_ahead = 8

// An entry is a hash whose low bits, which its bucket implies, are replaced by a list's position.
// So the number of buckets is a power of two, and there's at least one for each list.
type Shard { buckets: List<List<u64>> } where buckets.size >= 1

inline fn home_of(hash: u64, mask: u64) -> Int { Int(hash & mask) }

inline fn entry_for(hash: u64, list: Size, mask: u64) -> u64 { (hash & ~mask) | u64(list) }

inline fn list_in(entry: u64, mask: u64) -> Int { Int(entry & mask) }

inline fn is_for(entry: u64, hash: u64, mask: u64) -> Bool { entry ^ hash <= mask }

fn Shard.new(lists: [[u64]]) -> Shard {
  wanted = max(lists.size, lists.sum(hashes => hashes.size) / bucket_size)
  var count = 1
  while count < wanted { count *= 2 }

  mask = u64(count - 1)
  var buckets = empty_buckets(lists, mask)
  for list, hashes in lists {
    for hash in hashes {
      buckets[home_of(hash, mask)].push(entry_for(hash, list, mask))
    }
  }

  Shard { buckets }
}

// Each has just enough room for its entries.
fn empty_buckets(lists: [[u64]], mask: u64) -> List<List<u64>> {
  var sizes = List.filled(Int(mask) + 1, 0)
  for hashes in lists {
    for hash in hashes { sizes[home_of(hash, mask)] += 1 }
  }

  sizes.map(size => {
    var bucket = List<u64>()
    bucket.reserve_exact(size)
    bucket
  })
}

inline fn Shard.mask(self) -> u64 { u64(@buckets.size - 1) }

// Removes the hash's entries, and takes each from its list's count. Returns whether it had any.
inline fn Shard.remove(edit self, hash: u64, edit left: [Int]) -> Bool {
  mask = @mask()
  edit bucket = @buckets[home_of(hash, mask)]
  var kept = 0
  for at in 0..bucket.size {
    entry = bucket[at]
    left[list_in(entry, mask)] -= Int(is_for(entry, hash, mask))
    bucket[kept] = entry
    kept += Int(not is_for(entry, hash, mask))
  }

  had_any = kept < bucket.size
  bucket.truncate(kept)
  had_any
}

type Shift = Int where 0 <= it < 64

pub type HashIndex {
  shards: List<Shard>,
  shift: Shift,
  pub readonly left: List<Int>,         // How many of each list's hashes aren't crossed off.
  pub readonly crossed_off: List<u64>,  // Each is here once, however many lists had it.
}

internal fn HashIndex.new(lists: [[u64]]) -> HashIndex {
  proved require every hashes in lists { is_ascending(hashes) }

  highest = lists.filter_map(hashes => hashes.last()).max() else 0
  wanted = lists.sum(hashes => hashes.size) / max(bucket_size * lists.size, min_shard_size)
  shift = (highest.bit_width() - wanted.bit_width() + 1).clamp(0, 63)

  var rest = copy lists, shards = List<Shard>()
  for shard in 0..=highest >> shift {
    var parts = List<[u64]>()
    for list in 0..rest.size {
      if rest.get(list + read_ahead) is some(later) {
        for at in 0..2 * bucket_size by 8 { later.prefetch(at) }
      }

      hashes = rest[list]
      size = hashes.find_where(hash => hash >> shift > shard) else hashes.size
      parts.push(hashes[..size])
      rest[list] = hashes[size..]
    }

    shards.push(Shard.new(parts))
  }

  HashIndex { shards, shift, left: lists.map(hashes => hashes.size), crossed_off: [] }
}

// There's none for a hash that's far above all of the lists'.
inline fn HashIndex.shard_for(self, hash: u64) -> read Shard? {
  @shards.get(try Int.of(hash >> @shift))
}

// Crosses off those of the hashes that are left in any list.
internal fn HashIndex.cross_off(edit self, hashes: [u64]) {
  for at, hash in hashes {
    // Finding a bucket takes one wait for memory, and reading it takes another.
    if hashes.get(at + 2 * read_ahead) is some(later) and @shard_for(later) is some(shard) {
      shard.buckets.prefetch(home_of(later, shard.mask()))
    }

    if hashes.get(at + read_ahead) is some(soon) and @shard_for(soon) is some(shard) {
      entries = shard.buckets[home_of(soon, shard.mask())][..]
      for entry in [0, entries.size / 2, entries.size - 1] { entries.prefetch(entry) }
    }

    if hash >> @shift < @shards.size and @shards[Int(hash >> @shift)].remove(hash, edit @left) {
      @crossed_off.push(hash)
    }
  }
}
