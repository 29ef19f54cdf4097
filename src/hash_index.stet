// Crosses hashes off many lists at once, and counts what's left of each, without looking through
// the lists.
//
// A hash's high bits choose a shard, which is small enough to be built in the processor's cache.
// Its low bits choose a bucket there, which has an entry for each list that has the hash.
import ./hash_lists { has_no_repeats, is_ascending }

part proofs/indexing

// A bucket has up to this many entries on average.
const bucket_size = 16

// With fewer hashes than this, more shards would save nothing.
const min_shard_size = 1 << 16

// How many buckets or lists ahead one is fetched from memory.
const read_ahead = 8

// An entry is a hash whose low bits, which its bucket implies, are replaced by a list's position.
// So the number of buckets is a power of two, and there's at least one for each list.
type Shard { buckets: List<List<u64>> } where buckets.size >= 1

inline fn home_of(hash: u64, mask: u64) -> u64 { hash & mask }

inline fn entry_for(hash: u64, list: u64, mask: u64) -> u64 { (hash & ~mask) | list }

inline fn list_in(entry: u64, mask: u64) -> u64 { entry & mask }

inline fn is_for(entry: u64, hash: u64, mask: u64) -> Bool { entry ^ hash <= mask }

// It only decides how many shards and buckets there are, so it stops at more than memory can hold.
fn total_size(lists: [[u64]]) -> Size {
  claim result <= 1 << 48

  var total = 0
  for hashes in lists { total = min(total + hashes.size, 1 << 48) }
  total
}

fn Shard.new(lists: [[u64]]) -> Shard {
  proved require every hashes in lists { is_ascending(hashes) }
  claim is_sound(result.buckets, lists.size)
  claim every list, hashes in lists {
    every hash: u64 {
      times_listed(result.buckets, list, hash) == Int(hashes.has(hash))
    }
  }

  wanted = max(lists.size, total_size(lists) / bucket_size)
  var mask: u64 = 0
  while mask + 1 < wanted {
    invariant is_mask(mask) and mask <= 2 * wanted

    mask = 2 * mask + 1
  }

  var buckets = empty_buckets(lists, mask)
  for list, hashes in lists {
    invariant every other, listed in lists {
      every hash: u64 {
        times_listed(buckets, other, hash) == Int(other < list and listed.has(hash))
      }
    }

    spec start = buckets
    for _done, hash in hashes {
      invariant every other in 0..lists.size {
        every each: u64 {
          times_listed(buckets, other, each)
            == times_listed(start, other, each) + Int(other == list and hashes[.._done].has(each))
        }
      }

      spec before = buckets
      buckets[Int(home_of(hash, mask))].push(entry_for(hash, u64(list), mask))
      proof lists_one(before, buckets, lists.size, list, hash)
    }
  }

  Shard { buckets }
}

// Each has just enough room for its entries. One whose count wrapped would grow as it's filled.
fn empty_buckets(lists: [[u64]], mask: u64) -> List<List<u64>> {
  proved require mask < 1 << 56
  claim result.size == mask + 1 and every bucket in result { bucket.size == 0 }

  var sizes = List.filled(Int(mask) + 1, u32(0))
  for hashes in lists {
    for hash in hashes { sizes[Int(home_of(hash, mask))] +%= 1 }
  }

  sizes.map(size => {
    var bucket = List<u64>()
    bucket.reserve_exact(size)
    bucket
  })
}

inline fn Shard.mask(self) -> u64 { u64(@buckets.size - 1) }

inline fn Shard.home_of(self, hash: u64) -> Int { Int(home_of(hash, @mask())) }

// Removes the hash's entries, and takes each from its list's count. Returns whether it had any.
inline fn Shard.remove(edit self, hash: u64, edit left: [Int]) -> Bool {
  proved require is_sound(@buckets, left.size) and every count in left { count >= 0 }
  claim is_sound(@buckets, left.size)
  claim result == any list in 0..left.size { times_listed(old @buckets, list, hash) > 0 }
  claim every list, count in left {
    count == (old left)[list] - times_listed(old @buckets, list, hash)
  }

  claim every list in 0..left.size {
    every other: u64 {
      times_listed(@buckets, list, other)
        == if other == hash { 0 } else { times_listed(old @buckets, list, other) }
    }
  }

  (home, mask) = (@home_of(hash), @mask())
  size = @buckets[home].size
  remove_entries(edit @buckets[home], hash, mask, edit left)
  proof removes_one(old @buckets, @buckets, left.size, hash)
  @buckets[home].size < size
}

// Which entries are the hash's can't be predicted, so it has no branch for that.
inline fn remove_entries(edit bucket: List<u64>, hash: u64, mask: u64, edit left: [Int]) {
  proved require every entry in bucket { list_in(entry, mask) < left.size }
  proved require every count in left { count >= 0 }
  claim bucket == (old bucket).filter(entry => not is_for(entry, hash, mask))
  claim every list, count in left {
    count == (old left)[list] - times_in(old bucket, list, hash, mask)
  }

  spec start = bucket
  var kept = 0
  for at in 0..bucket.size {
    invariant 0 <= kept <= at and bucket.size == start.size and bucket[at..] == start[at..]
    invariant bucket[..kept] == start[..at].filter(entry => not is_for(entry, hash, mask))
    invariant every list, count in left {
      count == (old left)[list] - times_in(start[..at], list, hash, mask)
    }

    entry = bucket[at]
    left[Int(list_in(entry, mask))] -= Int(is_for(entry, hash, mask))
    bucket[kept] = entry
    kept += Int(not is_for(entry, hash, mask))
  }

  bucket.truncate(kept)
}

type Shift = Int where 0 <= it < 64

inline fn shard_of(hash: u64, shift: Shift) -> u64 { hash >> shift }

pub type HashIndex {
  shards: List<Shard>,
  shift: Shift,
  pub readonly left: List<Int>,         // How many of each list's hashes aren't crossed off.
  pub readonly crossed_off: List<u64>,  // Each is here once, however many lists had it.
  pub readonly lists: ProofOnly<List<List<u64>>>,
}
  claim @left.size == @lists.size and has_no_repeats(@crossed_off)
  claim every list, hashes in @lists {
    is_ascending(hashes) and @left[list] == hashes.count(hash => not @crossed_off.has(hash))
  }
  claim has_whats_left(@shards, @shift, @lists, @crossed_off)

internal fn HashIndex.new(lists: [[u64]]) -> HashIndex {
  proved require every hashes in lists { is_ascending(hashes) }
  claim result.crossed_off.size == 0 and result.lists.size == lists.size
  claim every list, hashes in lists { result.lists[list] == hashes }

  var highest: u64 = 0
  for _done, hashes in lists {
    invariant every earlier in lists[.._done] {
      every hash in earlier { hash <= highest }
    }

    if hashes.last() is some(last) { highest = max(highest, last) }
  }

  wanted = total_size(lists) / max(bucket_size * lists.size, min_shard_size)
  shift: Shift = (highest.bit_width() - wanted.bit_width() + 1).clamp(0, 63)

  var rest = copy lists, shards = List<Shard>()
  while shards.size <= shard_of(highest, shift) {
    invariant is_split(lists, shards, shift, rest)
    decreases shard_of(highest, shift) + 1 - shards.size

    spec (before, done) = (rest, shards)
    parts = take_shard(edit rest, shards.size, shift)
    shards.push(Shard.new(parts))
    proof splits_further(lists, done, shards, shift, before, parts, rest)
  }

  spec whole = lists.map(hashes => copy hashes)
  left = lists.map(hashes => Int(hashes.size))
  HashIndex { shards, shift, left, crossed_off: [], lists: proof_only(whole) }
}

// Takes the hashes of this shard, or of any lower one, off the front of each list.
fn take_shard(edit rest: [[u64]], shard: Size, shift: Shift) -> List<[u64]> {
  proved require every hashes in rest { is_ascending(hashes) }
  claim result.size == rest.size
  claim every list, hashes in old rest { is_cut(hashes, result[list], rest[list], shard, shift) }

  var parts = List<[u64]>()
  for list in 0..rest.size {
    if rest.get(list + read_ahead) is some(later) {
      for at in 0..2 * bucket_size by 8 { later.prefetch(at) }
    }

    hashes = rest[list]
    size = hashes.find_where(hash => shard_of(hash, shift) > shard) else hashes.size
    proof cuts_list(hashes, size, shard, shift)
    parts.push(hashes[..size])
    rest[list] = hashes[size..]
  }

  parts
}

// There's none for a hash that's far above all of the lists'.
inline fn HashIndex.shard_for(self, hash: u64) -> read Shard? {
  @shards.get(try Int.of(shard_of(hash, @shift)))
}

// Finding a bucket takes one wait for memory, and reading it takes another.
inline fn HashIndex.prefetch(self, coming: [u64]) {
  if coming.get(2 * read_ahead) is some(later) and @shard_for(later) is some(shard) {
    shard.buckets.prefetch(shard.home_of(later))
  }

  if coming.get(read_ahead) is some(soon) and @shard_for(soon) is some(shard) {
    entries = shard.buckets[shard.home_of(soon)][..]
    for at in [0, entries.size / 2, entries.size - 1] { entries.prefetch(at) }
  }
}

pub spec fn HashIndex.is_listed(self, hash: u64) -> Bool {
  any hashes in @lists { hashes.has(hash) }
}

// Crosses off those of the hashes that are left in any list.
pub fn HashIndex.cross_off(edit self, hashes: [u64]) {
  claim @lists == old @lists
  claim every hash: u64 {
    @crossed_off.has(hash)
      == ((old @crossed_off).has(hash) or (hashes.has(hash) and @is_listed(hash)))
  }

  for at, hash in hashes {
    @prefetch(hashes[at..])
    @cross_off_one(hash)
  }
}

inline fn HashIndex.cross_off_one(edit self, hash: u64) {
  claim @lists == old @lists
  claim every other: u64 {
    @crossed_off.has(other)
      == ((old @crossed_off).has(other) or (other == hash and @is_listed(hash)))
  }

  shard = shard_of(hash, @shift)
  if shard >= @shards.size { return }
  if @shards[Int(shard)].remove(hash, edit @left) { @crossed_off.push(hash) }
  prove every list, hashes in @lists {
    @left[list] == hashes.count(each => not @crossed_off.has(each))
  } by {
    counts_one_fewer(hashes, old @crossed_off, @crossed_off, hash)
  }
}
