// Why an index has one entry for each hash that's left in each list, and no others.
part of hash_index

// It's one less than a power of two.
spec fn is_mask(mask: u64) -> Bool { mask < 1 << 56 and mask & (mask +% 1) == 0 }

spec fn mask_of(buckets: [List<u64>]) -> u64 { u64.of(buckets.size - 1) else 0 }

// Each entry names one of this many lists.
spec fn is_sound(buckets: [List<u64>], list_count: Int) -> Bool {
  buckets.size == mask_of(buckets) + 1
    and is_mask(mask_of(buckets))
    and list_count <= buckets.size
    and every bucket in buckets {
      every entry in bucket { list_in(entry, mask_of(buckets)) < list_count }
    }
}

spec fn times_in(bucket: [u64], list: Int, hash: u64, mask: u64) -> Int {
  bucket.count(entry => is_for(entry, hash, mask) and list_in(entry, mask) == list)
}

// How many entries say that this list has the hash.
spec fn times_listed(buckets: [List<u64>], list: Int, hash: u64) -> Int {
  bucket = buckets.get(Int(home_of(hash, mask_of(buckets)))) else return 0
  times_in(bucket, list, hash, mask_of(buckets))
}

proof fn entry_keeps_both(hash: u64, list: u64, mask: u64) {
  require is_mask(mask), list <= mask
  claim list_in(entry_for(hash, list, mask), mask) == list by bits
  claim is_for(entry_for(hash, list, mask), hash, mask) by bits
}

proof fn entry_is_for_one(entry: u64, a: u64, b: u64, mask: u64) {
  require is_mask(mask)
  claim if home_of(a, mask) == home_of(b, mask)
      and is_for(entry, a, mask)
      and is_for(entry, b, mask) {
    a == b
  } by bits
}

proof fn lists_one(before: [List<u64>], after: [List<u64>], list_count: Int, list: Int, hash: u64) {
  require is_sound(before, list_count), 0 <= list < list_count

  spec mask = mask_of(before)
  spec home = Int(home_of(hash, mask))
  spec entry = entry_for(hash, u64(list), mask)

  require after.size == before.size, after[home] == before[home] + [entry]
  require every at in 0..before.size { at == home or after[at] == before[at] }

  claim is_sound(after, list_count)
  claim every other in 0..list_count {
    every each: u64 {
      times_listed(after, other, each)
        == times_listed(before, other, each) + Int(other == list and each == hash)
    }
  } by {
    entry_is_for_one(entry, hash, each, mask)
  }

  entry_keeps_both(hash, u64(list), mask)
}

proof fn removes_one(before: [List<u64>], after: [List<u64>], list_count: Int, hash: u64) {
  require is_sound(before, list_count)

  spec mask = mask_of(before)
  spec home = Int(home_of(hash, mask))

  require after.size == before.size
  require after[home] == before[home].filter(entry => not is_for(entry, hash, mask))
  require every at in 0..before.size { at == home or after[at] == before[at] }

  claim is_sound(after, list_count)
  claim (after[home].size < before[home].size)
    == any list in 0..list_count { times_listed(before, list, hash) > 0 }
  claim every list in 0..list_count {
    every other: u64 {
      times_listed(after, list, other)
        == if other == hash { 0 } else { times_listed(before, list, other) }
    }
  } by {
    if home_of(other, mask) == home { filters_bucket(before[home], list, hash, other, mask) }
  }

  if before[home].first_where(entry => is_for(entry, hash, mask)) is some(entry) {
    prove times_listed(before, Int(list_in(entry, mask)), hash) > 0
  }
}

proof fn filters_bucket(bucket: [u64], list: Int, hash: u64, other: u64, mask: u64) {
  require is_mask(mask), home_of(hash, mask) == home_of(other, mask)
  claim times_in(bucket.filter(entry => not is_for(entry, hash, mask)), list, other, mask)
    == if other == hash { 0 } else { times_in(bucket, list, other, mask) }

  if bucket.last() is some(entry) {
    entry_is_for_one(entry, hash, other, mask)
    filters_bucket(bucket[..bucket.size - 1], list, hash, other, mask)
  }
}

spec fn times_indexed(shards: [Shard], shift: Shift, list: Int, hash: u64) -> Int {
  shard = shards.get(Int(shard_of(hash, shift))) else return 0
  times_listed(shard.buckets, list, hash)
}

spec fn has_whats_left(
  shards: [Shard],
  shift: Shift,
  lists: [List<u64>],
  crossed_off: [u64],
) -> Bool {
  every shard in shards { is_sound(shard.buckets, lists.size) } and every list, hashes in lists {
    every hash: u64 {
      times_indexed(shards, shift, list, hash)
        == Int(hashes.has(hash) and not crossed_off.has(hash))
    }
  }
}

// The front has the list's hashes up to this shard's, and the back has the others.
spec fn is_cut(hashes: [u64], front: [u64], back: [u64], shard: Int, shift: Shift) -> Bool {
  is_ascending(front) and is_ascending(back) and every hash: u64 {
    front.has(hash) == (hashes.has(hash) and shard_of(hash, shift) <= shard)
      and back.has(hash) == (hashes.has(hash) and shard_of(hash, shift) > shard)
  }
}

proof fn cuts_list(hashes: [u64], size: Int, shard: Int, shift: Shift) {
  require is_ascending(hashes), 0 <= size <= hashes.size
  require every hash in hashes[..size] { shard_of(hash, shift) <= shard }
  require size == hashes.size or shard_of(hashes[size], shift) > shard
  claim is_cut(hashes, hashes[..size], hashes[size..], shard, shift)
}

// Each list's hashes are in the shards so far, or else in the rest.
spec fn is_split(lists: [[u64]], shards: [Shard], shift: Shift, rest: [[u64]]) -> Bool {
  rest.size == lists.size
    and every shard in shards { is_sound(shard.buckets, lists.size) }
    and every hashes in rest { is_ascending(hashes) }
    and every list, hashes in lists {
      every hash: u64 {
        is_done = shard_of(hash, shift) < shards.size
        times_indexed(shards, shift, list, hash) == Int(hashes.has(hash) and is_done)
          and rest[list].has(hash) == (hashes.has(hash) and not is_done)
      }
    }
}

proof fn splits_further(
  lists: [[u64]],
  done: [Shard],
  shards: [Shard],
  shift: Shift,
  before: [[u64]],
  parts: [[u64]],
  rest: [[u64]],
) {
  require is_split(lists, done, shift, before), parts.size == lists.size, rest.size == lists.size
  require every list, hashes in before { is_cut(hashes, parts[list], rest[list], done.size, shift) }
  require shards.size == done.size + 1, identical(shards[..done.size], done)
  require is_sound(shards[done.size].buckets, lists.size)
  require every list, hashes in parts {
    every hash: u64 {
      times_listed(shards[done.size].buckets, list, hash) == Int(hashes.has(hash))
    }
  }

  claim is_split(lists, shards, shift, rest)
}

proof fn counts_one_fewer(hashes: [u64], before: [u64], after: [u64], hash: u64) {
  require is_ascending(hashes)
  require every other: u64 { other == hash or after.has(other) == before.has(other) }
  require if hashes.has(hash) { after.has(hash) }
  claim hashes.count(each => not after.has(each))
    == hashes.count(each => not before.has(each)) - Int(hashes.has(hash) and not before.has(hash))
}
