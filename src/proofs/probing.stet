// Why a probe finds each hash that's held, and storing one where a probe ends loses no other.
part of hash_table

spec fn is_power_of_two(count: Int) -> Bool {
  opaque

  claim if result { 1 <= count <= 1 << 60 }

  1 <= count <= 1 << 60 and count & (count - 1) == 0
}

proof fn mask_wraps(at: Int, count: Int) {
  require is_power_of_two(count), 1 <= count <= 1 << 60, 0 <= at < 2 * count
  claim at & (count - 1) == if at < count { at } else { at - count }

  prove if count & (count - 1) == 0 {
    at & (count - 1) == if at < count { at } else { at - count }
  } by bits
}

spec fn home(hash: u64, count: Int) -> Int {
  opaque

  claim 0 <= result < max(count, 1)

  if 1 <= count <= 1 << 60 { Int(hash & u64(count - 1)) } else { 0 }
}

// Going from `start` to `end`, around the table's end if need be, passes this bucket.
spec fn is_passed(at: Int, start: Int, end: Int) -> Bool {
  if start <= end { start <= at < end } else { at >= start or at < end }
}

spec fn is_first(bucket: Bucket, hash: u64, slot: Int) -> Bool {
  0 <= slot < width and bucket[slot] == hash and every k in 0..slot { bucket[k] != hash }
}

// A probe for the hash gets as far as `end`.
spec fn passes_to(buckets: [Bucket], hash: u64, end: Int) -> Bool {
  every at in 0..buckets.size {
    if is_passed(at, home(hash, buckets.size), end) {
      not buckets[at].has(empty) and not buckets[at].has(hash)
    }
  }
}

spec fn is_end_of_probe(buckets: [Bucket], hash: u64, place: Place) -> Bool {
  0 <= place.bucket < buckets.size
    and passes_to(buckets, hash, place.bucket)
    and place.is_held == buckets[place.bucket].has(hash)
    and is_first(buckets[place.bucket], if place.is_held { hash } else { empty }, place.slot)
}

spec fn holds(buckets: [Bucket], hash: u64) -> Bool {
  hash != empty and any at in 0..buckets.size { buckets[at].has(hash) }
}

spec fn contents(buckets: [Bucket]) -> SpecSet<u64> {
  opaque

  claim every hash: u64 { result.has(hash) == holds(buckets, hash) }

  last = buckets.last() else return SpecSet<u64>()
  contents(buckets[..buckets.size - 1]).union(SpecSet.of(last[..]).without(empty))
}

// No hash is in two slots.
spec fn holds_each_once(buckets: [Bucket]) -> Bool {
  every a in 0..buckets.size {
    every b in 0..buckets.size {
      every k in 0..width {
        every l in 0..width {
          if buckets[a][k] == buckets[b][l] and buckets[a][k] != empty { a == b and k == l }
        }
      }
    }
  }
}

// No bucket with room would stop a probe on its way to one of this bucket's hashes.
spec fn is_findable(buckets: [Bucket], end: Int) -> Bool {
  0 <= end < buckets.size and every k in 0..width {
    every at in 0..buckets.size {
      hash = buckets[end][k]
      if hash != empty and is_passed(at, home(hash, buckets.size), end) {
        not buckets[at].has(empty)
      }
    }
  }
}

spec fn is_sound(buckets: [Bucket]) -> Bool {
  opaque

  claim if result { is_power_of_two(buckets.size) }

  is_power_of_two(buckets.size)
    and holds_each_once(buckets)
    and every at in 0..buckets.size { is_findable(buckets, at) }
}

proof fn starts_empty(buckets: [Bucket]) {
  require is_power_of_two(buckets.size),
    every bucket in buckets {
      every hash in bucket { hash == empty }
    }

  claim is_sound(buckets)
  claim contents(buckets).size() == 0 and every hash: u64 { not holds(buckets, hash) }

  hash_lists.list_has_sets_size([], contents(buckets))
}

spec fn has_room(buckets: [Bucket]) -> Bool {
  any bucket in buckets { bucket.has(empty) }
}

proof fn some_slot_is_empty(buckets: [Bucket]) {
  require is_sound(buckets), contents(buckets).size() < buckets.size * width
  claim has_room(buckets)

  if not has_room(buckets) {
    slots = range_list(0, buckets.size * width).map(p => buckets[p / width][p % width])
    pigeonhole(slots, hash => hash, contents(buckets).keys())
  }
}

proof fn probe_decides(buckets: [Bucket], hash: u64, place: Place) {
  require is_sound(buckets), hash != empty, is_end_of_probe(buckets, hash, place)
  claim place.is_held == holds(buckets, hash)
}

spec fn is_stored(before: [Bucket], after: [Bucket], hash: u64, place: Place) -> Bool {
  after.size == before.size and every at in 0..after.size {
    every k in 0..width {
      after[at][k] == if at == place.bucket and k == place.slot { hash } else { before[at][k] }
    }
  }
}

proof fn stores_once(before: [Bucket], after: [Bucket], hash: u64, place: Place) {
  require hash != empty, is_end_of_probe(before, hash, place), is_stored(before, after, hash, place)
  require holds_each_once(before), place.is_held or not holds(before, hash)
  claim holds_each_once(after)
  claim every other: u64 {
    holds(after, other) == (other == hash or holds(before, other))
  }

  claim every at in 0..before.size {
    if is_findable(before, at) { is_findable(after, at) }
  }
}

proof fn stores_hash(before: [Bucket], after: [Bucket], hash: u64, place: Place) {
  require hash != empty, is_end_of_probe(before, hash, place), is_stored(before, after, hash, place)
  require is_sound(before)
  claim is_sound(after)
  claim contents(after).size() == contents(before).size() + Int(not place.is_held)
  claim every other: u64 {
    holds(after, other) == (other == hash or holds(before, other))
  }

  stores_once(before, after, hash, place)
  hash_lists.same_sets_have_one_size(contents(after), contents(before).with_key(hash))
}
