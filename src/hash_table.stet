// A set of hashes in one flat list. It only grows when it's asked to.
//
// The slots come in buckets of eight, which are searched whole, without a branch for each slot. A
// hash goes in the bucket that its low bits choose (a cutoff makes the high ones zero), or if
// that's full, in the next that isn't. It can be in any slot of its bucket.
import ./hash_lists { has_no_repeats, lists_once }
import ./rows { Mask, Row, lanes_where, width }
import ./sampling { Cutoff, keep_all }

part proofs/probing, proofs/rebuilding

// Marks an empty slot. It's also one visitor's hash, which is kept in `has_marker` instead.
const empty: u64 = 0xffff_ffff_ffff_ffff

type Bucket = Row

// At least half of the slots are always empty, so probes are short, and always end.
pub type HashTable {
  buckets: List<Bucket>,
  has_marker: Bool = false,
  pub readonly capacity: Size,
  pub readonly size: Size = 0,
} where buckets.size >= 1
  claim is_sound(@buckets)
  claim @size == contents(@buckets).size() + Int(@has_marker)
  claim @size <= @capacity
  // It has from two to four slots for each hash that it can hold, or else a single bucket.
  claim 2 * @capacity <= @buckets.size * width <= max(4 * @capacity - 1, width)

// The hashes that it holds.
pub spec fn HashTable.held(self) -> SpecSet<u64> {
  opaque

  claim result.size() == @size
  claim every hash: u64 {
    result.has(hash) == if hash == empty { @has_marker } else { holds(@buckets, hash) }
  }

  if @has_marker { contents(@buckets).with_key(empty) } else { contents(@buckets) }
}

pub fn HashTable.new(capacity: Size) -> HashTable {
  claim result.capacity == capacity and result.size == 0
  claim every hash: u64 { not result.held().has(hash) }

  var count = 1
  while count * width < 2 * capacity { count *= 2 }

  buckets = List.filled(count, [empty; width])
  proof starts_empty(buckets)
  HashTable { buckets, capacity }
}

inline fn slots_with(bucket: Bucket, hash: u64) -> Mask {
  claim every k in 0..width { has_bit(result, k) == (bucket[k] == hash) }
  claim (result != 0) == bucket.has(hash)
  claim if result != 0 { is_first(bucket, hash, result.trailing_zeros()) }

  lanes_where(k => bucket[k] == hash)
}

inline fn is_full(bucket: Bucket) -> Bool { slots_with(bucket, empty) == 0 }

// The first bucket to try. The number of buckets is a power of two.
inline fn home_of(hash: u64, count: Size) -> Int { Int(hash & u64(count - 1)) }

// The slot that holds a hash, or else an empty one where it belongs.
type Place { bucket: Int, slot: Int, is_held: Bool }

// Whether a hash is held can't be predicted, so the only branch is for a full bucket without it.
inline fn probe(buckets: [Bucket], hash: u64) -> Place {
  require buckets.size >= 1
  proved require is_power_of_two(buckets.size) and has_room(buckets)
  claim is_end_of_probe(buckets, hash, result)

  spec stop = buckets.find_where(bucket => bucket.has(empty)) else 0
  var at = home_of(hash, buckets.size)
  prove at == home(hash, buckets.size)
  loop {
    // Each bucket so far was full, so the probe can't go past `stop`, which has room.
    invariant 0 <= at < buckets.size and passes_to(buckets, hash, at)
    decreases stop - at + if at <= stop { 0 } else { buckets.size }

    (held, free) = (slots_with(buckets[at], hash), slots_with(buckets[at], empty))
    slots = if held != 0 { held } else { free }
    if slots != 0 {
      return Place { bucket: at, slot: slots.trailing_zeros(), is_held: held != 0 }
    }

    proof mask_wraps(at + 1, buckets.size)
    at = (at + 1) & (buckets.size - 1)
  }
}

pub inline fn HashTable.has(self, hash: u64) -> Bool {
  claim result == @held().has(hash)

  if hash == empty { return @has_marker }
  proof some_slot_is_empty(@buckets)
  place = probe(@buckets, hash)
  proof probe_decides(@buckets, hash, place)
  place.is_held
}

// Adds hashes in order, and stops before a new one that there's no room for. Returns how many of
// them it got through.
pub simd fn HashTable.add_while_room(edit self, hashes: [u64]) -> Size {
  claim result <= hashes.size
  claim every hash: u64 {
    @held().has(hash) == ((old self).held().has(hash) or hashes[..result].has(hash))
  }

  claim if result < hashes.size { @size == @capacity and not @held().has(hashes[result]) }
  claim @size <= old @size + result and @capacity == old @capacity

  edit buckets = @buckets[..]

  // Asking for all the buckets first lets the waits for memory overlap.
  for hash in hashes { buckets[home_of(hash, buckets.size)].prefetch(0) }

  var room = @capacity - @size, done = 0
  while done < hashes.size {
    invariant room == @capacity - contents(buckets).size() - Int(@has_marker)

    hash = hashes[done]
    if hash == empty {
      if not @has_marker and room == 0 { break }
      room -= Int(not @has_marker)
      @has_marker = true
    } else {
      proof some_slot_is_empty(buckets)

      // A hash that's already held is stored over itself, which takes less time than a branch.
      place = probe(buckets, hash)
      proof probe_decides(buckets, hash, place)
      if room < Int(not place.is_held) { break }
      room -= Int(not place.is_held)
      store(edit buckets, hash, place)
    }

    done += 1
  }

  @size = @capacity - room
  done
}

inline fn store(edit buckets: [Bucket], hash: u64, place: Place) {
  proved require hash != empty and is_sound(buckets) and is_end_of_probe(buckets, hash, place)
  claim is_sound(buckets)
  claim every other: u64 {
    holds(buckets, other) == (other == hash or holds(old buckets, other))
  }

  claim contents(buckets).size() == contents(old buckets).size() + Int(not place.is_held)

  edit bucket = buckets[place.bucket]
  for k in 0..width {
    bucket[k] = if k == place.slot { hash } else { bucket[k] }
  }

  proof stores_hash(old buckets, buckets, hash, place)
}

// Makes sure of room for `more` new hashes, by moving to a larger table if it has to.
pub fn HashTable.reserve(edit self, more: Size) {
  claim @size + more <= @capacity
  claim every hash: u64 { @held().has(hash) == (old self).held().has(hash) }

  if @size + more <= @capacity { return }
  hashes = @list()
  self = HashTable.new(2 * (@size + more))
  _ = @add_while_room(hashes)
}

// Discards the hashes that aren't below the cutoff, and closes the gaps in place.
pub fn HashTable.keep_below(edit self, cutoff: Cutoff) {
  claim every hash: u64 {
    @held().has(hash) == (hash < cutoff and (old self).held().has(hash))
  }

  claim @size <= old @size and @capacity == old @capacity

  if cutoff == keep_all { return }
  proof some_slot_is_empty(@buckets)
  @has_marker = false
  @size = rebuild(edit @buckets, u64(cutoff))
  proof hash_lists.subset_is_no_larger(contents(@buckets), contents(old @buckets))
}

// Returns how many hashes are left.
simd fn rebuild(edit buckets: [Bucket], cutoff: u64) -> Size {
  require buckets.size >= 1
  proved require is_sound(buckets) and has_room(buckets)
  claim is_sound(buckets) and result == contents(buckets).size()
  claim every hash: u64 {
    holds(buckets, hash) == (hash < cutoff and holds(old buckets, hash))
  }

  // No probe passes a bucket that has room. So if we start just after one, and put the hashes back
  // in order, each lands at or before its old bucket, having passed only those that are settled.
  last = buckets.find_where(bucket => not is_full(bucket)) else panic("half the slots are empty")
  spec job = Rebuild { start: old buckets, last, cutoff }
  var kept = 0, may_hold_overflow = false
  for done in 0..buckets.size {
    invariant job.has_settled(buckets, done, []) and kept == job.kept_by(done).size

    // A bucket that follows one with room is the home of all of its hashes.
    invariant may_hold_overflow == job.follows_full_bucket(done)

    proof mask_wraps(last + 1 + done, buckets.size)
    at = (last + 1 + done) & (buckets.size - 1)
    proof is_untouched(job, buckets, done)
    spec before = buckets
    hashes = rows.load(buckets[at], 0)
    kept += slots_below(hashes, cutoff).count_ones()
    if may_hold_overflow {
      buckets[at] = [empty; width]
      proof clears_bucket(job, before, buckets, done)
      put_back(edit buckets, hashes, cutoff, proof_only(job), proof_only(done))
    } else {
      for k in 0..width {
        buckets[at][k] = if hashes[k] < cutoff { hashes[k] } else { empty }
      }

      proof thins_bucket(job, before, buckets, done)
    }

    may_hold_overflow = is_full(hashes)
  }

  proof ends_rebuild(job, buckets)
  kept
}

inline fn slots_below(bucket: Bucket, cutoff: u64) -> Mask {
  claim rows.chosen_from(bucket, result) == kept_from(bucket, cutoff)
  claim result.count_ones() == kept_from(bucket, cutoff).size

  slots = lanes_where(k => bucket[k] < cutoff)
  proof rows.chosen_by_test(bucket, slots, hash => hash < cutoff)
  proof rows.counts_chosen(bucket, slots)
  slots
}

// Stores a cleared bucket's hashes again, if they're below the cutoff.
inline fn put_back(
  edit buckets: [Bucket],
  hashes: Row,
  cutoff: u64,
  job: ProofOnly<Rebuild>,
  done: ProofOnly<Int>,
) {
  proved require cutoff == job.cutoff and 0 <= done < buckets.size
  proved require job.is_refilling(buckets, done, kept_from(hashes, cutoff), 0)
  claim job.has_settled(buckets, done + 1, [])

  var kept = [empty; width]
  count = rows.pack(edit kept, 0, hashes, slots_below(hashes, cutoff))
  for _placed, hash in kept[..count] {
    invariant job.is_refilling(buckets, done, kept_from(hashes, cutoff)[_placed..], _placed)

    spec before = buckets
    place = probe(buckets, hash)
    buckets[place.bucket][place.slot] = hash
    proof puts_one_back(job, before, buckets, done, kept_from(hashes, cutoff), _placed, place)
  }
}

// The hashes, in no order, in a list that has space for `spare` more.
pub simd fn HashTable.list(self, spare: Size = 0) -> List<u64> {
  claim lists_once(result, @held()) and result.size == @size

  var hashes = List.filled(@size + max(spare, width), empty), size = 0
  for _at, bucket in @buckets {
    invariant every hash: u64 { hashes[..size].has(hash) == holds(@buckets[.._at], hash) }

    prove size <= @size by {
      pigeonhole(hashes[..size], hash => hash, contents(@buckets).keys())
    }

    free = slots_with(bucket, empty)
    proof lists_bucket(@buckets, _at, hashes[..size], free)
    size = rows.pack(edit hashes, size, rows.load(bucket, 0), ~free)
  }

  hashes.truncate(size)
  if @has_marker { hashes.push(empty) }
  proof hash_lists.list_has_sets_size(hashes, @held())
  hashes
}
