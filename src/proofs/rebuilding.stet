// Why a rebuild keeps, counts and can find just the hashes below its cutoff.
part of hash_table

spec fn kept_from(hashes: [u64], cutoff: u64) -> [u64] {
  claim result.size <= hashes.size
  claim every hash: u64 { result.has(hash) == (hash < cutoff and hashes.has(hash)) }

  hashes.filter(hash => hash < cutoff)
}

proof fn keeps_each_once(hashes: [u64], cutoff: u64) {
  require every j in 0..hashes.size {
    every i in 0..j { hashes[i] != hashes[j] or hashes[i] == empty }
  }

  claim has_no_repeats(kept_from(hashes, cutoff))

  if hashes.size > 0 { keeps_each_once(hashes[..hashes.size - 1], cutoff) }
}

proof fn lists_bucket(buckets: [Bucket], at: Int, listed: [u64], free: Mask) {
  require is_sound(buckets), 0 <= at < buckets.size, has_no_repeats(listed)
  require every hash: u64 { listed.has(hash) == holds(buckets[..at], hash) }
  require every k in 0..width { has_bit(free, k) == (buckets[at][k] == empty) }

  spec longer = listed + rows.chosen_from(buckets[at], u8(~free))
  claim has_no_repeats(longer)
  claim every hash: u64 { longer.has(hash) == holds(buckets[..at + 1], hash) }

  prove every k in 0..8 { has_bit(u8(~free), k) != has_bit(free, k) } by bits
  rows.chosen_by_test(buckets[at], u8(~free), hash => hash < empty)
  prove longer == listed + kept_from(buckets[at], empty)
  prove holds_each_once(buckets) by { unfold is_sound(buckets) }
  keeps_each_once(buckets[at], empty)
}

// A rebuild takes the buckets in turn, starting just after `last`, which had room.
spec data Rebuild { start: List<Bucket>, last: Int, cutoff: u64 }

spec fn Rebuild.can_start(self) -> Bool {
  is_sound(@start) and 0 <= @last < @start.size and @start[@last].has(empty)
}

spec fn Rebuild.turn_of(self, at: Int) -> Int {
  at - @last - 1 + if at > @last { 0 } else { @start.size }
}

spec fn Rebuild.bucket_of(self, turn: Int) -> Int {
  at = @last + 1 + turn
  if at < @start.size { at } else { at - @start.size }
}

spec fn Rebuild.follows_full_bucket(self, turn: Int) -> Bool {
  @start.get(@bucket_of(turn - 1)) is some(bucket) and not bucket.has(empty)
}

// Each hash's home has its turn no later than the bucket that it's in.
spec fn Rebuild.homes_come_first(self, buckets: [Bucket]) -> Bool {
  every at in 0..buckets.size {
    every k in 0..width {
      buckets[at][k] == empty or @turn_of(home(buckets[at][k], buckets.size)) <= @turn_of(at)
    }
  }
}

// The first `done` turns' buckets have only hashes that are kept, and the rest are untouched.
spec fn Rebuild.has_sifted(self, buckets: [Bucket], done: Int) -> Bool {
  buckets.size == @start.size and every at in 0..buckets.size {
    every k in 0..width {
      hash = buckets[at][k]
      if @turn_of(at) < done { hash == empty or hash < @cutoff } else { hash == @start[at][k] }
    }
  }
}

spec fn Rebuild.can_find(self, buckets: [Bucket], done: Int) -> Bool {
  every at in 0..buckets.size {
    if @turn_of(at) < done { is_findable(buckets, at) }
  }
}

// Each hash that's kept is either in the table or waiting to be put back.
spec fn Rebuild.has_lost_none(self, buckets: [Bucket], waiting: [u64]) -> Bool {
  has_no_repeats(waiting)
    and (every hash in waiting { hash < @cutoff and not holds(buckets, hash) })
    and every hash: u64 {
      if hash < @cutoff {
        holds(@start, hash) == (holds(buckets, hash) or waiting.has(hash))
      }
    }
}

spec fn Rebuild.has_settled(self, buckets: [Bucket], done: Int, waiting: [u64]) -> Bool {
  opaque

  claim if result { @can_start() and buckets.size == @start.size }

  @can_start()
    and @has_sifted(buckets, done)
    and @homes_come_first(buckets)
    and @can_find(buckets, done)
    and holds_each_once(buckets)
    and @has_lost_none(buckets, waiting)
}

// This turn's bucket was cleared, and still has room for all that are waiting.
spec fn Rebuild.is_refilling(
  self,
  buckets: [Bucket],
  turn: Int,
  waiting: [u64],
  placed: Int,
) -> Bool {
  @has_settled(buckets, turn + 1, waiting)
    and 0 <= turn < buckets.size
    and 0 <= placed
    and every k in placed..width { buckets[@bucket_of(turn)][k] == empty }
}

proof fn is_untouched(job: Rebuild, buckets: [Bucket], turn: Int) {
  require job.has_settled(buckets, turn, []), 0 <= turn < buckets.size
  claim buckets[job.bucket_of(turn)] == job.start[job.bucket_of(turn)]
}

// One bucket has lost its hashes from `limit` up.
spec fn is_thinned(before: [Bucket], after: [Bucket], thinned: Int, limit: u64) -> Bool {
  after.size == before.size and every at in 0..after.size {
    every k in 0..width {
      after[at][k] == if at == thinned and before[at][k] >= limit { empty } else { before[at][k] }
    }
  }
}

proof fn thinning_keeps_others(before: [Bucket], after: [Bucket], at: Int, limit: u64) {
  require holds_each_once(before), 0 <= at < before.size, is_thinned(before, after, at, limit)
  claim holds_each_once(after)
  claim every hash: u64 {
    holds(after, hash) == (holds(before, hash) and not (hash >= limit and before[at].has(hash)))
  }
}

// No probe for a settled hash passes this turn's bucket, so it's safe to make room there.
proof fn thinning_hides_none(
  job: Rebuild,
  before: [Bucket],
  after: [Bucket],
  turn: Int,
  limit: u64,
) {
  require job.has_settled(before, turn, []), 0 <= turn < before.size, limit <= job.cutoff
  require is_thinned(before, after, job.bucket_of(turn), limit)
  claim job.has_sifted(after, turn + 1)
  claim job.homes_come_first(after)
  claim job.can_find(after, turn)
}

proof fn clears_bucket(job: Rebuild, before: [Bucket], after: [Bucket], turn: Int) {
  require job.has_settled(before, turn, []), 0 <= turn < before.size
  require is_thinned(before, after, job.bucket_of(turn), 0)

  spec waiting = kept_from(before[job.bucket_of(turn)], job.cutoff)
  claim job.is_refilling(after, turn, waiting, 0)

  thinning_keeps_others(before, after, job.bucket_of(turn), 0)
  thinning_hides_none(job, before, after, turn, 0)
}

proof fn thins_bucket(job: Rebuild, before: [Bucket], after: [Bucket], turn: Int) {
  require job.has_settled(before, turn, []), 0 <= turn < before.size
  require not job.follows_full_bucket(turn),
    is_thinned(before, after, job.bucket_of(turn), job.cutoff)
  claim job.has_settled(after, turn + 1, [])

  thinning_keeps_others(before, after, job.bucket_of(turn), job.cutoff)
  thinning_hides_none(job, before, after, turn, job.cutoff)
}

proof fn puts_one_back(
  job: Rebuild,
  before: [Bucket],
  after: [Bucket],
  turn: Int,
  kept: [u64],
  placed: Int,
  place: Place,
) {
  require 0 <= placed < kept.size <= width, job.is_refilling(before, turn, kept[placed..], placed)
  require is_end_of_probe(before, kept[placed], place),
    is_stored(before, after, kept[placed], place)
  claim job.is_refilling(after, turn, kept[placed + 1..], placed + 1)

  hash = kept[placed]
  prove holds_each_once(before) and job.has_lost_none(before, kept[placed..]) by {
    unfold job.has_settled(before, turn + 1, kept[placed..])
  }

  prove kept[placed..][0] == hash and hash < job.cutoff and not holds(before, hash)

  // The probe can't pass this turn's bucket, which has room.
  prove before[job.bucket_of(turn)][placed] == empty
  prove job.turn_of(home(hash, before.size)) <= job.turn_of(place.bucket) <= turn by {
    waits_for_settled_home(job, before, turn + 1, kept[placed..], hash)
  }

  stores_once(before, after, hash, place)
  prove job.has_lost_none(after, kept[placed + 1..])
  prove job.has_sifted(before, turn + 1)
    and job.homes_come_first(before)
    and job.can_find(before, turn + 1)

  prove job.has_sifted(after, turn + 1)
}

// A waiting hash came out of a bucket that has had its turn, and so has its home.
proof fn waits_for_settled_home(
  job: Rebuild,
  buckets: [Bucket],
  done: Int,
  waiting: [u64],
  hash: u64,
) {
  require job.has_settled(buckets, done, waiting), waiting.has(hash)
  claim job.turn_of(home(hash, buckets.size)) < done
}

// The hashes that are kept in the first `done` turns.
spec fn Rebuild.kept_by(self, done: Int) -> [u64] {
  if done <= 0 { return [] }
  bucket = @start.get(@bucket_of(done - 1)) else return []
  @kept_by(done - 1) + kept_from(bucket, @cutoff)
}

proof fn counts_each_once(job: Rebuild, done: Int) {
  require holds_each_once(job.start), 0 <= job.last < job.start.size, 0 <= done <= job.start.size
  claim has_no_repeats(job.kept_by(done))
  claim every hash: u64 {
    job.kept_by(done).has(hash)
      == (hash < job.cutoff
        and any at in 0..job.start.size { job.turn_of(at) < done and job.start[at].has(hash) })
  }

  if done > 0 { counts_each_once(job, done - 1) }
}

proof fn ends_rebuild(job: Rebuild, buckets: [Bucket]) {
  require job.has_settled(buckets, buckets.size, [])
  claim is_sound(buckets) and job.kept_by(buckets.size).size == contents(buckets).size()
  claim every hash: u64 {
    holds(buckets, hash) == (hash < job.cutoff and holds(job.start, hash))
  }

  counts_each_once(job, buckets.size)
  hash_lists.list_has_sets_size(job.kept_by(buckets.size), contents(buckets))
}
