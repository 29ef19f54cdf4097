// Counts one campaign's visitors in a fixed amount of memory.
import sorted/numbers
import ./estimates { Estimate }
import ./hash_lists { is_ascending, lists_once }
import ./hash_table { HashTable }
import ./rows { lanes_where, width }
import ./samples { cutoff_from, hashes_of, sample_of, true_count, visitors_with }
import ./sampling { Cutoff, hash_of, is_reachable, keep_all }
import ./snapshots { Snapshot }

// The most hashes that wait in a sketch's queue between calls.
const max_queued = 63

// How far ahead `add_all` fetches its visitors. The processor's own guesses stop at a page.
const read_ahead = 512

type QueueSize = Int where 0 <= it <= max_queued

// The most hashes that a sketch holds.
pub type Capacity = Size where it >= 1

// Holds the hash of each visitor that it has seen, if that's below its cutoff.
//
// With many sketches, a table is seldom in the cache. So hashes wait in a queue, repeats and all,
// and go into the table together. No more may wait than the table has room for, so none of them can
// lower the cutoff, and a caller can't tell that they're waiting.
pub type Sketch {
  queued: QueueSize = 0,
  queue_limit: QueueSize,

  // The cutoff less 1, which each visitor's hash is compared with. The cutoff itself can be 2^64,
  // which is too large for a register or a vector's lane.
  highest: u64,
  queue: [u64; max_queued + width],
  hashes: HashTable,
  pub readonly cutoff: Cutoff,

  // These are for claims, and aren't stored. A snapshot that's taken in adds its sampled visitors
  // to the first, and lowers the second to its own cutoff.
  pub readonly visits: ProofOnly<List<u64>> = proof_only([]),
  pub readonly max_cutoff: ProofOnly<Cutoff> = proof_only(keep_all),
}
  // Its cutoff has fallen no further than it had to.
  claim @cutoff == cutoff_from(@max_cutoff, @visits, @hashes.capacity) and is_reachable(@max_cutoff)
  // It has the hash of every visitor below its cutoff, and no others.
  claim have_between_them(@hashes, @queue[..@queued], sample_of(@visits, @cutoff))
  claim @queued <= @queue_limit <= @hashes.capacity - @hashes.size
  claim @highest == @cutoff - 1 and @hashes.capacity >= 1

spec fn have_between_them(hashes: HashTable, queue: [u64], sample: SpecSet<u64>) -> Bool {
  every hash: u64 {
    sample.has(hash) == (hashes.held().has(hash) or queue.has(hash))
  }
}

pub spec fn Sketch.capacity(self) -> Int { @hashes.capacity }

pub spec fn Sketch.sampled(self) -> SpecSet<u64> { sample_of(@visits, @cutoff) }

// Makes a sketch that counts up to `capacity` different visitors exactly, and estimates from there.
// It takes 16 bytes for each, after rounding the capacity up to a power of two, and under 700 more.
pub fn Sketch.new(capacity: Capacity = 4096) -> Sketch {
  claim never panics
  claim terminates
  claim result.cutoff == keep_all and result.max_cutoff == keep_all
  claim result.visits.is_empty() and result.capacity() == capacity

  Sketch {
    queue_limit: min(capacity, max_queued),
    highest: u64.max_value(),
    queue: [0; max_queued + width],
    hashes: HashTable.new(capacity),
    cutoff: keep_all,
  }
}

// Records that a visitor saw the campaign.
pub inline fn Sketch.add(edit self, visitor: u64) {
  claim never panics
  claim terminates
  claim never allocates
  claim @cutoff <= old @cutoff and @max_cutoff == old @max_cutoff
  claim @visits == old @visits + [visitor] and @capacity() == (old self).capacity()

  // The cutoff stays put while there's room.
  claim if (old self).sampled().size() < @capacity() { @cutoff == old @cutoff }

  // A known or unsampled visitor changes nothing that an answer depends on.
  claim if (old @visits).has(visitor) or hash_of(visitor) >= old @cutoff {
    @cutoff == old @cutoff and @sampled() == (old self).sampled()
  }

  proof samples.one_more_visit(@visits, visitor, @capacity(), @max_cutoff)

  // Whether a visitor is sampled can't be predicted. So every hash is stored, with no branch.
  hash = hash_of(visitor)
  @queue[@queued] = hash
  @keep_or_empty_queue(@queued + Int(hash <= @highest), proof_only([visitor]))
}

// Has the same effect as calling `add` on each visitor, and is faster.
pub simd fn Sketch.add_all(edit self, visitors: [u64]) {
  claim never panics
  claim terminates
  claim never allocates
  claim @cutoff <= old @cutoff and @max_cutoff == old @max_cutoff
  claim @visits == old @visits + visitors and @capacity() == (old self).capacity()

  var at = 0
  while at + width <= visitors.size {
    visitors.prefetch(at + read_ahead)
    var hashes = rows.load(visitors, at)
    for k in 0..width { hashes[k] = hash_of(hashes[k]) }
    sampled = lanes_where(k => hashes[k] <= @highest)
    spec more = visitors[at..at + width]
    prove hashes == hashes_of(more)
    proof queues_sampled(@visits, more, @cutoff, sampled)
    size = rows.pack(edit @queue, @queued, hashes, sampled)
    @keep_or_empty_queue(size, proof_only(more))
    at += width
  }

  for visitor in visitors[at..] { @add(visitor) }
}

// Counts a snapshot's visitors as its own, at the lower of the two cutoffs.
pub fn Sketch.take_in(edit self, snapshot: Snapshot) {
  claim never panics
  claim terminates
  claim never allocates
  claim @cutoff <= old @cutoff and @max_cutoff == min(old @max_cutoff, snapshot.cutoff)
  claim @visits == old @visits + visitors_with(snapshot.hashes)
  claim @capacity() == (old self).capacity()

  @limit_cutoff(snapshot.cutoff)
  hashes = snapshot.hashes
  var at = 0
  while at < hashes.size and hashes[at] <= @highest {
    spec more = [sampling.visitor_with(hashes[at])]
    prove hashes_of(@visits + more) == hashes_of(@visits) + [hashes[at]]
    @queue[@queued] = hashes[at]
    @keep_or_empty_queue(@queued + 1, proof_only(more))
    at += 1
  }

  // The hashes ascend, so none of the rest is sampled.
  spec rest = visitors_with(hashes[at..])
  prove every hash in hashes[at..] { hash >= @cutoff }
  prove hashes_of(@visits + rest) == hashes_of(@visits) + hashes[at..]
  proof samples.cutoff_resumes(@visits, rest, @capacity(), @max_cutoff)
  proof samples.unsampled_visitors_change_nothing(@visits, @visits + rest, @capacity(), @cutoff)
  @visits = proof_only(@visits + rest)
}

fn Sketch.limit_cutoff(edit self, limit: Cutoff) {
  proved require is_reachable(limit)
  claim @cutoff == min(old @cutoff, limit) and @max_cutoff == min(old @max_cutoff, limit)
  claim @visits == old @visits and @capacity() == (old self).capacity()

  proof samples.lower_start_is_a_limit(@visits, @capacity(), keep_all, @max_cutoff)
  proof samples.lower_start_is_a_limit(@visits, @capacity(), keep_all, limit)
  @max_cutoff = proof_only(min(@max_cutoff, limit))
  if limit >= @cutoff { return }
  @queued =
    lower_cutoff(edit @cutoff, edit @highest, edit @hashes, edit @queue[..@queued], 0, limit)
}

// The sampled hashes of `more` visits have been written to the queue, which now ends at `size`.
spec fn Sketch.has_queued(self, size: Int, more: [u64]) -> Bool {
  0 <= size <= @queue.size
    and have_between_them(@hashes, @queue[..size], sample_of(@visits + more, @cutoff))
}

// The queue's first `size` hashes go on waiting, unless there are too many. Then they all go into
// the table, which may lower the cutoff.
inline fn Sketch.keep_or_empty_queue(edit self, size: Int, more: ProofOnly<List<u64>>) {
  proved require @has_queued(size, more)
  claim @cutoff <= old @cutoff and @max_cutoff == old @max_cutoff
  claim @visits == old @visits + more and @capacity() == (old self).capacity()

  if size <= @queue_limit {
    proof samples.cutoff_resumes(@visits, more, @capacity(), @max_cutoff)
    proof hash_lists.grows_by_at_most(
      @hashes.held(),
      @queue[..size],
      sample_of(@visits + more, @cutoff),
    )
    @queued = size
    @visits = proof_only(@visits + more)
  } else {
    @empty_queue(size, more)
  }
}

// Moves the queue's first `size` hashes into the table. Being `simd` also keeps it from being
// inlined into the caller's loop.
simd fn Sketch.empty_queue(edit self, size: Int, more: ProofOnly<List<u64>>) {
  proved require @has_queued(size, more)
  claim @cutoff <= old @cutoff and @max_cutoff == old @max_cutoff
  claim @visits == old @visits + more and @capacity() == (old self).capacity()

  spec visits = @visits + more
  spec capacity = @capacity()
  proof samples.cutoff_resumes(@visits, more, capacity, @max_cutoff)
  var waiting = size
  loop {
    invariant have_between_them(@hashes, @queue[..waiting], sample_of(visits, @cutoff))
    invariant cutoff_from(@cutoff, visits, capacity) == cutoff_from(@max_cutoff, visits, capacity)

    done = @hashes.add_while_room(@queue[..waiting])
    prove have_between_them(@hashes, @queue[done..waiting], sample_of(visits, @cutoff))
    if done == waiting { break }
    proof hash_lists.subset_is_no_larger(
      @hashes.held().with_key(@queue[done]),
      sample_of(visits, @cutoff),
    )

    // The table is full and a sampled hash isn't in it, so the cutoff has to fall.
    prove sample_of(visits, @cutoff).size() > capacity
    prove @cutoff > 1 by { samples.one_hash_is_below_one(visits) }

    // A lower cutoff may free no slot, or may rule out the hash that didn't fit.
    lower = sampling.lowered(@cutoff)
    waiting =
      lower_cutoff(edit @cutoff, edit @highest, edit @hashes, edit @queue[..waiting], done, lower)
  }

  proof hash_lists.subset_is_no_larger(sample_of(visits, @cutoff), @hashes.held())
  @queued = 0
  @queue_limit = min(@hashes.capacity - @hashes.size, max_queued)
  @visits = proof_only(visits)
}

// Lowers a sketch's cutoff, and discards the hashes that it rules out. Those that wait in
// `queue[from..]` and are still sampled move to its front, and it returns their number.
//
// It takes fields and not a Sketch, since a sketch's claims don't hold while its cutoff is falling.
inline fn lower_cutoff(
  edit cutoff: Cutoff,
  edit highest: u64,
  edit hashes: HashTable,
  edit queue: [u64],
  from: Size,
  lower: Cutoff,
) -> Int {
  proved require from <= queue.size
  claim cutoff == lower and highest == lower - 1
  claim hashes.size <= old hashes.size and hashes.capacity == old hashes.capacity
  claim every hash: u64 {
    hashes.held().has(hash) == (hash < lower and (old hashes).held().has(hash))
  }

  claim 0 <= result <= queue.size - from
  claim every hash: u64 {
    queue[..result].has(hash) == (hash < lower and (old queue)[from..].has(hash))
  }

  cutoff = lower
  highest = u64(lower - 1)
  hashes.keep_below(lower)
  keep_waiting(edit queue, from, highest)
}

inline fn keep_waiting(edit queue: [u64], from: Size, highest: u64) -> Int {
  proved require from <= queue.size
  claim 0 <= result <= queue.size - from
  claim queue[..result] == (old queue)[from..].filter(hash => hash <= highest)

  var kept = 0
  for at in from..queue.size {
    invariant 0 <= kept <= at - from and queue[at..] == (old queue)[at..]

    hash = queue[at]
    queue[kept] = hash
    kept += Int(hash <= highest)
  }

  kept
}

// The queue's hashes that aren't in the table, each once.
simd fn Sketch.new_in_queue(self) -> List<u64> {
  claim lists_once(result, @sampled().difference(@hashes.held()))
  claim @hashes.size + result.size == @sampled().size()

  var hashes = @queue[..@queued].filter(hash => not @hashes.has(hash))
  prove every hash: u64 {
    hashes.has(hash) == (@sampled().has(hash) and not @hashes.held().has(hash))
  }

  numbers.sort_u64s(edit hashes)
  hashes.dedup()
  prove is_ascending(hashes)
  prove every hash: u64 {
    hashes.has(hash) == (@sampled().has(hash) and not @hashes.held().has(hash))
  }

  proof hash_lists.list_has_sets_size(@hashes.held().keys() + hashes, @sampled())
  hashes
}

// How many different visitors it has seen.
pub fn Sketch.estimate(self) -> Estimate {
  claim never panics
  claim terminates
  claim result.samples == @sampled().size()
  claim identical(result, estimates.from_samples(result.samples, @cutoff))
  claim (result.quality is :exact) == (@cutoff == keep_all)

  // It's called exact just while all that it took in was exact and all of the visitors fit, and
  // then it's their true number.
  claim (result.quality is :exact)
    == (@max_cutoff == keep_all and true_count(@visits) <= @capacity())
  claim if result.quality is :exact {
    result.samples == true_count(@visits) and identical(result.visitors, F64(result.samples))
  }

  proof samples.is_exact_while_all_fit(@visits, @capacity())
  estimates.from_samples(@hashes.size + @new_in_queue().size, @cutoff)
}

// Copies what the sketch holds now, to be combined with others. The sketch can go on counting.
pub fn Sketch.snapshot(self) -> Snapshot {
  claim never panics
  claim terminates
  claim result.cutoff == @cutoff
  claim every hash: u64 { result.hashes.has(hash) == @sampled().has(hash) }
  claim result.hashes.size == @sampled().size()
  claim if @cutoff < keep_all { result.ceiling is none }
  claim result.label == ""

  new_hashes = @new_in_queue()
  var hashes = @hashes.list(spare: new_hashes.size)
  hashes.extend(new_hashes)
  prove lists_once(hashes, @sampled())
  numbers.sort_u64s(edit hashes)

  // So the checks in `from_sorted` can't fail.
  prove is_ascending(hashes) and every hash in hashes { hash < @cutoff }
  proof sampling.falls_further(keep_all, @max_cutoff, @cutoff)
  snapshots.from_sorted(hashes, @cutoff)
}

proof fn queues_sampled(visits: [u64], more: [u64], cutoff: Int, sampled: rows.Mask) {
  require every k in 0..more.size { has_bit(sampled, k) == (hashes_of(more)[k] < cutoff) }
  claim every hash: u64 {
    sample_of(visits + more, cutoff).has(hash)
      == (sample_of(visits, cutoff).has(hash)
        or rows.chosen_from(hashes_of(more), sampled).has(hash))
  }

  rows.chosen_by_test(hashes_of(more), sampled, hash => hash < cutoff)
}
