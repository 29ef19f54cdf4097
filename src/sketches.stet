// Counts one campaign's visitors in a fixed amount of memory.
import sorted/numbers
import ./estimates { Estimate }
import ./hash_table { HashTable }
import ./rows { lanes_where, width }
import ./sampling { Cutoff, hash_of, keep_all }
import ./snapshots { Snapshot }

// The most hashes that wait in a sketch's queue between calls.
const max_queued = 63

// How far ahead `add_all` fetches its visitors. The processor's own guesses stop at a page.
const read_ahead = 512

type QueueSize = Int where 0 <= it <= max_queued

// The most hashes that a sketch holds.
pub type Capacity = Size where it >= 1

// Holds the hash of each visitor that it has seen, if that's below its cutoff.
//
// With many sketches, a table is seldom in the cache. So hashes wait in a queue, repeats and all,
// and go into the table together. No more may wait than the table has room for, so none of them can
// lower the cutoff, and a caller can't tell that they're waiting.
pub type Sketch {
  queued: QueueSize = 0,
  queue_limit: QueueSize,
  highest: u64,  // The highest hash that's below the cutoff.
  queue: [u64; max_queued + width],
  hashes: HashTable,
  pub readonly cutoff: Cutoff,
}

// Makes a sketch that counts up to `capacity` different visitors exactly, and estimates from there.
// It takes 16 bytes for each, after rounding the capacity up to a power of two, and 650 bytes more.
pub fn Sketch.new(capacity: Capacity = 4096) -> Sketch {
  claim result.cutoff == keep_all

  Sketch {
    queue_limit: min(capacity, max_queued),
    highest: u64.max_value(),
    queue: [0; max_queued + width],
    hashes: HashTable.new(capacity),
    cutoff: keep_all,
  }
}

// Records that a visitor saw the campaign.
pub inline fn Sketch.add(edit self, visitor: u64) {
  claim never allocates
  claim @cutoff <= old @cutoff

  // Whether a visitor is sampled can't be predicted. So every hash is stored, with no branch.
  hash = hash_of(visitor)
  @queue[@queued] = hash
  @grow_queue_to(@queued + Int(hash <= @highest))
}

// Has the same effect as calling `add` on each visitor, and is faster.
pub simd fn Sketch.add_all(edit self, visitors: [u64]) {
  claim never allocates
  claim @cutoff <= old @cutoff

  var at = 0
  while at + width <= visitors.size {
    visitors.prefetch(at + read_ahead)
    var hashes = rows.load(visitors, at)
    for k in 0..width { hashes[k] = hash_of(hashes[k]) }
    sampled = lanes_where(k => hashes[k] <= @highest)
    @grow_queue_to(rows.pack(edit @queue, @queued, hashes, sampled))
    at += width
  }

  for visitor in visitors[at..] { @add(visitor) }
}

inline fn Sketch.grow_queue_to(edit self, size: Int) {
  if size <= @queue_limit { @queued = size } else { @empty_queue(size) }
}

// Moves the queue's first `size` hashes into the table. Being `simd` also keeps it from being
// inlined into the caller's loop.
simd fn Sketch.empty_queue(edit self, size: Int) {
  claim @cutoff <= old @cutoff

  var waiting = size
  loop {
    done = @hashes.add_while_room(@queue[..waiting])
    if done == waiting { break }

    // A lower cutoff may free no slot, or may rule out the hash that didn't fit.
    @cutoff = sampling.lowered(@cutoff)
    @highest = u64(@cutoff - 1)
    @hashes.keep_below(@cutoff)
    var kept = 0
    for at in done..waiting {
      hash = @queue[at]
      @queue[kept] = hash
      kept += Int(hash <= @highest)
    }

    waiting = kept
  }

  @queued = 0
  @queue_limit = min(@hashes.capacity - @hashes.size, max_queued)
}

// The queue's hashes that aren't in the table, each once.
simd fn Sketch.new_in_queue(self) -> List<u64> {
  var hashes = @queue[..@queued].filter(hash => not @hashes.has(hash))
  numbers.sort_u64s(edit hashes)
  hashes.dedup()
  hashes
}

// How many different visitors it has seen.
pub fn Sketch.estimate(self) -> Estimate {
  claim result.samples == @hashes.size + @new_in_queue().size
  claim (result.quality is :exact) == (@cutoff == keep_all)

  estimates.from_samples(@hashes.size + @new_in_queue().size, @cutoff)
}

// Copies what the sketch holds now, to be combined with others. The sketch can go on counting.
pub fn Sketch.snapshot(self) -> Snapshot {
  claim result.cutoff == @cutoff

  new_hashes = @new_in_queue()
  var hashes = @hashes.list(spare: new_hashes.size)
  hashes.extend(new_hashes)
  numbers.sort_u64s(edit hashes)
  snapshots.from_sorted(hashes, @cutoff)
}
