import random
import sim
import /tests/helpers/chosen_hashes { Visit, visitor_with_hash }
import /tests/helpers/sample_model { Sample, SmallCapacity, expect_sketch_holds }

test "a sketch agrees with the model after each visit" (capacity: SmallCapacity, visits: [Visit]) {
  var sketch = Sketch.new(capacity), seen = List<u64>()
  for visit in visits {
    sketch.add(visitor_with_hash(visit.hash()))
    seen.push_unique(visit.hash())
    expect_sketch_holds(sketch, Sample.that_fits(seen, capacity))
    expect (sketch.estimate().quality is :exact) == (seen.size <= capacity)
  }
}

test "counts are exact until a hash has to be discarded" {
  capacity = each(1, 2, 100, 4096)
  var sketch = Sketch.new(capacity)
  expect "{sketch.estimate()}" == "exactly 0"
  for visitor in 1..=capacity {
    sketch.add(u64(visitor))
    sketch.add(1)
    expect "{sketch.estimate()}" == "exactly {visitor}"
  }

  sketch.add(0)
  expect sketch.estimate().quality is not :exact
}

test "seeing a visitor again changes nothing" (capacity: SmallCapacity, visits: [Visit]) {
  visitors = visits.map(visit => visitor_with_hash(visit.hash()))
  var sketch = Sketch.new(capacity)
  for at, visitor in visitors {
    sketch.add(visitor)
    before = (sketch.snapshot(), sketch.cutoff, sketch.estimate())
    for earlier in visitors[..at + 1] {
      sketch.add(earlier)
      expect (sketch.snapshot(), sketch.cutoff, sketch.estimate()) == before
    }
  }
}

test "a full-sized sketch agrees with the model after many rebuilds" {
  visitors = List.filled_by(100_000, i => u64(i % 60_000))
  var sketch = Sketch.new()
  for visitor in visitors { sketch.add(visitor) }
  expect_sketch_holds(sketch, Sample.that_fits(visitors.map(visitor => hash_of(visitor)), 4096))
}

test "the smallest hashes of all take the cutoff down to 1, and no further" {
  var sketch = Sketch.new(1)
  for hash in [3, 2, 1, 0, 1] { sketch.add(visitor_with_hash(u64(hash))) }
  expect_sketch_holds(sketch, Sample { hashes: [0], cutoff: 1 })
  expect sketch.estimate().quality is :unreliable
}

test "batches agree with the model" (capacity: SmallCapacity, visits: [Visit], others: u8) {
  // The generated visits come first and last, to be both in a whole block and in what's left over.
  chosen = visits.map(visit => visitor_with_hash(visit.hash()))
  visitors = chosen + List.filled_by(others, i => u64(i)) + chosen
  expected = Sample.that_fits(visitors.map(visitor => hash_of(visitor)), capacity)
  var sketch = Sketch.new(capacity)
  for _ in 0..2 {
    sketch.add_all(visitors)
    expect_sketch_holds(sketch, expected)
  }
}

test "a batch of any size loses nobody, not even the visitor with the greatest hash" {
  size = each(0..200)
  var sketch = Sketch.new(200)
  sketch.add_all(List.filled_by(size, i => visitor_with_hash(u64.max_value() - u64(i))))
  expect "{sketch.estimate()}" == "exactly {size}"
}

// These capacities are on both sides of the queue's, and a visitor is often in the queue twice.
test "waiting hashes can't be noticed, however visits and batches are mixed" (seed: Int) {
  var rng = random.new(seed), seen = List<u64>()
  capacity = rng.between(1, 3 * max_queued)
  people = rng.between(1, 6 * capacity)
  var sketch = Sketch.new(capacity)
  for _ in 0..12 {
    var visitors = List.filled_by(rng.below(100), _ => u64(rng.below(people)))
    if rng.chance(0.2) { visitors.push(visitor_with_hash(u64.max_value())) }
    rng.shuffle(edit visitors)
    if rng.chance(0.5) {
      sketch.add_all(visitors)
    } else {
      for visitor in visitors { sketch.add(visitor) }
    }

    seen.extend(visitors.map(visitor => hash_of(visitor)))
    expected = Sample.that_fits(seen, capacity)
    expect_sketch_holds(sketch, expected)
  }
}

test "the cutoff falls at the very visit that doesn't fit, whatever is waiting" {
  capacity = each(max_queued - 1, max_queued, max_queued + 1, 300)
  var sketch = Sketch.new(capacity)
  for _ in 0..each(0, 1, 40) { sketch.add(0) }
  for visitor in 0..capacity { sketch.add(u64(visitor)) }
  expect sketch.cutoff == keep_all and sketch.estimate().samples == capacity
  sketch.add(u64(capacity))
  expect sketch.cutoff < keep_all
}

fn table_bytes(capacity: Capacity) -> Int {
  sim.bytes_allocated(() => { _ = Sketch.new(capacity) })
}

// 16 bytes for each hash, after rounding up to a power of two, and at least one bucket.
test table_bytes {
  1       => 64
  4       => 64
  5       => 128
  1000    => 16_384
  4096    => 65_536
  4097    => 131_072
  1 << 18 => 4_194_304
}

test "a default sketch takes 64 KB, however many visitors it sees" {
  visitors = List.filled_by(20_000, i => u64(i))
  var cutoff = keep_all
  bytes = sim.bytes_allocated(() => {
    var sketch = Sketch.new()
    for visitor in visitors[..10_000] { sketch.add(visitor) }
    sketch.add_all(visitors)
    cutoff = sketch.cutoff
  })

  expect bytes == 64 * 1024 and cutoff < keep_all / 4
}

test "a sketch takes under 700 bytes besides its table" {
  var sketches = List<Sketch>()
  expect 0 < sim.bytes_allocated(() => sketches.reserve_exact(100)) < 100 * 700
}
