import ./plain { Sample, SmallCapacity, Visit, visitor_with_hash }

fn Sketch.sample(self) -> Sample { Sample { hashes: @hashes.sorted(), cutoff: @cutoff } }

test "a sketch agrees with the model after each visit" (capacity: SmallCapacity, visits: [Visit]) {
  var sketch = Sketch.new(capacity), seen = List<u64>()
  for visit in visits {
    sketch.add(visitor_with_hash(visit.hash()))
    seen.push_unique(visit.hash())
    expect sketch.sample() == plain.sample(seen, capacity)
    expect (sketch.estimate().quality is :exact) == (seen.size <= capacity)
  }
}

test "counts are exact until a hash has to be discarded" {
  capacity = each(1, 2, 100, 4096)
  var sketch = Sketch.new(capacity)
  expect "{sketch.estimate()}" == "exactly 0"
  for visitor in 1..=capacity {
    sketch.add(u64(visitor))
    sketch.add(1)
    expect "{sketch.estimate()}" == "exactly {visitor}"
  }

  sketch.add(0)
  expect sketch.estimate().quality is not :exact
}

test "seeing a visitor again changes nothing" (capacity: SmallCapacity, visits: [Visit]) {
  visitors = visits.map(visit => visitor_with_hash(visit.hash()))
  var sketch = Sketch.new(capacity)
  for at, visitor in visitors {
    sketch.add(visitor)
    before = (sketch.sample(), sketch.estimate())
    for earlier in visitors[..at + 1] {
      sketch.add(earlier)
      expect (sketch.sample(), sketch.estimate()) == before
    }
  }
}

test "a full-sized sketch agrees with the model after many rebuilds" {
  visitors = List.filled_by(100_000, i => u64(i % 60_000))
  var sketch = Sketch.new()
  for visitor in visitors { sketch.add(visitor) }
  expect sketch.sample() == plain.sample(visitors.map(visitor => hash_of(visitor)), 4096)
}

test "the smallest hashes of all take the cutoff down to 1, and no further" {
  var sketch = Sketch.new(1)
  for hash in [3, 2, 1, 0, 1] { sketch.add(visitor_with_hash(u64(hash))) }
  expect sketch.sample() == Sample { hashes: [0], cutoff: 1 }
  expect sketch.estimate().quality is :unreliable
}

test "batches agree with the model" (capacity: SmallCapacity, visits: [Visit], others: u8) {
  // The generated visits come first and last, to be both in a whole block and in what's left over.
  chosen = visits.map(visit => visitor_with_hash(visit.hash()))
  visitors = chosen + List.filled_by(others, i => u64(i)) + chosen
  var sketch = Sketch.new(capacity)
  for _ in 0..2 {
    sketch.add_all(visitors)
    expect sketch.sample() == plain.sample(visitors.map(visitor => hash_of(visitor)), capacity)
  }
}

test "a batch of any size loses nobody, not even the visitor with the greatest hash" {
  size = each(0..200)
  var sketch = Sketch.new(200)
  sketch.add_all(List.filled_by(size, i => visitor_with_hash(u64.max_value() - u64(i))))
  expect "{sketch.estimate()}" == "exactly {size}"
}
