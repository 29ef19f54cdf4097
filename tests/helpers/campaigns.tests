// Builds the campaigns that the tests of the public interface use.
import audience { Capacity, Sketch, Snapshot }
import ./chosen_hashes { Visit, visitor_with_hash }
import ./sample_model { SmallCapacity }

// A generated campaign. Unlike its sketch, it remembers everyone.
pub data Campaign { visits: List<Visit>, capacity: SmallCapacity }

pub fn Campaign.hashes(self) -> Set<u64> { Set.of(@visits.map(visit => visit.hash())) }

pub fn Campaign.snapshot(self) -> Snapshot {
  var sketch = Sketch.new(@capacity)
  for visit in @visits { sketch.add(visitor_with_hash(visit.hash())) }
  sketch.snapshot()
}

// Each of its samples stands for about 315 visitors.
pub fn wide() -> Snapshot { seen_by(0, 20_000, 64) }

// Two of its 100 visitors are below the cutoff of `wide`.
pub fn flyer() -> Snapshot { seen_by(20_900, 21_000) }

// A campaign that was seen by the visitors numbered `from..to`.
pub fn seen_by(from: Int, to: Int, capacity: Capacity = 4096) -> Snapshot {
  sketch_of(from, to, capacity).snapshot()
}

pub fn sketch_of(from: Int, to: Int, capacity: Capacity = 4096) -> Sketch {
  var sketch = Sketch.new(capacity)
  for visitor in from..to { sketch.add(u64(visitor)) }
  sketch
}
