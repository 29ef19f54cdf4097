// Builds the campaigns that the tests of the public interface use.
import audience { Capacity, Sketch, Snapshot }
import ../src/plain { SmallCapacity, Visit, visitor_with_hash }

// A generated campaign. Unlike its sketch, it remembers everyone.
pub data Campaign { visits: List<Visit>, capacity: SmallCapacity }

pub fn Campaign.hashes(self) -> Set<u64> { Set.of(@visits.map(visit => visit.hash())) }

pub fn Campaign.snapshot(self) -> Snapshot {
  var sketch = Sketch.new(@capacity)
  for visit in @visits { sketch.add(visitor_with_hash(visit.hash())) }
  sketch.snapshot()
}

// A campaign that was seen by the visitors numbered `from..to`.
pub fn seen_by(from: Int, to: Int, capacity: Capacity = 4096) -> Snapshot {
  var sketch = Sketch.new(capacity)
  for visitor in from..to { sketch.add(u64(visitor)) }
  sketch.snapshot()
}
