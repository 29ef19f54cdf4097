// Builds the campaigns that the tests of the public interface use.
import audience { Capacity, Sketch, Snapshot }
import ./chosen_hashes { Visit, visitor_with_hash }
import ./sample_model { SmallCapacity }

// A generated campaign. Unlike its sketch, it remembers everyone.
pub data Campaign { visits: List<Visit>, capacity: SmallCapacity }

pub fn Campaign.hashes(self) -> Set<u64> { Set.of(@visits.map(visit => visit.hash())) }

pub fn Campaign.snapshot(self) -> Snapshot {
  var sketch = Sketch.new(@capacity)
  for visit in @visits { sketch.add(visitor_with_hash(visit.hash())) }
  sketch.snapshot()
}

// Its 1,000 readers are counted exactly, and all of them saw the video.
pub fn newsletter() -> Snapshot { seen_by(0, 1000) }

// Its 20,000 visitors are too many to count exactly.
pub fn video() -> Snapshot { seen_by(0, 20_000) }

// The video, in a small sketch. Each of its samples stands for about 315 visitors.
pub fn wide() -> Snapshot { seen_by(0, 20_000, 64) }

// Two of its 100 visitors are below the cutoff of `wide`.
pub fn flyer() -> Snapshot { seen_by(20_900, 21_000) }

// README.md's month. Each day has 15,000 visitors, and together they have `0..305_000`.
pub fn thirty_days() -> List<Snapshot> {
  List.filled_by(30, day => seen_by(10_000 * day, 10_000 * day + 15_000))
}

// A campaign that was seen by the visitors numbered `from..to`.
pub fn seen_by(from: Int, to: Int, capacity: Capacity = 4096) -> Snapshot {
  sketch_of(from, to, capacity).snapshot()
}

pub fn sketch_of(from: Int, to: Int, capacity: Capacity = 4096) -> Sketch {
  var sketch = Sketch.new(capacity)
  for visitor in from..to { sketch.add(u64(visitor)) }
  sketch
}
