// A slow, plain model of what a sketch or a snapshot holds, and the checks against it.
import audience { Sketch, Snapshot }
import /src/estimates

pub type SmallCapacity = Int where 1 <= it <= 12

pub data Sample { hashes: List<u64>, cutoff: i128 }

pub fn Sample.below(everyone: Set<u64>, cutoff: i128) -> Sample {
  Sample { hashes: everyone.keys().filter(hash => hash < cutoff).sorted(), cutoff }
}

// What a sketch should hold: the hashes below the first cutoff at which they all fit.
pub fn Sample.that_fits(hashes: [u64], capacity: Int, start: i128 = 1 << 64) -> Sample {
  distinct = Set.of(hashes)
  var cutoff = start
  while distinct.count(hash => hash < cutoff) > capacity { cutoff = cutoff * 3 / 4 }
  Sample.below(distinct, cutoff)
}

pub fn expect_snapshot_holds(snapshot: Snapshot, expected: Sample) {
  expect Sample { hashes: snapshot.hashes, cutoff: snapshot.cutoff } == expected
}

pub fn expect_sketch_holds(sketch: Sketch, expected: Sample) {
  expect_snapshot_holds(sketch.snapshot(), expected)
  expect sketch.cutoff == expected.cutoff
  expect sketch.estimate() == estimates.from_samples(expected.hashes.size, expected.cutoff)
}
