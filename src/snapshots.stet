// A sketch's contents in the form that's quickest to combine.
import sorted/numbers
import ./estimates { Estimate }
import ./hash_lists { is_ascending }
import ./matching
import ./merges
import ./sampling { Cutoff, keep_all }
import ./unions

// A sample of an audience: its hashes that are below the cutoff, in ascending order.
pub type Snapshot { pub readonly hashes: List<u64>, pub readonly cutoff: Cutoff }
  claim is_ascending(@hashes)
  claim every hash in @hashes { hash < @cutoff }

pub fn from_sorted(take hashes: List<u64>, cutoff: Cutoff) -> Snapshot {
  require every i in 1..hashes.size { hashes[i - 1] < hashes[i] }
  require every hash in hashes { hash < cutoff }

  Snapshot { hashes, cutoff }
}

// How many visitors are in this audience.
pub fn Snapshot.estimate(self) -> Estimate {
  claim never panics
  claim terminates
  claim result.samples == @hashes.size
  claim identical(result, estimates.from_samples(result.samples, @cutoff))
  claim (result.quality is :exact) == (@cutoff == keep_all)

  estimates.from_samples(@hashes.size, @cutoff)
}

// The visitors who are in either audience.
pub fn Snapshot.union(self, other: Snapshot) -> Snapshot {
  claim never panics
  claim terminates
  claim result.cutoff == min(@cutoff, other.cutoff)
  claim every hash: u64 {
    result.hashes.has(hash)
      == (hash < result.cutoff and (@hashes.has(hash) or other.hashes.has(hash)))
  }

  cutoff = min(@cutoff, other.cutoff)
  Snapshot { hashes: unions.union(@below(cutoff), other.below(cutoff)), cutoff }
}

// The visitors who are in both audiences.
pub fn Snapshot.intersection(self, other: Snapshot) -> Snapshot {
  claim never panics
  claim terminates
  claim result.cutoff == min(@cutoff, other.cutoff)
  claim every hash: u64 {
    result.hashes.has(hash)
      == (hash < result.cutoff and @hashes.has(hash) and other.hashes.has(hash))
  }

  cutoff = min(@cutoff, other.cutoff)
  Snapshot { hashes: merges.intersection(@below(cutoff), other.below(cutoff)), cutoff }
}

// The visitors who are in this audience, and not in the other.
pub fn Snapshot.difference(self, other: Snapshot) -> Snapshot {
  claim never panics
  claim terminates
  claim result.cutoff == min(@cutoff, other.cutoff)
  claim every hash: u64 {
    result.hashes.has(hash)
      == (hash < result.cutoff and @hashes.has(hash) and not other.hashes.has(hash))
  }

  // Above its own cutoff, the other can't tell whom it missed.
  cutoff = min(@cutoff, other.cutoff)
  Snapshot { hashes: merges.difference(@below(cutoff), other.hashes), cutoff }
}

// The visitors who are in any of these audiences. It sorts all of their sampled hashes together. On
// many that overlap little, that's much faster than a chain of unions. If they mostly overlap, a
// chain is faster, and needs less memory while it works.
pub fn Snapshot.union_of(audiences: [Snapshot]) -> Snapshot {
  claim never panics
  claim terminates
  claim every audience in audiences { result.cutoff <= audience.cutoff }
  claim result.cutoff == keep_all or any audience in audiences { result.cutoff == audience.cutoff }
  claim every hash: u64 {
    result.hashes.has(hash)
      == (hash < result.cutoff and any audience in audiences { audience.hashes.has(hash) })
  }

  var cutoff: Cutoff = keep_all, hashes = List<u64>()
  for audience in audiences { cutoff = min(cutoff, audience.cutoff) }
  for audience in audiences { hashes.extend(audience.below(cutoff)) }
  numbers.sort_u64s(edit hashes)
  hashes.dedup()
  hashes.shrink_to_fit()
  Snapshot { hashes, cutoff }
}

// Its hashes that are below this cutoff.
internal fn Snapshot.below(self, cutoff: Cutoff) -> [u64] {
  claim is_ascending(result)
  claim every hash: u64 { result.has(hash) == (hash < cutoff and @hashes.has(hash)) }

  if cutoff >= @cutoff { return @hashes }
  @hashes[..matching.count_up_to(@hashes, u64(cutoff - 1))]
}
