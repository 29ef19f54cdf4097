// A sketch's contents in the form that's quickest to combine.
import sorted/numbers
import ./ceilings { Ceiling }
import ./estimates { Estimate }
import ./hash_lists { is_ascending }
import ./labels { Label, LabelTooLong }
import ./matching
import ./sampling { Cutoff, falls_to, is_reachable, keep_all }
import ./selections
import ./unions

part saving, proofs/saving

// A sample of an audience: its hashes that are below the cutoff, in ascending order.
pub type Snapshot {
  pub readonly hashes: List<u64>,
  pub readonly cutoff: Cutoff,
  pub readonly ceiling: Ceiling?,
  pub readonly label: Label,  // It's empty unless one was given.
}
  claim is_ascending(@hashes)
  claim every hash in @hashes { hash < @cutoff }
  claim is_reachable(@cutoff)
  claim if @cutoff == keep_all { @ceiling == @hashes.size }
  claim ceilings.allows(@ceiling, @hashes.size)

pub fn from_sorted(take hashes: List<u64>, cutoff: Cutoff) -> Snapshot {
  require every i in 1..hashes.size { hashes[i - 1] < hashes[i] }
  require every hash in hashes { hash < cutoff }
  proved require is_reachable(cutoff)
  claim if cutoff < keep_all { result.ceiling is none }
  claim result.label == ""

  Snapshot.new(hashes, cutoff, none)
}

inline fn Snapshot.new(take hashes: List<u64>, cutoff: Cutoff, from_inputs: Ceiling?) -> Snapshot {
  proved require is_ascending(hashes) and every hash in hashes { hash < cutoff }
  proved require is_reachable(cutoff) and ceilings.allows(from_inputs, hashes.size)

  ceiling = ceilings.of_audience(hashes.size, cutoff, from_inputs)
  Snapshot { hashes, cutoff, ceiling, label: "" }
}

// They're equal, apart from their labels.
pub spec fn Snapshot.has_contents_of(self, other: Snapshot) -> Bool {
  @hashes == other.hashes and @cutoff == other.cutoff and @ceiling == other.ceiling
}

// A copy with this label, in place of any that it had. A label is kept exactly as it's given.
pub fn Snapshot.labelled(self, label: Str) -> Snapshot fails LabelTooLong {
  claim never panics
  claim terminates
  claim fails == (label.size > 200)
  claim if succeeds { result.label == label and result.has_contents_of(self) }

  if label.size > labels.max_size { fail LabelTooLong { size: label.size } }
  Snapshot { ..self, label }
}

// How many visitors are in this audience.
pub fn Snapshot.estimate(self) -> Estimate {
  claim never panics
  claim terminates
  claim result.samples == @hashes.size
  claim identical(result, estimates.from_samples(result.samples, @cutoff).cut_to(@ceiling))
  claim (result.quality is :exact) == (@cutoff == keep_all)
  claim (result.quality is :unreliable) == (@cutoff < keep_all and @hashes.size < 100)
  claim result.is_within(@ceiling)

  // The cut changes nothing that it needn't, and leaves an estimate inside its range.
  spec uncut = estimates.from_samples(@hashes.size, @cutoff)
  claim if @cutoff == keep_all or uncut.is_within(@ceiling) { identical(result, uncut) }
  claim if result.samples <= 1 << 40 and uncut.visitors <= 1e12 {
    F64(result.samples) <= result.low <= result.visitors <= result.high
  }

  estimates.from_samples(@hashes.size, @cutoff).cut_to(@ceiling)
}

// The visitors who are in either audience.
pub fn Snapshot.union(self, other: Snapshot) -> Snapshot {
  claim never panics
  claim terminates
  claim result.label == ""
  claim result.cutoff == min(@cutoff, other.cutoff)
  claim every hash: u64 {
    result.hashes.has(hash)
      == (hash < result.cutoff and (@hashes.has(hash) or other.hashes.has(hash)))
  }

  claim if result.cutoff < keep_all { result.ceiling == ceilings.total([@ceiling, other.ceiling]) }

  cutoff = min(@cutoff, other.cutoff)
  hashes = unions.union(@below(cutoff), other.below(cutoff))
  proof pigeonhole(hashes, hash => hash, @hashes + other.hashes)
  Snapshot.new(hashes, cutoff, ceilings.sum(@ceiling, other.ceiling))
}

// The visitors who are in both audiences.
pub fn Snapshot.intersection(self, other: Snapshot) -> Snapshot {
  claim never panics
  claim terminates
  claim result.label == ""
  claim result.cutoff == min(@cutoff, other.cutoff)
  claim every hash: u64 {
    result.hashes.has(hash)
      == (hash < result.cutoff and @hashes.has(hash) and other.hashes.has(hash))
  }

  // Unless it's exact, it has the lowest ceiling that either input has.
  claim if result.cutoff < keep_all {
    result.ceiling == @ceiling or result.ceiling == other.ceiling
  }

  claim every input in [@ceiling, other.ceiling] {
    if input is some(most) { result.ceiling is some(own) and own <= most }
  }

  cutoff = min(@cutoff, other.cutoff)
  hashes = selections.intersection(@below(cutoff), other.below(cutoff))
  proof pigeonhole(hashes, hash => hash, @hashes)
  proof pigeonhole(hashes, hash => hash, other.hashes)
  Snapshot.new(hashes, cutoff, ceilings.lowest(@ceiling, other.ceiling))
}

// The visitors who are in this audience, and not in the other.
pub fn Snapshot.difference(self, other: Snapshot) -> Snapshot {
  claim never panics
  claim terminates
  claim result.label == ""
  claim result.cutoff == min(@cutoff, other.cutoff)
  claim every hash: u64 {
    result.hashes.has(hash)
      == (hash < result.cutoff and @hashes.has(hash) and not other.hashes.has(hash))
  }

  claim if result.cutoff < keep_all { result.ceiling == @ceiling }

  // Above its own cutoff, the other can't tell whom it missed.
  cutoff = min(@cutoff, other.cutoff)
  hashes = selections.difference(@below(cutoff), other.hashes)
  proof pigeonhole(hashes, hash => hash, @hashes)
  Snapshot.new(hashes, cutoff, @ceiling)
}

// The visitors who are in any of these audiences. It sorts all of their sampled hashes together. On
// many that overlap little, that's much faster than a chain of unions. If they mostly overlap, a
// chain is faster, and needs less memory while it works.
pub fn Snapshot.union_of(audiences: [Snapshot]) -> Snapshot {
  claim never panics
  claim terminates
  claim result.label == ""
  claim every audience in audiences { result.cutoff <= audience.cutoff }
  claim result.cutoff == keep_all or any audience in audiences { result.cutoff == audience.cutoff }
  claim every hash: u64 {
    result.hashes.has(hash)
      == (hash < result.cutoff and any audience in audiences { audience.hashes.has(hash) })
  }

  claim if result.cutoff < keep_all {
    result.ceiling == ceilings.total(audiences.map(audience => audience.ceiling))
  }

  var cutoff: Cutoff = keep_all
  for audience in audiences { cutoff = min(cutoff, audience.cutoff) }
  hashes = all_below(audiences, cutoff)
  proof pigeonhole(hashes, hash => hash, audiences.flat_map(audience => audience.hashes))
  Snapshot.new(hashes, cutoff, total_ceiling(audiences))
}

fn all_below(audiences: [Snapshot], cutoff: Cutoff) -> List<u64> {
  claim is_ascending(result)
  claim every hash: u64 {
    result.has(hash) == (hash < cutoff and any audience in audiences { audience.hashes.has(hash) })
  }

  var hashes = List<u64>()
  for audience in audiences { hashes.extend(audience.below(cutoff)) }
  numbers.sort_u64s(edit hashes)
  hashes.dedup()
  hashes.shrink_to_fit()
  hashes
}

fn total_ceiling(audiences: [Snapshot]) -> Ceiling? {
  claim result == ceilings.total(audiences.map(audience => audience.ceiling))
  claim ceilings.allows(result, audiences.flat_map(audience => audience.hashes).size)

  var total: Ceiling? = 0
  for _done, audience in audiences {
    invariant total == ceilings.total(audiences[.._done].map(each => each.ceiling))

    total = ceilings.sum(total, audience.ceiling)
  }

  total
}

// A copy with at most `max_hashes`. Its cutoff falls by a quarter as many times as that takes.
pub fn Snapshot.trimmed(self, max_hashes: Int) -> Snapshot {
  require max_hashes >= 1
  claim never panics
  claim terminates
  claim result.hashes.size <= max_hashes
  claim result.cutoff <= @cutoff and result.ceiling == @ceiling and result.label == @label
  claim every hash: u64 {
    result.hashes.has(hash) == (hash < result.cutoff and @hashes.has(hash))
  }

  claim if @hashes.size <= max_hashes { result == self } else { result.cutoff < @cutoff }

  // It stops at the first cutoff that fits.
  claim falls_to(@cutoff, result.cutoff)
  claim every higher: Cutoff {
    if falls_to(@cutoff, higher) and higher > result.cutoff { @below(higher).size > max_hashes }
  }

  var cutoff = @cutoff
  while @below(cutoff).size > max_hashes {
    invariant every higher: Cutoff {
      if falls_to(@cutoff, higher) { falls_to(cutoff, higher) or @below(higher).size > max_hashes }
    }

    prove cutoff > 1 by { prove @below(cutoff).has(@below(cutoff)[1]) }
    proof sampling.falls_further(keep_all, cutoff, cutoff * 3 / 4)
    cutoff = sampling.lowered(cutoff)
  }

  Snapshot { ..Snapshot.new(@below(cutoff), cutoff, @ceiling), label: @label }
}

// Its hashes that are below this cutoff.
internal fn Snapshot.below(self, cutoff: Cutoff) -> [u64] {
  claim is_ascending(result)
  claim every hash: u64 { result.has(hash) == (hash < cutoff and @hashes.has(hash)) }

  if cutoff >= @cutoff { return @hashes }
  @hashes[..matching.count_up_to(@hashes, u64(cutoff - 1))]
}

// This lets a proof outside src/, which can't name `below`, use what `trimmed` claims of it.
pub proof fn is_all_below_its_cutoff(part: Snapshot, whole: Snapshot) {
  require every hash: u64 {
    part.hashes.has(hash) == (hash < part.cutoff and whole.hashes.has(hash))
  }

  claim part.hashes == whole.below(part.cutoff)
}
