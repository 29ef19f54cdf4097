// Keeps the hashes that a shortlist's picks have reached, and measures what a campaign would add.
import ./ceilings { Ceiling }
import ./estimates { Estimate, Luck }
import ./hash_index { HashIndex }
import ./hash_lists
import ./hash_table { HashTable }
import ./index_costs { Effort, Progress }
import ./pick_rules { Pick, cutoff_of, hashes_in, sampled_in, total_ceiling }
import ./sampling { Cutoff, keep_all }
import ./snapshots { Snapshot }

part proofs/reaches

// All that an estimate needs to know of an audience.
pub data Measure { samples: Size, cutoff: Cutoff, ceiling: Ceiling? }

fn Measure.new(samples: Size, cutoff: Cutoff, from_inputs: Ceiling?) -> Measure {
  Measure { samples, cutoff, ceiling: ceilings.of_audience(samples, cutoff, from_inputs) }
}

pub fn Measure.estimate(self, luck: Luck = Luck {}) -> Estimate {
  estimates.from_samples(@samples, @cutoff, luck).cut_to(@ceiling)
}

// The score of a campaign that's certain to add nobody. It's below any gain, so it loses even a tie
// at 0. The campaign stays a candidate, since it's no longer certain once the cutoff falls.
pub const passed_over = -1.0

// What a campaign with this gain is ranked by.
pub fn Measure.score(self) -> F64 {
  if @ceiling == 0 { passed_over } else { @estimate().visitors }
}

// A table is quick to make, but measuring a campaign looks up each of its hashes there. An index of
// all the campaigns is slow to make, but then it always knows every gain.
type ReachedHashes = in_table(HashTable) | in_index(HashIndex)

spec fn ReachedHashes.held(self) -> SpecSet<u64> {
  match self {
    :in_table(hashes) => hashes.held()
    :in_index(index) => SpecSet.of(index.crossed_off)
  }
}

fn ReachedHashes.size(self) -> Size {
  claim result == @held().size()

  match self {
    :in_table(hashes) => hashes.size
    :in_index(index) => index.crossed_off.size
  }
}

// An index of the campaigns' hashes below the cutoff, with the reached ones crossed off.
fn indexed(campaigns: [Snapshot], cutoff: Cutoff, reached: [u64]) -> HashIndex {
  claim is_index_of(result, campaigns, cutoff)
  claim every hash: u64 {
    result.crossed_off.has(hash)
      == (reached.has(hash) and hash < cutoff and is_in_any(campaigns, hash))
  }

  var index = HashIndex.new(campaigns.map(campaign => campaign.below(cutoff)))
  index.cross_off(reached)
  index
}

// The union of the picks so far. It isn't a Snapshot, so that the time to measure a campaign
// against it doesn't grow with each pick.
pub type Reached {
  hashes: ReachedHashes,
  pub readonly cutoff: Cutoff = keep_all,
  total_ceiling: Ceiling? = 0,
  effort: Effort,
}

pub spec fn Reached.held(self) -> SpecSet<u64> { @hashes.held() }

pub spec fn Reached.is_union_of(self, campaigns: [Snapshot], picks: [Pick]) -> Bool {
  @cutoff == cutoff_of(campaigns, picks)
    and @total_ceiling == total_ceiling(campaigns, picks)
    and every hash: u64 {
      @held().has(hash) == (hash < @cutoff and hashes_in(campaigns, picks).has(hash))
    }
}

// It holds only hashes of these campaigns, and any index is of them.
pub spec fn Reached.is_among(self, campaigns: [Snapshot]) -> Bool {
  every hash: u64 {
    if @held().has(hash) { hash < @cutoff and is_in_any(campaigns, hash) }
  } and if @hashes is :in_index(index) { is_index_of(index, campaigns, @cutoff) }
}

pub spec fn Reached.new_samples_in(self, campaign: Snapshot) -> Size {
  campaign.hashes.count(hash => hash < @cutoff and not @held().has(hash))
}

pub spec fn Reached.gain_of(self, campaign: Snapshot) -> Measure {
  Measure.new(@new_samples_in(campaign), min(@cutoff, campaign.cutoff), campaign.ceiling)
}

pub spec fn Reached.score_of(self, campaign: Snapshot) -> F64 {
  gain = @gain_of(campaign)
  if gain.ceiling == 0 { return passed_over }
  estimates.cut(estimates.visitors_for(gain.samples, gain.cutoff), gain.ceiling)
}

pub fn Reached.new() -> Reached {
  Reached { hashes: :in_table(HashTable.new(0)), effort: Effort.new() }
}

pub fn Reached.measure(self) -> Measure { Measure.new(@hashes.size(), @cutoff, @total_ceiling) }

// What the campaign would add if none of its visitors had been reached.
pub fn Reached.most_gain_from(self, campaign: Snapshot) -> Measure {
  claim @score_of(campaign) <= result.score()

  cutoff = min(@cutoff, campaign.cutoff)
  hashes = campaign.below(cutoff)
  proof estimates.grows_with_samples(@new_samples_in(campaign), hashes.size, cutoff)
  Measure.new(hashes.size, cutoff, campaign.ceiling)
}

internal simd fn Reached.measure_gain(self, campaigns: [Snapshot], at: Size) -> Measure {
  proved require at < campaigns.size and @is_among(campaigns)
  claim result == @gain_of(campaigns[at]) and identical(result.score(), @score_of(campaigns[at]))

  campaign = campaigns[at]
  cutoff = min(@cutoff, campaign.cutoff)
  samples = match @hashes {
    :in_table(hashes) => campaign.below(cutoff).count(hash => not hashes.has(hash))
    :in_index(index) => {
      proof index_knows_gain(index, campaigns, self, at)
      Size(index.left[at])
    }
  }

  Measure.new(samples, cutoff, campaign.ceiling)
}

// Records that a campaign was measured and then not picked, and changes to an index once that's
// worth it. Among equal campaigns, each pick leaves most of the others to be measured again.
internal fn Reached.index_if_wasteful(
  edit self,
  campaigns: [Snapshot],
  measured: Snapshot,
  progress: Progress,
) {
  proved require @is_among(campaigns)
  claim @cutoff == old @cutoff and @total_ceiling == old @total_ceiling
  claim @is_among(campaigns)
  claim every hash: u64 { @held().has(hash) == (old self).held().has(hash) }

  :in_table(hashes) = @hashes else return
  @effort.waste(measured.below(@cutoff).size, hashes.size)
  if @effort.is_worth_an_index(campaigns, @cutoff, progress) {
    @hashes = :in_index(indexed(campaigns, @cutoff, hashes.list()))
  }
}

internal fn Reached.add(edit self, campaigns: [Snapshot], at: Size) {
  proved require at < campaigns.size and @is_among(campaigns)

  spec picked = campaigns[at]
  claim @cutoff == min(old @cutoff, picked.cutoff)
  claim @total_ceiling == ceilings.sum(old @total_ceiling, picked.ceiling)
  claim @is_among(campaigns)
  claim every hash: u64 {
    @held().has(hash)
      == (hash < @cutoff and ((old self).held().has(hash) or picked.hashes.has(hash)))
  }

  campaign = campaigns[at]
  if campaign.cutoff < @cutoff {
    @cutoff = campaign.cutoff
    match edit @hashes {
      :in_table(hashes) => hashes.keep_below(@cutoff)
      :in_index(index) => index = indexed(campaigns, @cutoff, index.crossed_off)
    }
  }

  @total_ceiling = ceilings.sum(@total_ceiling, campaign.ceiling)
  added = campaign.below(@cutoff)
  match edit @hashes {
    :in_table(hashes) => {
      hashes.reserve(added.size)
      if hashes.add_while_room(added) < added.size { panic("room was reserved") }
    }
    :in_index(index) => index.cross_off(added)
  }
}
