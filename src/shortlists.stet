// Chooses campaigns one at a time, by the most new visitors.
import ./ceilings { Ceiling }
import ./estimates { Estimate, Luck }
import ./hash_index { HashIndex }
import ./hash_lists
import ./hash_table { HashTable }
import ./index_costs { Effort, Progress }
import ./pick_rules {
  Pick, can_be_picked, cutoff_of, gain_after, gain_ceiling, has_right_figures, hashes_in, is_best,
  is_picked, luck_of_pick, new_samples, sampled_in, total_ceiling,
}
import ./sampling { Cutoff, keep_all }
import ./snapshots { Snapshot }

part proofs/shortlists

// All that an estimate needs to know of an audience.
type Measure { samples: Size, cutoff: Cutoff, ceiling: Ceiling? }

fn Measure.new(samples: Size, cutoff: Cutoff, from_inputs: Ceiling?) -> Measure {
  Measure { samples, cutoff, ceiling: ceilings.of_audience(samples, cutoff, from_inputs) }
}

fn Measure.estimate(self, luck: Luck = Luck {}) -> Estimate {
  estimates.from_samples(@samples, @cutoff, luck).cut_to(@ceiling)
}

// The score of a campaign that's certain to add nobody. It's below any gain, so it loses even a tie
// at 0. The campaign stays in the queue, since it's no longer certain once the cutoff falls.
const passed_over = -1.0

// What a campaign with this gain is ranked by.
fn Measure.score(self) -> F64 {
  if @ceiling == 0 { passed_over } else { @estimate().visitors }
}

// The picks' hashes. A table is quick to make, but measuring a campaign looks up each of its hashes
// there. An index of all the campaigns is slow to make, but then it always knows every gain.
type Hashes = in_table(HashTable) | in_index(HashIndex)

spec fn Hashes.held(self) -> SpecSet<u64> {
  match self {
    :in_table(hashes) => hashes.held()
    :in_index(index) => SpecSet.of(index.crossed_off)
  }
}

fn Hashes.size(self) -> Size {
  claim result == @held().size()

  match self {
    :in_table(hashes) => hashes.size
    :in_index(index) => index.crossed_off.size
  }
}

// An index of the campaigns' hashes below the cutoff, with the reached ones crossed off.
fn indexed(campaigns: [Snapshot], cutoff: Cutoff, reached: [u64]) -> HashIndex {
  claim is_index_of(result, campaigns, cutoff)
  claim every hash: u64 {
    result.crossed_off.has(hash)
      == (reached.has(hash) and hash < cutoff and is_offered(campaigns, hash))
  }

  var index = HashIndex.new(campaigns.map(campaign => campaign.below(cutoff)))
  index.cross_off(reached)
  index
}

// The union of the picks so far. It isn't a Snapshot, so that the time to measure a campaign
// against it doesn't grow with each pick.
type Reached { hashes: Hashes, cutoff: Cutoff, total_ceiling: Ceiling? }

spec fn Reached.is_union_of(self, campaigns: [Snapshot], picks: [Pick]) -> Bool {
  @cutoff == cutoff_of(campaigns, picks)
    and @total_ceiling == total_ceiling(campaigns, picks)
    and every hash: u64 {
      @hashes.held().has(hash) == (hash < @cutoff and hashes_in(campaigns, picks).has(hash))
    }
}

// It holds only hashes of these campaigns, and any index is of them.
spec fn Reached.is_among(self, campaigns: [Snapshot]) -> Bool {
  every hash: u64 {
    if @hashes.held().has(hash) { hash < @cutoff and is_offered(campaigns, hash) }
  } and if @hashes is :in_index(index) { is_index_of(index, campaigns, @cutoff) }
}

spec fn Reached.new_samples_in(self, campaign: Snapshot) -> Size {
  campaign.hashes.count(hash => hash < @cutoff and not @hashes.held().has(hash))
}

spec fn Reached.score_of(self, campaign: Snapshot) -> F64 {
  gain = Measure.new(@new_samples_in(campaign), min(@cutoff, campaign.cutoff), campaign.ceiling)
  if gain.ceiling == 0 { return passed_over }
  estimates.cut(estimates.visitors_for(gain.samples, gain.cutoff), gain.ceiling)
}

// What the campaign would add if none of its visitors had been reached.
fn Reached.most_gain_from(self, campaign: Snapshot) -> Measure {
  claim @score_of(campaign) <= result.score()

  cutoff = min(@cutoff, campaign.cutoff)
  hashes = campaign.below(cutoff)
  proof estimates.grows_with_samples(@new_samples_in(campaign), hashes.size, cutoff)
  Measure.new(hashes.size, cutoff, campaign.ceiling)
}

simd fn Reached.gain_from(self, campaigns: [Snapshot], at: Size) -> Measure {
  proved require at < campaigns.size and @is_among(campaigns)

  spec offered = campaigns[at]
  claim result.samples == @new_samples_in(offered) and identical(result.score(), @score_of(offered))
  claim result == Measure.new(result.samples, min(@cutoff, offered.cutoff), offered.ceiling)

  campaign = campaigns[at]
  cutoff = min(@cutoff, campaign.cutoff)
  samples = match @hashes {
    :in_table(hashes) => campaign.below(cutoff).count(hash => not hashes.has(hash))
    :in_index(index) => {
      proof index_knows_gain(index, campaigns, self, at)
      Size(index.left[at])
    }
  }

  Measure.new(samples, cutoff, campaign.ceiling)
}

fn Reached.add(edit self, campaigns: [Snapshot], at: Size) {
  proved require at < campaigns.size and @is_among(campaigns)

  spec offered = campaigns[at]
  claim @cutoff == min(old @cutoff, offered.cutoff)
  claim @total_ceiling == ceilings.sum(old @total_ceiling, offered.ceiling)
  claim @is_among(campaigns)
  claim every hash: u64 {
    @hashes.held().has(hash)
      == (hash < @cutoff and ((old @hashes).held().has(hash) or offered.hashes.has(hash)))
  }

  campaign = campaigns[at]
  if campaign.cutoff < @cutoff {
    @cutoff = campaign.cutoff
    match edit @hashes {
      :in_table(hashes) => hashes.keep_below(@cutoff)
      :in_index(index) => index = indexed(campaigns, @cutoff, index.crossed_off)
    }
  }

  @total_ceiling = ceilings.sum(@total_ceiling, campaign.ceiling)
  added = campaign.below(@cutoff)
  match edit @hashes {
    :in_table(hashes) => {
      hashes.reserve(added.size)
      if hashes.add_while_room(added) < added.size { panic("room was reserved") }
    }
    :in_index(index) => index.cross_off(added)
  }
}

// A campaign that hasn't been picked, and a score that its own can't be above.
type Candidate { campaign: Size, score: F64 }

fn is_ahead(a: Candidate, b: Candidate) -> Bool {
  a.score > b.score or (a.score == b.score and a.campaign < b.campaign)
}

fn ranked(campaigns: [Snapshot], positions: [Size], reached: Reached) -> Heap<Candidate> {
  proved require every at in positions { at < campaigns.size }
  claim is_ranked(result.items(), campaigns, reached)
  claim every at: Int {
    times_queued(result.items(), at) == positions.count(each => each == at)
  }

  candidates = positions.map(at => {
    Candidate { campaign: at, score: reached.most_gain_from(campaigns[at]).score() }
  })

  Heap.of(candidates, is_ahead)
}

pub fn choose(campaigns: [Snapshot], count: Size) -> List<Pick> {
  claim result.size <= count
  claim every n, pick in result { is_best(campaigns, result[..n], pick.campaign) }
  claim every n, pick in result { has_right_figures(campaigns, result[..n], pick) }

  // It only stops early if each campaign that's left is certain to add nobody.
  claim if result.size < count {
    every at in 0..campaigns.size { not can_be_picked(campaigns, result, at) }
  }

  var reached = Reached { hashes: :in_table(HashTable.new(0)), cutoff: keep_all, total_ceiling: 0 }
  var picks = List<Pick>(), effort = Effort.new()
  var queue = ranked(campaigns, List.filled_by(campaigns.size, at => Size(at)), reached)
  while picks.size < count {
    invariant picks.size <= count and reached.is_union_of(campaigns, picks)
    invariant reached.is_among(campaigns)
    invariant is_ranked(queue.items(), campaigns, reached)
      and has_the_rest(queue.items(), campaigns, picks)
    invariant every n, pick in picks { is_best(campaigns, picks[..n], pick.campaign) }
    invariant every n, pick in picks { has_right_figures(campaigns, picks[..n], pick) }
    decreases (count - picks.size, queue.items().count(each => each.is_stale(campaigns, reached)))

    spec waiting = queue.items()
    proof stops_when_none_adds(waiting, campaigns, picks, reached)
    proof bounds_can_be_ranked(waiting, campaigns, reached)
    best = queue.pop(is_ahead) else break
    prove best.is_bound(campaigns, reached)
    if best.score == passed_over { break }
    spec others = queue.items()
    proof pop_keeps_others(waiting, others, best)

    // While the cutoff stays put, a gain can only shrink. So if the leader's is as large as it was
    // ranked, it's the largest, and the others don't have to be measured.
    gain = reached.gain_from(campaigns, best.campaign)
    measured = Candidate { ..best, score: gain.score() }
    if measured.score < best.score {
      proof bounds_can_be_ranked(others + [measured], campaigns, reached)
      queue.push(measured, is_ahead)
      proof pop_keeps_others(queue.items(), others, measured)
      proof one_less_is_stale(waiting, others, queue.items(), best, measured, campaigns, reached)

      // Among equal campaigns, each pick leaves most of the others to be measured again.
      if reached.hashes is :in_table(hashes) {
        effort.waste(campaigns[best.campaign].below(reached.cutoff).size, hashes.size)
        progress = Progress {
          picks_made: picks.size,
          picks_left: min(count, campaigns.size) - picks.size,
        }

        if effort.is_worth_an_index(campaigns, reached.cutoff, progress) {
          spec unindexed = reached
          reached.hashes = :in_index(indexed(campaigns, reached.cutoff, hashes.list()))
          proof index_changes_no_gain(queue.items(), campaigns, unindexed, reached)
        }
      }

      continue
    }

    proof leader_is_best(waiting, campaigns, picks, reached, best)
    spec before = reached
    cutoff_before = reached.cutoff
    reached.add(campaigns, best.campaign)
    reach = Measure.new(reached.hashes.size(), reached.cutoff, reached.total_ceiling)
    luck = luck_of_pick(picks.size, campaigns.size)
    pick = Pick {
      campaign: best.campaign,
      gain: gain.estimate(luck.gain),
      reach: reach.estimate(luck.reach),
    }

    proof adds_pick(campaigns, picks, pick, before, reached)
    picks.push(pick)
    prove has_the_rest(others, campaigns, picks)

    // At a lower cutoff each sample stands for more visitors, so any gain may have grown.
    if reached.cutoff < cutoff_before {
      queue = ranked(campaigns, queue.unordered().map(candidate => candidate.campaign), reached)
    }

    proof if reached.cutoff == cutoff_before {
      gains_only_shrink(others, campaigns, before, reached)
    }
  }

  picks
}
