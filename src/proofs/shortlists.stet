// Why measuring only the leading candidate finds the largest gain.
part of shortlists

spec fn Candidate.is_bound(self, campaigns: [Snapshot], reached: Reached) -> Bool {
  @campaign < campaigns.size and reached.score_of(campaigns[@campaign]) <= @score
}

spec fn is_ranked(queue: [Candidate], campaigns: [Snapshot], reached: Reached) -> Bool {
  is_heap(queue, is_ahead) and every candidate in queue { candidate.is_bound(campaigns, reached) }
}

spec fn times_queued(queue: [Candidate], at: Int) -> Int {
  queue.count(candidate => candidate.campaign == at)
}

// The queue has each campaign that hasn't been picked just once, and no others.
spec fn has_the_rest(queue: [Candidate], campaigns: [Snapshot], picks: [Pick]) -> Bool {
  every at in 0..campaigns.size { times_queued(queue, at) == Int(not is_picked(picks, at)) }
}

// No bound is NaN.
proof fn bounds_can_be_ranked(queue: [Candidate], campaigns: [Snapshot], reached: Reached) {
  require every candidate in queue { candidate.is_bound(campaigns, reached) }
  claim is_strict_weak_order(queue, is_ahead)
}

proof fn pop_keeps_others(all: [Candidate], others: [Candidate], one: Candidate) {
  require is_permutation(others + [one], all) or is_permutation(all, others + [one])
  claim every at: Int {
    times_queued(all, at) == times_queued(others, at) + Int(at == one.campaign)
  }
}

spec fn Candidate.is_stale(self, campaigns: [Snapshot], reached: Reached) -> Bool {
  @campaign < campaigns.size and reached.score_of(campaigns[@campaign]) < @score
}

proof fn one_less_is_stale(
  before: [Candidate],
  others: [Candidate],
  after: [Candidate],
  stale: Candidate,
  measured: Candidate,
  campaigns: [Snapshot],
  reached: Reached,
) {
  require is_permutation(others + [stale], before), is_permutation(after, others + [measured])
  require stale.is_stale(campaigns, reached), not measured.is_stale(campaigns, reached)
  claim after.count(each => each.is_stale(campaigns, reached))
    < before.count(each => each.is_stale(campaigns, reached))
}

// The table gives the gains that the picks do.
proof fn measures_gain(campaigns: [Snapshot], picks: [Pick], reached: Reached, at: Int) {
  require reached.is_union_of(campaigns, picks), 0 <= at < campaigns.size

  spec campaign = campaigns[at]
  spec samples = new_samples(campaigns, picks, campaign)
  spec gain = gain_after(campaigns, picks, campaign)
  claim samples == reached.new_samples_in(campaign) and gain >= 0.0
  claim if gain_ceiling(campaigns, picks, campaign) == 0 {
    gain == 0.0 and reached.score_of(campaign) == passed_over
  } else {
    identical(gain, reached.score_of(campaign))
  }

  estimates.grows_with_samples(samples, samples, min(reached.cutoff, campaign.cutoff))
}

proof fn stops_when_none_adds(
  queue: [Candidate],
  campaigns: [Snapshot],
  picks: [Pick],
  reached: Reached,
) {
  require reached.is_union_of(campaigns, picks),
    is_ranked(queue, campaigns, reached),
    has_the_rest(queue, campaigns, picks)

  spec is_spent = every candidate in queue { not (candidate.score > passed_over) }
  claim if is_spent {
    every at in 0..campaigns.size { not can_be_picked(campaigns, picks, at) }
  }

  if is_spent {
    prove every at in 0..campaigns.size { not can_be_picked(campaigns, picks, at) } by {
      measures_gain(campaigns, picks, reached, at)
    }
  }
}

proof fn leader_is_best(
  queue: [Candidate],
  campaigns: [Snapshot],
  picks: [Pick],
  reached: Reached,
  best: Candidate,
) {
  require reached.is_union_of(campaigns, picks),
    is_ranked(queue, campaigns, reached),
    has_the_rest(queue, campaigns, picks)
  require best.is_bound(campaigns, reached), is_minimum(best, queue, is_ahead)
  require times_queued(queue, best.campaign) > 0, best.score != passed_over
  require not (reached.score_of(campaigns[best.campaign]) < best.score)
  claim is_best(campaigns, picks, best.campaign)

  measures_gain(campaigns, picks, reached, best.campaign)
  gain = gain_after(campaigns, picks, campaigns[best.campaign])
  prove gain == best.score and can_be_picked(campaigns, picks, best.campaign)
  prove every at in 0..campaigns.size {
    other = gain_after(campaigns, picks, campaigns[at])
    if at < best.campaign and can_be_picked(campaigns, picks, at) {
      other < gain
    } else {
      is_picked(picks, at) or other <= gain
    }
  } by {
    measures_gain(campaigns, picks, reached, at)
  }
}

proof fn adds_pick(
  campaigns: [Snapshot],
  picks: [Pick],
  pick: Pick,
  before: Reached,
  after: Reached,
) {
  require before.is_union_of(campaigns, picks), pick.campaign < campaigns.size

  spec campaign = campaigns[pick.campaign]
  spec luck = luck_of_pick(picks.size, campaigns.size)

  require after.cutoff == min(before.cutoff, campaign.cutoff)
  require after.total_ceiling == ceilings.sum(before.total_ceiling, campaign.ceiling)
  require every hash: u64 {
    after.hashes.held().has(hash)
      == (hash < after.cutoff and (before.hashes.held().has(hash) or campaign.hashes.has(hash)))
  }

  require pick.gain.samples == before.new_samples_in(campaign),
    pick.reach.samples == after.hashes.size()

  spec gain = Measure.new(pick.gain.samples, after.cutoff, campaign.ceiling)
  spec reach = Measure.new(pick.reach.samples, after.cutoff, after.total_ceiling)

  require identical(pick.gain, gain.estimate(luck.gain))
  require identical(pick.reach, reach.estimate(luck.reach))

  claim after.is_union_of(campaigns, picks + [pick])
  claim has_right_figures(campaigns, picks, pick)

  hash_lists.same_sets_have_one_size(after.hashes.held(), sampled_in(campaigns, picks + [pick]))
}

proof fn gains_only_shrink(
  queue: [Candidate],
  campaigns: [Snapshot],
  before: Reached,
  after: Reached,
) {
  require after.cutoff == before.cutoff
  require every hash: u64 {
    if before.hashes.held().has(hash) { after.hashes.held().has(hash) }
  }

  require every candidate in queue { candidate.is_bound(campaigns, before) }
  claim every candidate in queue { candidate.is_bound(campaigns, after) }

  prove every campaign in campaigns { after.score_of(campaign) <= before.score_of(campaign) } by {
    estimates.grows_with_samples(
      after.new_samples_in(campaign),
      before.new_samples_in(campaign),
      min(after.cutoff, campaign.cutoff),
    )
  }
}

spec fn is_offered(campaigns: [Snapshot], hash: u64) -> Bool {
  any campaign in campaigns { campaign.hashes.has(hash) }
}

// It lists each campaign's hashes that are below the cutoff.
spec fn is_index_of(index: HashIndex, campaigns: [Snapshot], cutoff: Cutoff) -> Bool {
  index.lists.size == campaigns.size
    and every at, campaign in campaigns { index.lists[at] == campaign.below(cutoff) }
}

proof fn index_knows_gain(index: HashIndex, campaigns: [Snapshot], reached: Reached, at: Size) {
  require is_index_of(index, campaigns, reached.cutoff), at < campaigns.size
  require every hash: u64 {
    reached.hashes.held().has(hash) == index.crossed_off.has(hash)
  }

  claim index.left[at] == reached.new_samples_in(campaigns[at])
}

proof fn index_changes_no_gain(
  queue: [Candidate],
  campaigns: [Snapshot],
  before: Reached,
  after: Reached,
) {
  require after.cutoff == before.cutoff, is_ranked(queue, campaigns, before)
  require every hash: u64 {
    after.hashes.held().has(hash) == before.hashes.held().has(hash)
  }

  claim is_ranked(queue, campaigns, after)
  claim queue.count(each => each.is_stale(campaigns, after))
    == queue.count(each => each.is_stale(campaigns, before))

  prove every campaign in campaigns {
    after.new_samples_in(campaign) == before.new_samples_in(campaign)
  }
}
