// Why measuring only the leading candidate finds the largest gain.
part of shortlists

spec fn Candidate.is_bound(self, campaigns: [Snapshot], reached: Reached) -> Bool {
  @campaign < campaigns.size and reached.visitors_from(campaigns[@campaign]) <= @gain
}

spec fn is_ranked(queue: [Candidate], campaigns: [Snapshot], reached: Reached) -> Bool {
  is_heap(queue, is_ahead) and every candidate in queue { candidate.is_bound(campaigns, reached) }
}

spec fn is_queued(queue: [Candidate], at: Int) -> Bool {
  any candidate in queue { candidate.campaign == at }
}

spec fn is_picked(picks: [Pick], at: Int) -> Bool {
  any pick in picks { pick.campaign == at }
}

spec fn has_the_rest(queue: [Candidate], campaigns: [Snapshot], picks: [Pick]) -> Bool {
  every at in 0..campaigns.size { is_queued(queue, at) or is_picked(picks, at) }
}

// No bound is NaN.
proof fn bounds_can_be_ranked(queue: [Candidate], campaigns: [Snapshot], reached: Reached) {
  require every candidate in queue { candidate.is_bound(campaigns, reached) }
  claim is_strict_weak_order(queue, is_ahead)
}

proof fn pop_keeps_others(all: [Candidate], others: [Candidate], one: Candidate) {
  require is_permutation(others + [one], all) or is_permutation(all, others + [one])
  claim every at: Int {
    is_queued(all, at) == (at == one.campaign or is_queued(others, at))
  }
}

spec fn Candidate.is_stale(self, campaigns: [Snapshot], reached: Reached) -> Bool {
  @campaign < campaigns.size and reached.visitors_from(campaigns[@campaign]) < @gain
}

proof fn one_less_is_stale(
  before: [Candidate],
  others: [Candidate],
  after: [Candidate],
  stale: Candidate,
  measured: Candidate,
  campaigns: [Snapshot],
  reached: Reached,
) {
  require is_permutation(others + [stale], before), is_permutation(after, others + [measured])
  require stale.is_stale(campaigns, reached), not measured.is_stale(campaigns, reached)
  claim after.count(each => each.is_stale(campaigns, reached))
    < before.count(each => each.is_stale(campaigns, reached))
}

proof fn picked_adds_nothing(campaigns: [Snapshot], picks: [Pick], at: Int) {
  require 0 <= at < campaigns.size
  claim if is_picked(picks, at) { new_samples(campaigns, picks, campaigns[at]) == 0 }

  picked_is_reached(campaigns, picks, at)
}

proof fn picked_is_reached(campaigns: [Snapshot], picks: [Pick], at: Int) {
  require 0 <= at < campaigns.size
  claim if is_picked(picks, at) {
    every hash in campaigns[at].hashes { hashes_in(campaigns, picks).has(hash) }
  }

  if picks.size > 0 { picked_is_reached(campaigns, picks[..picks.size - 1], at) }
}

// The table gives the gains that the picks do.
proof fn measures_gain(campaigns: [Snapshot], picks: [Pick], reached: Reached, at: Int) {
  require reached.is_union_of(campaigns, picks), 0 <= at < campaigns.size

  spec (samples, gain) =
    (new_samples(campaigns, picks, campaigns[at]), gain_after(campaigns, picks, campaigns[at]))
  claim samples == reached.new_samples_in(campaigns[at])
    and identical(gain, reached.visitors_from(campaigns[at]))
  claim gain >= 0.0 and (gain == 0.0) == (samples == 0)
  claim if is_picked(picks, at) { samples == 0 }

  estimates.grows_with_samples(samples, samples, min(reached.cutoff, campaigns[at].cutoff))
  prove samples <= campaigns[at].hashes.size
  prove ceilings.allows(gain_ceiling(campaigns, picks, campaigns[at]), samples)
  picked_adds_nothing(campaigns, picks, at)
}

proof fn stops_when_none_adds(
  queue: [Candidate],
  campaigns: [Snapshot],
  picks: [Pick],
  reached: Reached,
) {
  require reached.is_union_of(campaigns, picks),
    is_ranked(queue, campaigns, reached),
    has_the_rest(queue, campaigns, picks)

  spec is_spent = every candidate in queue { not (candidate.gain > 0.0) }
  claim if is_spent {
    every campaign in campaigns { new_samples(campaigns, picks, campaign) == 0 }
  }

  if is_spent {
    prove every at in 0..campaigns.size { new_samples(campaigns, picks, campaigns[at]) == 0 } by {
      measures_gain(campaigns, picks, reached, at)
    }
  }
}

proof fn leader_is_best(
  queue: [Candidate],
  campaigns: [Snapshot],
  picks: [Pick],
  reached: Reached,
  best: Candidate,
) {
  require reached.is_union_of(campaigns, picks),
    is_ranked(queue, campaigns, reached),
    has_the_rest(queue, campaigns, picks)
  require best.is_bound(campaigns, reached), is_minimum(best, queue, is_ahead), best.gain != 0.0
  require not (reached.visitors_from(campaigns[best.campaign]) < best.gain)
  claim is_best(campaigns, picks, best.campaign)

  measures_gain(campaigns, picks, reached, best.campaign)
  gain = gain_after(campaigns, picks, campaigns[best.campaign])
  prove gain == best.gain and gain > 0.0
  prove every at in 0..campaigns.size {
    other = gain_after(campaigns, picks, campaigns[at])
    if at < best.campaign { other < gain } else { other <= gain }
  } by {
    measures_gain(campaigns, picks, reached, at)
  }
}

proof fn adds_pick(
  campaigns: [Snapshot],
  picks: [Pick],
  pick: Pick,
  before: Reached,
  after: Reached,
) {
  require before.is_union_of(campaigns, picks), pick.campaign < campaigns.size

  spec campaign = campaigns[pick.campaign]
  spec luck = luck_of_pick(picks.size, campaigns.size)

  require after.cutoff == min(before.cutoff, campaign.cutoff)
  require after.total_ceiling == ceilings.sum(before.total_ceiling, campaign.ceiling)
  require every hash: u64 {
    after.hashes.held().has(hash)
      == (hash < after.cutoff and (before.hashes.held().has(hash) or campaign.hashes.has(hash)))
  }

  require pick.gain.samples == before.new_samples_in(campaign),
    pick.reach.samples == after.hashes.size

  spec gain = Measure.new(pick.gain.samples, after.cutoff, campaign.ceiling)
  spec reach = Measure.new(pick.reach.samples, after.cutoff, after.total_ceiling)

  require identical(pick.gain, gain.estimate(luck.gain))
  require identical(pick.reach, reach.estimate(luck.reach))

  claim after.is_union_of(campaigns, picks + [pick])
  claim has_right_figures(campaigns, picks, pick)

  hash_lists.same_sets_have_one_size(
    after.hashes.held(),
    hashes_in(campaigns, picks + [pick]).filter(hash => hash < after.cutoff),
  )
}

proof fn gains_only_shrink(
  queue: [Candidate],
  campaigns: [Snapshot],
  before: Reached,
  after: Reached,
) {
  require after.cutoff == before.cutoff
  require every hash: u64 {
    if before.hashes.held().has(hash) { after.hashes.held().has(hash) }
  }

  require every candidate in queue { candidate.is_bound(campaigns, before) }
  claim every candidate in queue { candidate.is_bound(campaigns, after) }

  prove every campaign in campaigns {
    after.visitors_from(campaign) <= before.visitors_from(campaign)
  } by {
    estimates.grows_with_samples(
      after.new_samples_in(campaign),
      before.new_samples_in(campaign),
      min(after.cutoff, campaign.cutoff),
    )
  }
}

// A campaign that was picked has nothing more to add, so it can't be the best again.
pub proof fn best_is_new(campaigns: [Snapshot], earlier: [Pick], best: Int) {
  require is_best(campaigns, earlier, best)
  claim best < campaigns.size and every pick in earlier { pick.campaign != best }

  picked_adds_nothing(campaigns, earlier, best)
}
