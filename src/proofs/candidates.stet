// Why measuring only the leading candidate finds the largest gain.
part of candidates

spec fn Candidate.is_bound(self, campaigns: [Snapshot], reached: Reached) -> Bool {
  @campaign < campaigns.size and reached.score_of(campaigns[@campaign]) <= @score
}

spec fn is_ranked(queue: [Candidate], campaigns: [Snapshot], reached: Reached) -> Bool {
  is_heap(queue, is_ahead) and every candidate in queue { candidate.is_bound(campaigns, reached) }
}

spec fn times_queued(queue: [Candidate], at: Int) -> Int {
  queue.count(candidate => candidate.campaign == at)
}

// The queue has each campaign that hasn't been picked just once, and no others.
spec fn has_the_rest(queue: [Candidate], campaigns: [Snapshot], picks: [Pick]) -> Bool {
  every at in 0..campaigns.size { times_queued(queue, at) == Int(not is_picked(picks, at)) }
}

// No bound is NaN.
proof fn bounds_can_be_ranked(queue: [Candidate], campaigns: [Snapshot], reached: Reached) {
  require every candidate in queue { candidate.is_bound(campaigns, reached) }
  claim is_strict_weak_order(queue, is_ahead)
}

proof fn pop_keeps_others(all: [Candidate], others: [Candidate], one: Candidate) {
  require is_permutation(others + [one], all) or is_permutation(all, others + [one])
  claim every at: Int {
    times_queued(all, at) == times_queued(others, at) + Int(at == one.campaign)
  }
}

spec fn Candidate.is_stale(self, campaigns: [Snapshot], reached: Reached) -> Bool {
  @campaign < campaigns.size and reached.score_of(campaigns[@campaign]) < @score
}

proof fn one_less_is_stale(
  before: [Candidate],
  others: [Candidate],
  after: [Candidate],
  stale: Candidate,
  measured: Candidate,
  campaigns: [Snapshot],
  reached: Reached,
) {
  require is_permutation(others + [stale], before), is_permutation(after, others + [measured])
  require stale.is_stale(campaigns, reached), not measured.is_stale(campaigns, reached)
  claim after.count(each => each.is_stale(campaigns, reached))
    < before.count(each => each.is_stale(campaigns, reached))
}

proof fn stops_when_none_adds(
  queue: [Candidate],
  campaigns: [Snapshot],
  picks: [Pick],
  reached: Reached,
) {
  require reached.is_union_of(campaigns, picks),
    is_ranked(queue, campaigns, reached),
    has_the_rest(queue, campaigns, picks)

  spec is_spent = every candidate in queue { not (candidate.score > passed_over) }
  claim if is_spent {
    every at in 0..campaigns.size { not can_be_picked(campaigns, picks, at) }
  }

  if is_spent {
    prove every at in 0..campaigns.size { not can_be_picked(campaigns, picks, at) } by {
      reaches.measures_gain(campaigns, picks, reached, at)
    }
  }
}

proof fn leader_is_best(
  queue: [Candidate],
  campaigns: [Snapshot],
  picks: [Pick],
  reached: Reached,
  best: Candidate,
) {
  require reached.is_union_of(campaigns, picks),
    is_ranked(queue, campaigns, reached),
    has_the_rest(queue, campaigns, picks)
  require best.is_bound(campaigns, reached), is_minimum(best, queue, is_ahead)
  require times_queued(queue, best.campaign) > 0, best.score != passed_over
  require not (reached.score_of(campaigns[best.campaign]) < best.score)
  claim is_best(campaigns, picks, best.campaign)

  reaches.measures_gain(campaigns, picks, reached, best.campaign)
  gain = gain_after(campaigns, picks, campaigns[best.campaign])
  prove gain == best.score and can_be_picked(campaigns, picks, best.campaign)
  prove every at in 0..campaigns.size {
    other = gain_after(campaigns, picks, campaigns[at])
    if at < best.campaign and can_be_picked(campaigns, picks, at) {
      other < gain
    } else {
      is_picked(picks, at) or other <= gain
    }
  } by {
    reaches.measures_gain(campaigns, picks, reached, at)
  }
}

pub proof fn gains_only_shrink(
  candidates: Candidates,
  campaigns: [Snapshot],
  before: Reached,
  after: Reached,
) {
  require after.cutoff == before.cutoff
  require every hash: u64 {
    if before.held().has(hash) { after.held().has(hash) }
  }

  require candidates.are_ranked(campaigns, before)
  claim candidates.are_ranked(campaigns, after)

  prove every campaign in campaigns { after.score_of(campaign) <= before.score_of(campaign) } by {
    estimates.grows_with_samples(
      after.new_samples_in(campaign),
      before.new_samples_in(campaign),
      min(after.cutoff, campaign.cutoff),
    )
  }
}

proof fn index_changes_no_gain(
  queue: [Candidate],
  campaigns: [Snapshot],
  before: Reached,
  after: Reached,
) {
  require after.cutoff == before.cutoff, is_ranked(queue, campaigns, before)
  require every hash: u64 { after.held().has(hash) == before.held().has(hash) }

  claim is_ranked(queue, campaigns, after)
  claim queue.count(each => each.is_stale(campaigns, after))
    == queue.count(each => each.is_stale(campaigns, before))

  prove every campaign in campaigns {
    after.new_samples_in(campaign) == before.new_samples_in(campaign)
  }
}
