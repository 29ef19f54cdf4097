// Why the reached hashes, in either form, give the figures that the rules for a pick ask for.
part of reaches

spec fn is_in_any(campaigns: [Snapshot], hash: u64) -> Bool {
  any campaign in campaigns { campaign.hashes.has(hash) }
}

// It lists each campaign's hashes that are below the cutoff.
spec fn is_index_of(index: HashIndex, campaigns: [Snapshot], cutoff: Cutoff) -> Bool {
  index.lists.size == campaigns.size
    and every at, campaign in campaigns { index.lists[at] == campaign.below(cutoff) }
}

proof fn index_knows_gain(index: HashIndex, campaigns: [Snapshot], reached: Reached, at: Size) {
  require is_index_of(index, campaigns, reached.cutoff), at < campaigns.size
  require every hash: u64 { reached.held().has(hash) == index.crossed_off.has(hash) }

  claim index.left[at] == reached.new_samples_in(campaigns[at])
}

pub proof fn measures_gain(campaigns: [Snapshot], picks: [Pick], reached: Reached, at: Int) {
  require reached.is_union_of(campaigns, picks), 0 <= at < campaigns.size

  spec campaign = campaigns[at]
  spec samples = pick_rules.new_samples(campaigns, picks, campaign)
  spec gain = pick_rules.gain_after(campaigns, picks, campaign)
  claim samples == reached.new_samples_in(campaign) and gain >= 0.0
  claim if pick_rules.gain_ceiling(campaigns, picks, campaign) == 0 {
    gain == 0.0 and reached.score_of(campaign) == passed_over
  } else {
    identical(gain, reached.score_of(campaign))
  }

  estimates.grows_with_samples(samples, samples, min(reached.cutoff, campaign.cutoff))
}

pub proof fn adds_pick(
  campaigns: [Snapshot],
  picks: [Pick],
  pick: Pick,
  before: Reached,
  after: Reached,
) {
  require before.is_union_of(campaigns, picks), pick.campaign < campaigns.size

  spec campaign = campaigns[pick.campaign]
  spec luck = pick_rules.luck_of_pick(picks.size, campaigns.size)

  require after.cutoff == min(before.cutoff, campaign.cutoff)
  require after.total_ceiling == ceilings.sum(before.total_ceiling, campaign.ceiling)
  require every hash: u64 {
    after.held().has(hash)
      == (hash < after.cutoff and (before.held().has(hash) or campaign.hashes.has(hash)))
  }

  require pick.gain.samples == before.new_samples_in(campaign),
    pick.reach.samples == after.hashes.size()

  spec gain = Measure.new(pick.gain.samples, after.cutoff, campaign.ceiling)
  spec reach = Measure.new(pick.reach.samples, after.cutoff, after.total_ceiling)

  require identical(pick.gain, gain.estimate(luck.gain))
  require identical(pick.reach, reach.estimate(luck.reach))

  claim after.is_union_of(campaigns, picks + [pick])
  claim pick_rules.has_right_figures(campaigns, picks, pick)

  hash_lists.same_sets_have_one_size(after.held(), sampled_in(campaigns, picks + [pick]))
}
