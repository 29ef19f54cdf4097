// What follows from the rules for a pick, however it was found.
part of pick_rules

pub proof fn gain_of_zero_is_unreliable(campaigns: [Snapshot], earlier: [Pick], pick: Pick) {
  require is_best(campaigns, earlier, pick.campaign), has_right_figures(campaigns, earlier, pick)
  claim if pick.gain.visitors == 0.0 { pick.gain.quality is :unreliable }

  samples = pick.gain.samples
  prove can_be_picked(campaigns, earlier, pick.campaign)
  prove samples == new_samples(campaigns, earlier, campaigns[pick.campaign])
  prove ceilings.allows(gain_ceiling(campaigns, earlier, campaigns[pick.campaign]), samples)
  estimates.grows_with_samples(samples, samples, cutoff_of(campaigns, earlier + [pick]))
}

pub proof fn reach_grows(campaigns: [Snapshot], earlier: [Pick], last: Pick, next: Pick) {
  spec before = earlier + [last]
  spec after = before + [next]
  spec cutoff = cutoff_of(campaigns, before)

  require has_right_figures(campaigns, earlier, last), has_right_figures(campaigns, before, next)

  claim if campaigns.get(next.campaign) is some(campaign) and campaign.cutoff >= cutoff {
    next.reach.visitors >= last.reach.visitors
  }

  if campaigns.get(next.campaign) is some(campaign) and campaign.cutoff >= cutoff {
    prove cutoff_of(campaigns, after) == cutoff
    hash_lists.subset_is_no_larger(sampled_in(campaigns, before), sampled_in(campaigns, after))
    estimates.grows_with_samples(last.reach.samples, next.reach.samples, cutoff)
    (was, now) = (reach_ceiling(campaigns, before), reach_ceiling(campaigns, after))
    fewer = estimates.visitors_for(last.reach.samples, cutoff)
    more = estimates.visitors_for(next.reach.samples, cutoff)
    estimates.cut_keeps_order(fewer, was, more, now)
  }
}
