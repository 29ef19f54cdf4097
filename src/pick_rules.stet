// What a shortlist has to pick, and what it has to report. shortlists.stet finds those picks.
import ./ceilings { Ceiling }
import ./estimates { Estimate, Luck }
import ./hash_lists
import ./sampling { Cutoff, keep_all }
import ./snapshots { Snapshot }

part proofs/pick_rules

// Its ranges are wider than a difference's or a union's, since luck may be why it was picked.
pub data Pick {
  campaign: Size,   // Its position among the campaigns that were offered.
  gain: Estimate,   // The visitors that it adds to the earlier picks.
  reach: Estimate,  // The visitors of this pick and the earlier ones together.
}

// The lowest cutoff among the picks.
pub spec fn cutoff_of(campaigns: [Snapshot], picks: [Pick]) -> Cutoff {
  last = picks.last() else return keep_all
  earlier = cutoff_of(campaigns, picks[..picks.size - 1])
  if campaigns.get(last.campaign) is some(campaign) {
    min(earlier, campaign.cutoff)
  } else {
    earlier
  }
}

// All of the picks' hashes.
pub spec fn hashes_in(campaigns: [Snapshot], picks: [Pick]) -> SpecSet<u64> {
  last = picks.last() else return SpecSet<u64>()
  earlier = hashes_in(campaigns, picks[..picks.size - 1])
  if campaigns.get(last.campaign) is some(campaign) {
    earlier.union(SpecSet.of(campaign.hashes))
  } else {
    earlier
  }
}

// Those that are below the lowest of their cutoffs.
pub spec fn sampled_in(campaigns: [Snapshot], picks: [Pick]) -> SpecSet<u64> {
  hashes_in(campaigns, picks).filter(hash => hash < cutoff_of(campaigns, picks))
}

// How many of a campaign's hashes are in none of the picks, below the lowest of all their cutoffs.
pub spec fn new_samples(campaigns: [Snapshot], picks: [Pick], campaign: Snapshot) -> Size {
  campaign.hashes.count(
    hash => hash < cutoff_of(campaigns, picks) and not hashes_in(campaigns, picks).has(hash)
  )
}

// The ceiling of a campaign's difference from the picks.
pub spec fn gain_ceiling(campaigns: [Snapshot], picks: [Pick], campaign: Snapshot) -> Ceiling? {
  is_exact = cutoff_of(campaigns, picks) == keep_all and campaign.cutoff == keep_all
  if is_exact { new_samples(campaigns, picks, campaign) } else { campaign.ceiling }
}

// The sum of the picks' ceilings.
pub spec fn total_ceiling(campaigns: [Snapshot], picks: [Pick]) -> Ceiling? {
  ceilings.total(picks.map(pick => campaigns.get(pick.campaign)?.ceiling))
}

// The ceiling of the union of all the picks.
pub spec fn reach_ceiling(campaigns: [Snapshot], picks: [Pick]) -> Ceiling? {
  is_exact = cutoff_of(campaigns, picks) == keep_all
  if is_exact {
    Ceiling.of(sampled_in(campaigns, picks).size())
  } else {
    total_ceiling(campaigns, picks)
  }
}

// How many visitors a campaign is estimated to add to the picks, after any cut to its ceiling.
pub spec fn gain_after(campaigns: [Snapshot], picks: [Pick], campaign: Snapshot) -> F64 {
  opaque
  cutoff = min(cutoff_of(campaigns, picks), campaign.cutoff)
  visitors = estimates.visitors_for(new_samples(campaigns, picks, campaign), cutoff)
  estimates.cut(visitors, gain_ceiling(campaigns, picks, campaign))
}

pub spec fn is_picked(picks: [Pick], at: Int) -> Bool {
  any pick in picks { pick.campaign == at }
}

// This campaign hasn't been picked, and isn't certain to add nobody.
pub spec fn can_be_picked(campaigns: [Snapshot], picks: [Pick], at: Int) -> Bool {
  campaign = campaigns.get(at) else return false
  not is_picked(picks, at) and gain_ceiling(campaigns, picks, campaign) != 0
}

// This campaign can be picked. No other that's left adds more, and none that can be picked and
// comes before it adds as many.
pub spec fn is_best(campaigns: [Snapshot], earlier: [Pick], best: Int) -> Bool {
  opaque
  campaign = campaigns.get(best) else return false
  gain = gain_after(campaigns, earlier, campaign)
  can_be_picked(campaigns, earlier, best) and every at, other in campaigns {
    if at < best and can_be_picked(campaigns, earlier, at) {
      gain_after(campaigns, earlier, other) < gain
    } else {
      is_picked(earlier, at) or gain_after(campaigns, earlier, other) <= gain
    }
  }
}

// The pick reports its campaign's difference from the earlier picks, and its union with them.
pub spec fn has_right_figures(campaigns: [Snapshot], earlier: [Pick], pick: Pick) -> Bool {
  opaque
  campaign = campaigns.get(pick.campaign) else return false
  cutoff = cutoff_of(campaigns, earlier + [pick])
  luck = luck_of_pick(earlier.size, campaigns.size)
  gain = estimates.from_samples(pick.gain.samples, cutoff, luck.gain)
  reach = estimates.from_samples(pick.reach.samples, cutoff, luck.reach)
  pick.gain.samples == new_samples(campaigns, earlier, campaign)
    and pick.reach.samples == sampled_in(campaigns, earlier + [pick]).size()
    and identical(pick.gain, gain.cut_to(gain_ceiling(campaigns, earlier, campaign)))
    and identical(pick.gain.visitors, gain_after(campaigns, earlier, campaign))
    and identical(pick.reach, reach.cut_to(reach_ceiling(campaigns, earlier + [pick])))
}

pub data PickLuck { gain: Luck, reach: Luck }

// A gain could have been any one campaign's. The lucky are picked first, which leaves the unlucky
// for later. A reach could have been that of any set of this size, and picking only pushes it up.
pub fn luck_of_pick(earlier_picks: Int, offered: Int) -> PickLuck {
  (k, n) = (F64(earlier_picks) + 1.0, F64(offered))
  ln_sets = (n + 1.0).ln_gamma() - (k + 1.0).ln_gamma() - (n - k + 1.0).ln_gamma()
  PickLuck { gain: Luck { good: n.ln(), bad: n.ln() }, reach: Luck { good: ln_sets } }
}
