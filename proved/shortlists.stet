// A shortlist's ceilings are true, and it only stops early once everyone is reached.
part of proved

// Everyone who saw a campaign that was picked.
pub spec fn reached_by(picks: [Pick], people: [List<u64>]) -> [u64] {
  picks.map(pick => people.get(pick.campaign) else []).flat_map(each => each)
}

pub proof fn gain_has_a_true_ceiling(
  campaigns: [Snapshot],
  people: [List<u64>],
  picks: [Pick],
  at: Int,
) {
  require all_stand_for(campaigns, people), 0 <= at < campaigns.size

  spec added = people[at].filter(person => not reached_by(picks, people).has(person))
  claim allows(gain_ceiling(campaigns, picks, campaigns[at]), true_count(added))

  samples.count_of_part_is_no_larger(added, people[at])
  if cutoff_of(campaigns, picks) == keep_all and campaigns[at].cutoff == keep_all {
    picks_sample_the_truth(campaigns, people, picks)
    hashing_keeps_overlap(people[at], reached_by(picks, people))
    hashes = campaigns[at].hashes.filter(hash => not hashes_in(campaigns, picks).has(hash))

    // These keep the search short.
    prove hash_lists.has_no_repeats(hashes) and is_sample(campaigns[at], people[at])
    prove every hash: u64 { hashes.has(hash) == hashes_of(added).has(hash) }
    hash_lists.list_has_sets_size(hashes, sample_of(added, keep_all))
    samples.is_exact_while_all_fit(added, 0)
    prove hashes.size == new_samples(campaigns, picks, campaigns[at])
  }
}

pub proof fn reach_has_a_true_ceiling(campaigns: [Snapshot], people: [List<u64>], picks: [Pick]) {
  require all_stand_for(campaigns, people)

  spec reached = reached_by(picks, people)
  claim allows(reach_ceiling(campaigns, picks), true_count(reached))

  if cutoff_of(campaigns, picks) == keep_all {
    picks_sample_the_truth(campaigns, people, picks)
    hash_lists.same_sets_have_one_size(sampled_in(campaigns, picks), sample_of(reached, keep_all))
    samples.is_exact_while_all_fit(reached, 0)
  } else {
    picked = picks.map(pick => people.get(pick.campaign) else [])
    total_is_true(picks.map(pick => campaigns.get(pick.campaign)?.ceiling), picked)
  }
}

// If a shortlist stops early, no campaign that it left out has a single new visitor.
pub proof fn stopping_early_misses_nobody(campaigns: [Snapshot], people: [List<u64>], count: Size) {
  require all_stand_for(campaigns, people)

  spec picks = shortlist(campaigns, count)
  claim if picks.size < count {
    every visitors in people {
      every visitor in visitors { reached_by(picks, people).has(visitor) }
    }
  }

  if picks.size < count {
    prove every at in 0..people.size {
      every visitor in people[at] { reached_by(picks, people).has(visitor) }
    } by {
      passed_over_adds_nobody(campaigns, people, picks, at)
    }
  }
}
