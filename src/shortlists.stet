// Chooses campaigns one at a time, by the most new visitors.
import ./candidates { Candidates, gains_only_shrink }
import ./index_costs { Progress }
import ./pick_rules { Pick, can_be_picked, has_right_figures, is_best, luck_of_pick }
import ./reaches { Reached, adds_pick }
import ./snapshots { Snapshot }

pub fn choose(campaigns: [Snapshot], count: Size) -> List<Pick> {
  claim result.size <= count
  claim every n, pick in result { is_best(campaigns, result[..n], pick.campaign) }
  claim every n, pick in result { has_right_figures(campaigns, result[..n], pick) }

  // It only stops early if each campaign that's left is certain to add nobody.
  claim if result.size < count {
    every at in 0..campaigns.size { not can_be_picked(campaigns, result, at) }
  }

  var reached = Reached.new(), picks = List<Pick>()
  var unpicked = Candidates.new(campaigns, reached)
  most_picks = min(count, campaigns.size)
  while picks.size < count {
    // `reached` and `unpicked` follow the picks so far, each of which was the right one.
    invariant picks.size <= count and reached.is_union_of(campaigns, picks)
    invariant reached.is_among(campaigns) and unpicked.are_left_by(campaigns, picks, reached)
    invariant every n, pick in picks { is_best(campaigns, picks[..n], pick.campaign) }
    invariant every n, pick in picks { has_right_figures(campaigns, picks[..n], pick) }

    progress = Progress { picks_made: picks.size, picks_left: most_picks - picks.size }
    best = unpicked.take_best(campaigns, edit reached, progress, proof_only(picks)) else break
    spec before = reached
    reached.add(campaigns, best.campaign)
    proof if reached.cutoff == before.cutoff {
      gains_only_shrink(unpicked, campaigns, before, reached)
    }

    luck = luck_of_pick(picks.size, campaigns.size)
    pick = Pick {
      campaign: best.campaign,
      gain: best.gain.estimate(luck.gain),
      reach: reached.measure().estimate(luck.reach),
    }

    proof adds_pick(campaigns, picks, pick, before, reached)
    picks.push(pick)
  }

  picks
}
