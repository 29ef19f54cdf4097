// Chooses campaigns one at a time, by the most new visitors.
import ./estimates
import ./index_costs { Progress }
import ./pick_rules { Pick, can_be_picked, gain_after, has_right_figures, is_best, is_picked }
import ./reaches { Reached, passed_over }
import ./snapshots { Snapshot }

part proofs/shortlists

// A campaign that hasn't been picked, and a score that its own can't be above.
type Candidate { campaign: Size, score: F64 }

fn is_ahead(a: Candidate, b: Candidate) -> Bool {
  a.score > b.score or (a.score == b.score and a.campaign < b.campaign)
}

fn ranked(campaigns: [Snapshot], positions: [Size], reached: Reached) -> Heap<Candidate> {
  proved require every at in positions { at < campaigns.size }
  claim is_ranked(result.items(), campaigns, reached)
  claim every at: Int {
    times_queued(result.items(), at) == positions.count(each => each == at)
  }

  candidates = positions.map(at => {
    Candidate { campaign: at, score: reached.most_gain_from(campaigns[at]).score() }
  })

  Heap.of(candidates, is_ahead)
}

pub fn choose(campaigns: [Snapshot], count: Size) -> List<Pick> {
  claim result.size <= count
  claim every n, pick in result { is_best(campaigns, result[..n], pick.campaign) }
  claim every n, pick in result { has_right_figures(campaigns, result[..n], pick) }

  // It only stops early if each campaign that's left is certain to add nobody.
  claim if result.size < count {
    every at in 0..campaigns.size { not can_be_picked(campaigns, result, at) }
  }

  var reached = Reached.new(), picks = List<Pick>()
  var queue = ranked(campaigns, List.filled_by(campaigns.size, at => Size(at)), reached)
  while picks.size < count {
    invariant picks.size <= count and reached.is_union_of(campaigns, picks)
    invariant reached.is_among(campaigns)
    invariant is_ranked(queue.items(), campaigns, reached)
      and has_the_rest(queue.items(), campaigns, picks)
    invariant every n, pick in picks { is_best(campaigns, picks[..n], pick.campaign) }
    invariant every n, pick in picks { has_right_figures(campaigns, picks[..n], pick) }
    decreases (count - picks.size, queue.items().count(each => each.is_stale(campaigns, reached)))

    spec waiting = queue.items()
    proof stops_when_none_adds(waiting, campaigns, picks, reached)
    proof bounds_can_be_ranked(waiting, campaigns, reached)
    best = queue.pop(is_ahead) else break
    prove best.is_bound(campaigns, reached)
    if best.score == passed_over { break }
    spec others = queue.items()
    proof pop_keeps_others(waiting, others, best)

    // While the cutoff stays put, a gain can only shrink. So if the leader's is as large as it was
    // ranked, it's the largest, and the others don't have to be measured.
    gain = reached.measure_gain(campaigns, best.campaign)
    measured = Candidate { ..best, score: gain.score() }
    if measured.score < best.score {
      proof bounds_can_be_ranked(others + [measured], campaigns, reached)
      queue.push(measured, is_ahead)
      proof pop_keeps_others(queue.items(), others, measured)
      proof one_less_is_stale(waiting, others, queue.items(), best, measured, campaigns, reached)

      spec unindexed = reached
      progress = Progress {
        picks_made: picks.size,
        picks_left: min(count, campaigns.size) - picks.size,
      }

      reached.index_if_wasteful(campaigns, campaigns[best.campaign], progress)
      proof index_changes_no_gain(queue.items(), campaigns, unindexed, reached)
      continue
    }

    proof leader_is_best(waiting, campaigns, picks, reached, best)
    spec before = reached
    cutoff_before = reached.cutoff
    reached.add(campaigns, best.campaign)
    luck = pick_rules.luck_of_pick(picks.size, campaigns.size)
    pick = Pick {
      campaign: best.campaign,
      gain: gain.estimate(luck.gain),
      reach: reached.measure().estimate(luck.reach),
    }

    proof reaches.adds_pick(campaigns, picks, pick, before, reached)
    picks.push(pick)
    prove has_the_rest(others, campaigns, picks)

    // At a lower cutoff each sample stands for more visitors, so any gain may have grown.
    if reached.cutoff < cutoff_before {
      queue = ranked(campaigns, queue.unordered().map(candidate => candidate.campaign), reached)
    }

    proof if reached.cutoff == cutoff_before {
      gains_only_shrink(others, campaigns, before, reached)
    }
  }

  picks
}
