// Finds the campaign with the largest gain, while measuring as few of them as it can.
import ./estimates
import ./index_costs { Progress }
import ./pick_rules { Pick, can_be_picked, gain_after, is_best, is_picked }
import ./reaches { Measure, Reached, passed_over }
import ./sampling { Cutoff }
import ./snapshots { Snapshot }

part proofs/candidates

// A campaign that hasn't been picked, and a score that its own can't be above.
type Candidate { campaign: Size, score: F64 }

fn is_ahead(a: Candidate, b: Candidate) -> Bool {
  a.score > b.score or (a.score == b.score and a.campaign < b.campaign)
}

fn ranked(campaigns: [Snapshot], positions: [Size], reached: Reached) -> Heap<Candidate> {
  proved require every at in positions { at < campaigns.size }
  claim is_ranked(result.items(), campaigns, reached)
  claim every at: Int {
    times_queued(result.items(), at) == positions.count(each => each == at)
  }

  candidates = positions.map(at => {
    Candidate { campaign: at, score: reached.most_gain_from(campaigns[at]).score() }
  })

  Heap.of(candidates, is_ahead)
}

// The campaigns that haven't been picked. Their scores only hold at the cutoff `ranked_at`.
pub type Candidates { queue: Heap<Candidate>, ranked_at: Cutoff }

pub spec fn Candidates.times_held(self, at: Int) -> Int { times_queued(@queue.items(), at) }

pub spec fn Candidates.are_ranked(self, campaigns: [Snapshot], reached: Reached) -> Bool {
  @ranked_at == reached.cutoff and is_ranked(@queue.items(), campaigns, reached)
}

// They're just the campaigns that these picks leave, and are ranked unless the cutoff has fallen.
pub spec fn Candidates.are_left_by(
  self,
  campaigns: [Snapshot],
  picks: [Pick],
  reached: Reached,
) -> Bool {
  has_the_rest(@queue.items(), campaigns, picks)
    and (every candidate in @queue.items() { candidate.campaign < campaigns.size })
    and if @ranked_at == reached.cutoff { @are_ranked(campaigns, reached) }
}

pub fn Candidates.new(campaigns: [Snapshot], reached: Reached) -> Candidates {
  claim result.are_left_by(campaigns, [], reached)

  positions = List.filled_by(campaigns.size, at => Size(at))
  Candidates { queue: ranked(campaigns, positions, reached), ranked_at: reached.cutoff }
}

pub data Winner { campaign: Size, gain: Measure }

// Removes the campaign that should be picked next. There's none if all are certain to add nobody.
// It may change the form of `reached`, but not what that holds.
internal fn Candidates.take_best(
  edit self,
  campaigns: [Snapshot],
  edit reached: Reached,
  progress: Progress,
  picks: ProofOnly<List<Pick>>,
) -> Winner? {
  proved require reached.is_union_of(campaigns, picks) and reached.is_among(campaigns)
  proved require @are_left_by(campaigns, picks, reached)
  claim reached.is_union_of(campaigns, picks) and reached.is_among(campaigns)
  claim if result is none {
    every at in 0..campaigns.size { not can_be_picked(campaigns, picks, at) }
  }

  claim if result is some(winner) {
    winner.campaign < campaigns.size
      and is_best(campaigns, picks, winner.campaign)
      and winner.gain == reached.gain_of(campaigns[winner.campaign])
  }

  claim if result is some(winner) {
    @are_ranked(campaigns, reached) and every at in 0..campaigns.size {
      @times_held(at) == Int(at != winner.campaign and not is_picked(picks, at))
    }
  }

  // At a lower cutoff each sample stands for more visitors, so any gain may have grown.
  if @ranked_at != reached.cutoff {
    @queue = ranked(campaigns, @queue.unordered().map(candidate => candidate.campaign), reached)
    @ranked_at = reached.cutoff
  }

  loop {
    invariant reached.is_union_of(campaigns, picks) and reached.is_among(campaigns)
    invariant @are_ranked(campaigns, reached) and has_the_rest(@queue.items(), campaigns, picks)
    decreases @queue.items().count(each => each.is_stale(campaigns, reached))

    spec waiting = @queue.items()
    proof stops_when_none_adds(waiting, campaigns, picks, reached)
    proof bounds_can_be_ranked(waiting, campaigns, reached)
    leader = try @queue.pop(is_ahead)
    prove leader.is_bound(campaigns, reached)
    if leader.score == passed_over { return none }
    spec others = @queue.items()
    proof pop_keeps_others(waiting, others, leader)

    // While the cutoff stays put, a gain can only shrink. So if the leader's is as large as it was
    // ranked, it's the largest, and the others don't have to be measured.
    gain = reached.measure_gain(campaigns, leader.campaign)
    measured = Candidate { ..leader, score: gain.score() }
    if measured.score >= leader.score {
      proof leader_is_best(waiting, campaigns, picks, reached, leader)
      return Winner { campaign: leader.campaign, gain }
    }

    proof bounds_can_be_ranked(others + [measured], campaigns, reached)
    @queue.push(measured, is_ahead)
    proof pop_keeps_others(@queue.items(), others, measured)
    proof one_less_is_stale(waiting, others, @queue.items(), leader, measured, campaigns, reached)

    spec unindexed = reached
    reached.index_if_wasteful(campaigns, campaigns[leader.campaign], progress)
    proof index_changes_no_gain(@queue.items(), campaigns, unindexed, reached)
  }
}
