// Chooses campaigns one at a time, by the most new visitors.
import ./estimates { Estimate }
import ./hash_table { HashTable }
import ./sampling { Cutoff, keep_all }
import ./snapshots { Snapshot }

pub data Pick {
  campaign: Size,   // Its position among the campaigns that were offered.
  gain: Estimate,   // The visitors that it adds to the earlier picks.
  reach: Estimate,  // The visitors of this pick and the earlier ones together.
}

// The union of the picks so far. It's a table and not a Snapshot, so that the time to measure a
// campaign against it doesn't grow with each pick.
type Reached { hashes: HashTable, cutoff: Cutoff }

// What the campaign would add if none of its visitors had been reached.
fn Reached.most_gain_from(self, campaign: Snapshot) -> Estimate {
  cutoff = min(@cutoff, campaign.cutoff)
  estimates.from_samples(campaign.below(cutoff).size, cutoff)
}

simd fn Reached.gain_from(self, campaign: Snapshot) -> Estimate {
  cutoff = min(@cutoff, campaign.cutoff)
  samples = campaign.below(cutoff).count(hash => not @hashes.has(hash))
  estimates.from_samples(samples, cutoff)
}

fn Reached.add(edit self, campaign: Snapshot) {
  if campaign.cutoff < @cutoff {
    @cutoff = campaign.cutoff
    @hashes.keep_below(@cutoff)
  }

  hashes = campaign.below(@cutoff)
  @hashes.reserve(hashes.size)
  if @hashes.add_while_room(hashes) < hashes.size { panic("room was reserved") }
}

// A campaign that hasn't been picked, and a gain that its own can't be above.
type Candidate { campaign: Size, gain: F64 }

fn is_ahead(a: Candidate, b: Candidate) -> Bool {
  a.gain > b.gain or (a.gain == b.gain and a.campaign < b.campaign)
}

fn ranked(campaigns: [Snapshot], positions: [Size], reached: Reached) -> Heap<Candidate> {
  candidates = positions.map(at => {
    Candidate { campaign: at, gain: reached.most_gain_from(campaigns[at]).visitors }
  })

  Heap.of(candidates, is_ahead)
}

pub fn choose(campaigns: [Snapshot], count: Size) -> List<Pick> {
  claim result.size <= count

  var reached = Reached { hashes: HashTable.new(0), cutoff: keep_all }, picks = List<Pick>()
  var queue = ranked(campaigns, List.filled_by(campaigns.size, at => Size(at)), reached)
  while picks.size < count {
    best = queue.pop(is_ahead) else break
    if best.gain == 0.0 { break }

    // While the cutoff stays put, a gain can only shrink. So if the leader's is as large as it was
    // ranked, it's the largest, and the others don't have to be measured.
    gain = reached.gain_from(campaigns[best.campaign])
    if gain.visitors < best.gain {
      queue.push(Candidate { ..best, gain: gain.visitors }, is_ahead)
      continue
    }

    cutoff_before = reached.cutoff
    reached.add(campaigns[best.campaign])
    reach = estimates.from_samples(reached.hashes.size, reached.cutoff)
    picks.push(Pick { campaign: best.campaign, gain, reach })

    // At a lower cutoff each sample stands for more visitors, so any gain may have grown.
    if reached.cutoff < cutoff_before {
      queue = ranked(campaigns, queue.unordered().map(candidate => candidate.campaign), reached)
    }
  }

  picks
}
