// Estimates how campaigns' audiences overlap, and which campaign adds the most new reach, without
// keeping every visitor's number. It's a theta sketch, which keeps only the hashes below a cutoff.

pub module

import ./src/ceilings
import ./src/estimates
import ./src/labels
import ./src/pick_rules
import ./src/sampling
import ./src/shortlists
import ./src/sketches
import ./src/snapshots

pub type Sketch = sketches.Sketch
pub type Capacity = sketches.Capacity
pub type Snapshot = snapshots.Snapshot
pub type LoadError = snapshots.LoadError
pub type Label = labels.Label
pub type LabelTooLong = labels.LabelTooLong
pub type Cutoff = sampling.Cutoff
pub type Ceiling = ceilings.Ceiling
pub type Estimate = estimates.Estimate
pub type Quality = estimates.Quality
pub type Pick = pick_rules.Pick

// Picks up to `count` campaigns, each time the one that's estimated to add the most new visitors.
// A tie goes to the earlier campaign. It only passes over one while that's certain to add nobody,
// so a pick may have a gain of 0, which means that its samples can't tell.
pub fn shortlist(campaigns: [Snapshot], count: Size) -> List<Pick> {
  claim never panics
  claim terminates
  claim result.size <= count
  claim every n, pick in result { pick_rules.is_best(campaigns, result[..n], pick.campaign) }
  claim every n, pick in result { pick_rules.has_right_figures(campaigns, result[..n], pick) }
  claim if result.size < count {
    every at in 0..campaigns.size { not pick_rules.can_be_picked(campaigns, result, at) }
  }

  // Nobody is told to buy a campaign twice, or one that wasn't offered.
  claim every n, pick in result {
    pick.campaign < campaigns.size
      and every earlier in result[..n] { earlier.campaign != pick.campaign }
  }

  // No figure is above its ceiling.
  claim every n, pick in result {
    pick.gain.is_within(pick_rules.gain_ceiling(campaigns, result[..n], campaigns[pick.campaign]))
      and pick.reach.is_within(pick_rules.reach_ceiling(campaigns, result[..n] + [pick]))
  }

  // A gain of 0 is never passed off as a finding.
  claim every n, pick in result {
    if pick.gain.visitors == 0.0 { pick.gain.quality is :unreliable }
  } by {
    pick_rules.gain_of_zero_is_unreliable(campaigns, result[..n], pick)
  }

  // The reach only falls after a pick that lowers the cutoff.
  claim every n in 1..result.size {
    if campaigns[result[n].campaign].cutoff >= pick_rules.cutoff_of(campaigns, result[..n]) {
      result[n].reach.visitors >= result[n - 1].reach.visitors
    }
  } by {
    pick_rules.reach_grows(campaigns, result[..n - 1], result[n - 1], result[n])
  }

  shortlists.choose(campaigns, count)
}
