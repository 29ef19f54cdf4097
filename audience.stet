// Estimates how campaigns' audiences overlap, and which campaign adds the most new reach, without
// keeping every visitor's number. It's a theta sketch, which keeps only the hashes below a cutoff.

pub module

import ./src/estimates
import ./src/sampling
import ./src/shortlists
import ./src/sketches
import ./src/snapshots

pub type Sketch = sketches.Sketch
pub type Capacity = sketches.Capacity
pub type Snapshot = snapshots.Snapshot
pub type Cutoff = sampling.Cutoff
pub type Estimate = estimates.Estimate
pub type Quality = estimates.Quality
pub type Pick = shortlists.Pick

// Picks up to `count` campaigns, each time the one that's estimated to add the most new visitors.
// A tie goes to the earlier campaign. It stops early if none is estimated to add anyone.
pub fn shortlist(campaigns: [Snapshot], count: Size) -> List<Pick> {
  shortlists.choose(campaigns, count)
}
