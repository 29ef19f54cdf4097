// Estimates how campaigns' audiences overlap, and which campaign adds the most new reach, without
// keeping every visitor's number. It's a theta sketch, which keeps only the hashes below a cutoff.

pub module

import ./src/estimates
import ./src/sampling
import ./src/sketches
import ./src/snapshots

pub type Sketch = sketches.Sketch
pub type Capacity = sketches.Capacity
pub type Snapshot = snapshots.Snapshot
pub type Cutoff = sampling.Cutoff
pub type Estimate = estimates.Estimate
pub type Quality = estimates.Quality
