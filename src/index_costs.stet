// Decides when a shortlist should index its campaigns' hashes, which changes no answer. Costs are
// counted in lookups in a small table.
import ./sampling { Cutoff }
import ./snapshots { Snapshot }

// What it costs to index a hash, and to look one up in a table that's too large for the cache.
const indexed_hash_cost = 6.0
const large_table_cost = 3.0
const large_table_size = 1 << 20

pub data Progress { picks_made: Int, picks_left: Int }

// Weighs the work that an index would have saved against the work of making one.
pub type Effort {
  wasted: F64 = 0.0,  // What was spent on measuring leaders that then fell behind.

  // It takes a search of every campaign to work this out, so that's done once for each cutoff.
  index_cost: F64 = 0.0,
  costed_at: Cutoff? = none,
}

pub fn Effort.new() -> Effort { Effort {} }

pub fn Effort.waste(edit self, lookups: Size, table_size: Size) {
  @wasted += F64(lookups) * if table_size < large_table_size { 1.0 } else { large_table_cost }
}

// An index is made once as much has been wasted as it costs. It's made after just a third of that,
// if the picks that are left would waste its cost at the same rate.
pub fn Effort.is_worth_an_index(
  edit self,
  campaigns: [Snapshot],
  cutoff: Cutoff,
  progress: Progress,
) -> Bool {
  if @costed_at != cutoff {
    @index_cost = indexed_hash_cost * count_hashes_below(campaigns, cutoff)
    @costed_at = cutoff
  }

  will_pay = @wasted * F64(progress.picks_left) > @index_cost * F64(progress.picks_made)
  @wasted > @index_cost or (@wasted > @index_cost / 3.0 and will_pay)
}

fn count_hashes_below(campaigns: [Snapshot], cutoff: Cutoff) -> F64 {
  var count = 0.0
  for campaign in campaigns { count += F64(campaign.below(cutoff).size) }
  count
}
