import ./sampling { keep_all }

// An index of it costs 600 lookups, or 60 below a cutoff of 10.
fn hundred_hashes() -> List<Snapshot> {
  [snapshots.from_sorted(List.filled_by(100, hash => u64(hash)), keep_all)]
}

fn is_indexed_after(lookups: Size, table_size: Size, picks_made: Int, picks_left: Int) -> Bool {
  var effort = Effort.new()
  effort.waste(lookups, table_size)
  effort.is_worth_an_index(hundred_hashes(), keep_all, Progress { picks_made, picks_left })
}

test is_indexed_after {
  600, 0, 9, 1                => false
  601, 0, 9, 1                => true
  201, large_table_size, 9, 1 => true
  200, 0, 1, 9                => false
  201, 0, 1, 9                => true
}

test "an index costs less once the cutoff has fallen" {
  var effort = Effort.new()
  effort.waste(61, 0)
  progress = Progress { picks_made: 1, picks_left: 1 }
  expect not effort.is_worth_an_index(hundred_hashes(), keep_all, progress)
  expect effort.is_worth_an_index(hundred_hashes(), 10, progress)
}
