// Compares a shortlist's error ranges with the true counts.
import audience { shortlist }
import ./campaigns { seen_by }

test "the reach of the best five of 40 equal campaigns is usually inside its range" {
  var hits = 0
  for trial in 0..20 {
    first = trial * 40_000
    offered = List.filled_by(40, at => seen_by(first + at * 1000, first + (at + 1) * 1000, 128))
    reach = shortlist(offered, 5)[4].reach
    expect reach.quality is :reliable
    hits += Int(reach.low <= 5000.0 <= reach.high)
  }

  expect hits >= 18
}
