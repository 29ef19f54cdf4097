import audience { Sketch, Snapshot }
import ./helpers/campaigns { Campaign, newsletter, seen_by }
import ./helpers/sample_model { Sample, expect_snapshot_holds }

test "a combination samples the true set at the lower cutoff" (one: Campaign, two: Campaign) {
  (a, b) = (one.snapshot(), two.snapshot())
  (in_a, in_b) = (one.hashes(), two.hashes())
  cutoff = min(a.cutoff, b.cutoff)
  expect_snapshot_holds(a.union(b), Sample.below(in_a.union(in_b), cutoff))
  expect_snapshot_holds(a.intersection(b), Sample.below(in_a.intersection(in_b), cutoff))
  expect_snapshot_holds(a.difference(b), Sample.below(in_a.difference(in_b), cutoff))
}

test "combinations can be combined again" (one: Campaign, two: Campaign, three: Campaign) {
  (a, b, c) = (one.snapshot(), two.snapshot(), three.snapshot())
  everyone = one.hashes().union(two.hashes()).difference(two.hashes().intersection(three.hashes()))
  cutoff = min(a.cutoff, min(b.cutoff, c.cutoff))
  expect_snapshot_holds(a.union(b).difference(b.intersection(c)), Sample.below(everyone, cutoff))
}

test "a union of many samples them all at the lowest cutoff" (all: [Campaign]) {
  var everyone = Set<u64>(), cutoff: i128 = 1 << 64
  for campaign in all {
    everyone.add_all(campaign.hashes())
    cutoff = min(cutoff, campaign.snapshot().cutoff)
  }

  expect_snapshot_holds(
    Snapshot.union_of(all.map(campaign => campaign.snapshot())),
    Sample.below(everyone, cutoff),
  )
}

test "exact sketches combine exactly, even beyond their capacity" {
  (a, b) = (seen_by(0, 100, 100), seen_by(70, 160, 100))
  expect "{a.union(b).estimate()}" == "exactly 160"
  expect "{a.intersection(b).estimate()}" == "exactly 30"
  expect "{a.difference(b).estimate()}" == "exactly 70"
  expect "{b.difference(a).estimate()}" == "exactly 60"
  expect "{Snapshot.union_of([]).estimate()}" == "exactly 0"
}

test "a visitor whose hash was discarded isn't said to have missed the campaign" {
  missed = newsletter().difference(seen_by(0, 100_000)).estimate()
  expect missed.visitors == 0.0 and missed.high > 0.0 and missed.quality is :unreliable
}

test "a thin overlap of two reliable sketches is unreliable" {
  (a, b) = (seen_by(0, 100_000), seen_by(99_500, 200_000))
  expect a.estimate().quality is :reliable and b.estimate().quality is :reliable
  expect a.intersection(b).estimate().quality is :unreliable
}

test "a snapshot has its sketch's estimate, and keeps it" {
  var sketch = Sketch.new(200)
  for visitor in 0..each(0, 200, 5000) { sketch.add(u64(visitor)) }
  (snapshot, estimate) = (sketch.snapshot(), sketch.estimate())
  for visitor in 5000..9000 { sketch.add(u64(visitor)) }
  expect snapshot.estimate() == estimate and sketch.estimate() != estimate
}

test "over many audiences, estimates are unbiased, and their ranges usually have the truth" {
  trials = 400
  truths = [6000.0, 7000.0, 2000.0, 4000.0]
  var hits = [0; 4], totals = [0.0; 4]
  for trial in 0..trials {
    first = trial * 7000
    (a, b) = (seen_by(first, first + 6000, 256), seen_by(first + 4000, first + 7000, 128))
    for at, snapshot in [a, a.union(b), a.intersection(b), a.difference(b)] {
      estimate = snapshot.estimate()
      hits[at] += Int(estimate.low <= truths[at] <= estimate.high)
      totals[at] += estimate.visitors
    }
  }

  // 95% is 380 hits. Both limits allow about three standard deviations for chance.
  for at, truth in truths {
    expect hits[at] >= 367
    expect (totals[at] / F64(trials) / truth).is_near(1.0, 0.017)
  }
}

test "a union's whole range can be below an exact part" {
  part = seen_by(2_400_000, 2_404_096)
  either = part.union(seen_by(2_400_000, 2_404_100))
  expect "{part.estimate()}" == "exactly 4096"
  expect "{either.estimate()}" == "about 3964 (3892 to 4037)"
}

test "an overlap's estimate can be above that of a campaign that isn't exact" {
  campaign = seen_by(60_000, 70_000)
  both = campaign.intersection(seen_by(0, 100_000))
  expect "{campaign.estimate()}" == "about 10012 (9726 to 10307)"
  expect "{both.estimate()}" == "about 10639 (9563 to 11834)"
  expect both.estimate().samples == 337 and both.ceiling is none
}
